// Each fence here hides the next example, until its own example has been read past.
fn last_kind(example_count: Int) -> pieces.Kind? {
  section = "&lt;pre&gt;\n```\n&lt;/pre&gt;\n\n```\na\n```\n"
  divide(:markdown, section.repeat(example_count) + "\n`b`").pieces.last()?.kind
}

test "when too many examples hide each other, the rest of the article is in doubt" {
  expect last_kind(most_rereadings) == :code(:span)
  expect last_kind(most_rereadings + 1) == :in_doubt
}

// Each fence here hides the next highlighted example, until its own has been read past.
fn last_kind_after_highlights(count: Int) -> pieces.Kind? {
  section = "\{% highlight a %}\n```\n\{% endhighlight %}\n\n```\na\n```\n"
  divide(:markdown, section.repeat(count) + "\n`b`").pieces.last()?.kind
}

test "when too many highlighted examples hide each other, the rest of the article is in doubt" {
  expect last_kind_after_highlights(most_rereadings) == :code(:span)
  expect last_kind_after_highlights(most_rereadings + 1) == :in_doubt
}
