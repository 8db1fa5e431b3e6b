// A template's tags and highlighted examples come out as they went in.
import ./articles { Format, repair }
import ./helpers { Newline, flags, repaired }

test "a template's tag that a page shows as text stays escaped" {
  tag = each("&#123;% include a %&#125;", "\{&#37; include a &#37;}", "&#91;gallery&#93;")
  expect repaired(:html, "<p>Q&amp;amp;A: type {tag}</p>") == "<p>Q&amp;A: type {tag}</p>"
}

test "a highlighted example is left alone, blank lines included" {
  examples = [
    `{% highlight sh %}`,
    `echo \"hi\"`,
    "",
    "echo Fish &amp; chips",
    `{% endhighlight %}`,
    "",
    `{{< highlight sh >}}`,
    `echo \"cafÃ©\"`,
    `{{< /highlight >}}`,
  ].join("\n")
  article = "Itâ€™s easy:\n\n{examples}\n\nYouâ€™re done.\n"
  format = each(Format.markdown, Format.html)
  expect repaired(format, article) == "It’s easy:\n\n{examples}\n\nYou’re done.\n"
  expect flags(format, article) == []
}

test "a template's tag is left alone, but an opening with no ending, or in code, begins none" {
  article = [
    `{% include x title="it\'s" %} Itâ€™s here, {{ "it\'s" }}.`,
    `Type {{ and itâ€™s open.`,
    `Type }} and itâ€™s shut.`,
    "Between `\{%` and `%}`, or `\{\{` (itâ€™s the same) and `}}`.\n",
  ].join("\n\n")
  expect repaired(:markdown, article) == article.replace("â€™", "’")
  expect flags(:markdown, article) == []
}

test "damage in a template's tag is flagged, but backslashes aren't" {
  page = `<p><%= "it\'s" %> isnâ€™t here.</p>⏎<p>{{ t("cafÃ©") }} isnâ€™t either.</p>⏎`.replace(
    "⏎",
    "\n",
  )
  expect repaired(:html, page) == page.replace("â€™", "’")
  expect flags(:html, page) == [:inside_markup]
}

table Template  | opening: Str                    | ending: Str               | is_example: Bool {
  liquid        | `{% include a `                 | `%}`                      | false
  output        | `{{`                            | `}}`                      | false
  shortcode     | `{{% note `                     | `%}}`                     | false
  erb           | `<%= `                          | `%>`                      | false
  jekyll        | `{% highlight sh %}`            | `{% endhighlight %}`      | true
  jekyll_tight  | `{%highlight sh%}`              | `{%endhighlight%}`        | true
  jekyll_dashed | `{%-  highlight sh linenos -%}` | `{%- endhighlight-%}`     | true
  hugo          | `{{< highlight go "a=b" >}}`    | `{{< /highlight >}}`      | true
  hugo_tight    | `{{<highlight go>}}`            | `{{</highlight>}}`        | true
  hugo_dashed   | `{{- < highlight go > -}}`      | `{{-<  / highlight  >-}}` | true
}

const tag_parts: List<Text> = [
  `"it\'s" `,
  `\u00e9 `,
  "a > b ",
  "\n| c ",
  "\n- d ",
  "<i>e</i> ",
  `{{ `,
]

const example_parts: List<Text> = ["\n\n", "Ã© ", "&amp;amp; ", `{{ a }}`, `{% b %}`, "<?php "]

fn Template.holding(self, choices: [u8]) -> Text {
  parts = if @is_example { tag_parts + example_parts } else { tag_parts }
  "{@opening}{choices.map(it => parts[Int(it) % parts.size]).join("")}{@ending}"
}

type Templates = List<(Template, List<u8>)> where it.size <= 4

test "whatever templates hold, they come out byte for byte, and the prose is repaired" (
  drawn: Templates,
  newline: Newline,
  is_html: Bool,
) {
  var article = "Itâ€™s"
  for (template, choices) in drawn {
    text = template.holding(choices)
    article.add(" {text} itâ€™s\n\n{text}{text}\nitâ€™s")
  }

  article = article.replace("\n", newline.text)
  format: Format = if is_html { :html } else { :markdown }
  expect repaired(format, article) == article.replace("â€™", "’") and flags(format, article) == []
}

test "an opening that's in code, or that has no ending before a blank line, begins nothing" {
  template = each(Template.all)
  (format, place) = each(
    (Format.markdown, "`@` "),
    (Format.markdown, "```\n@\n```\n"),
    (Format.markdown, "    @\n"),
    (Format.markdown, "$ @\n"),
    (Format.markdown, "&lt;tt&gt;@&lt;/tt&gt; "),
    (Format.html, "&lt;tt&gt;@&lt;/tt&gt; "),
    (Format.html, "<code>@</code>"),
    (Format.html, "<!-- @ -->"),
    (Format.html, "<?php $a->b('@') ?>"),
    (Format.text, "@ "),
  )
  article = "{place.replace("@", template.opening)}itâ€™s {template.ending}"
  expect repaired(format, article) == article.replace("â€™", "’")

  opening = template.opening.first_bytes(2)
  divided = "{opening} itâ€™s\n \t\nitâ€™s {template.ending.last_bytes(2)}".replace(
    "\n",
    each(Newline.all).text,
  )
  expect repaired(format, divided) == divided.replace("â€™", "’")
}

test "a template's tag is flagged for what would be damage in its prose, apart from backslashes" {
  template = each(Template.all.filter(it => not it.is_example))
  text = each("cafÃ©", "Q&amp;A", "Q&amp;amp;A", "&lt;", "&eacute;", "Å›wiat", "don?t", "café")
  (format, lead) = each((Format.markdown, ""), (Format.markdown, "<p>"), (Format.html, ""))
  article = "{lead}{template.opening} {text} \\'a\\' {template.ending}"
  is_damage = not repair(format, "{lead}a {text}").findings.is_empty()
  expect repaired(format, article) == article
  expect flags(format, article) == if is_damage { [:inside_markup] } else { [] }
}

test "only a tag that's named highlight begins an example" {
  tag = each(`{% highlights %}`, `{{< highlight-box >}}`, `{{ highlight }}`, `{{% highlight %}}`)
  expect repaired(:markdown, "{tag}\n\nitâ€™s") == "{tag}\n\nit’s"
}

test "a template's tag is left alone after a backslash, in other markup and in a quotation" {
  article = each(`a\{{ "it\'s" }}`, `<a b={% c > "it\'s" %}>`, "> \{\{ a\n> \"it\\'s\" }}")
  expect repaired(:markdown, "{article} itâ€™s") == "{article} it’s"
  expect repaired(:markdown, "> \{\{ itâ€™s\n>\n> }}") == "> \{\{ it’s\n>\n> }}"
}

test "the rest of an HTML tag is still markup after a template's tag in it" {
  page = `<td <%= a %> title="it\'s">&amp;copy;</td> Itâ€™s`
  format = each(Format.markdown, Format.html)
  expect repaired(format, page) == page.replace("â€™", "’") and flags(format, page) is [:tied(_)]
}

// Anywhere else, each of these would change how the text after it is read.
const loose_ends: List<Text> = [
  "\n<?php ", "\n```\n", "`", "<script>", "<!-- ", "a<b c='", "\n<pre>", "](", "&lt;tt&gt;",
  "\n- a", "\n\n",
]

type Examples = List<(u8, List<u8>)> where it.size <= 6

test "nothing in a highlighted example changes what's code or prose after it" (
  examples: Examples,
  is_html: Bool,
) {
  kinds = Template.all.filter(it => it.is_example)
  shown = `{% highlight sh %} it\'s`
  code: Text = if is_html {
    "<pre>{shown}</pre>"
  } else {
    "`{shown}`\n\n    {shown}\n\n```\n{shown}\n```\n"
  }

  var article = ""
  for (choice, choices) in examples {
    template = kinds[Int(choice) % kinds.size]
    body = choices.map(it => loose_ends[Int(it) % loose_ends.size]).join("")
    article.add("{template.opening}{body}{template.ending} itâ€™s {code} itâ€™s &lt;/tt&gt;\n\n")
  }

  format: Format = if is_html { :html } else { :markdown }
  expect repaired(format, article) == article.replace("â€™", "’") and flags(format, article) == []
}

test "an article can have any number of highlighted examples that leave something open" {
  example = "\{% highlight a %}\n{each(loose_ends)}\n\{% endhighlight %}\n\nitâ€™s\n\n"
  article = example.repeat(30)
  expect repaired(each(Format.markdown, Format.html), article) == article.replace("â€™", "’")
}

test "after a highlighted example that never ends, the rest is held back" {
  template = each(Template.all.filter(it => it.is_example))
  other_ending = if template.ending.contains("/") {
    `{% endhighlight %}`
  } else {
    `{{< /highlight >}}`
  }

  rest = "{template.opening}\n\na\n{each("", other_ending)}\n\nitâ€™s"
  format = each(Format.markdown, Format.html)
  expect repaired(format, "Itâ€™s {rest}") == "It’s {rest}"
  expect flags(format, "Itâ€™s {rest}") == [:after_unclosed]
}

test "whatever a template's tag leaves open, the code and the attributes after it are kept" {
  template = each(Template.all.filter(it => not it.is_example))
  tag =
    "{template.opening}{each(loose_ends.filter(it => it != "\n\n") + [">", `"`])}{template.ending}"
  article = each(
    "@ a `it\\'s`",
    "@\n\n```\nit\\'s\n```",
    "@\n\n    it\\'s",
    `<a @ title="it\'s &quot; b">`,
    `<a title="@ it\'s &quot; b">`,
  ).replace("@", tag)
  expect repaired(:markdown, article) == article
  if article.starts_with("<a") { expect repaired(:html, article) == article }
}

test "prose isn't passed over when a stray opening ends in real code" {
  article = each("Use \{\{ as in `\{\{ a }}`. Itâ€™s `b`", "Use \{\{:\n```\n\{\{ a }}\n```\nItâ€™s")
  expect repaired(:markdown, article) == article and flags(:markdown, article) == [:after_unclosed]
}

test "a tag that begins in a template's tag is kept whole, for a site that runs no templates" {
  article = `{{ <a title=" }} Ã© &quot; onclick=&quot;b ">`
  format = each(Format.markdown, Format.html)
  expect repaired(format, article) == article and not flags(format, article).is_empty()
}

test "prose after a template's tag with a backtick in it is flagged" {
  article = "\{% x ` %} Itâ€™s here, and `code` too."
  expect repaired(:markdown, article) == article and flags(:markdown, article) == [:after_unclosed]
}

test "whatever a template's tag leaves open, the damaged prose after it is repaired or flagged" {
  template = each(Template.all.filter(it => not it.is_example))
  loose_end =
    each(loose_ends.filter(it => it != "\n\n" and not it.contains("<?")) + ["\n$ ", "\n#\n"])
  gap = each(" ", "\n", "\n\n", "\n    ")
  later = each("", "`b`", "\n```\nb\n```", "--> </script></pre>", "'>)")
  lead = "{template.opening}{loose_end}{template.ending}{gap}"
  findings = repair(each(Format.markdown, Format.html), "{lead}Itâ€™s {later}").findings
  expect findings.any(it => it.start <= lead.size < it.end)
}
