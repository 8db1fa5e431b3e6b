import ./prose

fn confined(run: Str) -> List<Finding> {
  prose.examine(:html, run, 0).flat_map(finding => confine(finding, "latin1"))
}

// Lists each stretch that's reported, and what becomes of it.
fn summary(run: Str) -> Text {
  confined(run)
    .map(finding => {
      verdict: Text = match finding.outcome {
        :repaired(made) => made.after
        :flagged(:page_encoding(name)) => name
        :flagged(other) => "{other}"
      }

      "[{run[finding.start..finding.end]} => {verdict}]"
    })
    .join("")
}

test summary {
  `caf&eacute; isn\'t`                  => `[caf&eacute; isn\'t => caf&eacute; isn't]`
  "caf&eacute; don&#39;t Q&amp;amp;A"   => "[Q&amp;amp;A => Q&amp;A]"
  "&ldquo;Q&amp;amp;A&rdquo;"           => "[Q&amp;amp;A => Q&amp;A]"
  `l\&#39;&eacute;t&eacute;`            => `[l\&#39; => l']`
  "caf&amp;eacute; Q&amp;amp;amp;A"     => "[caf&amp;eacute; => caf&eacute;][Q&amp;amp;amp;A => Q&amp;A]"
  "It&acirc;&euro;&trade;s Q&amp;amp;A" => "[It&acirc;&euro;&trade;s => latin1][Q&amp;amp;A => Q&amp;A]"
  `caf\u00e9\'s isn\'t`                 => `[caf\u00e9\'s => latin1][isn\'t => isn't]`
  "a <&amp;eacute;&amp;amp;amp;"        => "[<&amp;eacute; => <&eacute;][&amp;amp;amp; => &amp;]"
}

test "a word's chain has only the damage that was done to that word" {
  [_, Finding { outcome: :repaired(made), .. }] =
    confined("caf&Atilde;&copy; Q&amp;amp;A") else panic("not repaired")
  expect made.chain == [:entities(Map.of_pairs([('&', "&amp;")]))]
}
