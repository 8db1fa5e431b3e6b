// Lists each stretch that's found, and what becomes of it.
fn summary(syntax: Syntax, run: Str) -> Text {
  examine(syntax, run, 0)
    .map(finding => {
      verdict: Text = match finding.outcome {
        :repaired(made) => made.after
        :flagged(:lost) => "lost"
        :flagged(:tied(_)) => "tied"
        :flagged(:would_be_markup) => "markup"
        :flagged(other) => "{other}"
      }

      "[{run[finding.start..finding.end]} => {verdict}]"
    })
    .join("")
}

test "a run that one chain explains is one stretch" {
  expect summary(:text, "  Itâ€™s a\ncafÃ©\n") == "[Itâ€™s a\ncafÃ© => It’s a\ncafé]"
  expect summary(:text, "It’s a café") == ""
  expect summary(:text, " \n") == ""
}

test "a run with mixed damage is repaired word by word" {
  expect summary(:text, "The café isnâ€™t R&amp;D") == "[isnâ€™t => isn’t][R&amp;D => R&D]"
  expect summary(:text, "R&D &amp; more") == "[&amp; => &]"
  expect summary(:html, "Q&amp;A isn&amp;#39;t") == "[isn&amp;#39;t => isn&#39;t]"
  expect summary(:text, "Don&#39;t type &lt;b&gt;") == "[Don&#39;t => Don't][&lt;b&gt; => markup]"
}

test "a loss holds back the whole stretch" {
  expect summary(:text, "It&#39;s caf\u{fffd}") == "[It&#39;s caf\u{fffd} => lost]"
  expect summary(:text, "é cafÃ¯Â¿Â½ itâ€™s") == "[é cafÃ¯Â¿Â½ itâ€™s => lost]"
}

test "a code that may be shown on purpose is a tie" {
  expect summary(:text, "Write &amp; for &.") == "[&amp; => tied]"
  expect summary(:html, "Write &amp;amp; for &amp;.") == "[&amp;amp; => tied]"
  expect summary(:text, "The entity &copy; isn&#39;t new") == "[&copy; => tied][isn&#39;t => isn't]"
  expect summary(:text, "If you see Ã©, check the encoding") == "[Ã©, => tied]"
  expect summary(:text, "Escape isn&#39;t a key")
    == "[Escape isn&#39;t a key => Escape isn't a key]"
}

test "a code beside its own character is a tie, even where one chain explains the stretch" {
  expect summary(:html, "To show ©, write &amp;copy; here.") == "[&amp;copy; => tied]"
  expect summary(:markdown, "Write &amp;lt; for &lt;.") == "[&amp;lt; => tied]"
  expect summary(:markdown, "Write &amp;copy; for &copy;") == "[&amp;copy; => tied][&copy; => ©]"
  expect summary(:html, "© 2020 &amp;ndash; now")
    == "[© 2020 &amp;ndash; now => © 2020 &ndash; now]"
  expect summary(:markdown, "A &amp; B &amp; C") == "[A &amp; B &amp; C => A & B & C]"
}

test "a code for a punctuation mark stands alone, even with more punctuation after it" {
  expect summary(:text, "Escape it as &quot;, always") == "[&quot;, => tied]"
  expect summary(:text, "For ', write &#39; here") == "[&#39; => tied]"
}

test "a word of one letter isn't a code just because its quotation mark is" {
  expect summary(:text, "&quot;I think I can") == `[&quot;I think I can => "I think I can]`
  expect summary(:text, "â€œI think I can") == "[â€œI think I can => “I think I can]"
  expect summary(:text, "Write (&#73;) for I") == "[(&#73;) => tied]"
}

test "a backslash that may end a path is a tie" {
  expect summary(:text, `Open "C:\My Files\" now`) == `[Files\" => tied]`
  expect summary(:text, `Open 'C:\My Files\'.`) == `[Files\'. => tied]`
  expect summary(:text, `It's here, isn\'t it`) == `[isn\'t => isn't]`
}
