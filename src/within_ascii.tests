import html
import ./helpers { Declaration, flags, repaired }
import ./prose
import ./systems { Sentence, Systems, as_ascii_html, mangled }

fn confined(run: Str) -> List<Finding> {
  prose.examine(:html, run, 0).flat_map(finding => confine(finding, "latin1"))
}

// Lists each stretch that's reported, and what becomes of it.
fn summary(run: Str) -> Text {
  confined(run)
    .map(finding => {
      verdict: Text = match finding.outcome {
        :repaired(made) => made.after
        :flagged(:page_encoding(name)) => name
        :flagged(other) => "{other}"
      }

      "[{run[finding.start..finding.end]} => {verdict}]"
    })
    .join("")
}

test summary {
  `caf&eacute; isn\'t`                  => `[caf&eacute; isn\'t => caf&eacute; isn't]`
  "caf&eacute; don&#39;t Q&amp;amp;A"   => "[Q&amp;amp;A => Q&amp;A]"
  "&ldquo;Q&amp;amp;A&rdquo;"           => "[Q&amp;amp;A => Q&amp;A]"
  `l\&#39;&eacute;t&eacute;`            => `[l\&#39; => l']`
  "caf&amp;eacute; Q&amp;amp;amp;A"     => "[caf&amp;eacute; => caf&eacute;][Q&amp;amp;amp;A => Q&amp;A]"
  "It&acirc;&euro;&trade;s Q&amp;amp;A" => "[It&acirc;&euro;&trade;s => latin1][Q&amp;amp;A => Q&amp;A]"
  `caf\u00e9\'s isn\'t`                 => `[caf\u00e9\'s => latin1][isn\'t => isn't]`
  "a <&amp;eacute;&amp;amp;amp;"        => "[<&amp;eacute; => <&eacute;][&amp;amp;amp; => &amp;]"
}

test "a word's chain has only the damage that was done to that word" {
  [_, Finding { outcome: :repaired(made), .. }] =
    confined("caf&Atilde;&copy; Q&amp;amp;A") else panic("not repaired")
  expect made.chain == [:entities(Map.of_pairs([('&', "&amp;")]))]
}

test "only an HTML page that's all ASCII is held to its older encoding" {
  body = "caf&eacute; Q&amp;amp;A"
  expect repaired(:html, "<meta charset=utf-8>{body}") == "<meta charset=utf-8>café Q&amp;A"
  expect repaired(:html, "<meta charset=latin1>é<p>{body}")
    == "<meta charset=latin1>é<p>café Q&amp;A"
  expect repaired(:markdown, "<meta charset=latin1>\n\ncaf&eacute;")
    == "<meta charset=latin1>\n\ncafé"
}

test "a page that names an older encoding in its XML declaration stays ASCII" {
  declaration = `<?xml version="1.0" encoding="iso-8859-1"?>`
  expect repaired(:html, "{declaration}<p>caf&eacute; Q&amp;amp;A</p>")
    == "{declaration}<p>caf&eacute; Q&amp;A</p>"
}

table Separator | text: Str {
  nothing       | ""
  space         | " "
  bracket       | " <"
  paragraph     | "<p>"
}

type Parts = List<(Sentence, Systems)> where it.size <= 4

// What a page in UTF-8 shows once it's repaired is what this one should show.
test "a browser that reads a page as Latin-1 sees every repair that ASCII can hold" (
  parts: Parts,
  separator: Separator,
  declaration: Declaration,
) {
  sentences = parts.map(((sentence, systems)) => as_ascii_html(mangled(sentence.text, systems)))
  body = sentences.join(separator.text)
  page = declaration.text + body
  output = repaired(:html, page)
  expect output.bytes.is_ascii()

  // The others leave clumps or \u codes where a letter belongs.
  is_repairable = parts.all(((_, systems)) => {
    systems.all(system => system is :html_escaper | :numeric_escaper | :add_slashes)
  })

  if is_repairable or flags(:html, page).is_empty() {
    expect html.unescape(Text.from_latin1(output))
      == declaration.text + html.unescape(repaired(:html, body))
  }
}
