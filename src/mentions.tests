// Prose may only mention a tag or a comment, whose ending a later example shows.
import ./articles { Format, repair }
import ./helpers { Newline, flags, repaired }

// In Markdown, some of these are just text.
table Mention     | opening: Str     | ending: Str         | is_text: Bool {
  comment         | "a <!--"         | "-->"               | true
  quoted_comment  | "> # a <!--"     | "<!-- a -->"        | true
  after_tag       | "<b>a</b> <!--"  | "-->"               | true
  escaped         | `a \<script>`    | "</script>"         | true
  escaped_first   | `\<pre>`         | "</pre>"            | true
  escaped_later   | `<b>a</b> \<tt>` | "</tt>"             | true
  escaped_comment | `\<!--`          | "-->"               | true
  script          | "a <script>"     | "<script></script>" | false
  textarea        | "- a <TEXTAREA>" | "</textarea>"       | false
  element         | "a <code>"       | "</code>"           | false
  nested          | "a <code>"       | "<code></code>"     | false
}

// Each C is code, and each @ is an ending that it shows.
const showings: List<Text> = [
  "```html\n@\nC\n```",
  "~~~\nC @ C\n\nC\n~~~",
  "> ```\n> @\n> C\n> ```",
  "1. ```\n   @\n   C\n   ```",
  "P `@` P `C` P `C`",
  "P ``C ` @ C`` P",
  "P\n\n    @ C\n    C",
  "$ @ C",
  "P",
  "P `C`",
  "```\nC\n```",
]

test "whatever prose mentions, later code is kept, and later prose is repaired or flagged" (
  mention: Mention,
  choices: List<u8>,
  newline: Newline,
  is_text: Bool,
) {
  blocks = choices.first_items(6).map(it => showings[Int(it) % showings.size])
  sketch = "\n\n{blocks.join("\n\nP\n\n")}\n\nP".replace("\n", newline.text)
  var article: Text = mention.opening, code = List<Int>(), prose = List<Int>()
  for character in " P{sketch}".chars {
    if character == 'C' { code.push(article.size) }
    if character == 'P' { prose.push(article.size) }
    article.add(match character {
      'C' | 'P' => `it\'s`
      '@' => mention.ending
      else => "{character}"
    })
  }

  findings = repair(if is_text { :text } else { :markdown }, article).findings
  repairs = findings.filter(it => it.outcome is :repaired(_))
  expect not code.any(at => repairs.any(it => it.start <= at < it.end))
  expect prose.all(at => findings.any(it => it.start <= at < it.end))
  if mention.is_text and not is_text { expect repairs.size == findings.size }
}

test "code is kept in the same paragraph as a mention, or after a mention that begins its line" {
  (opening, ending) = each(("<!--", "-->"), ("<style>", "</style>"), ("<pre>", "</pre>"))
  rest = each(" or `@`, `%` and `b`", "\n```\n@\n%\n```\n", " a\n\n~~~\n@\n\n%\n~~~\n")
    .replace("@", ending)
    .replace("%", `it\'s`)
  article = "{each("", "a ")}{opening} itâ€™s{rest}"
  format = each(Format.text, Format.markdown)
  expect repaired(format, article).ends_with(rest)
  expect repaired(format, article) != article or flags(format, article) == [:after_unclosed]
}

test "an ending in three backticks puts all the rest in doubt, as one in a fence does" {
  for (marks, is_repaired) in [("``", true), ("```", false)] {
    article = "a <tt> b\n\nc {marks}</tt>{marks}\n\nItâ€™s"
    expect repaired(:markdown, article).ends_with("It’s") == is_repaired
  }
}

test "a lone backtick before a mention doesn't hide it" {
  article = "`a <tt> b\n\n    </tt> `c it\\'s"
  expect repaired(each(Format.text, Format.markdown), article) == article
}

test "a real comment or element is still code, and the prose after it is repaired" {
  code = each(
    "<!--\n```\n%\n```\n\n%\n-->",
    "a <!-- %\n| %\n$ %\n% -->",
    "<div><!-- %\n\n% -->",
    `<div>\<tt>%</tt>`,
    `a \\<tt>%</tt>`,
    "<pre>\n%\n~~~^^^\n</pre>",
    "<pre><code>%\n\n    %</code></pre>",
    "a <script>`%`\n\n`%`</script> `b`",
    "a <kbd>`</kbd> Itâ€™s `b`",
  ).replace("%", `it\'s`)
  article = "{code}\n\nItâ€™s"
  format = each(Format.text, Format.markdown)
  expect repaired(format, article) == article.replace("â€™", "’") and flags(format, article) == []
}
