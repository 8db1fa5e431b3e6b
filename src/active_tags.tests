// A repair never turns visible text into an active tag, or ends an attribute.
import html
import ./articles { Format, repair }
import ./helpers { flags, repaired, tags_in }
import ./layout
import ./pieces
import ./systems { as_ascii_html }

test "escaped markup stays escaped" {
  expect repaired(:html, "<p>&amp;lt;script&amp;gt;</p>") == "<p>&lt;script&gt;</p>"
  expect repaired(:markdown, "&amp;lt;script&amp;gt;") == "&lt;script&gt;"
  expect repaired(:markdown, "&amp;#91;a&amp;#93;(b)") == "&#91;a&#93;(b)"
  expect repaired(:markdown, "[a](b &quot;c&quot;)") == "[a](b &quot;c&quot;)"
  expect repaired(:markdown, "it\\'s\\\\`<b>`") == "it\\'s\\\\`<b>`"
  expect repaired(:text, "&amp;lt;script&amp;gt;") == "&amp;lt;script&amp;gt;"
  expect repaired(:text, "<b title=x &gt;") == "<b title=x &gt;"
}

test "an end tag with no name is markup, and what follows it is prose" {
  expect repaired(:text, "</><<&gt;") == "</><<>"
  expect repaired(each(Format.text, Format.markdown), "a </>itâ€™s") == "a </>it’s"
}

test "a tag's attribute can't be ended by a repair on a line that looks like a list item" {
  article = "<div title=\"a\n- &quot; onmouseover=&quot;alert(1)&quot; b\n- \">c</div>\n"
  expect repaired(:markdown, article) == article
}

// Each begins a block of HTML, which a renderer passes on as it is, up to the next blank line.
table HtmlStart | text: Str {
  element       | "<div>"
  closing_tag   | "a\n</TD> b"
  lone_tag      | "<img src=a>"
  open_element  | "<p"
}

const block_marks: List<Text> = [
  "- ", "1. ", "# ", "| ", "> ", "$ ", "    ", "[a]: ", "***\n", "```\n```\n", "",
]

const html_fragments: List<Text> = [
  `<a title="`,
  "<a title='",
  `">`,
  "'>",
  "&quot; b=&quot;",
  "&#39; b",
  `\" b`,
  `it\'s`,
  "Ã©",
]

type HtmlLines = List<(u8, u8)> where it.size <= 8

test "whatever the lines in a block of HTML look like, a browser finds the same tags in it" (
  start: HtmlStart,
  lines: HtmlLines,
) {
  var block: Text = start.text
  for (mark, fragment) in lines {
    block.add("\n" + block_marks[Int(mark) % block_marks.size])
    block.add(html_fragments[Int(fragment) % html_fragments.size])
  }

  block.add("\n\"'>")
  output = repaired(:markdown, "{block}\n\nItâ€™s")
  expect output.ends_with("\n\nIt’s") and tags_in(output) == tags_in(block)
}

fn attribute_counts(page: Str) -> List<Int> {
  tags_in(page).filter_map(token => if token is :start(tag) { tag.attributes.size } else { none })
}

test "where no generator runs, a tag that begins in a highlighted example gains no attribute" {
  opening = each(`<a title="`, "<a title='", "<a title=", "<a ", `<pre><a title="`)
  text = each(html_fragments + ["b&#32;c=d", `\u0022 b`])
  page = "<p>\{% highlight a %}{opening}\{% endhighlight %}Ã© {text} \"'>"
  output = repaired(each(Format.markdown, Format.html), page)
  expect attribute_counts(output) == attribute_counts(page)
}

test "where no generator runs, a tag that begins in front matter gains no attribute" {
  opening = each(`<a title="`, "<a title='", "<a title=", "<a ", `<pre><a title="`)
  text = each(html_fragments + ["b&#32;c=d", `\u0022 b`])
  page = "{each("", "ï»¿")}---\na: {opening}\n---\nÃ© {text} \"'>"
  expect attribute_counts(repaired(:html, page)) == attribute_counts(page)
}

test "prose with no attribute in it is repaired after a < in a highlighted example" {
  article = "\{% highlight c %}\nif (a<b) c = \"d\";\n\{% endhighlight %}\nItâ€™s\n<p>Itâ€™s"
  expect repaired(each(Format.markdown, Format.html), article) == article.replace("â€™", "’")
}

const fragments: List<Text> = [
  "<",
  ">",
  "&",
  "amp;",
  "lt;",
  "gt;",
  "quot;",
  "#98;",
  "#47;",
  "&lt;",
  "&gt;",
  "&quot;",
  "&#39;",
  "b",
  "a x=",
  `"`,
  "'",
  "/",
  "!--",
  "-->",
  "<code>",
  "</code>",
  "&lt;code&gt;",
  "&lt;/code&gt;",
  "<title>",
  "`",
  `\`,
  "u003c",
  " ",
  "\n",
  "](",
  ")",
  "Ã©",
  "â€™",
  "é",
  "?",
  "```",
  "~~~",
  "*",
  "[",
  "]:",
  "$ ",
  "| ",
  "> ",
  "    ",
  "ï»¿",
  `{{`,
  `}}`,
  "<%",
  "%>",
]

test "a hostile page in an older encoding stays ASCII, and keeps its tags" (choices: List<u8>) {
  body = choices
    .map(choice => fragments[Int(choice) % fragments.size])
    .map(fragment => if fragment.bytes.is_ascii() { fragment } else { as_ascii_html(fragment) })
  page = "<meta charset=latin1>{body.join("")}"
  output = repaired(:html, page)
  expect output.bytes.is_ascii() and tags_in(output) == tags_in(page)
}

test "hostile articles keep their tags, and any damage that's left is flagged" (
  choices: List<u8>,
  format: Format,
) {
  article = choices.map(choice => fragments[Int(choice) % fragments.size]).join("")
  once = repaired(format, article)
  if format is :html { expect tags_in(once) == tags_in(article) }

  // A flagged word can become repairable once the words around it are.
  if flags(format, article).is_empty() and not is_divided_anew(format, article, once) {
    expect repair(format, once).findings.is_empty()
  }
}

// A second run has other stretches once a byte order mark has been restored. In plain text, so it
// may when a < or > has been, as at the start of a line.
fn is_divided_anew(format: Format, article: Str, once: Str) -> Bool {
  once.starts_with("\u{feff}") or (format is :text and outline(once) != outline(article))
}

// One form of code counts the same as another.
fn outline(text: Str) -> List<(pieces.Kind, Int, Int)> {
  layout.divide(:text, text).pieces.map(piece => {
    part = text[piece.start..piece.end]
    kind: pieces.Kind = if piece.kind is :code(_) { :code(:span) } else { piece.kind }
    (kind, part.count("\n"), part.count("`"))
  })
}

test "in plain text, a restored < or > can change how a second run divides the article" {
  expect repaired(:text, "&gt;```\n&lt;```") == ">```\n&lt;```"
  expect repaired(:text, "[&lt;-->]:&lt;") == "[<-->]:&lt;"
}

const field_fragments: List<Text> = [
  `<a title="`,
  "<a alt='",
  `">`,
  "'>",
  `](a "`,
  `")`,
  "\n\n[a]: b '",
  `\u0022`,
  `\u0027`,
  `\\`,
]

// Lists the tags, without the text of their fields.
fn bare_tags_in(page: Str) -> List<html.Token> {
  var tokens = tags_in(page)
  for edit token in tokens {
    if edit token is :start(tag) {
      for edit attribute in tag.attributes {
        if attribute.0 is "title" | "alt" { attribute.1 = "" }
      }
    }
  }

  tokens
}

test "with --fields, hostile articles keep their tags, and no two stretches overlap" (
  choices: List<u8>,
  format: Format,
  has_front_matter: Bool,
) {
  all = fragments + field_fragments + field_fragments + field_fragments
  body = choices.map(choice => all[Int(choice) % all.size]).join("")
  article: Text = if has_front_matter { "---\ntitle: \"{body}\"\n---\n{body}" } else { body }
  outcome = repair(format, article, with_fields: true)
  if format is :html and not has_front_matter {
    expect bare_tags_in(outcome.text) == bare_tags_in(article)
  }

  for index in 1..outcome.findings.size {
    expect outcome.findings[index - 1].end <= outcome.findings[index].start
  }
}
