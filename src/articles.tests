import html
import ./helpers { Newline, flags, repaired, tags_in }
import ./systems { Sentence, System, Systems, as_ascii_html, mangled }

test "each paragraph gets its own chain, and the layout is kept" {
  article = "\u{feff}# Q&amp;amp;A\r\n\r\n- Itâ€™s\r\n- It\\'s  \r\n\r\n> It‚Äôs"
  expect repaired(:markdown, article) == "\u{feff}# Q&A\r\n\r\n- It’s\r\n- It's  \r\n\r\n> It’s"
  expect repair(:markdown, article).findings.size == 4
}

test "escaped markup stays escaped" {
  expect repaired(:html, "<p>&amp;lt;script&amp;gt;</p>") == "<p>&lt;script&gt;</p>"
  expect repaired(:markdown, "&amp;lt;script&amp;gt;") == "&lt;script&gt;"
  expect repaired(:markdown, "&amp;#91;a&amp;#93;(b)") == "&#91;a&#93;(b)"
  expect repaired(:markdown, "[a](b &quot;c&quot;)") == "[a](b &quot;c&quot;)"
  expect repaired(:markdown, "it\\'s\\\\`<b>`") == "it\\'s\\\\`<b>`"
  expect repaired(:text, "&amp;lt;script&amp;gt;") == "&amp;lt;script&amp;gt;"
  expect repaired(:text, "<b title=x &gt;") == "<b title=x &gt;"
}

test "a flagged stretch stays as it is, while its neighbors are repaired" {
  article = "It&#39;s a caf\u{fffd}\n\nÅ›wiat\n\nIt&#39;s"
  expect repaired(:text, article) == "It&#39;s a caf\u{fffd}\n\nÅ›wiat\n\nIt's"
  expect flags(:text, article) == [:lost, :tied(["Å›wiat", "świat"])]
}

test "damage where it isn't safe to repair is flagged" {
  expect flags(:html, `<img alt="cafÃ©">`) == [:inside_markup]
  expect flags(:html, `<a href="?a&amp;b" onclick="f('it\'s')">`) == []
  expect flags(:markdown, "[a](?b&amp;amp;c)") == [:inside_markup]
  expect flags(:markdown, "If x<y then it\\'s less") == [:after_unclosed]
  expect flags(:html, "If x<y then it&acirc;s less") == [:after_unclosed]
}

test "a price or a formula that only looks like a clump isn't changed" {
  article = each("That's 2×£5 a month.", "The integral is √π.", "220 В±10%", "a Ø¾ inch pipe")
  expect repaired(each(Format.all), article) == article
}

test "an end tag with no name is markup, and what follows it is prose" {
  expect repaired(:text, "</><<&gt;") == "</><<>"
  expect repaired(each(Format.text, Format.markdown), "a </>itâ€™s") == "a </>it’s"
}

test "in plain text, a restored < or > can change how a second run divides the article" {
  expect repaired(:text, "&gt;```\n&lt;```") == ">```\n&lt;```"
  expect repaired(:text, "[&lt;-->]:&lt;") == "[<-->]:&lt;"
}

test guess_format {
  "a.TXT", "<html>"       => :text
  "a.htm", "a"            => :html
  "html", "<p>a</p>"      => :markdown
  "", "\n<!DOCTYPE html>" => :html
}

// A layer that only doubles the backslash in a path leaves no evidence, so it can't be undone.
// That's a tie, except in Markdown, where the layers above it still come off.
fn recovered(format: Format, sentence: Sentence, systems: [System]) -> Text {
  var text: Text = sentence.text, doubled: Text = sentence.text
  for system in systems {
    next = system.mangle(text)
    if system is :add_slashes | :json_encoder {
      if next != text.replace(`\`, `\\`) { break }
      doubled = doubled.replace(`\`, `\\`)
    }

    text = next
  }

  if doubled == sentence.text or format is :markdown {
    doubled
  } else {
    mangled(sentence.text, systems)
  }
}

test "paragraphs that went through different systems all come back" (
  first: Sentence,
  first_systems: Systems,
  second: Sentence,
  second_systems: Systems,
  is_text: Bool,
) {
  code = "```\n{mangled(first.text, second_systems)}\n```"
  article =
    "{mangled(first.text, first_systems)}\n\n{code}\n- {mangled(second.text, second_systems)}\n"
  format: Format = if is_text { :text } else { :markdown }
  first_text = recovered(format, first, first_systems)
  second_text = recovered(format, second, second_systems)
  expect repaired(format, article) == "{first_text}\n\n{code}\n- {second_text}\n"
}

test "a browser shows a repaired page as it was written" (sentence: Sentence, systems: Systems) {
  page = "<p>{System.html_escaper.mangle(mangled(sentence.text, systems))}</p>"
  expect html.unescape(repaired(:html, page)) == "<p>{recovered(:html, sentence, systems)}</p>"
}

type Emphasis = List<(u8, u8)> where it.size <= 4

test "a sentence comes back wherever its author put marks of emphasis" (
  emphasis: Emphasis,
  systems: Systems,
) {
  marks: List<Text> = ["*", "**", "_", "__", "~", "~~"]
  var parts: List<Text> = ["The ", "café", "’", "s ", "“", "été", "”", "\u{a0}", "menu", "…", "."]
  for (place, mark) in emphasis {
    parts[Int(place) % parts.size].add(marks[Int(mark) % marks.size])
  }

  article = mangled(parts.join(""), systems)
  expect repaired(:markdown, article) == parts.join("")
}

test "no sum or price is ever changed" {
  operator = each("×", "÷", "≈", "≠", "≤", "≥", "±", "−", "–", "~")
  operand = each("£5", "€5", "¥5", "½", "π", "∞", "±5", "√2")
  sum = "It's {each("", "2", "2 ")}{operator}{operand} now"
  expect repaired(:text, sum) == sum
}

test "no root, size or tolerance is ever changed" {
  unit = each("В", "А", "Г", "Т", "Ом", "°С", "Å", "Ω", "µm")
  term = each("√π", "√∞", "Ø¼", "Ø½", "Ø¾", "{unit}±10%")
  measurement = "It's {each("", "220", "220 ", "220\u{a0}")}{term} now"
  expect repaired(:text, measurement) == measurement
}

test "a tag's attribute can't be ended by a repair on a line that looks like a list item" {
  article = "<div title=\"a\n- &quot; onmouseover=&quot;alert(1)&quot; b\n- \">c</div>\n"
  expect repaired(:markdown, article) == article
}

// Each line's meaning depends on where the lines around it end.
const sensitive_lines: List<Text> = [
  "",
  "",
  "[cafÃ©]",
  "[café]: /a",
  "> [café]:",
  "> /a",
  "[a]: <b>",
  "&quot;b&quot;",
  "&quot;b",
  "c&quot;",
  "[a](<b)>",
  "&quot;c&quot;)",
  `it\'s \`,
  "don?t",
  "Itâ€™s",
  "x<y Ã©",
]

test "how the lines end makes no difference to what's repaired or flagged" (
  choices: List<u8>,
  format: Format,
) {
  article = choices.map(it => sensitive_lines[Int(it) % sensitive_lines.size]).join("\n")
  for newline in Newline.all {
    converted = article.replace("\n", newline.text)
    expect repaired(format, converted) == repaired(format, article).replace("\n", newline.text)
    expect flags(format, converted) == flags(format, article)
  }
}

// Each begins a block of HTML, which a renderer passes on as it is, up to the next blank line.
table HtmlStart | text: Str {
  element       | "<div>"
  closing_tag   | "a\n</TD> b"
  lone_tag      | "<img src=a>"
  open_element  | "<p"
}

const block_marks: List<Text> = [
  "- ", "1. ", "# ", "| ", "> ", "$ ", "    ", "[a]: ", "***\n", "```\n```\n", "",
]

const html_fragments: List<Text> = [
  `<a title="`,
  "<a title='",
  `">`,
  "'>",
  "&quot; b=&quot;",
  "&#39; b",
  `\" b`,
  `it\'s`,
  "Ã©",
]

type HtmlLines = List<(u8, u8)> where it.size <= 8

test "whatever the lines in a block of HTML look like, a browser finds the same tags in it" (
  start: HtmlStart,
  lines: HtmlLines,
) {
  var block: Text = start.text
  for (mark, fragment) in lines {
    block.add("\n" + block_marks[Int(mark) % block_marks.size])
    block.add(html_fragments[Int(fragment) % html_fragments.size])
  }

  block.add("\n\"'>")
  output = repaired(:markdown, "{block}\n\nItâ€™s")
  expect output.ends_with("\n\nIt’s") and tags_in(output) == tags_in(block)
}

fn attribute_counts(page: Str) -> List<Int> {
  tags_in(page).filter_map(token => if token is :start(tag) { tag.attributes.size } else { none })
}

test "where no generator runs, a tag that begins in a highlighted example gains no attribute" {
  opening = each(`<a title="`, "<a title='", "<a title=", "<a ", `<pre><a title="`)
  text = each(html_fragments + ["b&#32;c=d", `\u0022 b`])
  page = "<p>\{% highlight a %}{opening}\{% endhighlight %}Ã© {text} \"'>"
  output = repaired(each(Format.markdown, Format.html), page)
  expect attribute_counts(output) == attribute_counts(page)
}

test "where no generator runs, a tag that begins in front matter gains no attribute" {
  opening = each(`<a title="`, "<a title='", "<a title=", "<a ", `<pre><a title="`)
  text = each(html_fragments + ["b&#32;c=d", `\u0022 b`])
  page = "{each("", "ï»¿")}---\na: {opening}\n---\nÃ© {text} \"'>"
  expect attribute_counts(repaired(:html, page)) == attribute_counts(page)
}

test "prose with no attribute in it is repaired after a < in a highlighted example" {
  article = "\{% highlight c %}\nif (a<b) c = \"d\";\n\{% endhighlight %}\nItâ€™s\n<p>Itâ€™s"
  expect repaired(each(Format.markdown, Format.html), article) == article.replace("â€™", "’")
}

const fragments: List<Text> = [
  "<",
  ">",
  "&",
  "amp;",
  "lt;",
  "gt;",
  "quot;",
  "#98;",
  "#47;",
  "&lt;",
  "&gt;",
  "&quot;",
  "&#39;",
  "b",
  "a x=",
  `"`,
  "'",
  "/",
  "!--",
  "-->",
  "<code>",
  "</code>",
  "&lt;code&gt;",
  "&lt;/code&gt;",
  "<title>",
  "`",
  `\`,
  "u003c",
  " ",
  "\n",
  "](",
  ")",
  "Ã©",
  "â€™",
  "é",
  "?",
  "```",
  "~~~",
  "*",
  "[",
  "]:",
  "$ ",
  "| ",
  "> ",
  "    ",
  "ï»¿",
  `{{`,
  `}}`,
  "<%",
  "%>",
]

test "a hostile page in an older encoding stays ASCII, and keeps its tags" (choices: List<u8>) {
  body = choices
    .map(choice => fragments[Int(choice) % fragments.size])
    .map(fragment => if fragment.bytes.is_ascii() { fragment } else { as_ascii_html(fragment) })
  page = "<meta charset=latin1>{body.join("")}"
  output = repaired(:html, page)
  expect output.bytes.is_ascii() and tags_in(output) == tags_in(page)
}

test "hostile articles keep their tags, and any damage that's left is flagged" (
  choices: List<u8>,
  format: Format,
) {
  article = choices.map(choice => fragments[Int(choice) % fragments.size]).join("")
  once = repaired(format, article)
  if format is :html { expect tags_in(once) == tags_in(article) }

  // A flagged word can become repairable once the words around it are.
  if flags(format, article).is_empty() and not is_divided_anew(format, article, once) {
    expect repair(format, once).findings.is_empty()
  }
}

// A second run has other stretches once a byte order mark has been restored. In plain text, so it
// may when a < or > has been, as at the start of a line.
fn is_divided_anew(format: Format, article: Str, once: Str) -> Bool {
  once.starts_with("\u{feff}") or (format is :text and outline(once) != outline(article))
}

// One form of code counts the same as another.
fn outline(text: Str) -> List<(pieces.Kind, Int, Int)> {
  layout.divide(:text, text).pieces.map(piece => {
    part = text[piece.start..piece.end]
    kind: pieces.Kind = if piece.kind is :code(_) { :code(:span) } else { piece.kind }
    (kind, part.count("\n"), part.count("`"))
  })
}

const field_fragments: List<Text> = [
  `<a title="`,
  "<a alt='",
  `">`,
  "'>",
  `](a "`,
  `")`,
  "\n\n[a]: b '",
  `\u0022`,
  `\u0027`,
  `\\`,
]

// Lists the tags, without the text of their fields.
fn bare_tags_in(page: Str) -> List<html.Token> {
  var tokens = tags_in(page)
  for edit token in tokens {
    if edit token is :start(tag) {
      for edit attribute in tag.attributes {
        if attribute.0 is "title" | "alt" { attribute.1 = "" }
      }
    }
  }

  tokens
}

test "with --fields, hostile articles keep their tags, and no two stretches overlap" (
  choices: List<u8>,
  format: Format,
  has_front_matter: Bool,
) {
  all = fragments + field_fragments + field_fragments + field_fragments
  body = choices.map(choice => all[Int(choice) % all.size]).join("")
  article: Text = if has_front_matter { "---\ntitle: \"{body}\"\n---\n{body}" } else { body }
  outcome = repair(format, article, with_fields: true)
  if format is :html and not has_front_matter {
    expect bare_tags_in(outcome.text) == bare_tags_in(article)
  }

  for index in 1..outcome.findings.size {
    expect outcome.findings[index - 1].end <= outcome.findings[index].start
  }
}
