import html
import ./helpers { Newline, flags, repaired }
import ./systems { Sentence, System, Systems, mangled }

test "each paragraph gets its own chain, and the layout is kept" {
  article = "\u{feff}# Q&amp;amp;A\r\n\r\n- Itâ€™s\r\n- It\\'s  \r\n\r\n> It‚Äôs"
  expect repaired(:markdown, article) == "\u{feff}# Q&A\r\n\r\n- It’s\r\n- It's  \r\n\r\n> It’s"
  expect repair(:markdown, article).findings.size == 4
}

test "a flagged stretch stays as it is, while its neighbors are repaired" {
  article = "It&#39;s a caf\u{fffd}\n\nÅ›wiat\n\nIt&#39;s"
  expect repaired(:text, article) == "It&#39;s a caf\u{fffd}\n\nÅ›wiat\n\nIt's"
  expect flags(:text, article) == [:lost, :tied(["Å›wiat", "świat"])]
}

test "damage where it isn't safe to repair is flagged" {
  expect flags(:html, `<img alt="cafÃ©">`) == [:inside_markup]
  expect flags(:html, `<a href="?a&amp;b" onclick="f('it\'s')">`) == []
  expect flags(:markdown, "[a](?b&amp;amp;c)") == [:inside_markup]
  expect flags(:markdown, "If x<y then it\\'s less") == [:after_unclosed]
  expect flags(:html, "If x<y then it&acirc;s less") == [:after_unclosed]
}

// A layer that only doubles the backslash in a path leaves no evidence, so it can't be undone.
// That's a tie, except in Markdown, where the layers above it still come off.
fn recovered(format: Format, sentence: Sentence, systems: [System]) -> Text {
  var text: Text = sentence.text, doubled: Text = sentence.text
  for system in systems {
    next = system.mangle(text)
    if system is :add_slashes | :json_encoder {
      if next != text.replace(`\`, `\\`) { break }
      doubled = doubled.replace(`\`, `\\`)
    }

    text = next
  }

  if doubled == sentence.text or format is :markdown {
    doubled
  } else {
    mangled(sentence.text, systems)
  }
}

test "paragraphs that went through different systems all come back" (
  first: Sentence,
  first_systems: Systems,
  second: Sentence,
  second_systems: Systems,
  is_text: Bool,
) {
  code = "```\n{mangled(first.text, second_systems)}\n```"
  article =
    "{mangled(first.text, first_systems)}\n\n{code}\n- {mangled(second.text, second_systems)}\n"
  format: Format = if is_text { :text } else { :markdown }
  first_text = recovered(format, first, first_systems)
  second_text = recovered(format, second, second_systems)
  expect repaired(format, article) == "{first_text}\n\n{code}\n- {second_text}\n"
}

test "a browser shows a repaired page as it was written" (sentence: Sentence, systems: Systems) {
  page = "<p>{System.html_escaper.mangle(mangled(sentence.text, systems))}</p>"
  expect html.unescape(repaired(:html, page)) == "<p>{recovered(:html, sentence, systems)}</p>"
}

type Emphasis = List<(u8, u8)> where it.size <= 4

test "a sentence comes back wherever its author put marks of emphasis" (
  emphasis: Emphasis,
  systems: Systems,
) {
  marks: List<Text> = ["*", "**", "_", "__", "~", "~~"]
  var parts: List<Text> = ["The ", "café", "’", "s ", "“", "été", "”", "\u{a0}", "menu", "…", "."]
  for (place, mark) in emphasis {
    parts[Int(place) % parts.size].add(marks[Int(mark) % marks.size])
  }

  article = mangled(parts.join(""), systems)
  expect repaired(:markdown, article) == parts.join("")
}

test "a price or a formula that only looks like a clump isn't changed" {
  article = each("That's 2×£5 a month.", "The integral is √π.", "220 В±10%", "a Ø¾ inch pipe")
  expect repaired(each(Format.all), article) == article
}

test "no sum or price is ever changed" {
  operator = each("×", "÷", "≈", "≠", "≤", "≥", "±", "−", "–", "~")
  operand = each("£5", "€5", "¥5", "½", "π", "∞", "±5", "√2")
  sum = "It's {each("", "2", "2 ")}{operator}{operand} now"
  expect repaired(:text, sum) == sum
}

test "no root, size or tolerance is ever changed" {
  unit = each("В", "А", "Г", "Т", "Ом", "°С", "Å", "Ω", "µm")
  term = each("√π", "√∞", "Ø¼", "Ø½", "Ø¾", "{unit}±10%")
  measurement = "It's {each("", "220", "220 ", "220\u{a0}")}{term} now"
  expect repaired(:text, measurement) == measurement
}

// Each line's meaning depends on where the lines around it end.
const sensitive_lines: List<Text> = [
  "",
  "",
  "[cafÃ©]",
  "[café]: /a",
  "> [café]:",
  "> /a",
  "[a]: <b>",
  "&quot;b&quot;",
  "&quot;b",
  "c&quot;",
  "[a](<b)>",
  "&quot;c&quot;)",
  `it\'s \`,
  "don?t",
  "Itâ€™s",
  "x<y Ã©",
]

test "how the lines end makes no difference to what's repaired or flagged" (
  choices: List<u8>,
  format: Format,
) {
  article = choices.map(it => sensitive_lines[Int(it) % sensitive_lines.size]).join("\n")
  for newline in Newline.all {
    converted = article.replace("\n", newline.text)
    expect repaired(format, converted) == repaired(format, article).replace("\n", newline.text)
    expect flags(format, converted) == flags(format, article)
  }
}

test guess_format {
  "a.TXT", "<html>"       => :text
  "a.htm", "a"            => :html
  "html", "<p>a</p>"      => :markdown
  "", "\n<!DOCTYPE html>" => :html
}
