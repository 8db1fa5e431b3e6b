// A stretch whose evidence is tied stays as it is, and is flagged.
import ./articles { Format, repair }
import ./findings { Finding }
import ./helpers { flags, repaired }
import ./systems { Systems, mangled }

table Symbol | character: Str | name: Str {
  copyright  | "©"            | "&copy;"
  accent     | "é"            | "&eacute;"
  dash       | "—"            | "&mdash;"
  ampersand  | "&"            | "&amp;"
  quote      | `"`            | "&quot;"
  apostrophe | "'"            | "&apos;"
}

type Notation = named | decimal | hexadecimal | json

fn Symbol.code(self, notation: Notation) -> Text {
  number = Int(@character.char_list()[0])
  match notation {
    :named => @name
    :decimal => "&#{number};"
    :hexadecimal => "&#x{number.hex(2)};"
    :json => "\\u{number.hex(4)}"
  }
}

// Sentences that show a code on purpose. `word` is the one that has the code.
table Lesson    | before: Str           | word: Str | after: Str {
  symbol_first  | "To show %, write "   | "@"       | " here."
  symbol_last   | "Write "              | "@,"      | " and get %."
  bracketed     | "The sign (%)\nis "   | "(@)"     | ""
  about_escapes | "It gets escaped as " | "@."      | ""
  about_entity  | ""                    | "@"       | " is an Entity."
}

table Block | before: Str | after: Str {
  bare      | ""          | ""
  tagged    | "<p>"       | "</p>"
  bulleted  | "- "        | ""
  after_tag | "a<br>"     | ""
}

test "a code that's shown on purpose stays as it is and is flagged as a tie, in every format" (
  symbol: Symbol,
  notation: Notation,
  lesson: Lesson,
  block: Block,
  format: Format,
) {
  is_html = format is :html or (format is :markdown and block is :tagged)
  ampersand = if is_html { "&amp;" } else { "&" }
  word = lesson.word.replace("@", symbol.code(notation).replace("&", ampersand))
  sentence =
    "{lesson.before}{word}{lesson.after}".replace("%", symbol.character.replace("&", ampersand))

  paragraph = "{block.before}{sentence}{block.after}"
  article = "Itâ€™s\n\n{paragraph}\n\ncafÃ©"
  outcome = repair(format, article)
  expect outcome.text == "It’s\n\n{paragraph}\n\ncafé"

  [_, Finding { start, end, outcome: :flagged(flag), .. }, _] =
    outcome.findings else panic("no flag")
  expect article[start..end] == word

  // HTML can't hold the bare & that \u0026 would leave, so there's no second reading to tie with.
  if is_html and symbol is :ampersand and notation is :json {
    expect flag == :would_be_markup
  } else {
    expect flag is :tied([first, second]) and first == word and second != word
  }
}

test "a code that's shown on purpose is a tie in bold, or between curly quotation marks" {
  article = each("The entity **&amp;copy;** is new", "Write &amp;copy; for “©”.")
  expect repaired(:markdown, article) == article and flags(:markdown, article) is [:tied(_)]
}

test "no punctuation around a code or its character hides the tie" {
  around = each("**%**", "_%_", "[%]", "\{%}", "“%”", "‘%’,", "«%»", "„%“", "%…", "—%", "「%」。")
  format = each(Format.all)
  code = if format is :html { "&amp;copy;" } else { "&copy;" }
  article = each(
    "Write {around.replace("%", code)} for ©",
    "Write {code} for {around.replace("%", "©")}",
    "The entity {around.replace("%", code)} is new",
  )
  expect repaired(format, article) == article and flags(format, article) is [:tied(_)]
}

test "a code that's alone in an element is a tie, but not a space or a sign between links" {
  shown = """
    <table><tr><td>&copy;</td><td>&amp;copy;</td><td> &amp;#169; </td></tr></table>
    <p>The entity <b>&amp;copy;</b> is short.</p>

    """
  damaged = `<p>&amp;nbsp;</p><p><a href="/">Home</a> &amp;raquo; <a href="/q">Q&amp;amp;A</a></p>`
  mended = `<p>&nbsp;</p><p><a href="/">Home</a> &raquo; <a href="/q">Q&amp;A</a></p>`
  format = each(Format.html, Format.markdown)
  expect repaired(format, shown + damaged) == shown + mended
  expect flags(format, shown + damaged) is [:tied(_), :tied(_), :tied(_)]
}

// Each % is all that an element holds. HTML lets some end tags be left out.
const holders: List<Text> = [
  "<td>%</td>",
  "See <B title='>'>%</b> here",
  "<li><i>%</i> a",
  "> <div>\n> <b>%</b>",
  "<p>%",
  "<tr><td>%<th>a",
  "<td>%<tr>",
  "<ul><li>%<li>a</ul>",
  "<ul><li>%</ul>",
  "<dt>%<dd>a",
  "<p>%<div>",
]

test "whatever code an element holds by itself, it stays as it is and is flagged as a tie" (
  symbol: Symbol,
  notation: Notation,
  is_html: Bool,
) {
  written = symbol.code(if notation is :json { :named } else { notation })
  for holder in holders {
    for ampersand in ["&amp;", "&#38;", "&amp;amp;"] {
      for space in ["", " \t", "\r\n", "\n\n", "\u{a0}"] {
        code = written.replace("&", ampersand)
        element = holder.replace("%", "{space}{code}{space}")
        outcome = repair(if is_html { :html } else { :markdown }, "Itâ€™s\n\n{element}")
        expect outcome.text == "It’s\n\n{element}"
        expect outcome.findings is [_, Finding { outcome: :flagged(:tied([first, second])), .. }]
          and first == code
          and second != code
      }
    }
  }
}

test "a code is repaired if it's for a space, or isn't all that an element holds" {
  article = each(
    "<td>&amp;{each("nbsp", "#160", "thinsp", "amp;emsp")};</td>",
    each("<a>a</a>%<a>b</a>", "<p>a<br>%</p>", "<p><a/>%</p>", "<p>%<b>a</b>", "<p>%.</p>", "<p>%%")
      .replace("%", "&amp;raquo;"),
  )
  outcome = repair(each(Format.html, Format.markdown), article)
  expect outcome.findings is [Finding { outcome: :repaired(_), .. }]
}

test "a table cell or emphasis in Markdown's own notation isn't an element" {
  article = each("| Copyright | &amp;copy; |", "It is **&amp;copy;** here")
  expect repaired(:markdown, article) == article.replace("&amp;copy;", "©")
}

// Each has two readings that score about the same.
table Doubt | text: Str {
  polish    | "Å›wiat"
  capitals  | "AMANHÃ…"
}

test "two close readings are a tie in every format, under any layers that came after" (
  doubt: Doubt,
  systems: Systems,
  block: Block,
  format: Format,
) {
  word = mangled(doubt.text, systems)

  article = "{block.before}the {word} menu{block.after}"
  expect repaired(format, article) == article
  expect flags(format, article) is [:tied([first, second])] and first != second
}

// Each % is a backslash that the author typed.
const typed_backslashes: List<Text> = [
  "%/", "a %/ b", "(%/:*?|)", "“%/”", "%/%/", "CORP%u123456.", "eu%u20133 or %/", "x%u2013201599",
]

test "a stretch whose backslashes may all be its author's is a tie, whatever else it suffered" (
  systems: Systems,
  format: Format,
) {
  // Markdown has its own \/, and a system that escapes backslashes leaves others that aren't typed.
  for typed in typed_backslashes.filter(it => format is not :markdown or not it.contains("/")) {
    others = systems.filter(it => it is not :add_slashes | :json_encoder)
    article = mangled("It’s " + typed.replace("%", `\`), others)
    expect repaired(format, article) == article and flags(format, article) is [:tied(_)]
  }
}

test "one backslash that isn't doubtful gets the others undone too" {
  (damaged, meant) = each(
    (`a\/`, "a/"),
    (`\/1`, "/1"),
    (`да\/нет`, "да/нет"),
    (`https:\/\/a.example`, "https://a.example"),
    (`It\'s`, "It's"),
    (`1\u20132015`, "1–2015"),
    (`é\u20132015`, "é–2015"),
    (`a\u2013b`, "a–b"),
    (`caf\u00e912`, "café12"),
  )
  (doubtful, undone) = each(("", ""), (` \/`, " /"), (` A\u20191`, " A’1"))
  format = each(Format.text, Format.html)
  expect repaired(format, damaged + doubtful) == meant + undone
}
