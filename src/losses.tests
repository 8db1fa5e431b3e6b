// A stretch that has lost characters stays as it is, and is flagged.
import html
import unicode
import ./articles { Format, repair }
import ./code_pages { CodePage }
import ./helpers { flags, repaired }
import ./systems { System, Systems, as_ascii_html, latin_letters, mangled }

table Contraction | text: Str {
  it_is           | "It’s"
  cafe_is         | "café’s"
  she_would       | "she’d"
  you_will        | "you’ll"
  we_are          | "We’re"
  i_have          | "I’ve"
  do_not          | "don’t"
  i_am            | "I’m"
}

table Setting | before: Str | after: Str {
  alone       | ""          | ""
  sentence    | "So "       | " in the café."
  quoted      | `Say "`     | `", please`
  emphasized  | "_"         | "_"
  line_end    | "("         | "\nQ&A)"
}

// What a system does with the control characters that are left when UTF-8 is read as Latin-1.
table Loser | replacement: Str {
  drops     | ""
  asks      | "?"
  replaces  | "\u{fffd}"
}

test "a contraction that lost part of its apostrophe is flagged, whatever came after" (
  contraction: Contraction,
  setting: Setting,
  loser: Loser,
  systems: Systems,
  format: Format,
) {
  remains = System.latin_1.mangle("’").replace("\u{80}\u{99}", loser.replacement.repeat(2))
  word = contraction.text.replace("’", remains)
  article = mangled(setting.before + word + System.latin_1.mangle(setting.after), systems)

  expect repaired(format, article) == article
  expect flags(format, article) == [:lost]
}

test "a loss is flagged wherever it is, except in code" {
  loss = each("caf\u{fffd}", "caf&#65533;", `caf\ufffd`, "don?t", "itâs", "â€œyesâ€ a")
  place = each(
    "%",
    "# %",
    `<img alt="%">`,
    `[a](b "%")`,
    `[a]: b "%"`,
    "---\ntitle: %\n---\n",
    "x<y %",
    "&lt;tt&gt;%&lt;/tt&gt;",
  )
  article = place.replace("%", loss)
  format = each(Format.all)
  expect repaired(format, article) == article and not flags(format, article).is_empty()
}

test "a loss in a tag or in front matter is flagged" {
  expect flags(:html, "<img alt=\"caf\u{fffd}\">") == [:inside_markup]
  expect flags(:markdown, "---\ntitle: Donât panic\n---\n") == [:inside_markup]
}

test "a stretch that lost a byte which Windows leaves unassigned isn't half repaired" {
  article = each("Ãndice de pÃ¡ginas", "Ð¿Ñ€Ð¸Ð²ÐµÑ‚ Ñ Ð½Ð°Ð¼Ð¸", "Itâ€™s done ðŸ‘")
  expect repaired(:text, article) == article and flags(:text, article) == [:lost]
}

// Each has a character with a byte that its code page leaves unassigned.
table Casualty | text: Str                | page: CodePage {
  spanish      | "Índice de páginas"      | :windows_1252
  czech        | "položka v hlavičce"     | :windows_1252
  latvian      | "šī datne ir apstrādāta" | :windows_1252
  russian      | "привет с нами"          | :windows_1252
  greek        | "καλή μέρα σας"          | :windows_1252
  vietnamese   | "ô điều khiển"           | :windows_1252
  japanese     | "設定 あり"              | :windows_1252
  thumb        | "Thanks 👍"              | :windows_1252
  snake        | "It’s 🐍 time"           | :windows_1252
  cyrillic     | "Иван и Мария"           | :windows_1251
}

test "a stretch whose code page couldn't hold one of its bytes is flagged, whatever came after" (
  casualty: Casualty,
  loser: Loser,
  systems: Systems,
  format: Format,
) {
  article = mangled(with_bytes_lost(casualty.text, casualty.page, loser), systems)

  expect repaired(format, article) == article
  expect flags(format, article) == [:lost]
}

test "a loss straight after a clump isn't after a letter, but the word is still flagged" {
  expect flags(each(Format.all), "cafÃ©âs") == [:unexplained]
}

test "whatever a cut clump follows, a stretch that was misread elsewhere too is lost" (
  systems: Systems,
  format: Format,
) {
  for word in ["pdf", "PDF", "A", "CAFÉ", "Straße", "ДА", "5"] {
    for cut in ["\u{a0}file", "\u{a0}:", "à b", "\u{a0}"] {
      article = mangled(System.windows.mangle("It’s {word}{cut}").replace("\u{a0}", " "), systems)
      expect repaired(format, article) == article and flags(format, article) == [:lost]
    }
  }
}

test "a word in capitals that ends in Ã or Â is good text, and comes back from any damage" (
  systems: Systems,
) {
  for meant in ["HÂLÂ burada", "IRMÃ E irmão", "It’s AMANHÃ?"] {
    article = mangled(meant, systems)
    expect repaired(:text, article) == meant and flags(:text, article) == []
  }
}

fn all_emoji() -> List<Text> {
  var emoji = List<Text>()
  for range in (unicode.property_ranges("Emoji") else panic("no such property")).chunks(2) {
    for code in range[0]..=range[1] {
      emoji.push("{Char.of(u32(code)) else panic("no character")}")
    }
  }

  emoji
}

fn with_bytes_lost(text: Str, page: CodePage, loser: Loser) -> Text {
  page.decode(text)
    .char_list()
    .map(c => if 0x80 <= Int(c) <= 0x9f { "{loser.replacement}" } else { "{c}" })
    .join("")
}

test "what's left of any emoji is lost, where it stands as a word" {
  shape = each("%", "%\u{fe0f}", "%%", "%\u{1f3fd}", "%\u{200d}♂")
  place = each("% Yes", "Click (%).", "|%|")
  loser = each(Loser.drops, Loser.asks)
  for emoji in all_emoji().map(it => shape.replace("%", it)) {
    remains = with_bytes_lost(emoji, :windows_1252, loser)

    // All that's left of ⏏ is a real word.
    if remains == CodePage.windows_1252.decode(emoji) or remains == "â" { continue }
    article = place.replace("%", remains)
    expect (article, flags(:text, article)) == (article, [:lost])
  }
}

test "what's left of an emoji is lost in Windows-1251 too, and under any later damage" (
  systems: Systems,
  format: Format,
) {
  for (emoji, page) in [
    ("😀", CodePage.windows_1251),
    ("❌", :windows_1252),
    ("⚠️", :windows_1252),
  ] {
    article = mangled("Say \"{with_bytes_lost(emoji, page, :drops)}\" now", systems)
    expect repaired(format, article) == article and flags(format, article) == [:lost]
  }
}

test "what's left of an emoji is lost in curly quotation marks" {
  article = each("“%”", "‘%’,", "«%»", "“% No”").replace("%", each("âŒ", "â³", "â–¶ï¸"))
  expect repaired(:text, article) == article and flags(:text, article) == [:lost]

  // Here the opening mark is only the end of a clump.
  expect repaired(:text, "ACCIÃ“â€” a") == "ACCIÓ— a"
}

test "a symbol that lost nothing isn't taken for what's left of an emoji" {
  page = each(CodePage.all)
  symbols = List.filled_by(0x1000, it => "{Char.of(u32(0x2000 + it)) else panic("no character")}")
  for symbol in symbols + all_emoji() {
    article = page.decode("It’s {symbol} now")
    expect (article, flags(:text, article).has(:lost)) == (article, false)
  }
}

test "good text isn't taken for what's left of an emoji" {
  article = each("Dewch â ni, â’r plant", "The letter “â” or „â“", "в\u{a0}5 часов, в№5", "âœuf")
  expect repair(each(Format.all), article).findings == []
}

test "a word isn't half repaired where a number stands for the byte that Windows-1251 lacks" {
  article = "F&#1056;&#8220;&#1057;&#152;r"
  format = each(Format.all)
  expect repaired(format, article) == article and flags(format, article) == [:unexplained]
}

test "a misread word that's all written as numbers, controls too, comes back or is flagged" {
  meant = each(latin_letters.map(it => "It’s a{it}b") + ["Für", "Øre", "Иван", "‘a", "😀"])
  once = each(CodePage.all).decode(meant)
  article = as_ascii_html(each(CodePage.all.map(page => page.decode(once)) + [once]))
  format = each(Format.text, Format.html)
  expect html.unescape(repaired(format, article)) == meant or not flags(format, article).is_empty()
}
