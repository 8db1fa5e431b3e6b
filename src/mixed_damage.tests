// The words of one paragraph may have been damaged in different ways. No repair may spoil one of
// them.
import html
import unicode
import ./articles { Format, repair }
import ./code_pages { CodePage }
import ./helpers { flags, repaired }
import ./systems { System, latin_letters }

test "a letter that's escaped in one sentence and misread in another is repaired in both" {
  expect repaired(:text, "Ask Jos&eacute;. The cafÃ© is open.\n") == "Ask José. The café is open.\n"
  expect repaired(:html, `<p>The caf\u00e9 is open. Upload your rÃ©sumÃ©.</p>`)
    == "<p>The café is open. Upload your résumé.</p>"

  (damaged, meant) = each(
    ("Upload your rÃ©sumÃ©. Ask Jos&#233;.", "Upload your résumé. Ask José."),
    ("See ma&amp;ntilde;ana and maÃ±ana.", "See mañana and mañana."),
    (`Ask Jos\u00e9. The cafÃƒÂ© is open.`, "Ask José. The café is open."),
    ("The gar&ccedil;on has opÃ§Ãµes.", "The garçon has opções."),
  )
  expect repaired(:markdown, damaged) == meant and flags(:markdown, damaged) == []
}

// The code pages in the chains of all the article's repairs.
fn pages_blamed(article: Str) -> List<CodePage> {
  repair(:text, article).findings
    .flat_map(finding => if finding.outcome is :repaired(made) { made.chain } else { [] })
    .filter_map(layer => if layer is :misread(page) { page } else { none })
}

test "each word's explanation is the damage that it suffered" {
  expect pages_blamed("Ask Jos&eacute;. The cafÃ© is open.") == [:windows_1252]
  expect pages_blamed("Ask Jos&eacute;. The caf√© is open.") == [:mac_roman]
}

test "Mac Roman is still repaired, and so are accents that are written as separate marks" {
  (damaged, meant) = each(
    ("Ask Jos&eacute;. The caf√© is open.", "Ask José. The café is open."),
    ("Upload your reÃÅsumeÃÅ at the cafeÃÅ.", unicode.nfd("Upload your résumé at the café.")),
    ("FuÌˆr groÌˆÃŸere Dateien.", unicode.nfd("Für größere Dateien.")),
  )
  expect repaired(:text, damaged) == meant and flags(:text, damaged) == []
}

test "a chain that suits one sentence doesn't destroy a letter in another" {
  expect repaired(:text, "The caf√© is shut. The cafÃ© is open.")
    == "The café is shut. The café is open."
  expect repaired(:text, "It‚Äôs Jos&eacute;. The cafÃ© is open.") == "It’s José. The café is open."

  article = each("It‚Äôs Jo&atilde;o. Ask JoÃ£o.", "l&rsquo;&eacute;cole du caf&radic;&copy;")
  expect repaired(:text, article) == article and flags(:text, article) is [:tied(_)]
}

// Each % is a letter. With some letters, these look like a clump, or have a place for an accent.
const word_shapes: List<Text> = ["caf%", "Jo%o", "ma%tre", "s%k", "l’%cole", "CAF%™", "N%®"]

// A word that's flagged stays as it was, and a page may keep its own layer of references.
fn is_meant_or_kept(format: Format, output: Str, meant: Str, damaged: Str) -> Bool {
  output == damaged or (if format is :html { html.unescape(output) } else { "{output}" }) == meant
}

test "a letter that's both escaped and misread never turns into something else" {
  letter = "{each(latin_letters)}"
  first = each(word_shapes).replace("%", letter)
  second = each(word_shapes).replace("%", letter)
  escaped = each(System.numeric_escaper, System.json_encoder).mangle(first)
  for format in Format.all {
    for page in CodePage.all {
      for misread in [page.decode(second), System.windows.mangle(page.decode(second))] {
        (left, some(right)) = repaired(format, "{escaped} | {misread}").cut_text(" | ")
          else panic("the divider is gone")
        expect is_meant_or_kept(format, left, first, escaped)
        expect is_meant_or_kept(format, right, second, misread)
      }
    }
  }
}

test "a letter that's both escaped and misread within one word never turns into something else" {
  letter = "{each(latin_letters)}"
  word = each(word_shapes).replace("%", letter)
  damaged = "{System.numeric_escaper.mangle(word)}/{each(CodePage.all).decode(word)}"
  format = each(Format.all)
  expect is_meant_or_kept(format, repaired(format, damaged), "{word}/{word}", damaged)
}

test "two words that come back by themselves also do if one is escaped and the other misread" {
  word = each(word_shapes).replace("%", "{each(latin_letters)}")
  damaged: List<Text> = [System.numeric_escaper.mangle(word), each(CodePage.all).decode(word)]
  if damaged.any(it => repaired(:text, it) != word) { return }
  expect repaired(:text, each(damaged, damaged.reversed()).join(". ")) == "{word}. {word}"
}

test "an escaped and misread letter is safe beside a third misread word, or if escaped again" {
  letter = "{each(latin_letters)}"
  word = each(word_shapes).replace("%", letter)
  escaped = System.numeric_escaper.mangle(word)
  for page in CodePage.all {
    for misread in [page.decode(word), System.numeric_escaper.mangle(page.decode(word))] {
      for third in CodePage.all.map(it => it.decode("It’s")) {
        output = repaired(:text, "{escaped} {misread} {third}")
        [left, right, _] = output.split(' ').list() else panic("a word is gone")
        expect is_meant_or_kept(:text, left, word, escaped)
        expect is_meant_or_kept(:text, right, word, misread)
      }
    }
  }
}

const accented: List<Text> = [
  "It’s open.",
  "The café has a crème brûlée.",
  "Ask José in São Paulo, mañana.",
  "Le garçon a un menú.",
  "Så många år.",
]

test "two sentences that were read in different code pages both come back" {
  meant = [each(accented), each(accented)]
  article = "{each(CodePage.all).decode(meant[0])} {each(CodePage.all).decode(meant[1])}"
  expect repaired(:text, article) == meant.join(" ")
}

test "good writing that only looks like a clump isn't spoiled beside a misread sentence" {
  good = each("C’est l’école.", "L’épée", "Fuß“")
  output = repaired(:text, "{good} {each(CodePage.all).decode(each(accented))}")
  expect output.starts_with(good)
}

test "a letter with a separate accent, escaped and read as Mac Roman, doesn't become two letters" {
  article = "Ask ba&#803;n. Ask baÃ£n."
  expect repaired(:text, article) == "Ask ba\u{323}n. Ask baÃ£n."
  expect flags(:text, article) == [:tied(["baãn.", "ba\u{323}n."])]
}

// Mac Roman makes some of their accents into Ã£, Ã® and Ã¶, as Windows does ã, î and ö.
const decomposed: List<Text> = [
  "Cảm ơn bạn, Việt Nam.",
  "Dziękuję, to łatwe.",
  "Mulțumesc și ție, Mădălina.",
  "Kṛṣṇa and Rāma.",
].map(it => unicode.nfd(it))

test "accents that are separate marks come back from any code page, beside an escaped word too" {
  sentence = each(decomposed)
  damaged = each(CodePage.all).decode(sentence)
  expect repaired(:text, damaged) == sentence
  expect repaired(:text, "Ask Jos&eacute;. {damaged}") == "Ask José. {sentence}"
}

test "a separate accent that's both escaped and misread never turns into something else" {
  sentence = each(decomposed)
  escaped = each(System.numeric_escaper, System.json_encoder).mangle(sentence)
  article = "{escaped} {each(CodePage.all).decode(sentence)}"
  format = each(Format.all)
  words = repaired(format, article).split(' ').list()
  for at, meant in "{sentence} {sentence}".split(' ').list() {
    expect is_meant_or_kept(format, words[at], meant, article.split(' ').list()[at])
  }
}
