// Examines a run of prose: as one stretch if one chain explains it, and otherwise word by word, as
// when someone has typed a new sentence into a damaged paragraph.
import unicode
import ./characters { blanks }
import ./escapes
import ./findings { Finding }
import ./repair { Repair }
import ./search { Outcome }
import ./separate_accents { twin_of }
import ./signs
import ./syntax { Syntax }

// The stems of the words that an article would use to talk about a code that it shows on purpose.
const escaping_terms: List<Text> = ["entity", "entities", "escap", "encod", "garbled", "mojibake"]

// What the rest of a run says about a word in it.
data Context {
  is_about_escaping: Bool,
  lone_characters: Set<Char>,        // such as the last word of "Write &amp; for &."
  referenced_characters: Set<Char>,  // those that Markdown shows for a word such as &copy;
  accents: Set<Char>,                // the separate ones whose clump is also a letter's
  has_bare_single_quote: Bool,
  has_bare_double_quote: Bool,
}

// `offset` is where the run starts in its article.
pub fn examine(syntax: Syntax, run: Str, offset: Size) -> List<Finding> {
  claim every finding in result { offset <= finding.start and finding.end <= offset + run.size }
  claim every finding in result { finding.field is none }

  lead = run.bytes.skip(0, blanks)
  examine_stretch(syntax, run[lead..].trim_end_chars(blanks), offset + lead)
}

fn examine_stretch(syntax: Syntax, stretch: Str, start: Size) -> List<Finding> {
  claim every finding in result {
    start <= finding.start and finding.end <= start + stretch.size and finding.field is none
  }

  // A stretch that has lost characters, or whose readings are tied, is flagged whole.
  claim if search.judge(syntax, stretch) is some(:flagged(:lost) | :flagged(:tied(_))) {
    result is [only]
      and only.outcome is :flagged(:lost) | :flagged(:tied(_))
      and only.start == start
      and only.end == start + stretch.size
  }

  // Whatever is wrong with a stretch, something is reported, and nothing is if it's sound.
  claim result.is_empty() == (search.judge(syntax, stretch) is none)

  outcome = search.judge(syntax, stretch) else return []
  whole: List<Finding> = [Finding { start, end: start + stretch.size, outcome }]
  if outcome is :flagged(:lost) | :flagged(:tied(_)) { return whole }

  context = context_of(syntax, stretch)
  if outcome is :repaired(made) and not context.may_speak_against_a_word(made) { return whole }

  // A loss holds back the whole stretch, even if only the word by itself reveals it.
  words = examine_words(syntax, stretch, start, context)
  if words.any(word => word.outcome is :flagged(:lost)) {
    return [Finding { start, end: start + stretch.size, outcome: :flagged(:lost) }]
  }

  if outcome is :repaired(_) {
    shows_a_code = words.any(word => word.outcome is :flagged(:tied(_)))
    return if shows_a_code { words } else { whole }
  }

  if words.is_empty() { whole } else { words }
}

fn examine_words(syntax: Syntax, stretch: Str, offset: Size, context: Context) -> List<Finding> {
  claim every finding in result {
    offset <= finding.start and finding.end <= offset + stretch.size and finding.field is none
  }

  var findings = List<Finding>(), start = 0
  while start < stretch.size {
    end = start + stretch.bytes[start..].find_in_or_end(blanks)
    if judge_word(syntax, stretch[start..end], context) is some(outcome) {
      findings.push(Finding { start: offset + start, end: offset + end, outcome })
    }

    start = stretch.bytes.skip(end, blanks)
  }

  findings
}

fn judge_word(syntax: Syntax, word: Str, context: Context) -> Outcome? {
  outcome = try search.judge(syntax, word)
  :repaired(made) = outcome else return outcome
  if context.speaks_against(made.before, made.after) {
    return :flagged(:tied([made.before, made.after]))
  }

  if context.with_accent(made.before, made.after) is some(rival) {
    return :flagged(:tied([made.after, rival]))
  }

  outcome
}

fn context_of(syntax: Syntax, stretch: Str) -> Context {
  seen = signs.as_seen(syntax, stretch)
  lowered = seen.lower_ascii()
  Context {
    is_about_escaping: escaping_terms.any(term => lowered.contains(term)),
    lone_characters: lone_characters_in(seen),
    referenced_characters: if syntax is :markdown and seen.has('&') {
      lone_characters_in(escapes.decode_references(seen))
    } else {
      Set()
    },
    accents: Set.of(
      escapes.unescape_fully(stretch).text.char_list().filter(it => twin_of(it) is not none)
    ),
    has_bare_single_quote: seen.count("'") > seen.count(`\'`),
    has_bare_double_quote: seen.count(`"`) > seen.count(`\"`),
  }
}

// Judging each word is slow, so the repair of a whole stretch is first compared word for word.
fn Context.may_speak_against_a_word(self, made: Repair) -> Bool {
  if @is_about_escaping { return true }
  var repaired_words = made.after.words()
  for before in made.before.words() {
    after = repaired_words.next() else return true
    if before == after { continue }
    if @speaks_against(before, after) or @with_accent(before, after) is not none { return true }
  }

  repaired_words.next() is not none
}

// Returns whether the rest of the run gives as good a reason to think that the word is as meant.
fn Context.speaks_against(self, before: Str, after: Str) -> Bool {
  if lone_part(escapes.decode_references(after)).chars.any(it => @may_show_code_for(it, before)) {
    return true
  }

  // An escaper would have caught the other quotes too, so this may be the end of "C:\My Files\".
  (@has_bare_double_quote and before.contains(`\"`))
    or (@has_bare_single_quote and has_escaped_quotation_mark(before))
}

// Returns the word's other reading, if a letter that it gains may be one of the run's accents.
fn Context.with_accent(self, before: Str, after: Str) -> Text? {
  for accent in @accents {
    letter = "{try twin_of(accent)}"
    shown = escapes.unescape_fully(after).text
    if shown.contains(letter) and not escapes.unescape_fully(before).text.contains(letter) {
      return shown.replace(letter, "{accent}")
    }
  }

  none
}

fn Context.may_show_code_for(self, character: Char, word: Str) -> Bool {
  if is_plain_letter(character, word) { return false }
  @is_about_escaping
    or @lone_characters.has(character)
    // Markdown shows &amp;copy; as a code, but &copy; as the character itself.
    or (@referenced_characters.has(character) and lone_part(escapes.decode_references(word)) == "")
}

// In &ldquo;I, the codes are only for the punctuation around the word's one letter.
fn is_plain_letter(character: Char, word: Str) -> Bool {
  if not unicode.is_letter(character) and not character.is_digit() { return false }
  plain = escapes.unescape_fully(word)
  size = character.utf8_size()
  plain.text.bytes.find_bytes("{character}") is some(at)
    and plain.place_of(at + size) - plain.place_of(at) == size
}

fn lone_characters_in(text: Str) -> Set<Char> {
  var characters = Set<Char>()
  for word in text.words() {
    for character in lone_part(word).chars { characters.add(character) }
  }

  characters
}

// Returns the word's one character, if it has no more than that and the punctuation around it. In a
// word that's all punctuation, any of it may be that character.
fn lone_part(word: Str) -> Str {
  core = unicode.trim_where(word, is_punctuation)
  if core.is_empty() { word } else if core.char_count() == 1 { core } else { "" }
}

// A code begins with & or \, so those don't count.
fn is_punctuation(character: Char) -> Bool {
  character == '~'
    or (character is not '&' | '\\' and unicode.category(character).label.starts_with("P"))
}

// Finds a \' that isn't an apostrophe in the middle of a word.
fn has_escaped_quotation_mark(word: Str) -> Bool {
  word.starts_with(`\'`) or word.trim_end_chars(ascii_set(".,:;!?)")).ends_with(`\'`)
}
