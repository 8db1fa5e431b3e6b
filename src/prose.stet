// Examines a run of prose: as one stretch if one chain explains it, and otherwise word by word, as
// when someone has typed a new sentence into a damaged paragraph.
import ./escapes
import ./repair { Repair }
import ./search { Outcome }
import ./signs
import ./syntax { Syntax }

// What became of the stretch from byte `start` up to byte `end`.
pub data Finding { start: Size, end: Size, outcome: Outcome } where start <= end

const blanks = ascii_set(" \t\r\n")
const punctuation = ascii_set(`.,:;!?()"'`)

// The stems of the words that an article would use to talk about a code that it shows on purpose.
const escaping_terms: List<Text> = ["entity", "entities", "escap", "encod", "garbled", "mojibake"]

// What the rest of a run says about a word in it.
data Context {
  is_about_escaping: Bool,
  lone_characters: Set<Text>,  // such as the last word of "Write &amp; for &."
  has_bare_single_quote: Bool,
  has_bare_double_quote: Bool,
}

// `offset` is where the run starts in its article.
pub fn examine(syntax: Syntax, run: Str, offset: Size) -> List<Finding> {
  stretch = run.trim_chars(blanks)
  start = offset + run.bytes.skip(0, blanks)
  outcome = search.judge(syntax, stretch) else return []
  whole: List<Finding> = [Finding { start, end: start + stretch.size, outcome }]
  if outcome is :flagged(:lost) | :flagged(:tied(_)) { return whole }

  context = context_of(syntax, stretch)
  if outcome is :repaired(_) and not context.is_about_escaping { return whole }

  words = examine_words(syntax, stretch, start, context)
  if outcome is :repaired(_) {
    shows_a_code = words.any(word => word.outcome is :flagged(:tied(_)))
    return if shows_a_code { words } else { whole }
  }

  // A loss holds back the whole stretch, even if only the word by itself reveals it.
  if words.any(word => word.outcome is :flagged(:lost)) {
    return [Finding { start, end: start + stretch.size, outcome: :flagged(:lost) }]
  }

  if words.is_empty() { whole } else { words }
}

fn examine_words(syntax: Syntax, stretch: Str, offset: Size, context: Context) -> List<Finding> {
  var findings = List<Finding>(), start = 0
  while start < stretch.size {
    end = start + stretch.bytes[start..].find_in_or_end(blanks)
    if judge_word(syntax, stretch[start..end], context) is some(outcome) {
      findings.push(Finding { start: offset + start, end: offset + end, outcome })
    }

    start = stretch.bytes.skip(end, blanks)
  }

  findings
}

fn judge_word(syntax: Syntax, word: Str, context: Context) -> Outcome? {
  outcome = try search.judge(syntax, word)
  if outcome is :repaired(made) and context.speaks_against(made) {
    return :flagged(:tied([made.before, made.after]))
  }

  outcome
}

fn context_of(syntax: Syntax, stretch: Str) -> Context {
  seen = signs.visible(syntax, stretch)
  lowered = seen.lower_ascii()
  Context {
    is_about_escaping: escaping_terms.any(term => lowered.contains(term)),
    lone_characters: Set.of(seen.words().filter_map(word => lone_character(word))),
    has_bare_single_quote: seen.count("'") > seen.count(`\'`),
    has_bare_double_quote: seen.count(`"`) > seen.count(`\"`),
  }
}

// Returns whether the rest of the run gives as good a reason to think that the word is as meant.
fn Context.speaks_against(self, made: Repair) -> Bool {
  if lone_character(escapes.decode_references(made.after)) is some(character)
      and (@is_about_escaping or @lone_characters.has(character)) {
    return true
  }

  // An escaper would have caught the other quotes too, so this may be the end of "C:\My Files\".
  (@has_bare_double_quote and made.before.contains(`\"`))
    or (@has_bare_single_quote and has_escaped_quotation_mark(made.before))
}

// Returns the word's one character, if it has no more than that and the punctuation around it.
fn lone_character(word: Str) -> Text? {
  if word.char_count() == 1 { return word }
  core = word.trim_chars(punctuation)
  if core.char_count() == 1 { core } else { none }
}

// Finds a \' that isn't an apostrophe in the middle of a word.
fn has_escaped_quotation_mark(word: Str) -> Bool {
  word.starts_with(`\'`) or word.trim_end_chars(ascii_set(".,:;!?)")).ends_with(`\'`)
}
