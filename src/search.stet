// Tries short chains of reversals on a stretch, and decides whether one of them is clearly right.
import ./code_pages { CodePage }
import ./damage { Layer }
import ./doubtful_backslashes
import ./escapes
import ./misfits
import ./oddness
import ./repair { Repair }
import ./reversals { Reversal }
import ./signs
import ./syntax { Syntax }

pub const longest_chain = 8

// Why a stretch was left as it is, for a person to look at.
pub type Flag =
  | lost                        // characters were lost outright
  | tied(readings: List<Text>)  // these are about as plausible as each other
  | would_be_markup             // the only repairs aren't safe
  | unexplained                 // no chain removes all of the damage
  | inside_markup               // the damage is in a tag, a link or front matter
  | inside_escaped_code         // the damage is in a code example whose tags were escaped
  | after_unclosed              // the damage is in a piece that may or may not be prose
  | page_encoding(name: Text)   // the repair isn't ASCII, and the page's encoding would spoil it

pub type Outcome = repaired(Repair) | flagged(Flag)

// What the stretch might have said, before `chain` damaged it.
data Reading { text: Text, chain: List<Layer>, has_damage: Bool }

// A reading with no damage left. Only the stretch as it stands has no repair.
data Candidate { text: Text, meaning: Text, score: Int, repair: Repair? }

// Returns none if there's nothing wrong with the stretch.
pub fn judge(syntax: Syntax, stretch: Str) -> Outcome? {
  claim if result is some(:repaired(made)) { made.before == stretch }

  // A loss is always flagged, and no repair uncovers one or leaves any damage behind.
  claim if signs.has_loss(signs.as_seen(syntax, stretch)) { result is some(:flagged(:lost)) }
  claim if result is some(:repaired(made)) {
    not signs.has_loss(signs.as_seen(syntax, made.after))
      and not signs.has_damage(syntax, made.after)
  }

  readings = readings_of(syntax, stretch)
  if readings.any(reading => signs.has_loss(signs.as_seen(syntax, reading.text))) {
    return :flagged(:lost)
  }

  clean = readings.filter(reading => not reading.has_damage)
  if readings.any(reading => is_dead_end(reading) and rivals_all(syntax, reading, clean)) {
    return :flagged(:unexplained)
  }

  if clean.is_empty() {
    // Only now is this a sign of loss, since undoing layers in the wrong order also splits clumps.
    is_lost = readings.any(reading => signs.has_dropped_byte(signs.as_seen(syntax, reading.text)))
    return :flagged(if is_lost { :lost } else { :unexplained })
  }

  if clean is [only] and only.chain.is_empty() { return none }

  outcome = choose(clean.filter_map(reading => candidate_for(syntax, stretch, reading)))
  if outcome is some(:repaired(made)) {
    if misfits.objection_to(made) is some(flag) { return :flagged(flag) }
    if doubtful_backslashes.rival_of(made) is some(rival) {
      return :flagged(:tied([rival, made.after]))
    }
  }

  outcome
}

// Returns whether some chain of damage turns `original` into the stretch, however unlikely that is.
pub fn may_have_been(stretch: Str, original: Str) -> Bool {
  readings_of(:text, stretch).any(reading => reading.text == original)
}

// An escaper would have caught both letters of "Jos&eacute; café", so no chain leads on from there.
// That's what is reached if the two words were damaged in different ways.
fn is_dead_end(reading: Reading) -> Bool {
  text = reading.text
  if not reading.has_damage or reading.chain.is_empty() or text.bytes.is_ascii() { return false }
  found = escapes.references(text) + escapes.backslash_escapes(text)
  escaped = Set.of(found.map(it => it.character).filter(it => Int(it) >= 128))
  not escaped.is_empty() and text.chars.any(it => escaped.has(it))
}

// A chain mustn't win just because a dead end, which reads about as well or better, has no chain.
fn rivals_all(syntax: Syntax, dead_end: Reading, clean: [Reading]) -> Bool {
  meaning = escapes.unescape_fully(dead_end.text).text
  score = score_of(meaning, dead_end.chain)
  not signs.has_damage(syntax, meaning) and clean.all(reading => {
    other = escapes.unescape_fully(reading.text).text
    other != meaning and score < score_of(other, reading.chain) + oddness.margin
  })
}

// Each misreading costs a point, so that the shorter of two stories is preferred.
fn score_of(meaning: Str, chain: [Layer]) -> Int {
  oddness.score(meaning) + chain.count(layer => layer is :misread(_))
}

// Returns none if the stretch is clearly best as it stands.
fn choose(candidates: [Candidate]) -> Outcome? {
  // Unless the stretch is flagged, one reading is clearly better than all that say something else.
  claim if result is not some(:flagged(_)) {
    any chosen in candidates {
      is_clearly_best(chosen, candidates) and is_outcome_of(chosen, result)
    }
  }

  // And a tie is never made up.
  claim if result is some(:flagged(:tied(_))) {
    any first in candidates {
      any second in candidates {
        first.meaning != second.meaning and 0 <= second.score - first.score < 3
      }
    }
  }

  best = candidates.min_by(candidate => candidate.score) else return :flagged(:would_be_markup)
  if candidates.first_where(other => is_tie(best, other)) is some(rival) {
    return :flagged(:tied([best.text, rival.text]))
  }

  :repaired(try best.repair)
}

spec fn is_clearly_best(chosen: Candidate, candidates: [Candidate]) -> Bool {
  every other in candidates {
    other.meaning == chosen.meaning or other.score - chosen.score >= 3
  }
}

spec fn is_outcome_of(chosen: Candidate, outcome: Outcome?) -> Bool {
  if outcome is some(:repaired(made)) {
    chosen.repair is some(own) and identical(own, made)
  } else {
    chosen.repair is none
  }
}

fn is_tie(best: Candidate, other: Candidate) -> Bool {
  other.meaning != best.meaning and other.score < best.score + oddness.margin
}

// Returns none if the reading isn't safe to write.
fn candidate_for(syntax: Syntax, stretch: Str, reading: Reading) -> Candidate? {
  claim if result is some(candidate) and candidate.repair is some(made) {
    made.before == stretch and made.after == reading.text
  }

  // Any references that are left belong to the article, and don't change what it says.
  meaning = escapes.decode_references(reading.text)
  score = score_of(meaning, reading.chain)
  if reading.chain.is_empty() {
    return Candidate { text: stretch, meaning, score, repair: none }
  }

  made = try repair.check(syntax, stretch, reading.text, reading.chain)
  Candidate { text: reading.text, meaning, score, repair: made }
}

// The search is breadth first, so each text is listed once, with its shortest chain.
fn readings_of(syntax: Syntax, stretch: Str) -> List<Reading> {
  claim result.size > 0 and result[0].text == stretch
  claim every reading in result { reading.has_damage == signs.has_damage(syntax, reading.text) }

  var readings: List<Reading> = [reading_of(syntax, stretch, [])], next = 0
  while next < readings.size and readings[next].chain.size < longest_chain {
    for reversal in reversals_of(syntax, readings[next]) {
      if readings.any(reading => reading.text == reversal.text) { continue }
      var chain = copy readings[next].chain
      chain.insert(0, reversal.layer)
      readings.push(reading_of(syntax, reversal.text, chain))
    }

    next += 1
  }

  readings
}

fn reading_of(syntax: Syntax, text: Str, take chain: List<Layer>) -> Reading {
  Reading { text, chain, has_damage: signs.has_damage(syntax, text) }
}

// Escapes only come off while there's damage to explain. A misreading is always tried, since clumps
// that prove little one by one can add up over a stretch.
fn reversals_of(syntax: Syntax, reading: Reading) -> List<Reversal> {
  text = reading.text
  var tried = List<Reversal?>()
  if reading.has_damage {
    // This reaches the damage under HTML's own layer, and keeps the part of it that HTML needs.
    if syntax.is_html {
      tried.push(reversals.undo_entities(text, it => it != '&' and syntax.may_restore(it)))
    }

    tried.push(reversals.undo_entities(text, it => syntax.may_restore(it)))
  } else if may_hide_misreading(text) {
    tried.push(reversals.undo_entities(text, it => Int(it) >= 128))
  }

  // C:\\Temp may be damaged, or may be what a settings file needs. Offering both readings makes
  // that a tie. In Markdown, it's just a way to write C:\Temp.
  has_doubled_path = not syntax.is_markdown and text.contains(`:\\`)
  if signs.has_stray_backslash(text) or has_doubled_path {
    tried.push(reversals.undo_backslashes(text))
  }

  if not text.bytes.is_ascii() {
    if signs.could_have_clump(text) {
      for page in CodePage.all { tried.push(reversals.undo_misreading(text, page)) }
    }

    tried.push(reversals.undo_windows_as_latin_1(text))
  }

  tried.filter_map(reversal => reversal)
}

// A clump that proves little can be written with the article's own references, as &Aring;&rsaquo;
// is.
fn may_hide_misreading(text: Str) -> Bool {
  if not text.has('&') { return false }
  shown = escapes.decode_references(text)
  signs.could_have_clump(shown)
    and CodePage.all.any(page => reversals.undo_misreading(shown, page) is not none)
}
