// Cuts a repair down to what ASCII can hold, for a page that declares an older encoding. Damage
// works a character at a time, so the chain of a whole stretch also explains each part of it.
import ./damage { Layer, Spellings }
import ./escapes
import ./findings { Finding, writes_ascii }
import ./repair

// Each word of a repair that isn't ASCII is left alone, repaired by itself, or flagged.
pub fn confine(finding: Finding, encoding: Str) -> List<Finding> {
  claim every part in result { writes_ascii(part) }
  claim every part in result { finding.start <= part.start and part.end <= finding.end }
  claim every part in result { part.field is none or finding.field is not none }
  claim if finding.outcome is :flagged(_) { identical(result, [finding]) }

  :repaired(made) = finding.outcome else return [finding]
  if made.after.bytes.is_ascii() { return [finding] }

  var findings = List<Finding>(), start = finding.start
  for word in divide(made.after, (left, right) => left.is_space() != right.is_space()) {
    end = start + damage.apply(made.chain, word).size
    repairs = repair_whole(made.chain, word, start) else repair_parts(made.chain, word, start)
    flagged = Finding { start, end, outcome: :flagged(:page_encoding(encoding)) }
    findings.append(repairs else [flagged])
    start = end
  }

  if not findings.all(part => finding.start <= part.start and part.end <= finding.end) {
    panic("a word is outside its stretch")
  }

  findings
}

// No layer can come off all of &ldquo;Q&amp;amp;A&rdquo;, but one can come off its middle.
fn repair_parts(chain: [Layer], word: Str, offset: Size) -> List<Finding>? {
  claim if result is some(repairs) {
    every part in repairs { writes_ascii(part) and part.field is none }
  }

  var findings = List<Finding>(), start = offset
  for part in divide(word, (left, right) => Int(left) >= 128 or Int(right) >= 128) {
    findings.append(try repair_whole(chain, part, start))
    start += damage.apply(chain, part).size
  }

  findings
}

// Undoes as few layers as leave ASCII that a browser shows just as it would `meant`. Returns an
// empty list if it already does, and none if it never would.
fn repair_whole(chain: [Layer], meant: Str, start: Size) -> List<Finding>? {
  claim if result is some(repairs) {
    every part in repairs { writes_ascii(part) and part.field is none }
  }

  shown = escapes.decode_references(meant)
  var after: Text = meant, before: Text = meant, undone = List<Layer>()
  for layer in chain {
    damaged = layer.apply(before)
    if damaged == before { continue }
    if damaged.bytes.is_ascii() and escapes.decode_references(damaged) == shown {
      after = damaged
      undone.clear()
    } else {
      undone.push(narrowed(layer, before))
    }

    before = damaged
  }

  if undone.is_empty() { return [] }
  if not after.bytes.is_ascii() { return none }
  made = try repair.check(:html, before, after, undone)
  [Finding { start, end: start + before.size, outcome: :repaired(made) }]
}

// Leaves out the spellings that only the rest of the stretch had a use for.
pub fn narrowed(layer: Layer, text: Str) -> Layer {
  match layer {
    :entities(spellings) => :entities(spellings_used(spellings, text))
    :backslashes(spellings) => :backslashes(spellings_used(spellings, text))
    :misread(_) | :windows_as_latin_1 => layer
  }
}

fn spellings_used(spellings: Spellings, text: Str) -> Spellings {
  var used = Map<Char, Text>()
  for character in text.chars {
    if spellings.get(character) is some(spelling) { used[character] = spelling }
  }

  used
}

// Never divides straight after a <, since no repair may begin there.
pub fn divide(text: Str, is_between: fn(Char, Char) -> Bool) -> List<Str> {
  var parts = List<Str>(), start = 0, at = 0, previous: Char = ' '
  for character in text.chars {
    if at > 0 and previous != '<' and is_between(previous, character) {
      parts.push(text[start..at])
      start = at
    }

    at += character.utf8_size()
    previous = character
  }

  parts.push(text[start..])
  parts
}
