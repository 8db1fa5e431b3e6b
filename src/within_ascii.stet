// Cuts a repair down to what ASCII can hold, for a page that declares an older encoding.
import ./damage { Layer }
import ./escapes
import ./findings { Finding, writes_ascii }
import ./repair
import ./repair_parts { Part, narrowed, whole_of }
import ./search { Outcome }

// Each word of a repair that isn't ASCII is left alone, repaired by itself, or flagged.
pub fn confine(finding: Finding, encoding: Str) -> List<Finding> {
  claim every part in result { writes_ascii(part) }
  claim every part in result { finding.start <= part.start and part.end <= finding.end }
  claim every part in result { part.field is none or finding.field is not none }
  claim if finding.outcome is :flagged(_) { identical(result, [finding]) }

  :repaired(made) = finding.outcome else return [finding]
  if made.after.bytes.is_ascii() { return [finding] }

  var findings = List<Finding>()
  for word in whole_of(finding, made).words() {
    repairs = repair_whole(word) else repair_between_references(word)
    outcome: Outcome = :flagged(:page_encoding(encoding))
    findings.append(repairs else [Finding { start: word.start, end: word.end, outcome }])
  }

  findings
}

// No layer can come off all of &ldquo;Q&amp;amp;A&rdquo;, but one can come off its middle.
fn repair_between_references(word: Part) -> List<Finding>? {
  claim if result is some(repairs) {
    every finding in repairs { is_ascii_within(finding, word) }
  }

  var findings = List<Finding>()
  for part in word.cut((left, right) => Int(left) >= 128 or Int(right) >= 128) {
    findings.append(try repair_whole(part))
  }

  findings
}

// Undoes as few layers as leave ASCII that a browser shows just as what was meant. Returns an
// empty list if it already does, and none if it never would.
fn repair_whole(part: Part) -> List<Finding>? {
  claim if result is some(repairs) {
    every finding in repairs { is_ascii_within(finding, part) }
  }

  shown = escapes.decode_references(part.meant)
  var after: Text = part.meant, before: Text = part.meant, undone = List<Layer>()
  for layer in part.chain {
    damaged = layer.apply(before)
    if damaged == before { continue }
    if damaged.bytes.is_ascii() and escapes.decode_references(damaged) == shown {
      after = damaged
      undone.clear()
    } else {
      undone.push(narrowed(layer, before))
    }

    before = damaged
  }

  if undone.is_empty() { return [] }
  if not after.bytes.is_ascii() { return none }
  made = try repair.check(:html, before, after, undone)
  [Finding { start: part.start, end: part.end, outcome: :repaired(made) }]
}

spec fn is_ascii_within(finding: Finding, part: Part) -> Bool {
  writes_ascii(finding)
    and finding.field is none
    and part.start <= finding.start
    and finding.end <= part.end
}
