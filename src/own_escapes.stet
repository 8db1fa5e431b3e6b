// Turns what was found in a field's value into findings on the text in the file, which has the
// field's own escapes as one more layer. An escape stays unless what it spells is damaged.
import ./damage { Layer }
import ./escapes { Escape, Unescaped }
import ./findings { Finding }
import ./quoting { Quoting }
import ./repair
import ./repair_parts { Part, layers_used, whole_of }

pub type Written {
  quoting: Quoting,
  pub readonly text: Str,
  escapes: List<Escape>,
  escaped: Set<Char>,  // those that the field escapes, or would have to
  pub readonly value: Unescaped,
}

pub fn read(quoting: Quoting, text: Str) -> Written {
  found = quoting.escapes_in(text) else panic("a field's text was read when it was found")
  escaped = Set.of(found.map(it => it.character) + quoting.delimiters.char_list())
  Written { quoting, text, escapes: found, escaped, value: escapes.unescape(text, found) }
}

// Returns none if a repair can't be written just by undoing layers.
pub fn Written.findings_for(self, findings: [Finding]) -> List<Finding>? {
  if @escapes.is_empty() { return copy findings }
  var written = List<Finding>()
  for finding in findings {
    match finding.outcome {
      :repaired(made) => written.append(try @repair(whole_of(finding, made)))
      :flagged(_) => written.push(@held(finding))
    }
  }

  written
}

// Returns the finding as a flag, at its place in the text.
pub fn Written.held(self, finding: Finding) -> Finding {
  start = @value.place_of(finding.start)
  Finding { ..finding.held(), start, end: @value.place_of(finding.end) }
}

// No layer can come off all of \"Don\\'t\", since some of its backslashes stay. But one can come
// off its middle. The part's place is in the value.
fn Written.repair(self, whole: Part) -> List<Finding>? {
  if @repair_whole(whole) is some(findings) { return findings }
  var parts = whole.words()
  if parts.size == 1 {
    parts = whole.cut((left, right) => @divides(left) or @divides(right))
  }

  if parts.size == 1 { return none }

  var findings = List<Finding>()
  for part in parts { findings.append(try @repair(part)) }
  findings
}

// An & has to stay with the rest of its reference.
fn Written.divides(self, character: Char) -> Bool { character != '&' and @escaped.has(character) }

// Returns an empty list if there's no damage in this part, and none if no one chain explains it.
fn Written.repair_whole(self, part: Part) -> List<Finding>? {
  chain = part.chain
  var after = "", own = Map<Char, Text>(), kept = 0, at = part.start
  for character in part.meant.chars {
    damaged = damage.apply(chain, "{character}")
    (from, to) = (@value.place_of(at), @value.place_of(at + damaged.size))
    at += damaged.size
    if damaged == "{character}" {
      after.add(@text[from..to])
      continue
    }

    layers = try layers_to_keep(@quoting, chain, character)
    kept = max(kept, layers)
    after.add(damage.apply(chain[..layers], "{character}"))
    for escape in @escapes[@escapes.partition_point(it => it.start < from)..] {
      if escape.start >= to { break }
      own[escape.character] = @text[escape.start..escape.end]
    }
  }

  (from, to) = (@value.place_of(part.start), @value.place_of(part.end))
  if after == @text[from..to] { return [] }
  undone = layers_used(chain[kept..] + [Layer.backslashes(own)], after)
  made = try repair.check(:html, @text[from..to], after, undone)
  [Finding { start: from, end: to, outcome: :repaired(made) }]
}

// The first layers of damage may be just the escape that the field needs, as the \" in \\\" is.
fn layers_to_keep(quoting: Quoting, chain: [Layer], character: Char) -> Size? {
  for count in 0..=chain.size {
    spelling = damage.apply(chain[..count], "{character}")
    found = quoting.escapes_in(spelling) else continue
    is_writable = spelling.chars.all(it => quoting.may_write(it))
    if is_writable and escapes.decode(spelling, found) == "{character}" { return count }
  }

  none
}
