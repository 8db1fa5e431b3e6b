// Turns what was found in a field's value into findings on the text in the file, which has the
// field's own escapes as one more layer. An escape stays unless what it spells is damaged.
import ./damage { Layer }
import ./escapes { Escape, Unescaped }
import ./findings { Finding }
import ./quoting { Quoting }
import ./repair
import ./within_ascii { divide, narrowed }

pub type Written {
  quoting: Quoting,
  pub readonly text: Str,
  escapes: List<Escape>,
  escaped: Set<Char>,  // those that the field escapes, or would have to
  pub readonly value: Unescaped,
}

pub fn read(quoting: Quoting, text: Str) -> Written {
  found = quoting.escapes_in(text) else panic("a field's text was read when it was found")
  escaped = Set.of(found.map(it => it.character) + quoting.delimiters.char_list())
  Written { quoting, text, escapes: found, escaped, value: escapes.unescape(text, found) }
}

// Returns none if a repair can't be written just by undoing layers.
pub fn Written.findings_for(self, findings: [Finding]) -> List<Finding>? {
  if @escapes.is_empty() { return copy findings }
  var written = List<Finding>()
  for finding in findings {
    match finding.outcome {
      :repaired(made) => written.append(try @repair(made.chain, made.after, finding.start))
      :flagged(_) => written.push(@held(finding))
    }
  }

  written
}

// Returns the finding as a flag, at its place in the text.
pub fn Written.held(self, finding: Finding) -> Finding {
  start = @value.place_of(finding.start)
  Finding { ..finding.held(), start, end: @value.place_of(finding.end) }
}

// No layer can come off all of \"Don\\'t\", since some of its backslashes stay. But one can come
// off its middle. `start` is where the damaged text is in the value.
fn Written.repair(self, chain: [Layer], meant: Str, start: Size) -> List<Finding>? {
  if @repair_whole(chain, meant, start) is some(findings) { return findings }
  var parts = divide(meant, (left, right) => left.is_space() != right.is_space())
  if parts.size == 1 {
    parts = divide(meant, (left, right) => @divides(left) or @divides(right))
  }

  if parts.size == 1 { return none }

  var findings = List<Finding>(), at = start
  for part in parts {
    findings.append(try @repair(chain, part, at))
    at += damage.apply(chain, part).size
  }

  findings
}

// An & has to stay with the rest of its reference.
fn Written.divides(self, character: Char) -> Bool { character != '&' and @escaped.has(character) }

// Returns an empty list if there's no damage in this part, and none if no one chain explains it.
fn Written.repair_whole(self, chain: [Layer], meant: Str, start: Size) -> List<Finding>? {
  var after = "", own = Map<Char, Text>(), kept = 0, at = start
  for character in meant.chars {
    damaged = damage.apply(chain, "{character}")
    (from, to) = (@value.place_of(at), @value.place_of(at + damaged.size))
    at += damaged.size
    if damaged == "{character}" {
      after.add(@text[from..to])
      continue
    }

    layers = try layers_to_keep(@quoting, chain, character)
    kept = max(kept, layers)
    after.add(damage.apply(chain[..layers], "{character}"))
    for escape in @escapes[@escapes.partition_point(it => it.start < from)..] {
      if escape.start >= to { break }
      own[escape.character] = @text[escape.start..escape.end]
    }
  }

  (from, to) = (@value.place_of(start), @value.place_of(at))
  if after == @text[from..to] { return [] }
  undone = layers_used(chain[kept..] + [Layer.backslashes(own)], after)
  made = try repair.check(:html, @text[from..to], after, undone)
  [Finding { start: from, end: to, outcome: :repaired(made) }]
}

// The first layers of damage may be just the escape that the field needs, as the \" in \\\" is.
fn layers_to_keep(quoting: Quoting, chain: [Layer], character: Char) -> Size? {
  for count in 0..=chain.size {
    spelling = damage.apply(chain[..count], "{character}")
    found = quoting.escapes_in(spelling) else continue
    is_writable = spelling.chars.all(it => quoting.may_write(it))
    if is_writable and escapes.decode(spelling, found) == "{character}" { return count }
  }

  none
}

pub fn layers_used(chain: [Layer], repaired: Str) -> List<Layer> {
  var used = List<Layer>(), text: Text = repaired
  for layer in chain {
    damaged = layer.apply(text)
    if damaged != text { used.push(narrowed(layer, text)) }
    text = damaged
  }

  used
}
