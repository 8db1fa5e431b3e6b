// Judges a field's text as prose in HTML, and holds back repairs that the field has no room for.
import ./articles
import ./escaped_code
import ./field_guard
import ./fields { Field }
import ./findings { Finding, writes_ascii }
import ./html_layout
import ./markdown_spans { protected_spans }
import ./own_escapes { Written }
import ./pages { Page }
import ./pieces { Piece, overlay }
import ./rewrite
import ./syntax { Syntax }

// `syntax` is the article's.
pub fn examine(syntax: Syntax, field: Field, written: Str, page: Page) -> List<Finding> {
  require written.size == field.end - field.start
  claim every finding in result {
    finding.field == field and field.contains(finding.start, finding.end)
  }

  claim page.encoding is none or result.all(it => writes_ascii(it))

  findings_in(syntax, field, written, page)
    .map(it => Finding { ..it, start: field.start + it.start, end: field.start + it.end, field })
}

// The places count from the start of the field.
fn findings_in(syntax: Syntax, field: Field, written: Str, page: Page) -> List<Finding> {
  claim every finding in result { finding.end <= written.size }
  claim page.encoding is none or result.all(it => writes_ascii(it))

  // Either the field stays, or its repairs pass the guard together.
  claim result.all(it => it.outcome is :flagged(_))
    or field_guard.allows(field, written, rewrite.apply(:html, written, result))

  field_text = own_escapes.read(field.quoting, written)
  in_value = judge(syntax, field_text.value.text, page)
  findings = safe_findings(field, field_text, in_value) else in_value.map(it => field_text.held(it))
  if findings.any(it => it.end > written.size) { panic("a stretch is outside its field") }
  if page.encoding is not none and not findings.all(it => is_ascii(it)) {
    panic("ASCII was written with other characters")
  }

  findings
}

// Returns none if nothing is to be repaired, or if the field has no room for the repairs.
fn safe_findings(field: Field, written: Written, in_value: [Finding]) -> List<Finding>? {
  claim if result is some(findings) {
    field_guard.allows(field, written.text, rewrite.apply(:html, written.text, findings))
  }

  if in_value.all(it => it.outcome is :flagged(_)) { return none }
  findings = try written.findings_for(in_value)
  repaired = rewrite.apply(:html, written.text, findings)
  is_right = field.quoting.value_of(repaired) == rewrite.apply(:html, written.value.text, in_value)
  if is_right and field_guard.allows(field, written.text, repaired) { findings } else { none }
}

fn is_ascii(finding: Finding) -> Bool {
  claim result == writes_ascii(finding)

  if finding.outcome is :repaired(made) { made.after.bytes.is_ascii() } else { true }
}

fn judge(syntax: Syntax, value: Str, page: Page) -> List<Finding> {
  findings = pieces_in(syntax, value)
    .flat_map(piece => articles.examine(:html, piece, value[piece.start..piece.end]))
  page.confine(findings)
}

// A description may quote some code, which is left alone and flagged like the markup around it.
fn pieces_in(syntax: Syntax, value: Str) -> List<Piece> {
  spans = if syntax is :html { html_layout.divide(value) } else { protected_spans(:text, value) }
  whole = Piece { start: 0, end: value.size, kind: :prose(:html) }
  code = spans.filter(it => it.kind is :code(_)).map(it => Piece { ..it, kind: :markup })
  pieces = overlay([whole], code)
  examples = escaped_code.examples_among(escaped_code.elements_in(value), pieces)
  escaped_code.set_apart(examples, pieces)
}
