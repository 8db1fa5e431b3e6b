// Judges a field's text as prose in HTML, and holds back repairs that the field has no room for.
import ./fields { Field }
import ./prose { Finding }
import ./rewrite
import ./within_ascii

// `encoding` is that of an ASCII page in an older one.
pub fn examine(field: Field, written: Str, encoding: Text?) -> List<Finding> {
  findings_in(field, written, encoding).map(it => {
    Finding { ..it, start: field.start + it.start, end: field.start + it.end, field }
  })
}

// The places count from the start of the field.
fn findings_in(field: Field, written: Str, encoding: Text?) -> List<Finding> {
  var findings = prose.examine(:html, written, 0)
  if encoding is some(name) {
    findings = findings.flat_map(it => within_ascii.confine(it, name))
  }

  if field.quoting.can_hold(rewrite.apply(:html, written, findings)) { return findings }
  findings.map(it => it.held())
}
