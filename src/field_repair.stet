// Judges a field's text as prose in HTML, and holds back repairs that the field has no room for.
import ./articles
import ./escaped_code
import ./field_guard
import ./fields { Field }
import ./html_layout
import ./markdown_spans { protected_spans }
import ./own_escapes
import ./pieces { Piece, overlay }
import ./prose { Finding }
import ./rewrite
import ./syntax { Syntax }
import ./within_ascii

// `syntax` is the article's, and `encoding` is that of an ASCII page in an older one.
pub fn examine(syntax: Syntax, field: Field, written: Str, encoding: Text?) -> List<Finding> {
  findings_in(syntax, field, written, encoding)
    .map(it => Finding { ..it, start: field.start + it.start, end: field.start + it.end, field })
}

// The places count from the start of the field.
fn findings_in(syntax: Syntax, field: Field, written: Str, encoding: Text?) -> List<Finding> {
  field_text = own_escapes.read(field.quoting, written)
  value = field_text.value.text
  in_value = judge(syntax, value, encoding)
  if in_value.any(it => it.outcome is :repaired(_))
      and field_text.findings_for(in_value) is some(findings) {
    repaired = rewrite.apply(:html, written, findings)
    says_it = field.quoting.value_of(repaired) == rewrite.apply(:html, value, in_value)
    if says_it and field_guard.allows(field, written, repaired) { return findings }
  }

  in_value.map(it => field_text.held(it))
}

fn judge(syntax: Syntax, value: Str, encoding: Text?) -> List<Finding> {
  findings = pieces_in(syntax, value)
    .flat_map(piece => articles.examine(:html, piece, value[piece.start..piece.end]))
  name = encoding else return findings
  findings.flat_map(it => within_ascii.confine(it, name))
}

// A description may quote some code, which is left alone there as anywhere else.
fn pieces_in(syntax: Syntax, value: Str) -> List<Piece> {
  spans = if syntax is :html { html_layout.divide(value) } else { protected_spans(:text, value) }
  whole = Piece { start: 0, end: value.size, kind: :prose(:html) }
  pieces = overlay([whole], spans.filter(it => it.kind is :code))
  examples = escaped_code.examples_among(escaped_code.elements_in(value), pieces)
  escaped_code.set_apart(examples, pieces)
}
