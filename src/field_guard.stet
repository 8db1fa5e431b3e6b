// Decides whether a field's repaired text can take the place of the old, with nothing else being
// read differently.
import ./fields { Field }
import ./html_layout

pub fn allows(field: Field, before: Str, after: Str) -> Bool {
  field.quoting.can_hold(after) and tags_in(after) == tags_in(before)
}

// A generator may put the text into a page unescaped. What follows a tag that's left open may be
// prose, so only its ASCII characters have to stay.
fn tags_in(value: Str) -> List<List<u8>> {
  html_layout.divide(value).filter(it => it.kind is not :prose(_)).map(piece => {
    value.bytes[piece.start..piece.end].filter(byte => piece.kind is not :unclosed or byte < 128)
  })
}
