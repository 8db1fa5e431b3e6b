// The ways in which a field's text is set off from what's around it.
import ./yaml

// `delimiters` can't be in the text.
pub table Quoting  | delimiters: Str {
  double_attribute | `"`
  single_attribute | "'"
  plain_yaml       | ""
}

// Returns whether this is all one field's text, and doesn't end it early.
pub fn Quoting.can_hold(self, written: Str) -> Bool {
  if self is :plain_yaml { return yaml.is_plain_text(written) }
  not written.bytes.any(byte => @delimiters.has(byte))
}

// Returns whether a repair may write this character as it is, wherever it comes in the text.
pub fn Quoting.may_write(self, character: Char) -> Bool {
  not (self is :plain_yaml and yaml.needs_escape(character))
}
