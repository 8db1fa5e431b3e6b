// The ways in which a field's text is set off from what's around it.

// `delimiters` can't be in the text.
pub table Quoting  | delimiters: Str {
  double_attribute | `"`
  single_attribute | "'"
}

// Returns whether this is all one field's text, and doesn't end it early.
pub fn Quoting.can_hold(self, written: Str) -> Bool {
  not written.bytes.any(byte => @delimiters.has(byte))
}
