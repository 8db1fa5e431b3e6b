// The ways in which a field's text is set off from what's around it, and their own escapes.
import ./escapes { Escape }
import ./markdown_spans { punctuation }
import ./yaml

pub type Escaping =
  | nothing
  | doubling     // as in ''
  | backslashes  // as in \" and \u00e9
  | punctuation  // as in \" and \*

// `delimiters` can't be in the text unless they're escaped.
pub table Quoting  | delimiters: Str | escaping: Escaping | is_yaml: Bool {
  double_attribute | `"`             | :nothing           | false
  single_attribute | "'"             | :nothing           | false
  double_title     | `"`             | :punctuation       | false
  single_title     | "'"             | :punctuation       | false
  bracketed_title  | "()"            | :punctuation       | false
  plain_yaml       | ""              | :nothing           | true
  single_yaml      | "'"             | :doubling          | true
  double_yaml      | `"`             | :backslashes       | true
  single_toml      | "'"             | :nothing           | false
  double_toml      | `"`             | :backslashes       | false
}

// Returns the field's own escapes. Returns none if the text would end the field early, or has an
// escape that the program doesn't undo.
pub fn Quoting.escapes_in(self, written: [u8]) -> List<Escape>? {
  claim if result is not none and @escaping is :nothing {
    every byte in written { not @delimiters.has(byte) }
  }

  var found = List<Escape>(), at = 0
  while written.get(at) is some(byte) {
    if @escape_at(written, at) is some(escape) {
      found.push(escape)
      at = escape.end
    } else if @delimiters.has(byte) or (byte == '\\' and not @may_leave_backslash(written, at)) {
      return none
    } else {
      at += 1
    }
  }

  found
}

fn Quoting.escape_at(self, written: [u8], start: Size) -> Escape? {
  (first, second) = (written[start], try written.get(start + 1))
  is_pair = match @escaping {
    :nothing => false
    :doubling => first == '\'' and second == '\''
    :punctuation => first == '\\' and punctuation.has(second)
    :backslashes if first == '\\' => return escapes.backslash_escape_at(written, start)
    :backslashes => false
  }

  if is_pair { Escape { start, end: start + 2, character: Char(second) } } else { none }
}

// At the end of a link's title, a backslash would escape the closing mark.
fn Quoting.may_leave_backslash(self, written: [u8], at: Size) -> Bool {
  match @escaping {
    :nothing | :doubling => true
    :punctuation => at + 1 < written.size
    :backslashes => false
  }
}

// Returns what a field that's written like this says, or none if it isn't one field of text.
pub fn Quoting.value_of(self, written: Str) -> Text? {
  if self is :plain_yaml and not yaml.is_plain_text(written) { return none }
  escapes.decode(written, try @escapes_in(written))
}

// Returns whether a repair may write this character as it is, if it isn't a delimiter.
pub fn Quoting.may_write(self, character: Char) -> Bool {
  not (@is_yaml and yaml.needs_escape(character))
}
