// Reads just enough TOML to find the top-level settings whose values are text on one line.
import ./characters { blanks, line_breaks, spaces }
import ./fields { Field }
import ./quoting { Quoting }

const key_bytes = ascii_set_where(c => c.is_letter() or c.is_digit() or c is '_' | '-')

// Each field is named for its setting. They begin at `start`, and `text` ends with them.
pub fn settings_in(text: Str, start: Size) -> List<Field> {
  var settings = List<Field>(), at = text.bytes.skip(start, blanks)

  // All that follows the first table's name is in some table.
  while at < text.size and text[at] != '[' {
    if setting_at(text, at) is some(setting) { settings.push(setting) }
    at = text.bytes.skip(statement_end(text, at), blanks)
  }

  settings
}

fn setting_at(text: Str, at: Size) -> Field? {
  key_end = if is_quote(text, at) { string_end(text, at) } else { text.bytes.skip(at, key_bytes) }
  sign = text.bytes.skip(key_end, spaces)
  if text.get(sign) != '=' { return none }
  start = text.bytes.skip(sign + 1, spaces)
  if not is_quote(text, start) { return none }

  (mark, end) = (opening_at(text, start), string_end(text, start))
  value = try text[start + mark.size..end].strip_suffix(mark)
  is_alone = text.get(text.bytes.skip(end, spaces)) is some('#' | '\r' | '\n')
  if not is_alone or value.find_in(line_breaks) is not none { return none }

  quoting: Quoting = if text[start] == '"' { :double_toml } else { :single_toml }
  name = text[at..key_end].trim_chars(ascii_set(`"'`))
  Field { start: start + mark.size, end: end - mark.size, name, quoting }
}

// A statement goes on past the end of its line in a list, an inline table or a long string.
fn statement_end(text: Str, start: Size) -> Size {
  var at = start, depth = 0
  while text.get(at) is some(byte) and (depth > 0 or not line_breaks.has(byte)) {
    depth += Int(byte is '[' | '{') - Int(byte is ']' | '}')
    at = match byte {
      '"' | '\'' => string_end(text, at)
      '#' => at + text.bytes[at..].find_in_or_end(line_breaks)
      else => at + 1
    }
  }

  at
}

fn is_quote(text: Str, at: Size) -> Bool { text.get(at) is some('"' | '\'') }

fn opening_at(text: Str, start: Size) -> Str {
  is_long = text.get(start + 1) == text[start] and text.get(start + 2) == text[start]
  text[start..start + if is_long { 3 } else { 1 }]
}

fn string_end(text: Str, start: Size) -> Size {
  mark = opening_at(text, start)
  var at = start + mark.size
  while text.get(at) is some(byte) and not text.bytes[at..].starts_with(mark) {
    at += if byte == '\\' and text[start] == '"' { 2 } else { 1 }
  }

  // A long string may end with quotation marks of its own.
  while mark.size > 1 and text.get(at + mark.size) == text[start] { at += 1 }
  min(at + mark.size, text.size)
}
