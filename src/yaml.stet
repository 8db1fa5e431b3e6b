// Reads just enough YAML to find the top-level settings whose values are text on one line.
import ./characters { blanks, digits, line_breaks, line_end, spaces }
import ./fields { Field }
import ./quoting { Quoting }

const indicators = ascii_set("[]\{},#&*!|>'\"%@`")
const time_bytes = ascii_set("0123456789+-.:_tz ")

// Generators use several versions of YAML, so this has the words of all of them.
const keywords: List<Text> =
  "~ null true false yes no on off y n .inf -.inf +.inf .nan = <<".words().map(word => "{word}")

type Reader {
  text: Str,
  at: Size,
  parent: Int = -1,  // the column of the last key or dash
}

// Each field is named for its setting. They begin at `start`, and `text` ends with them.
pub fn settings_in(text: Str, start: Size) -> List<Field> {
  var reader = Reader { text, at: start }, settings = List<Field>(), margin: Int? = none
  while reader.next_indent() is some(indent) {
    if margin is none { margin = indent }
    if reader.read_line() is some(setting) and indent == margin { settings.push(setting) }
  }

  settings
}

// Passes blank lines and comments, and returns the indentation of the line after them.
fn Reader.next_indent(edit self) -> Int? {
  while @at < @text.size {
    body = @text.bytes.skip(@at, spaces)
    if not is_line_over(@text, body) { return body - @at }
    @at = line_end(@text, body)
  }

  none
}

// Reads a line, with any others that its value takes in. Returns it if it's a key and some text.
fn Reader.read_line(edit self) -> Field? {
  line = @at
  var at = @text.bytes.skip(line, spaces), key: Str? = none, is_first = true
  while not is_line_over(@text, at) {
    var next = at + @text.bytes[at..].find_in_or_end(blanks)
    if next == at + 1 and @text[at] is '-' | '?' | ':' {
      (@parent, key) = (at - line, none)
    } else if @text[at] is '&' | '!' {
      key = none
    } else {
      end = node_end(@text, at)
      next = @text.bytes.skip(end, spaces)
      if not is_colon(@text, next) { return @read_value(key, at, end) }
      key = if is_first { @text[at..end].trim_chars(ascii_set(`"'`)) } else { none }
      (@parent, next) = (at - line, next + 1)
    }

    (at, is_first) = (@text.bytes.skip(next, spaces), false)
  }

  @at = line_end(@text, at)
  none
}

fn Reader.read_value(edit self, key: Str?, start: Size, end: Size) -> Field? {
  @at = line_end(@text, end)
  if @text[start] is '[' | '{' { return none }
  if @text[start] is '"' | '\'' {
    // Front matter ends with a line of its own, so a quotation that's left open has a line break.
    if @text[start..end].find_in(line_breaks) is not none { return none }
    if not is_line_over(@text, @text.bytes.skip(end, spaces)) { return none }
    quoting: Quoting = if @text[start] == '"' { :double_yaml } else { :single_yaml }
    return Field { start: start + 1, end: end - 1, name: try key, quoting }
  }

  // Plain text goes on in the lines that are indented further, and so does a block after | or >.
  var is_one_line = true
  while @next_indent() is some(indent) and indent > @parent {
    (@at, is_one_line) = (line_end(@text, @at), false)
  }

  if is_one_line {
    Field { start, end, name: try key, quoting: Quoting.plain_yaml }
  } else {
    none
  }
}

fn node_end(text: [u8], start: Size) -> Size {
  match text[start] {
    '"' | '\'' => quoted_end(text, start)
    '[' | '{' => collection_end(text, start)
    else => plain_end(text, start)
  }
}

fn plain_end(text: [u8], start: Size) -> Size {
  var end = start
  for at in start..text.size {
    if line_breaks.has(text[at]) or is_colon(text, at) or is_comment(text, at) { break }
    if not spaces.has(text[at]) { end = at + 1 }
  }

  end
}

fn quoted_end(text: [u8], start: Size) -> Size {
  mark = text[start]
  var at = start + 1
  while text.get(at) is some(byte) {
    is_escape = if mark == '"' { byte == '\\' } else { text[at..].starts_with("''") }
    if byte == mark and not is_escape { return at + 1 }
    at += if is_escape { 2 } else { 1 }
  }

  text.size
}

// A quotation mark only counts at the start of an item, and not in a word such as it's.
fn collection_end(text: [u8], start: Size) -> Size {
  var at = start, depth = 0, begins_item = true
  while text.get(at) is some(byte) {
    if is_comment(text, at) {
      at = line_end(text, at)
    } else if begins_item and byte is '"' | '\'' {
      at = quoted_end(text, at)
    } else {
      depth += Int(byte is '[' | '{') - Int(byte is ']' | '}')
      if not blanks.has(byte) { begins_item = byte is '[' | '{' | ',' | ':' | '?' }
      at += 1
      if depth == 0 { break }
    }
  }

  at
}

fn is_blank_at(text: [u8], at: Int) -> Bool { blanks.has(text.get(at) else return true) }
fn is_colon(text: [u8], at: Size) -> Bool { text.get(at) == ':' and is_blank_at(text, at + 1) }
fn is_comment(text: [u8], at: Size) -> Bool { text.get(at) == '#' and is_blank_at(text, at - 1) }

fn is_line_over(text: [u8], at: Size) -> Bool {
  text.get(at) is none | some('\r' | '\n') or is_comment(text, at)
}

// Returns whether all of this, without quotation marks, is read as one piece of text.
pub fn is_plain_text(value: Str) -> Bool {
  first = value.get(0) else return false
  not blanks.has(first)
    and not indicators.has(first)
    and not (first is '-' | '?' and is_blank_at(value, 1))
    and first != ':'  // Ruby would make it a symbol.
    and plain_end(value, 0) == value.size
    and not is_other_kind(value.lower_ascii())
}

fn is_other_kind(value: Str) -> Bool {
  number = value.trim_start_chars(ascii_set("+-")).replace("_", "").replace(",", "")
  has_radix = ["0x", "0o", "0b"].any(prefix => {
    number.strip_prefix(prefix) is some(rest) and rest.chars.all(it => it.to_digit(16) is not none)
  })

  is_time = number.bytes.skip(0, digits) > 0
    and number.bytes.skip(0, time_bytes) == number.size
    and (number.has(':') or (number.bytes.skip(0, digits) == 4 and number.count("-") >= 2))
  keywords.has(value) or is_decimal(number) or has_radix or is_time
}

// A number may be too large for a float, so only its shape is looked at.
fn is_decimal(value: Str) -> Bool {
  (mantissa, exponent) = value.cut('e')
  (whole, fraction) = mantissa.cut('.')
  is_digits(whole + (fraction else ""))
    and is_digits((exponent else "0").trim_start_chars(ascii_set("+-")))
}

fn is_digits(text: [u8]) -> Bool { not text.is_empty() and text.skip(0, digits) == text.size }

// Some parsers take the first three for line breaks, and refuse a file that has one of the others.
pub fn needs_escape(character: Char) -> Bool {
  character is '\u{85}' | '\u{2028}' | '\u{2029}' | '\u{feff}' | '\u{fffe}' | '\u{ffff}'
}
