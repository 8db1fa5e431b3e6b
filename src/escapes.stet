// Finds the ampersand codes and the backslash escapes in text.
import html

// The bytes from `start` up to `end` stand for `character`.
pub data Escape { start: Size, end: Size, character: Char } where start < end

const name_bytes = ascii_set_where(c => c.is_letter() or c.is_digit() or c == '#')

// Finds character references, such as &amp; and &#8217;. One without its semicolon doesn't count,
// since ?a=1&copy=2 is more likely to be part of an address.
pub fn references(text: Str) -> List<Escape> { find_all(text, '&', at => reference_at(text, at)) }

// Finds \' \" \\ \/ and \u2019. Others such as \n and \t don't count, since Windows paths are full
// of them.
pub fn backslash_escapes(text: Str) -> List<Escape> {
  find_all(text, '\\', at => backslash_escape_at(text, at))
}

// Replaces each of `escapes`, which are in order, by its character.
pub fn decode(text: Str, escapes: [Escape]) -> Text {
  var decoded = "", at = 0
  for escape in escapes {
    decoded.add(text[at..escape.start])
    decoded.push_char(escape.character)
    at = escape.end
  }

  decoded.add(text[at..])
  decoded
}

// Decodes one layer of references, as a browser does.
pub fn decode_references(text: Str) -> Text { decode(text, references(text)) }

// A place where an escape ended, in the unescaped text and in the original.
data Landmark { at: Size, in_original: Size }

pub type Unescaped { pub readonly text: Text, landmarks: List<Landmark> }

// Like `decode`, but remembers where each character came from.
pub fn unescape(original: Str, escapes: [Escape]) -> Unescaped {
  var landmarks = List<Landmark>(), removed = 0
  for escape in escapes {
    removed += escape.end - escape.start - escape.character.utf8_size()
    landmarks.push(Landmark { at: escape.end - removed, in_original: escape.end })
  }

  Unescaped { text: decode(original, escapes), landmarks }
}

const escape_marks = ascii_set(`;\`)

// Takes off every layer of escapes, with or without evidence, to see what may be under them.
pub fn unescape_fully(original: Str) -> Unescaped {
  var text = "", landmarks = List<Landmark>(), done = 0
  while done < original.size {
    // An escape can only end at a semicolon, or within five bytes of a backslash.
    rest = original[done..]
    run = if text.bytes.last_items(5).has('\\') {
      rest.first_chars(1)
    } else {
      rest.first_bytes(rest.bytes.find_in_or_end(escape_marks) + 1)
    }

    text.add(run)
    done += run.size
    while final_escape(text) is some(escape) {
      text.truncate(escape.start)
      text.push_char(escape.character)
      while landmarks.last() is some(last) and last.at > escape.start { _ = landmarks.pop() }
      landmarks.push(Landmark { at: text.size, in_original: done })
    }
  }

  Unescaped { text, landmarks }
}

// Returns where the character that begins at `at` began in the original.
pub fn Unescaped.place_of(self, at: Size) -> Size {
  last = @landmarks[..@landmarks.partition_point(it => it.at <= at)].last() else return at
  last.in_original + at - last.at
}

// Reads the escape that ends a text which has no other.
fn final_escape(text: [u8]) -> Escape? {
  if text.last() == ';' {
    start = try text[..text.size - 1].find_last_where(byte => not name_bytes.has(byte))
    return if text[start] == '&' { reference_at(text, start) } else { none }
  }

  size = if text.get(text.size - 2) == '\\' { 2 } else { 6 }
  if text.get(text.size - size) == '\\' {
    backslash_escape_at(text, text.size - size)
  } else {
    none
  }
}

fn find_all(text: [u8], lead: u8, escape_at: fn(Size) -> Escape?) -> List<Escape> {
  var escapes = List<Escape>(), at = 0
  while text[at..].find(lead) is some(offset) {
    at += offset
    if escape_at(at) is some(escape) {
      escapes.push(escape)
      at = escape.end
    } else {
      at += 1
    }
  }

  escapes
}

fn reference_at(text: [u8], start: Size) -> Escape? {
  end = text.skip(start + 1, name_bytes) + 1
  if text.get(end - 1) != ';' { return none }
  (replacement, size) = try html.parse_reference(text[start + 1..end], in_attribute: false)
  if start + 1 + size != end { return none }  // Only the start of the name is known, as in &notes;
  [character] = replacement.char_list() else return none
  Escape { start, end, character }
}

// Reads the escape that begins with the backslash at `start`.
pub fn backslash_escape_at(text: [u8], start: Size) -> Escape? {
  next = try text.get(start + 1)
  if next is '\'' | '"' | '\\' | '/' {
    return Escape { start, end: start + 2, character: Char(next) }
  }

  first = try utf16_unit_at(text, start)
  if Char.of(u32(first)) is some(character) { return Escape { start, end: start + 6, character } }

  // Half of a surrogate pair, without the other, is a character that has been lost.
  second = utf16_unit_at(text, start + 6)
  if second is some(low) and Text.from_utf16([first, low]).char_list() is [character] {
    return Escape { start, end: start + 12, character }
  }

  Escape { start, end: start + 6, character: '\u{fffd}' }
}

fn utf16_unit_at(text: [u8], start: Size) -> u16? {
  digits = try (try text.slice(start, start + 6)).strip_prefix(`\u`)
  u16(try digits.parse_digits(16))
}
