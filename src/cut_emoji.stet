// Finds what's left of an emoji once the bytes that Windows has no character for are gone. That can
// be as little as the âŒ of ❌, which only counts as a word of its own.
import unicode
import ./code_pages { CodePage }

// What can be left of each character of an emoji, and whether that has lost a byte.
const remains: Map<Text, Bool> = Map.of_pairs(emoji_characters().flat_map(remains_of))

const longest_clump = 4

// The components are the joiners, selectors and skin tones.
fn emoji_characters() -> List<Char> {
  var characters = List<Char>()
  for property in ["Emoji", "Emoji_Component"] {
    for range in (unicode.property_ranges(property) else panic("no such property")).chunks(2) {
      for code in max(range[0], 128)..=range[1] {
        characters.push(Char.of(u32(code)) else panic("an emoji is no character"))
      }
    }
  }

  characters
}

// In Windows-1251, what's left of a shorter emoji can be good Russian, as the в№ of ☹ is.
fn remains_of(character: Char) -> List<(Text, Bool)> {
  var pages: List<CodePage> = [:windows_1252], found = List<(Text, Bool)>()
  if character.utf8_size() == longest_clump { pages.push(:windows_1251) }
  whole = "{character}"
  for page in pages {
    gaps = page.unassigned_bytes()
    kept = whole.bytes.filter(it => not gaps.has(it))
    is_cut = kept.size < whole.size
    found.push((page.decode(kept), is_cut))
    if is_cut {
      found.push((page.decode(whole.bytes.map(it => if gaps.has(it) { '?' } else { it })), true))
    }
  }

  found
}

pub fn has_cut_emoji(seen: Str) -> Bool {
  if seen.bytes.is_ascii() { return false }
  var rest = seen, previous: Char = ' '
  loop {
    if previous.is_space() or (Int(previous) < 128 and not unicode.is_letter(previous)) {
      closing = closing_mark(rest.first_chars(1))
      if not closing.is_empty() { _ = rest.next_char() }
      (word, is_cut) = emoji_at(rest)
      rest = rest[word.size..]

      // By itself, the â of ⏏ is a real word. In “â”, the mark after it isn't the end of ❔.
      is_letter = word.trim_suffix(closing) == "â"
      if is_cut and not is_letter and ends_word(rest.trim_prefix(closing)) { return true }
    }

    previous = rest.next_char() else return false
  }
}

table closing_mark(opening: Str) -> Str {
  "“"  => "”"
  "‘"  => "’"
  "«"  => "»"
  else => ""
}

// Returns the run of such remains that the text begins with, and whether any has lost a byte.
fn emoji_at(text: Str) -> (Str, Bool) {
  var end = 0, is_cut = false
  while text.get(end) is some(0x80..=0xff) and remains_at(text[end..]) is some(found) {
    end += found.size
    is_cut = is_cut or remains[found]
  }

  (text[..end], is_cut)
}

fn remains_at(text: Str) -> Str? {
  for count in reverse 1..=longest_clump {
    if remains.has(text.first_chars(count)) { return text.first_chars(count) }
  }

  none
}

// After & or \, the rest of a clump may be under another layer.
fn ends_word(rest: [u8]) -> Bool {
  next = rest.first() else return true
  next < 128 and not next.is_letter() and next is not '&' | '\\'
}
