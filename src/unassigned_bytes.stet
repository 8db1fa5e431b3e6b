// Finds clumps that are one byte short. Windows' code pages have no character for a few bytes, so
// many systems drop those or write ? for them. The Ã that's then left of Í is a real letter too, so
// it only counts where the rest of the text was misread as well.
import ./code_pages { CodePage }
import ./oddness

// `bytes` are what's left of one character's UTF-8, which lay from `start` up to `end`.
data Remains { start: Size, end: Size, bytes: List<u8> }

// Returns whether the text is all UTF-8 that was read in this code page, but for some such clumps.
pub fn lacks_only_unassigned_bytes(text: Str, page: CodePage) -> Bool {
  bytes = page.encode(text) else return false
  found = remains_in(bytes) else return false
  found.any(remains => could_be_short(bytes, remains, page))
}

// The ß of Straße isn't short, since it would be the start of a rare letter in another script.
fn could_be_short(bytes: [u8], remains: Remains, page: CodePage) -> Bool {
  left = page.decode(bytes[..remains.start].last_items(1).filter(byte => byte < 128))
  right = page.decode(bytes[remains.end..].first_items(1).filter(byte => byte < 128))
  worst = oddness.score("{left}{page.decode(remains.bytes)}{right}") + oddness.margin
  completions(remains.bytes, page).any(it => oddness.score("{left}{it}{right}") < worst)
}

// Returns none if a byte is part of neither a whole character nor one that lacks just one byte.
fn remains_in(bytes: [u8]) -> List<Remains>? {
  var found = List<Remains>(), at = 0
  while at < bytes.size {
    if bytes.decode_char(at) is some((_, size)) {
      at += size
    } else {
      remains = try remains_at(bytes, at)
      at = remains.end
      found.push(remains)
    }
  }

  found
}

fn remains_at(bytes: [u8], start: Size) -> Remains? {
  width = match bytes[start] {
    0xc2..=0xdf => 2
    0xe0..=0xef => 3
    0xf0..=0xf4 => 4
    else => return none
  }

  var end = start + 1
  while end < start + width and bytes.get(end) is some(0x80..=0xbf | '?') { end += 1 }
  kept = bytes[start..end].filter(byte => byte != '?')

  // After & or \, the rest of the clump may be under another layer.
  is_hidden = end < start + width and bytes.get(end) is some('&' | '\\')
  if kept.size == width - 1 and not is_hidden { Remains { start, end, bytes: kept } } else { none }
}

// Returns each character that one of the code page's unassigned bytes would complete.
fn completions(bytes: [u8], page: CodePage) -> List<Char> {
  var characters = List<Char>()
  for filler in page.unassigned_bytes() {
    for at in 1..=bytes.size {
      var whole = copy bytes
      whole.insert(at, filler)
      if whole.decode_char(0) is some((character, _)) { characters.push(character) }
    }
  }

  characters
}
