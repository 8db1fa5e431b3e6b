// Looks for the marks that damage leaves in text. Each function but `has_damage` takes the text as
// its reader sees it.
import unicode
import ./characters { letters }
import ./code_pages { CodePage }
import ./cut_emoji { has_cut_emoji }
import ./escapes
import ./oddness
import ./unassigned_bytes { lacks_only_unassigned_bytes }
import ./syntax { Syntax }

// HTML has one layer of references of its own, which its reader doesn't see.
pub fn as_seen(syntax: Syntax, text: Str) -> Text {
  if syntax.is_html { escapes.decode_references(text) } else { text }
}

pub fn has_damage(syntax: Syntax, text: Str) -> Bool {
  seen = as_seen(syntax, text)

  // A clump can end in a reference that would be deliberate by itself, as Â&nbsp; does.
  has_stray_reference(syntax, seen)
    or has_stray_backslash(seen)
    or has_misreading(escapes.decode_references(seen))
}

fn has_stray_reference(syntax: Syntax, seen: Str) -> Bool {
  escapes.references(seen).any(found => syntax != :markdown or not is_deliberate(found.character))
}

// Markdown's authors write a reference for a character that would be markup, or can't be seen.
fn is_deliberate(character: Char) -> Bool {
  not Syntax.markdown.may_restore(character)
    or character == '\\'
    or unicode.category(character) is :space_separator | :format
}

// A doubled backslash isn't evidence by itself, since \\server is written that way. But the last of
// any run of backslashes may be, as in \\u2019.
pub fn has_stray_backslash(seen: Str) -> Bool {
  seen.bytes.find_all_bytes(`\`).any(at => {
    escapes.backslash_escape_at(seen, at) is not none and seen[at + 1] != '\\'
  })
}

fn has_misreading(seen: Str) -> Bool {
  if seen.bytes.is_ascii() { return false }
  if seen.chars.any(character => 0x80 <= Int(character) <= 0x9f) { return true }
  has_any_clump(seen) or has_clump_with_tilde(seen)
}

// HTML reads &#152; as ˜, though it may be for the byte of that number, which Windows-1251 lacks.
fn has_clump_with_tilde(seen: Str) -> Bool {
  if not seen.contains("˜") { return false }
  bytes =
    seen.replace("˜", "\u{98}").char_list().map(it => CodePage.windows_1251.byte(it) else 0xff)
  for at in 0..bytes.size {
    if bytes.decode_char(at) is some((_, size)) and bytes[at..at + size].has(0x98) { return true }
  }

  false
}

fn has_any_clump(seen: Str) -> Bool {
  if not could_have_clump(seen) { return false }
  characters = seen.char_list()
  CodePage.all.any(page => has_clump(characters, page))
}

// Every clump has two characters outside ASCII side by side, and much good text doesn't.
pub fn could_have_clump(text: [u8]) -> Bool {
  for at in 1..text.size {
    if text[at] >= 0xc0 and text[at - 1] >= 0x80 { return true }
  }

  false
}

// A clump is a run of characters that reads clearly better once it's decoded as UTF-8.
fn has_clump(characters: [Char], page: CodePage) -> Bool {
  // A character that the code page lacks is given a byte that UTF-8 never uses.
  bytes = characters.map(character => page.byte(character) else 0xff)
  var start = 0
  while start < bytes.size {
    var end = start, decoded = ""
    while bytes.decode_char(end) is some((character, size)) and size > 1 {
      decoded.push_char(character)
      end += size
    }

    if end > start and reads_better(characters, start, end, decoded) { return true }
    start = end + 1
  }

  false
}

fn reads_better(characters: [Char], start: Size, end: Size, decoded: Str) -> Bool {
  left = Text.from_chars(characters[..start].last_items(1))
  right = Text.from_chars(characters[end..].first_items(1))
  clump = Text.from_chars(characters[start..end])
  oddness.score("{left}{decoded}{right}") + oddness.margin <= oddness.score("{left}{clump}{right}")
}

// Returns whether a character was replaced or dropped, which no reversal can put right.
pub fn has_loss(seen: Str) -> Bool {
  seen.contains("\u{fffd}")
    or seen.contains("ï¿½")
    or has_question_mark_as_apostrophe(seen)
    or has_clump_without_end(seen)
    or has_cut_emoji(seen)
    // The end of a word may only be where its next letter was escaped, as in blâs&eacute;.
    or (has_a_circumflex_as_apostrophe(seen)
      and has_a_circumflex_as_apostrophe(escapes.unescape_fully(seen).text))
}

const parameter_bytes = ascii_set_where(c => c.is_letter() or c.is_digit() or `_-.[]`.has(c))
const contraction_endings: List<Text> = ["s", "t", "d", "m", "re", "ve", "ll"]

// Finds don?t and it???s, but not the addresses page?s=1 and page?s_id=1.
fn has_question_mark_as_apostrophe(seen: [u8]) -> Bool {
  seen.find_all_bytes("?").any(at => {
    if not (seen.get(at - 1) is some(byte) and byte.is_letter()) { return false }
    start = seen.skip(at, "?")
    end = seen.skip(start, letters)
    contraction_endings.any(ending => ending.bytes == seen[start..end])
      and seen.get(seen.skip(end, parameter_bytes)) != '='
  })
}

// Finds itâs and donât, where only the first character of a clump is left. Since â is a real letter
// too, as in mât and âme, only a few endings of a word count.
fn has_a_circumflex_as_apostrophe(seen: Str) -> Bool {
  seen.bytes.find_all_bytes("â").any(at => {
    start = at + "â".size
    end = seen.bytes.skip(start, letters)
    stem = seen[..at]
    is_contraction = match seen[start..end] {
      "s" | "d" | "ll" | "re" | "ve" => ends_with_letter(stem)
      "t" => stem.ends_with("n")
      "m" => stem.strip_suffix("I") is some(earlier) and not ends_with_letter(earlier)
      else => false
    }

    is_contraction and not starts_with_letter(seen[end..])
  })
}

fn starts_with_letter(text: Str) -> Bool {
  var rest = text
  rest.next_char() is some(character) and is_letter_or_accent(character)
}

fn ends_with_letter(text: Str) -> Bool {
  var rest = text
  rest.next_back() is some(character) and is_letter_or_accent(character)
}

fn is_letter_or_accent(character: Char) -> Bool {
  unicode.is_letter(character) or unicode.category(character) is :nonspacing_mark
}

// Finds the start of a common clump without its end. Systems drop the control characters in a
// clump, or write ? for them, and turn its no-break spaces into spaces. These starts are enough by
// themselves, where the rarer ones of `has_dropped_byte` need a whole clump beside them.
fn has_clump_without_end(seen: Str) -> Bool {
  if seen.bytes.is_ascii() { return false }
  characters = " {seen} ".char_list()
  var is_after_capital = false
  for at in 1..characters.size {
    is_cut = match characters[at..] {
      ['â', '?', '?', ..] => true
      ['â', '€', next, ..] => ends_clump(next)
      ['ð', 'Ÿ', next, ..] if Int(next) < 128 => ends_clump(next)
      ['ð', 'Ÿ', _, next, ..] => ends_clump(next)
      ['Ã' | 'Â', ' ' | '?' | '\r' | '\n', ..] => {
        is_after_capital = unicode.is_upper(characters[at - 1])
        not is_after_capital
      }
      else => false
    }

    if is_cut { return true }
  }

  // A word in capitals can end that way, as HÂLÂ does, so it takes a misreading elsewhere too.
  is_after_capital and has_any_clump(escapes.unescape_fully(seen).text)
}

// After & or \, the rest of the clump may be under another layer.
fn ends_clump(next: Char) -> Bool { Int(next) < 128 and next is not '&' | '\\' }

// Returns whether a misreading can't be undone only because some of its bytes were dropped.
pub fn has_dropped_byte(seen: Str) -> Bool {
  could_have_clump(seen)
    and CodePage.all.any(
      page => lacks_only_unassigned_bytes(seen, page) and has_clump(seen.char_list(), page)
    )
}
