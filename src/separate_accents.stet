// Mac Roman misreads some separate accents just as Windows-1252 misreads a letter. So Ã© is nearly
// always é, but may be a stroke under the letter before it, and Ã£ is either ã or a dot.
import unicode
import ./code_pages { CodePage }
import ./reversals

// The letter that has the same clump as each of those accents.
const twins: Map<Char, Char> =
  Map.of_pairs(List.filled_by(64, it => 0x300 + it).filter_map(twins_at))

fn twins_at(code: Int) -> (Char, Char)? {
  accent = try Char.of(u32(code))
  clump = CodePage.mac_roman.decode("{accent}")
  (accent, try (try reversals.undo_misreading(clump, :windows_1252)).text.char_list().first())
}

// Returns none unless the character is such an accent.
pub fn twin_of(character: Char) -> Char? {
  if is_accent(character) { twins.get(character) } else { none }
}

fn is_accent(character: Char) -> Bool { character is '\u{300}'..='\u{36f}' }

// Returns whether one of those accents is where no writer would have put it.
pub fn has_stray(text: Str) -> Bool {
  has_others = text.chars.any(it => is_accent(it) and twin_of(it) is none)
  var letter: Char = ' '
  for character in text.chars {
    if not is_accent(character) {
      letter = character
    } else if twin_of(character) is not none {
      bare = unicode.nfd("{letter}").first_chars(1).lower_ascii()
      if not letters_taking(character, has_others).contains(bare) { return true }
    }
  }

  false
}

// Rarer uses, as in Yoruba and phonetics, need the text to have separate accents beyond doubt.
table letters_taking(accent: Char, has_others: Bool) -> Str {
  _         | true => "aeiouydhlmnrstz"
  '\u{323}' | _    => "aeiouy"  // Vietnamese
  '\u{326}' | _    => "st"      // Romanian
  '\u{328}' | _    => "aeiu"    // Polish and Lithuanian
  _         | _    => ""
}
