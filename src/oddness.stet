// Scores how unlike ordinary writing a text is, in any language. It knows no words: only which
// characters are rare, and which seldom stand side by side. ASCII scores 0.
import unicode

// One text is clearly more plausible than another if it scores at least this much less.
pub const margin = 3

// What a character does in a sentence, and how odd it is to meet one that isn't ASCII.
table Role    | oddness: Int {
  space       | 1
  digit       | 1
  lower       | 1
  upper       | 1
  caseless    | 2
  accent      | 2
  opener      | 1  // comes before a word, as ¿ does
  closer      | 1  // comes after a word, as ™ does
  quote       | 1  // comes on either side, depending on the language
  joiner      | 1  // may be inside a word, as an apostrophe may
  symbol      | 2
  unprintable | 12
}

const rare_letter = 5

pub fn score(text: Str) -> Int {
  if text.bytes.is_ascii() { return 0 }

  var total = 0, earlier: Char = ' ', previous: Char = ' '
  for character in text.chars {
    if not is_notation(earlier, previous, character) {
      total += character_score(character) + pair_score(previous, character)
      total += lead_score(earlier, previous, character)
    }

    (earlier, previous) = (previous, character)
  }

  total
}

fn role_of(character: Char) -> Role {
  match character {
    '¿' | '¡' | '\u{201a}' | '„' | '£' | '¥' | '§' => return :opener
    '”' | '©' | '®' | '™' | '°' | '²' | '³' | 'ª' | 'º' => return :closer
    '“' | '‘' | '«' | '»' | '\u{2039}' | '\u{203a}' => return :quote
    '’' | '–' | '—' | '…' | '·' => return :joiner
    '\t' | '\n' | '\r' => return :space
    else => {}
  }

  match unicode.category(character) {
    :lowercase_letter => :lower
    :uppercase_letter | :titlecase_letter => :upper
    :other_letter | :modifier_letter => if character == 'ˆ' { :symbol } else { :caseless }
    :nonspacing_mark | :spacing_mark | :enclosing_mark => :accent
    :decimal_number => :digit
    :space_separator => :space
    :format => :joiner
    :control | :private_use | :unassigned => :unprintable
    else => if Int(character) < 128 { :joiner } else { :symbol }
  }
}

fn Role.is_letter(self) -> Bool { self is :lower | :upper | :caseless }

fn character_score(character: Char) -> Int {
  if Int(character) < 128 { return 0 }
  role = role_of(character)
  if role is not :unprintable and is_rare(character) { rare_letter } else { role.oddness }
}

// Misread UTF-8 is two or more characters for each real one, so undoing a misreading always makes
// text shorter. These are the characters that good text then turns into by chance.
fn is_rare(character: Char) -> Bool {
  match Int(character) {
    0x1a0 | 0x1a1 | 0x1af | 0x1b0 => false  // Vietnamese
    0x31b => false                          // its horn, as a separate accent
    0x218..=0x21b => false                  // Romanian
    0x18f | 0x259 => false                  // Azerbaijani
    0x2bb | 0x2bc => false                  // apostrophes
    0x180..=0x2ff => true                   // phonetic and African letters
    0x310..=0x322 | 0x324..=0x385 => true   // unusual accents
    0x3cf..=0x3ff => true                   // archaic Greek
    0x460..=0x48f | 0x500..=0x530 => true   // archaic Cyrillic
    0x590..=0x5af => true                   // Hebrew chant marks
    0x700..=0x8ff => true                   // Syriac, Thaana, N'Ko and others
    0x1400..=0x177f | 0x1800..=0x1dff => true
    0x2c00..=0x2fff | 0x3400..=0x4dff | 0xa000..=0xabff => true
    0x10000..=0x1efff | 0x20000..=0xdffff => true
    else => false
  }
}

// Prices, formulas and measurements have these pairs, which are also valid UTF-8 in some code page.
// Such a pair scores as one character.
fn is_notation(earlier: Char, left: Char, right: Char) -> Bool {
  is_pair = match (left, right) {
    ('×' | '≈', '£' | '€' | '¥' | '±') => true  // 2×£5
    ('√' | '≈', 'π' | '∞') => true
    ('Ø', '¼' | '½' | '¾') => true        // a diameter
    ('В' | 'Г' | 'Т' | 'Å', '±') => true  // 220 В±10%
    else => false
  }

  is_pair and not unicode.is_letter(earlier)
}

fn pair_score(left: Char, right: Char) -> Int {
  if Int(left) < 128 and Int(right) < 128 { return 0 }
  first = role_of(left)
  second = role_of(right)
  is_mixed = first.is_letter()
    and (second.is_letter() or second is :accent)
    and are_different_scripts(left, right)

  role_pair_score(first, second) + if is_mixed { 5 } else { 0 }
}

table role_pair_score(first: Role, second: Role) -> Int {
  :lower                        | :upper                                => 4
  :lower or :upper              | :accent                               => 3
  :upper                        | :digit                                => 3
  :lower or :upper              | :opener or :symbol                    => 3
  :closer or :symbol            | :lower or :upper                      => 3
  :opener or :closer or :symbol | :opener or :symbol                    => 2
  :symbol                       | :closer                               => 2
  :space or :digit or :opener or :closer or :quote or :joiner | :accent => 5
  _                             | _                                     => 0
}

// Chinese, Japanese and Korean run straight on from words in other scripts.
fn are_different_scripts(left: Char, right: Char) -> Bool {
  scripts = [unicode.script(left), unicode.script(right)]
  scripts[0] != scripts[1]
    and not scripts.any(it => it is :common | :inherited | :han | :hiragana | :katakana | :hangul)
}

// The commonest misreadings begin with these pairs, which real words seldom have.
fn lead_score(earlier: Char, left: Char, right: Char) -> Int {
  match (left, right) {
    // A word in capitals can end this way, as the Portuguese “AMANHÃ” does.
    ('Ã' | 'Â', '”' | '’' | '»' | '…' | '—' | '\u{a0}') if unicode.is_upper(earlier) => 0
    ('Ã' | 'Â' | '√' | '¬', _) if Int(right) >= 128 => 3
    ('â', '€' | '†' | '‰' | '˜' | 'š' | 'œ' | 'ž') => 3  // punctuation, arrows and ticks
    ('\u{201a}', 'Ä' | 'Ü' | 'ú') => 3                   // the same, in Mac Roman
    ('ð', 'Ÿ') | ('р', 'џ') => 3                         // emoji
    ('ï', '»') => 3                                      // a byte order mark
    else => 0
  }
}
