// The damage that publishing systems do to text. This module only goes forward, from good text to
// mangled text, so it's the definition that every repair is held to.
import ./code_pages { CodePage }

// How an escaper writes each of the characters that it escapes. It leaves the others alone.
pub type Spellings = Map<Char, Text>

pub type Layer =
  | entities(Spellings)     // as in &amp; and &#39;
  | backslashes(Spellings)  // as in \' and \u2019
  | misread(CodePage)       // UTF-8 that was read in this code page
  | windows_as_latin_1      // Windows-1252 that was read as Latin-1

pub fn Layer.apply(self, text: Str) -> Text {
  match self {
    :entities(spellings) | :backslashes(spellings) => escape(text, spellings)
    :misread(page) => page.decode(text)
    :windows_as_latin_1 => read_windows_as_latin_1(text)
  }
}

// Applies each layer of a chain in turn. A chain lists them in the order that they happened.
pub fn apply(chain: [Layer], text: Str) -> Text {
  var damaged: Text = text
  for layer in chain { damaged = layer.apply(damaged) }
  damaged
}

fn escape(text: Str, spellings: Spellings) -> Text {
  var escaped = ""
  for character in text.chars {
    if spellings.get(character) is some(spelling) {
      escaped.add(spelling)
    } else {
      escaped.push_char(character)
    }
  }

  escaped
}

fn read_windows_as_latin_1(text: Str) -> Text {
  var misread = ""
  for character in text.chars {
    // Windows writes a question mark for a character that it lacks.
    misread.push_char(Char(CodePage.windows_1252.byte(character) else '?'))
  }

  misread
}
