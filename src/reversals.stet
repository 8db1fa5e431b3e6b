// Takes one layer of damage off some text. A layer comes off whole or not at all: if putting it
// back wouldn't give the same text, then it isn't what happened.
import ./code_pages { CodePage }
import ./damage { Layer, Spellings }
import ./escapes { Escape }

// `text` is what there was before `layer` damaged it.
pub data Reversal { layer: Layer, text: Text }

// Decodes the references whose characters `should_decode` accepts.
pub fn undo_entities(text: Str, should_decode: fn(Char) -> Bool) -> Reversal? {
  found = escapes.references(text).filter(escape => should_decode(escape.character))
  confirm(:entities(spellings_of(text, found)), escapes.decode(text, found), text)
}

pub fn undo_backslashes(text: Str) -> Reversal? {
  found = escapes.backslash_escapes(text)

  // An escaper would have doubled any other backslash, such as those in C:\Temp\".
  if text.count(`\`) != found.sum(escape => text[escape.start..escape.end].count(`\`)) {
    return none
  }

  confirm(:backslashes(spellings_of(text, found)), escapes.decode(text, found), text)
}

pub fn undo_misreading(text: Str, page: CodePage) -> Reversal? {
  bytes = try page.encode(text)
  confirm(:misread(page), try bytes.utf8(), text)
}

pub fn undo_windows_as_latin_1(text: Str) -> Reversal? {
  bytes = try CodePage.latin_1.encode(text)
  confirm(:windows_as_latin_1, CodePage.windows_1252.decode(bytes), text)
}

pub fn spellings_of(text: Str, found: [Escape]) -> Spellings {
  var spellings = Map<Char, Text>()
  for escape in found { spellings[escape.character] = text[escape.start..escape.end] }
  spellings
}

fn confirm(take layer: Layer, take undamaged: Text, damaged: Str) -> Reversal? {
  if undamaged == damaged or layer.apply(undamaged) != damaged { return none }
  Reversal { layer, text: undamaged }
}
