// Cuts a repair into parts, for a place that has no room for all of it. Damage works a character at
// a time, so the chain of a whole stretch also explains each part.
import ./damage { Layer, Spellings }
import ./findings { Finding }
import ./repair { Repair }

// `chain` turned `meant` into the text from byte `start` up to byte `end`.
pub data Part { chain: [Layer], meant: Str, start: Size, end: Size } where start <= end

// `made` is the finding's repair.
pub fn whole_of(finding: Finding, made: Repair) -> Part {
  Part { chain: made.chain, meant: made.after, start: finding.start, end: finding.end }
}

// Returns each word, and each run of white space.
pub fn Part.words(self) -> List<Part> {
  claim every part in result { @start <= part.start and part.end <= @end }

  @cut((left, right) => left.is_space() != right.is_space())
}

// Never cuts straight after a <, since no repair may begin there.
pub fn Part.cut(self, is_between: fn(Char, Char) -> Bool) -> List<Part> {
  claim every part in result { @start <= part.start and part.end <= @end }

  var parts = List<Part>(), start = @start, done = 0, at = 0, previous: Char = ' '
  for character in @meant.chars {
    if at > 0 and previous != '<' and is_between(previous, character) {
      meant = @meant[done..at]
      end = start + damage.apply(@chain, meant).size
      if end > @end { panic("a part is outside its stretch") }
      parts.push(Part { chain: @chain, meant, start, end })
      (start, done) = (end, at)
    }

    at += character.utf8_size()
    previous = character
  }

  parts.push(Part { ..self, meant: @meant[done..], start })
  parts
}

// Returns just the layers that did something to this text.
pub fn layers_used(chain: [Layer], repaired: Str) -> List<Layer> {
  var used = List<Layer>(), text: Text = repaired
  for layer in chain {
    damaged = layer.apply(text)
    if damaged != text { used.push(narrowed(layer, text)) }
    text = damaged
  }

  used
}

// Leaves out the spellings that only the rest of the stretch had a use for.
pub fn narrowed(layer: Layer, text: Str) -> Layer {
  match layer {
    :entities(spellings) => :entities(spellings_used(spellings, text))
    :backslashes(spellings) => :backslashes(spellings_used(spellings, text))
    :misread(_) | :windows_as_latin_1 => layer
  }
}

fn spellings_used(spellings: Spellings, text: Str) -> Spellings {
  var used = Map<Char, Text>()
  for character in text.chars {
    if spellings.get(character) is some(spelling) { used[character] = spelling }
  }

  used
}
