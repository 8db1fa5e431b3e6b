// Blots out parts of an article, so that it can be read as if they held no markup.
import ./pieces { Place }

pub const non_space_ascii = ascii_set_where(c => 32 < c < 127)

// Replaces each of `marks` that's in one of the places by a character that means nothing.
pub fn masked(article: Str, places: [Place], marks: AsciiSet) -> Text {
  var bytes = copy article.bytes
  for place in places {
    for edit byte in bytes[place.start..place.end] {
      if marks.has(byte) { byte = ',' }
    }
  }

  bytes.into_text() else panic("only ASCII was replaced")
}
