// The layout reads a page as HTML, where all that follows <title/> or <iframe/> is text, and so is
// <_a b="c">. To XML that's markup, which a repair could break.
import ./findings { Finding, is_same_or_held }
import ./front_matter
import ./pieces { Piece, overlapping }
import ./sections { standard_section_at }

const tag_marks = ascii_set(`<>"'`)

// Holds back every repair from the first place where the two readings differ.
pub fn hold_back(article: Str, pieces: [Piece], take findings: List<Finding>) -> List<Finding> {
  claim result.size == old findings.size
  claim every index, finding in result { is_same_or_held(finding, (old findings)[index]) }

  start = first_in_prose(article, pieces) else return findings
  findings.map(it => if it.end > start { it.held() } else { it })
}

// Returns none if the page ends inside some markup first, since it isn't well-formed then.
fn first_in_prose(article: Str, pieces: [Piece]) -> Size? {
  var end = front_matter.end_of(front_matter.pieces_in(article))
  loop {
    start = end + try article.bytes[end..].find('<')
    end = start + try size_of(article.bytes[start..])
    is_text = overlapping(pieces, start, end).any(it => it.kind is :prose(_))
    if is_text and end > start + 1 { return start }
  }
}

// A doctype stops at the first of the declarations that it holds. A < that begins nothing has
// size 1.
fn size_of(markup: [u8]) -> Size? {
  if standard_section_at(markup) is some(section) {
    return (try markup.find_bytes(section.ending)) + section.ending.size
  }

  if markup.get(1) is not some('a'..='z' | 'A'..='Z' | '_' | ':' | '/' | '!' | 0x80..=0xff) {
    return 1
  }

  var at = 1
  loop {
    at += try markup[at..].find_in(tag_marks)
    if markup[at] is '<' | '>' { return at }
    at += 2 + try markup[at + 1..].find(markup[at])
  }
}
