// Finds the code spans that the layout of Markdown can miss. It ends a paragraph at a line that
// begins with | or $, and takes x<y for the start of a tag, where a renderer may do neither. Either
// mistake leaves a backtick without its partner, and can turn the spans after it inside out.
import ./pieces { Piece, overlay }

// Between two pieces, these are a blank line or a bullet. A number may only be a wrapped line's.
const paragraph_breaks = ascii_set("\r\n-*+")

// Returns `pieces`, with all that such a span may cover put in doubt.
pub fn put_in_doubt(article: Str, take pieces: List<Piece>) -> List<Piece> {
  if not article.has('`') { return pieces }
  overlay(pieces, doubts_in(article, pieces))
}

// A doubt begins at a stray run of backticks that has a partner in a later piece, and lasts until
// the last backtick of what a renderer could take for the same paragraph.
fn doubts_in(article: [u8], pieces: [Piece]) -> List<Piece> {
  var doubts = List<Piece>(), strays = Map<Int, Size>(), doubt: Piece? = none, done = 0
  for piece in pieces {
    if article[done..piece.start].find_in(paragraph_breaks) is not none {
      if doubt.take() is some(ended) { doubts.push(ended) }
      strays.clear()
    }

    done = piece.end
    var unpaired = Map<Int, Size>(), at = piece.start
    while article[at..piece.end].find('`') is some(offset) {
      start = at + offset
      at = article[..piece.end].skip(start, "`")
      size = at - start
      if (strays.get(size) else doubt?.start) is some(first) {
        doubt = Piece { start: min(first, doubt?.start else first), end: at, kind: :in_doubt }
      }

      if unpaired.swap_remove(size) is none { unpaired[size] = start }
    }

    // A backtick in a span, a fence or an element is accounted for, but one on a $ line may not be.
    if not piece.kind.is_skipped() or piece.apparent_kind(article) is :code(:command) {
      for size, start in unpaired { _ = strays.get_or_insert(size, start) }
    }
  }

  if doubt is some(ended) { doubts.push(ended) }
  doubts
}
