// The parts that an article is divided into. Only prose is ever changed.
import ./syntax { Syntax }

pub type Kind =
  | prose(Syntax)
  | escaped_code(Syntax)  // an example whose tags were escaped, which is judged but never changed
  | code                  // never looked at
  | markup                // a tag, a link's target or front matter
  | unclosed              // follows something that never ends, so it may or may not be prose

pub data Piece { start: Size, end: Size, kind: Kind } where start <= end

// Cuts room for `added` in `pieces`. Both are in order.
pub fn overlay(take pieces: List<Piece>, added: [Piece]) -> List<Piece> {
  if added.is_empty() { return pieces }
  (pieces.flat_map(piece => parts_outside(piece, added)) + added).sorted_by(it => it.start)
}

// Returns what's left of `piece` around `others`, which are in order.
fn parts_outside(piece: Piece, others: [Piece]) -> List<Piece> {
  var parts = List<Piece>(), start = piece.start
  for other in overlapping(others, piece.start, piece.end) {
    if start < other.start { parts.push(Piece { ..piece, start, end: other.start }) }
    start = other.end
  }

  if start < piece.end { parts.push(Piece { ..piece, start }) }
  parts
}

pub fn overlapping(pieces: [Piece], start: Int, end: Int) -> [Piece] {
  rest = pieces[pieces.partition_point(piece => piece.end <= start)..]
  rest[..rest.partition_point(piece => piece.start < end)]
}
