// The parts that an article is divided into. Only prose is ever changed.
import ./syntax { Syntax }

pub type Kind =
  | prose(Syntax)
  | escaped_code(Syntax)  // an example whose tags were escaped, which is judged but never changed
  | lone_code             // a code such as &amp;copy; that's all an element holds
  | code                  // never looked at
  | markup                // a tag, a link's target or front matter
  | hiding_mark           // a misread byte order mark before front matter
  | template(Syntax)      // a template's tag, such as {{ a }}
  // It may or may not be prose, because it follows something that never ends, or because two
  // readings of the article disagree. It's never changed, and any damage is `after_unclosed`.
  | in_doubt

// A plain range of bytes, from `start` up to `end`.
pub data Place { start: Size, end: Size }

pub data Piece { start: Size, end: Size, kind: Kind } where start <= end

pub trait Placed { place(self) -> Place }

pub Place is Placed {
  fn place(self) -> Place { self }
}

pub Piece is Placed {
  fn place(self) -> Place { Place { start: @start, end: @end } }
}

pub type Layout { pub readonly pieces: List<Piece> }
  // No byte is in two pieces, so nothing is both prose and code.
  claim every later in 0..@pieces.size {
    every earlier in 0..later { @pieces[earlier].end <= @pieces[later].start }
  }

pub fn Layout.new(take pieces: List<Piece>) -> Layout {
  claim identical(result.pieces, old pieces)

  var done = 0
  for piece in pieces {
    if piece.start < done { panic("two pieces overlap") }
    done = piece.end
  }

  Layout { pieces }
}

pub spec fn Piece.contains(self, start: Int, end: Int) -> Bool { @start <= start and end <= @end }
pub spec fn Piece.avoids(self, start: Int, end: Int) -> Bool { end <= @start or @end <= start }

pub spec fn is_in_prose(pieces: [Piece], start: Int, end: Int) -> Bool {
  any piece in pieces { piece.kind is :prose(_) and piece.contains(start, end) }
}

// These bytes are all in one piece of prose, and in no piece of any other kind.
pub spec fn Layout.is_only_prose(self, start: Int, end: Int) -> Bool {
  is_in_prose(@pieces, start, end)
    and every piece in @pieces { piece.kind is :prose(_) or piece.avoids(start, end) }
}

pub spec fn Layout.is_outside_code(self, start: Int, end: Int) -> Bool {
  every piece in @pieces { piece.kind is not :code or piece.avoids(start, end) }
}

// Cuts room for `added` in `pieces`. Both are in order.
pub fn overlay(take pieces: List<Piece>, added: [Piece]) -> List<Piece> {
  claim every piece in added { result.has(piece) }
  claim every part in result {
    added.has(part) or any piece in old pieces {
      part.kind == piece.kind and piece.contains(part.start, part.end)
    }
  }

  if added.is_empty() { return pieces }
  (pieces.flat_map(piece => parts_outside(piece, added)) + added).sorted_by(it => it.start)
}

// Returns what's left of `piece` around `others`, which are in order.
pub fn parts_outside(piece: Piece, others: [any Placed]) -> List<Piece> {
  claim every part in result {
    part.kind == piece.kind and piece.contains(part.start, part.end)
  }

  var parts = List<Piece>(), start = piece.start
  for item in overlapping(others, piece.start, piece.end) {
    other = item.place()
    if start < other.start {
      parts.push(Piece { ..piece, start, end: min(other.start, piece.end) })
    }

    start = max(start, other.end)
  }

  if start < piece.end { parts.push(Piece { ..piece, start }) }
  parts
}

// The items are in order.
pub fn overlapping<T: Placed>(items: [T], start: Int, end: Int) -> [T] {
  rest = items[items.partition_point(it => it.place().end <= start)..]
  rest[..rest.partition_point(it => it.place().start < end)]
}
