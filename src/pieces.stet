// The parts that an article is divided into. Only prose is ever changed.
import ./syntax { Syntax }

pub type Kind =
  | prose(Syntax)
  | escape           // Markdown's own, such as \* or \<b, which is text that has to stay
  | comment_opening  // a <!-- that Markdown shows as text, since it begins no comment
  | code(Code)
  | escaped_code(Syntax)  // an example whose tags were escaped, which is judged but never changed
  | lone_code             // a code such as &amp;copy; that's all an element holds
  | markup                // a tag, a link's target or front matter
  | hiding_mark           // a misread byte order mark before front matter
  | template(Syntax)      // a template's tag, such as {{ a }}
  // It may or may not be prose, because it follows something that never ends, or because two
  // readings of the article disagree. It's never changed, and any damage is `after_unclosed`.
  | in_doubt

pub type Code =
  | span
  | inline_fence  // a span in three or more backticks, which its author may have meant as a fence
  | fence
  | command  // begins with a shell's prompt
  | element  // such as <pre> or <script>
  | comment
  | embedded   // PHP or CDATA
  | highlight  // an example that a site generator highlights
  | remainder  // what's left of any of those, once another piece has covered its opening

// Returns whether such a piece is passed over, so that not even its damage is reported.
pub fn Kind.is_skipped(self) -> Bool { self is :escape | :comment_opening | :code(_) }

// A plain range of bytes, from `start` up to `end`.
pub data Place { start: Size, end: Size }

pub data Piece { start: Size, end: Size, kind: Kind } where start <= end

pub trait Placed { place(self) -> Place }

pub Place is Placed {
  fn place(self) -> Place { self }
}

pub Piece is Placed {
  fn place(self) -> Place { Place { start: @start, end: @end } }
}

// Returns the piece's kind, but takes a remainder of code for whatever it now begins like.
pub fn Piece.apparent_kind(self, article: [u8]) -> Kind {
  if @kind is :code(:remainder) { kind_suggested_by(article[@start..]) } else { @kind }
}

// This is a guess, for text that no reader has given a kind of its own.
pub fn kind_suggested_by(text: [u8]) -> Kind {
  match text {
    ['`', '`', '`', ..] | ['~', '~', '~', ..] => :code(:fence)
    ['$', ..] => :code(:command)
    ['<', ..] => :code(:element)
    ['{', ..] => :code(:highlight)
    ['\\', ..] => :escape
    else => :code(:remainder)
  }
}

pub type Layout { pub readonly pieces: List<Piece> }
  // No byte is in two pieces, so nothing is both prose and code.
  claim every later in 0..@pieces.size {
    every earlier in 0..later { @pieces[earlier].end <= @pieces[later].start }
  }

pub fn Layout.new(take pieces: List<Piece>) -> Layout {
  claim identical(result.pieces, old pieces)

  var done = 0
  for piece in pieces {
    if piece.start < done { panic("two pieces overlap") }
    done = piece.end
  }

  Layout { pieces }
}

pub spec fn Piece.contains(self, start: Int, end: Int) -> Bool { @start <= start and end <= @end }
pub spec fn Piece.avoids(self, start: Int, end: Int) -> Bool { end <= @start or @end <= start }

pub spec fn is_in_prose(pieces: [Piece], start: Int, end: Int) -> Bool {
  any piece in pieces { piece.kind is :prose(_) and piece.contains(start, end) }
}

// These bytes are all in one piece of prose, and in no piece of any other kind.
pub spec fn Layout.is_only_prose(self, start: Int, end: Int) -> Bool {
  is_in_prose(@pieces, start, end)
    and every piece in @pieces { piece.kind is :prose(_) or piece.avoids(start, end) }
}

pub spec fn Layout.is_outside_code(self, start: Int, end: Int) -> Bool {
  every piece in @pieces {
    piece.kind is not :escape | :comment_opening | :code(_) or piece.avoids(start, end)
  }
}

// A part has the kind of the whole piece, but code may be only a remainder.
spec fn is_cut_from(part: Piece, whole: Piece) -> Bool {
  whole.contains(part.start, part.end)
    and (part.kind == whole.kind or (part.kind is :code(:remainder) and whole.kind is :code(_)))
}

// Cuts room for `added` in `pieces`. Both are in order.
pub fn overlay(take pieces: List<Piece>, added: [Piece]) -> List<Piece> {
  claim every piece in added { result.has(piece) }
  claim every part in result {
    added.has(part) or any piece in old pieces { is_cut_from(part, piece) }
  }

  if added.is_empty() { return pieces }
  (pieces.flat_map(piece => parts_outside(piece, added)) + added).sorted_by(it => it.start)
}

// Returns what's left of `piece` around `others`, which are in order.
pub fn parts_outside(piece: Piece, others: [any Placed]) -> List<Piece> {
  claim every part in result { is_cut_from(part, piece) }

  var parts = List<Piece>(), start = piece.start
  for item in overlapping(others, piece.start, piece.end) {
    other = item.place()
    if start < other.start { parts.push(piece.part(start, min(other.start, piece.end))) }
    start = max(start, other.end)
  }

  if start < piece.end { parts.push(piece.part(start, piece.end)) }
  parts
}

fn Piece.part(self, start: Size, end: Size) -> Piece {
  has_lost_opening = @kind is :code(_) and start > @start
  Piece { start, end, kind: if has_lost_opening { :code(:remainder) } else { @kind } }
}

// The items are in order.
pub fn overlapping<T: Placed>(items: [T], start: Int, end: Int) -> [T] {
  rest = items[items.partition_point(it => it.place().end <= start)..]
  rest[..rest.partition_point(it => it.place().start < end)]
}
