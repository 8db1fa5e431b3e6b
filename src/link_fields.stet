// Finds the titles of Markdown's links, images and definitions.
import ./characters { line_breaks, line_end }
import ./fields { Field }
import ./markdown_links { Target, labels_in, targets_in }
import ./pieces { Piece, overlapping }
import ./quoting { Quoting }

pub fn fields_in(article: Str, pieces: [Piece]) -> List<Field> {
  targets_in(article, labels_in(article)).filter_map(target => {
    title = try target.title
    quoting: Quoting = match article[title.start - 1] {
      '"' => :double_title
      '\'' => :single_title
      else => :bracketed_title
    }

    is_placed = not overlapping(pieces, title.start - 1, title.start).is_empty()
      or is_on_next_line(article, target.start, title.start - 1)
    if not is_placed or not is_outside_markup(target, pieces) { return none }
    Field { start: title.start, end: title.end, name: "link_title", quoting }
  })
}

// The layout takes a definition for prose if it wraps, or has a < or a backtick in it.
fn is_outside_markup(target: Target, pieces: [Piece]) -> Bool {
  bracket = target.start - 2
  [piece] = overlapping(pieces, bracket, bracket + 1) else return false
  piece.kind is :prose(_) or (piece.kind is :markup | :in_doubt and piece.start == bracket)
}

// It also takes a title that's indented below its definition for code, which is in no piece.
fn is_on_next_line(article: [u8], from: Size, to: Size) -> Bool {
  article[from..to].find_in(line_breaks) is some(offset)
    and article[line_end(article, from + offset)..to].all(byte => byte is ' ' | '\t')
}
