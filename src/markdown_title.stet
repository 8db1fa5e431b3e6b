// A misread byte order mark makes an article's first heading into a line of a paragraph. Bringing
// the heading back cuts that paragraph short, which can make or break a link, a tag or code.
import ./characters { line_end }
import ./markdown_html { html_block_of }
import ./markdown_lines { line_at }
import ./markdown_links { labels_in, targets_in }
import ./pieces { Piece, overlapping }

// Unlike markdown_tables, this looks at a line's body, which is past any > of a quotation.
const table_rule = ascii_set("|-: \t\r\n")

// Returns whether the rest of the article reads the same if its first line is a block of its own.
pub fn can_stand_alone(article: Str, pieces: [Piece]) -> Bool {
  end = line_end(article, 0)
  below = line_at(article, end, [], follows_text: true)
  body = article[below.body..below.end]
  html_block = html_block_of(body, follows_text: true)
  if below != line_at(article, end, [], follows_text: false) { return false }
  if html_block != html_block_of(body, follows_text: false) { return false }
  if not below.can_continue_text() or html_block is not none { return true }

  // Code and definitions can't interrupt a paragraph, and a table's rule takes the line above it.
  labels = labels_in(article)
  begins_block = below.kind is :indented
    or labels.any(it => it.is_definition and it.place.start == below.body)
    or (body.has('|') and body.trim_chars(table_rule).is_empty())

  runs_on = overlapping(pieces, end - 1, end).any(it => it.kind is not :prose(_))
    or targets_in(article, labels).any(it => it.start < end <= it.end)
    or has_open_bracket(article, overlapping(pieces, 0, end), end)
  not begins_block and not runs_on
}

// A ] counts only in prose, or where it begins a link's target.
fn has_open_bracket(article: [u8], pieces: [Piece], end: Size) -> Bool {
  var depth = 0
  for piece in pieces.filter(it => not it.kind.is_skipped()) {
    for at in piece.start..min(piece.end, end) {
      if article[at] == '[' { depth += 1 }
      can_close = piece.kind is :prose(_) or at == piece.start
      if article[at] == ']' and can_close and depth > 0 { depth -= 1 }
    }
  }

  depth > 0
}
