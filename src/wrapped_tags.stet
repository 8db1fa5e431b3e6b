// Finds the tags that wrap past where the layout ends their paragraph. It does so at a line that
// looks like a definition or a row, and after one. A renderer may not, and then a tag carries on.
import ./characters { line_breaks, quotation_margin }
import ./markdown_lines { line_at }
import ./markdown_spans { starts_tag }
import ./markdown_tables
import ./pieces { Piece, Place, overlapping }

// Each runs from its < to the last > that could end it. No tag can wrap in a real table.
pub fn find(article: Str, pieces: [Piece]) -> List<Place> {
  var runs = List<Place>(), done = 0
  for piece in pieces {
    is_same_block = article[done..piece.start].trim_chars(quotation_margin).is_empty()
    if is_same_block and edit runs.last() is some(run) and run.end == done {
      run.end = piece.end
    } else if piece.kind is :in_doubt and starts_tag(article, piece.start) {
      runs.push(piece.place())
    }

    done = piece.end
  }

  if runs.is_empty() { return [] }
  tables = markdown_tables.blocks_in(article)
  runs.filter_map(run => {
    text = article.bytes[run.start..run.end]
    if not text.has('=') or not overlapping(tables, run.start, run.end).is_empty() { return none }
    Place { ..run, end: run.start + try text.find_last('>') }
  })
}

// Returns whether the tag has a line that a renderer may take for more of its paragraph.
pub fn has_line_like_row(article: [u8], pieces: [Piece], tag: Place) -> Bool {
  var at = (article[..tag.start].find_last_where(byte => line_breaks.has(byte)) else -1) + 1
  while at <= tag.end {
    line = line_at(article, article.skip(at, quotation_margin), [], follows_text: false)
    is_in_fence = overlapping(pieces, line.body, line.body + 1)
      .any(it => it.apparent_kind(article) is :code(:fence | :inline_fence))
    if line.kind is :row | :definition | :command and not is_in_fence { return true }
    at = line.end
  }

  false
}
