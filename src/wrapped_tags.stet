// The layout ends a paragraph at a line that looks like a definition or a row, and after one. A
// renderer may not, and then a tag that was left open carries on. Restoring a quotation mark there
// could complete it, or give it another attribute.
import ./field_guard { ascii_in }
import ./markdown_spans { starts_tag }
import ./markdown_tables
import ./pieces { Piece, overlapping }
import ./prose { Finding }
import ./syntax { Syntax }

const margin = ascii_set(" \t>")

// Each runs from its < to the last > that could end it. No tag can wrap in a real table.
pub fn find(syntax: Syntax, article: Str, pieces: [Piece]) -> List<Piece> {
  if not syntax.is_markdown { return [] }
  var runs = List<Piece>(), done = 0
  for piece in pieces {
    is_same_block = article[done..piece.start].trim_chars(margin).is_empty()
    if is_same_block and edit runs.last() is some(run) and run.end == done {
      run.end = piece.end
    } else if piece.kind is :unclosed and starts_tag(article, piece.start) {
      runs.push(piece)
    }

    done = piece.end
  }

  tables = markdown_tables.blocks_in(article)
  runs.filter_map(run => {
    text = article.bytes[run.start..run.end]
    if not text.has('=') or not overlapping(tables, run.start, run.end).is_empty() { return none }
    Piece { ..run, end: run.start + try text.find_last('>') }
  })
}

// In such a tag, a repair of prose may only change characters that are outside ASCII.
pub fn held_in(tags: [Piece], finding: Finding) -> Finding {
  :repaired(made) = finding.outcome else return finding
  is_in_tag = not overlapping(tags, finding.start, finding.end).is_empty()
  if is_in_tag and ascii_in(made.after) != ascii_in(made.before) { finding.held() } else { finding }
}
