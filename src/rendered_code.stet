// Finds the code that a renderer shows where the layout of Markdown has prose. The layout knows
// neither cells nor footnotes, and it ends a paragraph at a line like a row, a command or a
// definition.
import ./characters { line_end, quotation_margin }
import ./markdown_layout { Block }
import ./markdown_spans { protected_spans }
import ./markdown_tables
import ./pieces { Piece, Place, overlapping, overlay }

// Without one of these, the layout finds the same code.
const layout_marks: List<Text> = ["|", "$ ", "]:"]

// Returns `pieces`, with such prose put in doubt.
pub fn put_in_doubt(article: Str, top: Size, take pieces: List<Piece>) -> List<Piece> {
  has_code = article.has('`') or article.contains("~~~")
  if not has_code or not may_differ(article) { return pieces }
  tables = markdown_tables.blocks_in(article)
  blocks = markdown_layout.rendered_blocks(article, top)
    .filter(it => not it.is_html and may_differ(it.text))
  spans =
    blocks.flat_map(it => spans_in(it, not overlapping(tables, it.start, it.end()).is_empty()))
  fences = blocks.flat_map(it => footnote_fences(article[..it.end()], it.start))
  in_doubt(fences, in_doubt(spans, pieces))
}

fn may_differ(text: Str) -> Bool { layout_marks.any(it => text.contains(it)) }

fn in_doubt(code: [Place], take pieces: List<Piece>) -> List<Piece> {
  doubts = code.flat_map(span => {
    overlapping(pieces, span.start, span.end).filter(it => it.kind is :prose(_)).map(it => Piece {
      start: max(it.start, span.start),
      end: min(it.end, span.end),
      kind: :in_doubt,
    })
  })

  overlay(pieces, doubts)
}

fn spans_in(block: Block, is_table: Bool) -> List<Place> {
  if not block.text.has('`') { return [] }

  // What looks like a tag or a link's target may be neither.
  text = block.text.replace("<", ",").replace("]", ",")
  var spans = List<Place>(), start = 0
  for end in 1..=text.size {
    if end < text.size and not (is_table and ends_cell(text, end)) { continue }
    offset = block.start + start
    for span in protected_spans(:markdown, text[start..end]) {
      if span.kind is :code(:span | :inline_fence) {
        spans.push(Place { start: offset + span.start, end: offset + span.end })
      }
    }

    start = end
  }

  spans
}

fn ends_cell(text: [u8], at: Size) -> Bool {
  text[at] is '\r' | '\n' or (text[at] == '|' and text[at - 1] != '\\')
}

// A footnote's fence is indented, so it seems to carry on a paragraph. It's taken to last as long
// as the lines are indented.
fn footnote_fences(text: Str, start: Size) -> List<Place> {
  var lines = List<Place>(), at = start, is_in_footnote = false, is_in_fence = false
  while at < text.size {
    line = text[at..line_end(text, at)]
    var body = line.trim_start_chars(quotation_margin)
    if body.starts_with("[^") and body.cut_text("]:") is (_, some(rest)) {
      (body, is_in_footnote, is_in_fence) = (rest.trim_start(), true, false)
    } else if body.size == line.size {
      is_in_fence = false
    }

    if is_in_footnote and ["```", "~~~"].any(it => body.starts_with(it)) { is_in_fence = true }
    if is_in_fence {
      lines.push(Place { start: at + line.size - body.size, end: at + line.size })
    }

    at += line.size
  }

  lines
}
