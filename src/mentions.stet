// Prose may only mention <script> or <!--, while a later example only shows its ending. The layout
// takes all between them for one element, and then reads the code after it inside out.
import ./characters { line_breaks, line_end, quotation_margin }
import ./markdown_layout
import ./markdown_lines { shortest_fence }
import ./markdown_tables
import ./pieces { Piece, Place, kind_suggested_by, overlapping, overlay }
import ./sections { Section }
import ./stray_backticks
import ./syntax { Syntax }
import ./masking

const comment = Section.comment
const markup_openers = ascii_set("<]")

// Returns `pieces`, with all that such a mention may affect put in doubt.
pub fn put_in_doubt(
  syntax: Syntax,
  article: Str,
  top: Size,
  take pieces: List<Piece>,
) -> List<Piece> {
  if syntax.is_markdown {
    pieces = overlay(pieces, wrapped_comments(article, top, pieces))
  }

  for edit piece in pieces {
    if piece.kind is :code(_) and is_open_comment(article[piece.start..piece.end]) {
      piece.kind = :in_doubt
    }
  }

  overlay(pieces, doubts_in(syntax, article, top, pieces))
}

fn is_open_comment(text: Str) -> Bool {
  text.starts_with(comment.opening) and not [comment.ending, "--!>"].any(it => text.ends_with(it))
}

// The layout ends a paragraph at a line that begins with | or $, and so can miss a comment's
// ending.
fn wrapped_comments(article: Str, top: Size, pieces: [Piece]) -> List<Piece> {
  openings = pieces.filter(it => it.kind is :comment_opening)
  if openings.is_empty() { return [] }

  tables = markdown_tables.blocks_in(article)
  var comments = List<Piece>()
  for block in markdown_layout.rendered_blocks(article, top) {
    for opening in overlapping(openings, block.start, block.end()) {
      if opening.start < (comments.last()?.end else 0) { continue }
      size = article.bytes[opening.start..block.end()].find_bytes(comment.ending) else break
      if not overlapping(tables, opening.start, opening.end).is_empty() { break }
      end = opening.start + size + comment.ending.size
      comments.push(Piece { start: opening.start, end, kind: :code(:comment) })
    }
  }

  comments
}

// A doubt begins at an element whose ending would be in code, if there were no tags at all.
fn doubts_in(syntax: Syntax, article: Str, top: Size, pieces: [Piece]) -> List<Piece> {
  if not pieces.any(it => may_be_mention(article, it)) { return [] }
  untagged = masking.masked(article, [Place { start: top, end: article.size }], markup_openers)
  meant = stray_backticks.put_in_doubt(untagged, markdown_layout.divide(syntax, untagged, top))
  var doubts = List<Piece>()
  for index, element in pieces {
    if not may_be_mention(article, element) { continue }
    holder = holder_of(article, meant, element.end - 1) else continue
    follows_prose = pieces.get(index - 1) is some(lead) and leads_up_to(article, lead, element)
    if holder.needs_prose and not follows_prose { continue }

    start = max(element.start, doubts.last()?.end else 0)
    if holder.spoils_the_rest {
      return doubts + [Piece { start, end: article.size, kind: :in_doubt }]
    }

    if start < element.end {
      doubts.push(Piece { start, end: next_blank_line(article, element.end), kind: :in_doubt })
    }
  }

  doubts
}

// A mention has words after it, and <kbd>`</kbd> has none.
fn may_be_mention(article: Str, piece: Piece) -> Bool {
  text = article[piece.start..piece.end]
  piece.apparent_kind(article) is :code(:element | :comment)
    and (text.find_in(line_breaks) is not none or (text.has('`') and text.has(' ')))
}

// The code that an ending may be in. A real element often has indented lines or a row of tildes, so
// those only count if it begins in the middle of a sentence.
table Holder    | needs_prose: Bool | spoils_the_rest: Bool {
  span          | false             | false
  fence         | false             | true
  endless_fence | true              | true
  line          | true              | false  // a command, or one that's indented
}

fn holder_of(article: Str, meant: [Piece], at: Size) -> Holder? {
  [piece] = overlapping(meant, at, at + 1) else return :line
  text = article[piece.start..piece.end]
  kind = if piece.kind is :in_doubt {
    kind_suggested_by(text)
  } else {
    piece.apparent_kind(article)
  }

  match kind {
    :prose(_) => none
    :code(:fence | :inline_fence) => {
      is_closed = text.trim_end().ends_with(text[..shortest_fence])
      if is_closed or piece.end < article.size { :fence } else { :endless_fence }
    }
    :code(:command) => :line
    else => :span
  }
}

fn leads_up_to(article: Str, lead: Piece, element: Piece) -> Bool {
  lead.kind is :prose(_)
    and article[lead.start..element.start].trim_end_chars(quotation_margin).bytes.last()
      is not some('\r' | '\n')
}

fn next_blank_line(article: Str, from: Size) -> Size {
  var at = line_end(article, from)
  while at < article.size and not article[at..line_end(article, at)].is_blank() {
    at = line_end(article, at)
  }

  at
}
