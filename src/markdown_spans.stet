// Finds what isn't prose inside a paragraph of Markdown or plain text.
import ./html_layout
import ./markdown_lines { shortest_fence }
import ./pieces { Kind, Piece }
import ./sections { Section }
import ./syntax { Syntax, can_follow_bracket }

pub const punctuation =
  ascii_set_where(c => 33 <= c <= 126 and not c.is_letter() and not c.is_digit())

const escaped_quotes: List<Text> = [
  "quot;", "apos;", "#34;", "#39;", "#034;", "#039;", "#x22;", "#x27;",
]

// Returns the code spans, tags, link targets and Markdown escapes in a paragraph, in order.
pub fn protected_spans(syntax: Syntax, paragraph: Str, is_html_block: Bool = false) -> List<Piece> {
  // In Markdown's own text, neither \<b> nor a <!-- with no ending begins anything. Each still gets
  // a span, since no stretch may hold what a browser would take for the start of a tag.
  is_inline = syntax.is_markdown and not is_html_block
  comment = Section.comment
  last_comment_end = paragraph.bytes.find_last_bytes(comment.ending) else 0
  var spans = List<Piece>(), at = 0

  // Remembering the runs of backticks that have no partner keeps this from being quadratic.
  var unmatched = Set<Int>()
  while at < paragraph.size {
    var span: Piece? = none, size = 1
    if starts_tag(paragraph, at) {
      is_text =
        is_inline and at >= last_comment_end and paragraph[at..].starts_with(comment.opening)
      span = if is_text {
        Piece { start: at, end: at + comment.opening.size, kind: :comment_opening }
      } else {
        html_layout.markup_at(paragraph, at)
      }
    } else if paragraph[at] == '`' {
      size = paragraph.bytes.skip(at, "`") - at
      if not unmatched.has(size) { span = code_span(syntax, paragraph, at, size) }
      if span is none { unmatched.add(size) }
    } else if is_inline and paragraph[at] == '\\' and starts_tag(paragraph, at + 1) {
      span = Piece { start: at, end: at + `\<b`.size, kind: :escape }
    } else if syntax.is_markdown and paragraph[at] == '\\' {
      span = own_escape(paragraph, at)
      if paragraph.get(at + 1) == '\\' { size = 2 }
    } else if syntax.is_markdown and paragraph.bytes[at..].starts_with("](") {
      span = link_target(paragraph, at)
    }

    if span is some(found) { spans.push(found) }
    at = span?.end else (at + size)
  }

  spans
}

pub fn starts_tag(text: [u8], at: Size) -> Bool {
  text.get(at) == '<' and text.get(at + 1) is some(byte) and can_follow_bracket(byte)
}

// A code span ends at the next run of exactly as many backticks.
fn code_span(syntax: Syntax, paragraph: Str, start: Size, size: Int) -> Piece? {
  var end = start + size
  loop {
    run_start = end + try paragraph.bytes[end..].find('`')
    end = paragraph.bytes.skip(run_start, "`")
    if end - run_start == size { break }
  }

  // In a block of HTML, backticks may mean nothing, and a tag may run on past them.
  var at = start
  while syntax.is_html and at < end {
    at = if starts_tag(paragraph, at) { html_layout.markup_at(paragraph, at).end } else { at + 1 }
  }

  if at > end {
    Piece { start, end: at, kind: :in_doubt }
  } else {
    Piece { start, end, kind: :code(if size < shortest_fence { :span } else { :inline_fence }) }
  }
}

// Markdown needs its backslash in \* or at the end of a line, but never before a quotation mark.
fn own_escape(paragraph: [u8], start: Size) -> Piece? {
  next = try paragraph.get(start + 1)
  if next is '\\' | '\'' | '"' or is_escaped_quote(paragraph[start + 1..]) { return none }

  // In a block of HTML, what follows \< is still a tag.
  if next is '<' | '\r' | '\n' { return Piece { start, end: start + 1, kind: :escape } }
  if punctuation.has(next) { Piece { start, end: start + 2, kind: :escape } } else { none }
}

fn is_escaped_quote(text: [u8]) -> Bool {
  var name = text.strip_prefix("&") else return false
  while name.strip_prefix("amp;") is some(rest) { name = rest }
  escaped_quotes.any(quote => name.starts_with(quote))
}

// Reads from ]( to the matching ). Restoring a quotation mark in there could complete a link.
fn link_target(paragraph: [u8], start: Size) -> Piece {
  var depth = 0, at = start + 1
  while paragraph.get(at) is some(byte) {
    match byte {
      '\\' => at += 1
      '(' => depth += 1
      ')' => depth -= 1
      '"' | '\'' if paragraph[at - 1].is_space() => at += 1 + paragraph[at + 1..].find_or_end(byte)
      else => {}
    }

    at += 1
    if depth == 0 { return Piece { start, end: at, kind: :markup } }
  }

  Piece { start, end: paragraph.size, kind: :in_doubt }
}
