// Divides Markdown or plain text into prose, markup and code. Bullets, blank lines and indented
// code belong to no piece.
import ./html_layout
import ./markdown_lines { Container, Line, line_at, line_end, line_inside }
import ./markdown_spans { protected_spans, starts_tag }
import ./pieces { Piece }
import ./syntax { Syntax }

// What the last line was, as far as that matters to the next. To a renderer, a command is text too.
type Previous = text | empty_item | other

type Divider {
  article: Str,
  syntax: Syntax,
  last_endings: List<(Text, Int)>,  // such as ("<pre", where the last </pre is)
  containers: List<Container> = [],
  previous: Previous = :other,
  pieces: List<Piece> = [],
}

pub fn divide(syntax: Syntax, article: Str) -> List<Piece> {
  var divider = Divider { article, syntax, last_endings: last_endings_in(article) }
  var at = article.size - article.trim_prefix("\u{feff}").size
  if front_matter_end(article, at) is some(end) {
    divider.pieces.push(Piece { start: at, end, kind: :markup })
    at = end
  }

  while at < article.size { at = divider.add_block(at) }
  divider.pieces
}

// Front matter is between two lines of ---, and begins with a setting such as "title: Help".
fn front_matter_end(article: Str, start: Size) -> Size? {
  var at = line_end(article, start)
  if article[start..at].trim_end() != "---" { return none }
  if not article[at..line_end(article, at)].has(':') { return none }
  while at < article.size {
    end = line_end(article, at)
    if article[at..end].trim_end() == "---" { return end }
    at = end
  }

  none
}

fn last_endings_in(article: Str) -> List<(Text, Int)> {
  lowered = article.lower_ascii()
  var delimiters = html_layout.code_elements.map(name => ("<{name}", "</{name}"))
  delimiters.push(("<!--", "-->"))
  delimiters.filter_map(((opening, ending)) => (opening, try lowered.bytes.find_last_bytes(ending)))
}

// Adds the pieces of the block at `start`, and returns where it ends.
fn Divider.add_block(edit self, start: Size) -> Size {
  // After a comment or an element that ran past its paragraph, the rest of the line is text.
  if @pieces.last()?.end == start and @article[start - 1] == '>' {
    return @add_paragraph(Line { start, body: start, end: line_end(@article, start) })
  }

  line = line_at(@article, start, @containers, follows_text: @previous is :text)
  @enter(line)
  match line.kind {
    :blank | :rule | :indented => line.end
    :command => {
      @pieces.push(Piece { start: line.body, end: line.end, kind: :code })
      line.end
    }
    :fence => @add_fence(line)
    :heading | :row | :text => @add_paragraph(line)
    :definition => {
      // The name is prose, so that it's repaired along with the links that use it.
      name_end = line.body + @article.bytes[line.body..].find_or_end(']')
      @pieces.push(Piece { start: line.body, end: name_end, kind: :prose(@syntax) })
      @pieces.push(Piece { start: name_end, end: line.end, kind: :markup })
      line.end
    }
  }
}

// Closes the containers that the line has left, and opens those that it begins.
fn Divider.enter(edit self, line: Line) {
  // A paragraph's later lines don't need its margins.
  if @previous is :text and line.can_continue_text() { return }

  // An item that begins with two blank lines is empty.
  is_item_empty = @previous is :empty_item and line.kind is :blank and line.opened.is_empty()
  @containers.truncate(min(line.continued, @containers.size - Int(is_item_empty)))
  @containers.extend(line.opened)
  @previous = match line.kind {
    :command | :definition | :row | :text => :text
    :blank if line.opened.last() is some(:item(_)) => :empty_item
    :blank | :rule | :indented | :fence | :heading => :other
  }
}

fn Divider.add_fence(edit self, opening: Line) -> Size {
  var end = opening.end, is_in_doubt = false
  while end < @article.size {
    line = line_inside(@article, end, @containers)
    left = @containers[line.continued..]
    if left.has(:quotation) { break }

    // A renderer ends the fence with its item, and may pair all the later fences differently from
    // how their author did.
    is_in_doubt = @syntax.is_markdown and not left.is_empty()
    if is_in_doubt { break }
    end = line.end
    if line.closes_fence(@article, opening) { break }
  }

  @pieces.push(Piece { start: opening.body, end, kind: :code })
  if not is_in_doubt { return end }
  @pieces.push(Piece { start: end, end: @article.size, kind: :unclosed })
  @article.size
}

fn Divider.add_paragraph(edit self, first: Line) -> Size {
  // In this copy, the > that quotes a line is blanked, so that it can't seem to end a tag.
  var paragraph: Text = @article[first.body..first.end]
  while first.kind is :text and first.body + paragraph.size < @article.size {
    next = line_at(@article, first.body + paragraph.size, @containers, follows_text: true)
    if not @is_prose(next) or not next.opened.is_empty() { break }
    paragraph.add(" ".repeat(next.body - next.start))
    paragraph.add(@article[next.body..next.end])
  }

  @add_spans(first.body, paragraph)
}

// In plain text, an indented line is code even without a blank line above it.
fn Divider.is_prose(self, next: Line) -> Bool {
  next.kind is :text or (next.kind is :indented and @syntax.is_markdown)
}

// Adds the pieces of a paragraph that's at `offset`, and returns where the last one ends.
fn Divider.add_spans(edit self, offset: Size, paragraph: Str) -> Size {
  syntax: Syntax = if @syntax.is_markdown and starts_tag(paragraph, 0) {
    :html_in_markdown
  } else {
    @syntax
  }

  end = offset + paragraph.size
  var at = offset
  for span in protected_spans(syntax, paragraph) {
    start = offset + span.start
    if at < start {
      @pieces.push(Piece { start: at, end: start, kind: :prose(syntax) })
    }

    var piece = Piece { start, end: offset + span.end, kind: span.kind }
    if piece.end == end and @ends_later(start) {
      longer = html_layout.markup_at(@article, start)
      if longer.end > end { piece = longer }
    }

    @pieces.push(piece)
    at = piece.end
  }

  if at < end { @pieces.push(Piece { start: at, end, kind: :prose(syntax) }) }
  max(at, end)
}

// A comment or a code element can have blank lines in it, as long as it ends somewhere.
fn Divider.ends_later(self, start: Size) -> Bool {
  @last_endings.any(((opening, last)) => {
    last > start and @article.bytes[start..].starts_with_no_case_ascii(opening)
  })
}
