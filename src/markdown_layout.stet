// Divides Markdown or plain text into prose, markup and code. Bullets, blank lines and indented
// code belong to no piece.
import ./html_layout
import ./markdown_lines { Line, fence_end, line_at, line_end }
import ./markdown_spans { protected_spans, starts_tag }
import ./pieces { Piece }
import ./syntax { Syntax }

const indentation = ascii_set(" \t\r>")

type Divider {
  article: Str,
  syntax: Syntax,
  last_endings: List<(Text, Int)>,  // such as ("<pre", where the last </pre is)
  margins: List<Int> = [],
  quoted_margin: Int? = none,  // the least of those that were opened inside a quotation
  pieces: List<Piece> = [],
}

pub fn divide(syntax: Syntax, article: Str) -> List<Piece> {
  var divider = Divider { article, syntax, last_endings: last_endings_in(article) }
  var at = article.size - article.trim_prefix("\u{feff}").size
  if front_matter_end(article, at) is some(end) {
    divider.pieces.push(Piece { start: at, end, kind: :markup })
    at = end
  }

  while at < article.size { at = divider.add_block(at) }
  divider.pieces
}

// Front matter is between two lines of ---, and begins with a setting such as "title: Help".
fn front_matter_end(article: Str, start: Size) -> Size? {
  var at = line_end(article, start)
  if article[start..at].trim_end() != "---" { return none }
  if not article[at..line_end(article, at)].has(':') { return none }
  while at < article.size {
    end = line_end(article, at)
    if article[at..end].trim_end() == "---" { return end }
    at = end
  }

  none
}

fn last_endings_in(article: Str) -> List<(Text, Int)> {
  lowered = article.lower_ascii()
  var delimiters = html_layout.code_elements.map(name => ("<{name}", "</{name}"))
  delimiters.push(("<!--", "-->"))
  delimiters.filter_map(((opening, ending)) => (opening, try lowered.bytes.find_last_bytes(ending)))
}

// Adds the pieces of the block at `start`, and returns where it ends.
fn Divider.add_block(edit self, start: Size) -> Size {
  line = line_at(@article, start, @margins)
  if line.kind is not :blank {
    @margins.retain(margin => margin <= line.column)
    @margins.extend(line.new_margins)
    if line.quote_depth > 0 and line.new_margins.first() is some(margin) {
      @quoted_margin = min(margin, @quoted_margin else margin)
    }
  } else if line.quote_depth == 0 and @quoted_margin.take() is some(least) {
    @margins.retain(margin => margin < least)  // A list ends with its quotation.
  }

  match line.kind {
    :blank | :indented => line.end
    :command | :fence => {
      end = if line.kind is :fence { fence_end(@article, line) } else { line.end }
      @pieces.push(Piece { start: line.body, end, kind: :code })
      if not @syntax.is_markdown or not @leaves_list_item(line.end, end) { return end }

      // A renderer ends the fence with its item, and may pair all the later fences differently.
      @pieces.push(Piece { start: end, end: @article.size, kind: :unclosed })
      @article.size
    }
    :single | :text => @add_paragraph(line)
    :definition => {
      // The name is prose, so that it's repaired along with the links that use it.
      name_end = line.body + @article.bytes[line.body..].find_or_end(']')
      @pieces.push(Piece { start: line.body, end: name_end, kind: :prose(@syntax) })
      @pieces.push(Piece { start: name_end, end: line.end, kind: :markup })
      line.end
    }
  }
}

// Returns whether one of these lines is indented less than the text of the open list item.
fn Divider.leaves_list_item(self, start: Size, end: Size) -> Bool {
  margin = @margins.last() else return false
  @article[start..end].split('\n').any(line => {
    indent = line[..line.bytes.skip(0, indentation)]
    indent.size < min(margin, line.size) and not indent.has('\t')
  })
}

fn Divider.add_paragraph(edit self, first: Line) -> Size {
  // In this copy, the > that quotes a line is blanked, so that it can't seem to end a tag.
  var paragraph: Text = @article[first.body..first.end]
  while first.kind is :text and first.body + paragraph.size < @article.size {
    next = line_at(@article, first.body + paragraph.size, @margins)
    if not @continues(first, next) { break }
    paragraph.add(" ".repeat(next.body - next.start))
    paragraph.add(@article[next.body..next.end])
  }

  @add_spans(first.body, paragraph)
}

fn Divider.continues(self, first: Line, next: Line) -> Bool {
  // In plain text, an indented line is code even without a blank line above it.
  is_prose = next.kind is :text or (next.kind is :indented and @syntax.is_markdown)
  is_prose and next.new_margins.is_empty() and next.quote_depth <= first.quote_depth
}

// Adds the pieces of a paragraph that's at `offset`, and returns where the last one ends.
fn Divider.add_spans(edit self, offset: Size, paragraph: Str) -> Size {
  syntax: Syntax = if @syntax.is_markdown and starts_tag(paragraph, 0) {
    :html_in_markdown
  } else {
    @syntax
  }

  end = offset + paragraph.size
  var at = offset
  for span in protected_spans(syntax, paragraph) {
    start = offset + span.start
    if at < start {
      @pieces.push(Piece { start: at, end: start, kind: :prose(syntax) })
    }

    var piece = Piece { start, end: offset + span.end, kind: span.kind }
    if piece.end == end and @ends_later(start) {
      longer = html_layout.markup_at(@article, start)
      if longer.end > end { piece = longer }
    }

    @pieces.push(piece)
    at = piece.end
  }

  if at < end { @pieces.push(Piece { start: at, end, kind: :prose(syntax) }) }
  max(at, end)
}

// A comment or a code element can have blank lines in it, as long as it ends somewhere.
fn Divider.ends_later(self, start: Size) -> Bool {
  @last_endings.any(((opening, last)) => {
    last > start and @article.bytes[start..].starts_with_no_case_ascii(opening)
  })
}
