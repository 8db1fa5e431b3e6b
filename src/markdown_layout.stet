// Divides Markdown or plain text into prose, markup and code. Bullets, blank lines and indented
// code belong to no piece.
import ./characters { line_end, start_of_text }
import ./html_layout
import ./markdown_html { HtmlBlock, html_block_of }
import ./markdown_lines { Container, Line, line_at, line_inside }
import ./markdown_spans { protected_spans, starts_tag }
import ./pieces { Piece }
import ./sections { Section }
import ./syntax { Syntax }

// What the last line was, as far as that matters to the next. To a renderer, a command is text too.
type Previous = text | html | empty_item | other

type Divider {
  article: Str,
  syntax: Syntax,
  last_endings: List<(Text, Int)>,  // such as ("<pre", where the last </pre is)
  containers: List<Container> = [],
  previous: Previous = :other,
  pieces: List<Piece> = [],
}

// The blocks begin at `top`, after any front matter.
pub fn divide(syntax: Syntax, article: Str, top: Size = 0) -> List<Piece> {
  var divider = Divider { article, syntax, last_endings: last_endings_in(article) }
  var at = max(top, start_of_text(article))
  while at < article.size { at = divider.add_block(at) }
  divider.pieces
}

// A heading, a paragraph or a block of HTML. In its text, the margins of later lines are blanked.
pub data Block { start: Size, text: Text, is_html: Bool }

pub fn Block.end(self) -> Size { @start + @text.size }

// Returns the blocks that a renderer finds, which knows no commands and may know no tables.
// Indented lines count as text, since they are in a footnote.
pub fn rendered_blocks(article: Str, top: Size) -> List<Block> {
  var divider = Divider { article, syntax: :markdown, last_endings: [] }
  var blocks = List<Block>(), at = max(top, start_of_text(article)), is_in_text = false
  while at < article.size {
    line = line_at(article, at, divider.containers, follows_text: divider.previous is :text)
    html_block = divider.html_block_at(line)
    divider.enter(line, begins_html: html_block is not none)
    at = line.end
    if html_block is some(block) {
      text = divider.text_from(line, (last, next) => divider.continues_html(block, last, next))
      (at, divider.previous) = (line.body + text.size, :other)
      blocks.push(Block { start: line.body, text, is_html: true })
    } else if line.kind is :fence {
      at = divider.add_fence(line)
    } else if is_in_text and line.can_continue_text() and edit blocks.last() is some(last) {
      last.text.add(" ".repeat(line.body - line.start) + article[line.body..line.end])
    } else if line.kind is not :blank | :rule {
      blocks.push(Block { start: line.body, text: article[line.body..line.end], is_html: false })
    }

    is_in_text = divider.previous is :text or line.kind is :indented
  }

  blocks
}

fn last_endings_in(article: Str) -> List<(Text, Int)> {
  lowered = article.lower_ascii()
  var delimiters = html_layout.code_elements.map(name => ("<{name}", "</{name}"))
  delimiters.push((Section.comment.opening, Section.comment.ending))
  delimiters.filter_map(((opening, ending)) => (opening, try lowered.bytes.find_last_bytes(ending)))
}

// Adds the pieces of the block at `start`, and returns where it ends.
fn Divider.add_block(edit self, start: Size) -> Size {
  // A comment or an element that ran past its block has ended in the middle of this line.
  if @pieces.last()?.end == start and @article[start - 1] == '>' {
    rest = Line { start, body: start, end: line_end(@article, start) }
    return if @previous is :html {
      @add_html(rest, :up_to_blank_line)
    } else {
      @add_paragraph(rest)
    }
  }

  line = line_at(@article, start, @containers, follows_text: @previous is :text)
  if @previous is :html and @is_in_html(line) {
    if is_example(line) { return @add_example(line) }

    // An example has divided the block, so a tag may have been left open.
    @pieces.push(Piece { start, end: line.end, kind: :in_doubt })
    return line.end
  }

  html_block = @html_block_at(line)
  @enter(line, begins_html: html_block is not none)
  if html_block is some(block) { return @add_html(line, block) }
  match line.kind {
    :blank | :rule | :indented => line.end
    :command | :fence => @add_example(line)
    :definition | :heading | :row | :text if @is_plain_example(line) => line.end
    :heading | :row | :text => @add_paragraph(line)
    :definition => {
      // The name is prose, so that it's repaired along with the links that use it.
      name_end = line.body + @article.bytes[line.body..].find_or_end(']')
      @pieces.push(Piece { start: line.body, end: name_end, kind: :prose(@syntax) })
      @pieces.push(Piece { start: name_end, end: line.end, kind: :markup })
      line.end
    }
  }
}

// Closes the containers that the line has left, and opens those that it begins.
fn Divider.enter(edit self, line: Line, begins_html: Bool) {
  // A paragraph's later lines don't need its margins.
  if @previous is :text and line.can_continue_text() and not begins_html { return }

  // An item that begins with two blank lines is empty.
  is_item_empty = @previous is :empty_item and line.kind is :blank and line.opened.is_empty()
  @containers.truncate(min(line.continued, @containers.size - Int(is_item_empty)))
  @containers.extend(line.opened)
  @previous = match line.kind {
    :command | :definition | :row | :text => :text
    :blank if line.opened.last() is some(:item(_)) => :empty_item
    :blank | :rule | :indented | :fence | :heading => :other
  }
}

fn Divider.add_example(edit self, line: Line) -> Size {
  if line.kind is :fence { return @add_fence(line) }

  // A backslash carries a command on to the next line.
  command = @text_from(line, (last, next) => {
    @article[last.body..last.end].trim_end().ends_with(`\`)
      and next.kind is not :blank | :fence
      and @html_block_at(next) is none
  })

  @pieces.push(Piece { start: line.body, end: line.body + command.size, kind: :code(:command) })
  line.body + command.size
}

fn Divider.add_fence(edit self, opening: Line) -> Size {
  var end = opening.end, is_in_doubt = false
  while end < @article.size {
    line = line_inside(@article, end, @containers)
    left = @containers[line.continued..]
    if left.has(:quotation) { break }

    // A renderer ends the fence with its item, and may pair all the later fences differently from
    // how their author did.
    is_in_doubt = @syntax.is_markdown and not left.is_empty()
    if is_in_doubt { break }
    end = line.end
    if line.closes_fence(@article, opening) { break }
  }

  @pieces.push(Piece { start: opening.body, end, kind: :code(:fence) })
  if not is_in_doubt { return end }
  @pieces.push(Piece { start: end, end: @article.size, kind: :in_doubt })
  @article.size
}

fn Divider.add_paragraph(edit self, first: Line) -> Size {
  paragraph = @text_from(first, (_, next) => first.kind is :text and @continues_paragraph(next))
  is_html = @syntax.is_markdown and starts_tag(paragraph, 0)
  @add_spans(if is_html { :html_in_markdown } else { @syntax }, first.body, paragraph)
}

fn Divider.continues_paragraph(self, next: Line) -> Bool {
  is_prose = if @syntax.is_markdown {
    next.kind is :text | :indented and @html_block_at(next) is none
  } else {
    is_lined_up = next.continued == @containers.size and next.column == next.margin
    next.kind is :text and (is_lined_up or not @is_plain_example(next))
  }

  is_prose and next.opened.is_empty()
}

// In plain text, indentation makes code even in a list, and even without a blank line above it.
fn Divider.is_plain_example(self, line: Line) -> Bool {
  not @syntax.is_markdown
    and line.opened.is_empty()
    and line_inside(@article, line.start, []).is_indented()
}

fn Divider.html_block_at(self, line: Line) -> HtmlBlock? {
  if not @syntax.is_markdown or line.kind is not :text { return none }
  html_block_of(@article[line.body..line.end], @previous is :text and line.opened.is_empty())
}

fn Divider.add_html(edit self, first: Line, block: HtmlBlock) -> Size {
  @previous = if block is :up_to_blank_line { :html } else { :other }
  text = @text_from(first, (last, next) => {
    @continues_html(block, last, next) and not (block is :up_to_blank_line and is_example(next))
  })

  @add_spans(:html_in_markdown, first.body, text, is_html_block: true)
}

fn Divider.continues_html(self, block: HtmlBlock, last: Line, next: Line) -> Bool {
  match block {
    :up_to_blank_line => @is_in_html(next)
    :through(ending) => next.continued == @containers.size
      and not @article[last.body..last.end].lower_ascii().contains(ending)
  }
}

fn Divider.is_in_html(self, line: Line) -> Bool {
  line.continued == @containers.size and not (line.kind is :blank and line.opened.is_empty())
}

// A renderer wouldn't see these in a block of HTML, but their author meant them as code.
fn is_example(line: Line) -> Bool { line.kind is :command | :fence and line.opened.is_empty() }

// Copies the body of `first`, and each later line that `continues` the one before it. In the copy,
// the > that quotes a line is blanked, so that it can't seem to end a tag.
fn Divider.text_from(self, first: Line, continues: fn(Line, Line) -> Bool) -> Text {
  var text: Text = @article[first.body..first.end], last = first
  while last.end < @article.size {
    if not continues(last, line_at(@article, last.end, @containers, follows_text: true)) { break }
    last = line_inside(@article, last.end, @containers)
    text.add(" ".repeat(last.body - last.start))
    text.add(@article[last.body..last.end])
  }

  text
}

// Adds the pieces of a paragraph that's at `offset`, and returns where the last one ends.
fn Divider.add_spans(
  edit self,
  syntax: Syntax,
  offset: Size,
  paragraph: Str,
  is_html_block: Bool = false,
) -> Size {
  end = offset + paragraph.size
  var at = offset
  for span in protected_spans(syntax, paragraph, is_html_block) {
    start = offset + span.start
    if at < start {
      @pieces.push(Piece { start: at, end: start, kind: :prose(syntax) })
    }

    var piece = Piece { start, end: offset + span.end, kind: span.kind }
    if piece.end == end and @ends_later(start) {
      longer = html_layout.markup_at(@article, start)
      if longer.end > end { piece = longer }
    }

    @pieces.push(piece)
    at = piece.end
  }

  if at < end { @pieces.push(Piece { start: at, end, kind: :prose(syntax) }) }
  max(at, end)
}

// A comment or a code element can have blank lines in it, as long as it ends somewhere.
fn Divider.ends_later(self, start: Size) -> Bool {
  @last_endings.any(((opening, last)) => {
    last > start and @article.bytes[start..].starts_with_no_case_ascii(opening)
  })
}
