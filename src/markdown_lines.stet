// Works out what one line of Markdown is, by CommonMark's rules, from how it begins and the blocks
// that are open around it.
import ./characters { digits, line_breaks, line_end }

pub type LineKind =
  | blank
  | rule      // such as ---, or a heading's underline
  | indented  // code, unless it carries on a paragraph
  | command   // begins with a shell's prompt
  | fence
  | definition  // of a link, as in [name]: address
  | heading
  | row  // of a table
  | text

// An item's lines are indented by its width, which is that of its marker and the spaces around it.
pub type Container = quotation | item(width: Int)

pub data Line {
  start: Size,
  body: Size,  // where the line's own text starts, after any indentation, bullets and > marks
  end: Size,   // where the next line starts
  kind: LineKind = :text,
  column: Int = 0,               // of the body
  margin: Int = 0,               // the column at which the innermost container's text may start
  continued: Size = 0,           // how many of the open containers this line is inside
  opened: List<Container> = [],  // those that begin on this line
}

const code_indent = 4
pub const shortest_fence = 3

// Each line is matched against every open container, so renderers have such a limit too.
const deepest_nesting = 100

// Reads the line at `start`. `containers` are those that are open, from the outermost in.
pub fn line_at(article: [u8], start: Size, containers: [Container], follows_text: Bool) -> Line {
  var line = line_inside(article, start, containers)
  loop {
    // Some marks mean something else straight below a line of the same paragraph.
    is_in_paragraph = follows_text and line.continued == containers.size and line.opened.is_empty()
    body = article[line.body..line.end].trim_end()
    line.kind = if line.is_indented() and not body.is_empty() {
      :indented
    } else {
      kind_of(body, is_in_paragraph)
    }

    if line.kind is not :text or line.continued + line.opened.size == deepest_nesting {
      return line
    }

    if line.pass_quotation_mark(article) {
      line.opened.push(:quotation)
    } else {
      line.open_item(article, bullet_size(body, is_in_paragraph) else return line)
    }
  }
}

// Reads past the margins of as many of `containers` as the line at `start` continues.
pub fn line_inside(article: [u8], start: Size, containers: [Container]) -> Line {
  var line = Line { start, body: start, end: line_end(article, start) }
  line.pass(article, 0)
  for container in containers {
    match container {
      :quotation => if not line.pass_quotation_mark(article) { break }
      :item(width) => {
        if line.column - line.margin < width and not line.is_empty(article) { break }
        line.margin += width
      }
    }

    line.continued += 1
  }

  line
}

pub fn Line.is_indented(self) -> Bool { @column - @margin >= code_indent }

fn Line.is_empty(self, article: [u8]) -> Bool { @body == @end or line_breaks.has(article[@body]) }

// Moves the body past a mark of this size, and the spaces after it.
fn Line.pass(edit self, article: [u8], size: Size) {
  @body += size
  @column += size
  while article.get(@body) is some(byte) and byte is ' ' | '\t' {
    @column = if byte == '\t' { (@column + 1).round_up(code_indent) } else { @column + 1 }
    @body += 1
  }
}

// Returns false if the body doesn't begin with a >. One space after it belongs to the mark.
fn Line.pass_quotation_mark(edit self, article: [u8]) -> Bool {
  if @is_indented() or article.get(@body) != '>' { return false }
  widest = @column + 2
  @pass(article, 1)
  @margin = min(@column, widest)
  true
}

// Only one space belongs to the marker of an item that's empty, or that begins with indented code.
fn Line.open_item(edit self, article: [u8], marker_size: Size) {
  narrowest = @column + marker_size + 1
  @pass(article, marker_size)
  margin = if @is_empty(article) or @column - narrowest >= code_indent {
    narrowest
  } else {
    @column
  }

  @opened.push(:item(margin - @margin))
  @margin = margin
}

pub fn Line.can_continue_text(self) -> Bool {
  @opened.is_empty() and @kind is :indented | :command | :definition | :row | :text
}

pub fn Line.closes_fence(self, article: [u8], opening: Line) -> Bool {
  body = article[@body..@end].trim_end()
  not @is_indented()
    and body == fence_of(body)
    and body.starts_with(fence_of(article[opening.body..opening.end]))
}

// Returns the size of a list's marker, such as - or 12.
fn bullet_size(body: [u8], is_in_paragraph: Bool) -> Size? {
  count = body.skip(0, digits)
  mark = try body.get(count)
  is_mark = if count == 0 { mark is '-' | '*' | '+' } else { count <= 9 and mark is '.' | ')' }
  if not is_mark or body.get(count + 1) is not (none | some(' ' | '\t')) { return none }

  // A line of prose may wrap just before a number or a dash.
  can_interrupt = body.size > count + 1 and (count == 0 or body[..count].parse_digits(10) == 1)
  if can_interrupt or not is_in_paragraph { count + 1 } else { none }
}

// Returns the run of backticks or tildes that `body` begins with.
fn fence_of(body: [u8]) -> [u8] {
  body[..if body.starts_with("~") { body.skip(0, "~") } else { body.skip(0, "`") }]
}

fn kind_of(body: [u8], is_in_paragraph: Bool) -> LineKind {
  if body.is_empty() { return :blank }
  if is_rule(body) or (is_in_paragraph and is_underline(body)) { return :rule }
  fence = fence_of(body)
  if fence.size >= shortest_fence and (fence[0] == '~' or not body[fence.size..].has('`')) {
    return :fence
  }

  if body.starts_with("$ ") { return :command }
  if body.starts_with("|") { return :row }
  level = body.skip(0, "#")
  if 1 <= level <= 6 and body.get(level) is none | some(' ' | '\t') { return :heading }
  if is_definition(body) { :definition } else { :text }
}

fn is_rule(body: [u8]) -> Bool {
  body.first() is some(mark)
    and mark is '-' | '*' | '_'
    and body.all(byte => byte == mark or byte.is_space())
    and body.count(byte => byte == mark) >= 3
}

fn is_underline(body: [u8]) -> Bool {
  body.skip(0, "=") == body.size or body.skip(0, "-") == body.size
}

// A footnote is prose. So is a line with a tag or a backtick, since those can run on past it.
fn is_definition(body: [u8]) -> Bool {
  body.starts_with("[")
    and body.get(body.find_or_end(']') + 1) == ':'
    and not (body.starts_with("[^") or body.has('<') or body.has('`'))
}
