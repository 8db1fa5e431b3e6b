// Works out what one line of Markdown is, from how it begins and the lists that are open around it.

pub type LineKind =
  | blank     // or a rule, such as ---
  | indented  // code, unless it carries on a paragraph
  | command   // begins with a shell's prompt
  | fence
  | definition  // of a link, as in [name]: address
  | single      // a heading or a table's row, which no other line continues
  | text

pub data Line {
  start: Size,
  body: Size,  // where the line's own text starts, after any indentation, bullets and > marks
  end: Size,   // where the next line starts
  kind: LineKind,
  quote_depth: Size,
  column: Int,             // of the first bullet, or else of the body
  new_margins: List<Int>,  // for each list item that begins here, the column of its text
}

const code_indent = 4
const digits = ascii_set("0123456789")
const rule_bytes = ascii_set("-=*_ \t\r\n")

// Reads the line at `start`. `margins` has the column of the text of each list item that's open,
// from the outermost in.
pub fn line_at(article: [u8], start: Size, margins: [Int]) -> Line {
  end = line_end(article, start)
  var line = Line {
    start,
    body: start,
    end,
    kind: :text,
    quote_depth: 0,
    column: 0,
    new_margins: [],
  }

  var column = 0, margin = 0
  loop {
    while article.get(line.body) is some(byte) and byte is ' ' | '\t' {
      column = if byte == '\t' { (column + 1).round_up(code_indent) } else { column + 1 }
      line.body += 1
    }

    if line.new_margins.is_empty() {
      line.column = column
      reached = margins[..margins.partition_point(open => open <= column)]
      margin = max(margin, reached.last() else 0)
    }

    body = article[line.body..end]
    if column - margin >= code_indent and not body.trim().is_empty() {
      line.kind = :indented
      return line
    }

    size = if body.starts_with(">") { 1 } else { bullet_size(body) }
    if size == 0 {
      line.kind = kind_of(body)
      return line
    }

    line.body += size
    column += size
    margin = column + 1
    if body.starts_with(">") { line.quote_depth += 1 } else { line.new_margins.push(margin) }
  }
}

// Returns where the fenced code that `opening` begins is over.
pub fn fence_end(article: [u8], opening: Line) -> Size {
  fence = fence_of(article[opening.body..opening.end])
  deepest = opening.body - opening.start + code_indent
  var at = opening.end
  while at < article.size {
    end = line_end(article, at)
    var rest = article[at..end]
    for _ in 0..opening.quote_depth {
      rest = rest.trim_start().strip_prefix(">") else return at  // It ends with its quotation.
    }

    body = rest.trim_start()
    is_closing = body.starts_with(fence) and fence_of(body) == body.trim_end()
    if is_closing and end - at - body.size < deepest { return end }
    at = end
  }

  at
}

pub fn line_end(article: [u8], at: Size) -> Size {
  if article[at..].find('\n') is some(offset) { at + offset + 1 } else { article.size }
}

// Returns the size of a list's marker, such as - or 12., or 0 if there's none.
fn bullet_size(body: [u8]) -> Size {
  count = body.skip(0, digits)
  mark = body.get(count) else return 0
  is_mark = if count == 0 { mark is '-' | '*' | '+' } else { mark is '.' | ')' }
  if is_mark and body.get(count + 1) is some(' ' | '\t') { count + 1 } else { 0 }
}

// Returns the run of backticks or tildes that `body` begins with.
fn fence_of(body: [u8]) -> [u8] {
  body[..if body.starts_with("~") { body.skip(0, "~") } else { body.skip(0, "`") }]
}

fn kind_of(body: [u8]) -> LineKind {
  if is_blank_or_rule(body) { return :blank }
  fence = fence_of(body)
  if fence.size >= 3 and (fence[0] == '~' or not body[fence.size..].has('`')) { return :fence }
  if body.starts_with("$ ") { return :command }
  if body.starts_with("|") or (body.starts_with("#") and body.get(body.skip(0, "#")) == ' ') {
    return :single
  }

  if is_definition(body) { :definition } else { :text }
}

// A rule has one kind of mark. A line such as ** or _*_ may be the end of some emphasis.
fn is_blank_or_rule(body: [u8]) -> Bool {
  if body.skip(0, rule_bytes) < body.size { return false }
  marks = body.filter(byte => not byte.is_space())
  marks.all(mark => mark == marks[0]) and marks is not ['_'] | ['_', '_'] | ['*', '*']
}

// A footnote is prose. So is a line with a tag or a backtick, since those can run on past it.
fn is_definition(body: [u8]) -> Bool {
  body.starts_with("[")
    and body.get(body.find_or_end(']') + 1) == ':'
    and not (body.starts_with("[^") or body.has('<') or body.has('`'))
}
