// Finds what CommonMark could take for the parts of a link. It pays no heed to code, so it may find
// more than a renderer would.
import unicode
import ./characters { byte_order_mark, line_end, quotation_margin, spaces }
import ./pieces { Place }

// The text in a pair of brackets. Labels with the same name are one to a renderer.
pub data Label { place: Place, is_definition: Bool }

// The address of a link or a definition, and the text of any title after it.
pub data Target { start: Size, end: Size, title: Place? = none }

pub fn Target.place(self) -> Place { Place { start: @start, end: @end } }

const block_margin = ascii_set(" \t>-*+.)0123456789")
const label_marks = ascii_set(`[]\`)
const address_bytes = ascii_set_where(c => 32 < c < 127 and not `"(),:;<>[\]`.has(c))

// Renderers have such a limit too, since the search would be quadratic without one.
const deepest_parentheses = 32

// Returns no labels if the text has no definition, since they only matter beside one.
pub fn labels_in(text: [u8]) -> List<Label> {
  if not text.contains("]:") { return [] }
  var labels = List<Label>(), opening: Size? = none, at = 0
  while at < text.size and text[at..].find_in(label_marks) is some(offset) {
    mark = at + offset
    at = mark + if text[mark] == '\\' { 2 } else { 1 }
    if text[mark] == '[' { opening = mark }
    if text[mark] == ']' and opening.take() is some(start) {
      is_definition = text.get(at) == ':' and begins_block(text, start)
      labels.push(Label { place: Place { start, end: at }, is_definition })
    }
  }

  labels
}

// A > is left out, since it may only be the margin of a quotation that the label wraps in.
pub fn Label.name(self, text: Str) -> Text {
  unicode.fold_full(text[@place.start + 1..@place.end - 1])
    .replace(">", " ")
    .words()
    .list()
    .join(" ")
}

// Returns the addresses and titles of links and definitions, and the e-mail addresses in <>.
pub fn targets_in(text: [u8], labels: [Label]) -> List<Target> {
  inline_targets = text.find_all_bytes("](").filter_map(at => inline_target(text, at + 2))
  addresses = text.find_all_bytes("<").filter_map(at => email_address(text, at + 1))
  defined_targets = labels
    .filter(label => label.is_definition and text[label.place.start + 1] != '^')
    .filter_map(label => defined_target(text, label.place.end + 1))
  inline_targets + addresses + defined_targets
}

fn begins_block(text: [u8], at: Size) -> Bool {
  earlier = text[..at].find_last_where(byte => not block_margin.has(byte)) else return true
  is_line_break(text, earlier) or text[..=earlier] == byte_order_mark.bytes
}

fn email_address(text: [u8], start: Size) -> Target? {
  end = text.skip(start, address_bytes)
  if text.get(end) == '>' and text[start..end].has('@') { Target { start, end } } else { none }
}

fn inline_target(text: [u8], start: Size) -> Target? {
  address_end = try address_end_of(text, skip_space(text, start))
  title_end = title_end_of(text, address_end)
  end = skip_space(text, title_end else address_end)
  if text.get(end) != ')' { return none }
  Target { start, end, title: title_of(text, start, address_end, title_end) }
}

// A title on a line of its own isn't part of the definition if anything follows it there.
fn defined_target(text: [u8], start: Size) -> Target? {
  address_end = try address_end_of(text, skip_space(text, start))
  if title_end_of(text, address_end) is some(end) and ends_line(text, end) {
    return Target { start, end, title: title_of(text, start, address_end, end) }
  }

  if ends_line(text, address_end) { Target { start, end: address_end } } else { none }
}

// With no address, there's a blank line before what looks like the title.
fn title_of(text: [u8], start: Size, address_end: Size, title_end: Size?) -> Place? {
  if address_end == skip_space(text, start) { return none }
  Place { start: skip_space(text, address_end) + 1, end: (try title_end) - 1 }
}

fn address_end_of(text: [u8], start: Size) -> Size? {
  if text.get(start) == '<' { return closing_end(text, start, '>') }
  var at = start, depth = 0
  while text.get(at) is some(byte) and byte > ' ' and (byte != ')' or depth > 0) {
    depth += Int(byte == '(') - Int(byte == ')')
    if depth > deepest_parentheses { return none }
    at += if byte == '\\' and text.get(at + 1) is some('(' | ')' | '\\') { 2 } else { 1 }
  }

  at
}

fn title_end_of(text: [u8], address_end: Size) -> Size? {
  start = skip_space(text, address_end)
  match try text.get(start) {
    '"' | '\'' => closing_end(text, start, text[start])
    '(' => closing_end(text, start, ')')
    else => none
  }
}

// Returns where what the byte at `start` opens is over. It can't nest, or hold a blank line.
fn closing_end(text: [u8], start: Size, closing: u8) -> Size? {
  var at = start + 1
  loop {
    byte = try text.get(at)
    if byte == closing { return at + 1 }
    if byte == text[start] or (is_line_break(text, at) and ends_line(text, line_end(text, at))) {
      return none
    }

    at += if byte == '\\' and not is_line_break(text, at + 1) { 2 } else { 1 }
  }
}

// Skips spaces, and at most one line break.
fn skip_space(text: [u8], from: Size) -> Size {
  at = text.skip(from, spaces)
  if is_line_break(text, at) { text.skip(line_end(text, at), quotation_margin) } else { at }
}

fn ends_line(text: [u8], at: Size) -> Bool {
  text.get(text.skip(at, spaces)) is none | some('\r' | '\n')
}

fn is_line_break(text: [u8], at: Size) -> Bool { text.get(at) is some('\r' | '\n') }
