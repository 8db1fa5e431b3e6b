// Finds code examples whose tags were escaped along with the rest of their article, as in
// &lt;code&gt;ls&lt;/code&gt;. A browser takes them for text, so the layouts do too.
import ./characters { letters, tag_blanks }
import ./escapes
import ./html_layout { code_elements }
import ./pieces { Piece, overlapping, overlay }

// An escaped tag, or all that's from an opening tag through its closing tag.
pub data Span {
  start: Size,
  end: Size,
  name: Text,
  bracket_size: Int,  // of the first <, which grows with each layer of escaping
}

data Tag { span: Span, is_closing: Bool }

// Makes each example a piece of its own. The other pieces only shrink, so nothing becomes prose.
pub fn set_apart(examples: [Span], take pieces: List<Piece>) -> List<Piece> {
  kept = examples.filter_map(example => as_piece(example, pieces))
  overlay(pieces, kept)
}

// Returns the outermost elements, in order and apart from each other.
pub fn examples_among(elements: [Span], pieces: [Piece]) -> List<Span> {
  var examples = List<Span>()
  for element in elements {
    if edit examples.last() is some(outer) and element.start < outer.end {
      // A tag that's escaped more deeply than the example's own is just what the example shows.
      if element.bracket_size <= outer.bracket_size { outer.end = max(outer.end, element.end) }
    } else if not is_quoted(element, pieces, examples.last()?.end else 0) {
      examples.push(element)
    }
  }

  examples
}

// Returns whether the opening tag is in real code or markup. What seems to begin before
// `last_example_end` doesn't count, since it may only be a lone backtick in that example.
fn is_quoted(element: Span, pieces: [Piece], last_example_end: Size) -> Bool {
  name_start = element.start + element.bracket_size
  overlapping(pieces, name_start, name_start + 1).any(piece => {
    is_quoting = piece.kind.is_skipped() or piece.kind is :markup | :template(_)
    is_quoting and piece.start >= last_example_end
  })
}

// Returns none if the example has no prose in it to protect.
fn as_piece(example: Span, pieces: [Piece]) -> Piece? {
  for piece in overlapping(pieces, example.start, example.end) {
    if piece.kind is :prose(syntax) {
      return Piece { start: example.start, end: example.end, kind: :escaped_code(syntax) }
    }
  }

  none
}

// Pairs each opening tag with a closing tag, allowing for nesting. One that was escaped alike is
// preferred, but paragraphs of one example may have gone through different systems. An opening tag
// that's left over shares the end of the next element of its name.
pub fn elements_in(article: Str) -> List<Span> {
  tags = tags_in(article)
  var ends_by_spelling = Map<(Text, Int), List<Size>>(), ends_by_name = Map<Text, List<Size>>()
  var next_ends = Map<Text, Size>(), elements = List<Span>()
  for tag in reverse tags {
    span = tag.span
    edit alike = ends_by_spelling.get_or_insert((span.name, span.bracket_size), [])
    edit named = ends_by_name.get_or_insert(span.name, [])
    if tag.is_closing {
      alike.push(span.end)
      named.push(span.end)
      continue
    }

    named_end = named.pop()
    end = (alike.pop() else named_end else next_ends.get(span.name)) else continue
    next_ends[span.name] = end
    elements.push(Span { ..span, end })
  }

  elements.reversed()
}

fn tags_in(article: Str) -> List<Tag> {
  plain = escapes.unescape_fully(article)
  plain.text.bytes.find_all_bytes("<").filter_map(at => escaped_tag_at(plain, at))
}

// An opening tag is only read as far as its name, since all that follows is in the example anyway.
fn escaped_tag_at(plain: escapes.Unescaped, at: Size) -> Tag? {
  text = plain.text.bytes
  is_closing = text.get(at + 1) == '/'
  name_start = if is_closing { at + 2 } else { at + 1 }
  name_end = text.skip(name_start, letters)
  name = plain.text[name_start..name_end].lower_ascii()
  if not code_elements.has(name) { return none }

  last = if is_closing { text.skip(name_end, tag_blanks) } else { name_end }
  byte = try text.get(last)
  if byte != '>' and (is_closing or not (byte == '/' or tag_blanks.has(byte))) { return none }

  start = plain.place_of(at)
  bracket_size = plain.place_of(at + 1) - start
  if bracket_size == 1 { return none }
  Tag { span: Span { start, end: plain.place_of(last + 1), name, bracket_size }, is_closing }
}
