// Finds PHP, CDATA sections and templates. The layouts read those as a browser would, but each goes
// on to an ending of its own.
import ./escaped_code { Span }
import ./pieces { Piece, overlapping }
import ./sections { Section }
import ./syntax { Syntax }
import ./templates

// Not every <? has a ?> to end it. Word writes <?xml:namespace prefix = o />, for one.
const embedded: List<Section> = [:php, :php_echo, :cdata]

const first_bytes = ascii_set(`<{`)

// Returns those that need a piece of their own among `pieces`, in order. None begins before `top`.
pub fn sections_in(syntax: Syntax, article: Str, top: Size, pieces: [Piece]) -> List<Piece> {
  possible = templates.by_start(syntax, article)
  elements: List<Span> = if possible.is_empty() { [] } else { escaped_code.elements_in(article) }
  examples = escaped_code.examples_among(elements, pieces)
  var sections = List<Piece>(), done: Int = top, at: Int = top
  while article.bytes[at..].find_in(first_bytes) is some(offset) {
    start = at + offset
    at = start + 1
    if section_at(article, start) is some(section) {
      around = piece_around(article, pieces, start, done) else continue
      found = piece_of(section, article, start)
      if around.kind is :prose(_) or found.end > around.end { sections.push(found) }
      done = found.end
    } else if possible.get(start) is some(template) and not is_in_example(examples, start, done) {
      around = piece_around(article, pieces, start, done) else continue
      if placed_in(around, template) is some(found) { sections.push(found) }
      done = template.end
    }

    at = max(at, done)
  }

  sections
}

// A template's tag is judged as the prose around it would be, or along with the markup that it's
// in.
fn placed_in(around: Piece, template: Piece) -> Piece? {
  match (template.kind, around.kind) {
    (:template(_), :prose(syntax)) => Piece { ..template, kind: :template(syntax) }
    (:template(_), :markup) if template.end < around.end => none
    else => template
  }
}

// Returns none if the opening at `start` is in code, which may only show it. Code that seems to
// begin in an earlier section, before `done`, doesn't count.
fn piece_around(article: [u8], pieces: [Piece], start: Size, done: Size) -> Piece? {
  [around] = overlapping(pieces, start, start + 1) else return none
  is_code = around.apparent_kind(article) is :code(_)
  if is_code and done <= around.start < start { none } else { around }
}

fn is_in_example(examples: [Span], start: Size, done: Size) -> Bool {
  examples.get(examples.partition_point(it => it.end <= start)) is some(example)
    and done <= example.start < start
}

// Unlike XML, this allows an opening in any case.
fn section_at(article: [u8], start: Size) -> Section? {
  embedded.first_where(it => article[start..].starts_with_no_case_ascii(it.opening))
}

fn piece_of(section: Section, article: [u8], start: Size) -> Piece {
  if article[start..].find_bytes(section.ending) is some(offset) {
    Piece { start, end: start + offset + section.ending.size, kind: :code(:embedded) }
  } else {
    Piece { start, end: article.size, kind: :in_doubt }
  }
}
