// Finds the titles, descriptions and alt text that --fields repairs.
import ./embedded_code
import ./front_matter
import ./layout
import ./markdown_tables
import ./pieces { Layout, Piece, Place, overlapping }
import ./quoting { Quoting }
import ./syntax { Syntax }
import ./tag_fields

// A field's text is from byte `start` up to byte `end`, without any quotation marks.
pub data Field {
  start: Size,
  end: Size,
  name: Text,
  quoting: Quoting,
  surroundings: Surroundings = :plain,
} where start <= end

pub fn Field.place(self) -> Place { Place { start: @start, end: @end } }

// What else may read a field's text, and so which characters can mean something in it.
pub type Surroundings = plain | markdown | markdown_table

const printable = ascii_set_where(c => 32 <= c < 127)

// Returns the fields in order. A site may or may not run templates, so each has to be safe to
// change either way.
pub fn find(syntax: Syntax, article: Str, divided: Layout) -> List<Field> {
  if syntax is :text { return [] }

  front = front_matter.pieces_in(article)
  written = layout.blocks_in(syntax, article, front)
  templates = templates_in(syntax, article, front_matter.end_of(front), written)
  places = templates.map(it => Place { start: it.start, end: it.end })
  templated = layout.masked(article, places, printable)
  blocks = layout.blocks_in(syntax, templated, front)
  values = Set.of(written.flat_map(piece => tag_fields.quoted_values(article, piece)))
  found = blocks.flat_map(piece => tag_fields.fields_in(templated, piece)).filter(field => {
    overlapping(templates, field.start, field.end).is_empty()
      and is_outside_code(article, field, divided.pieces)
      and is_outside_code(article, field, written)
      and (values.has((field.start, field.end)) or is_outside_tags(article, field, written))
  })

  if not syntax.is_markdown { return found }
  tables = markdown_tables.blocks_in(article)
  found.map(field => {
    is_in_table = not overlapping(tables, field.start, field.end).is_empty()
    Field { ..field, surroundings: if is_in_table { :markdown_table } else { :markdown } }
  })
}

// Finds PHP too, and those inside a tag, which have no pieces of their own in the layout.
fn templates_in(syntax: Syntax, article: Str, top: Size, pieces: [Piece]) -> List<Piece> {
  opened = pieces.map(piece => {
    if is_markup(article, piece) { Piece { ..piece, kind: :prose(syntax) } } else { piece }
  })

  embedded_code.sections_in(syntax, article, top, opened)
}

fn is_markup(article: Str, piece: Piece) -> Bool {
  piece.kind is :markup or tag_fields.begins_with_tag(article, piece)
}

fn is_outside_code(article: Str, field: Field, pieces: [Piece]) -> Bool {
  overlapping(pieces, field.start, field.end)
    .all(piece => piece.kind is :prose(_) or is_markup(article, piece))
}

fn is_outside_tags(article: Str, field: Field, pieces: [Piece]) -> Bool {
  not overlapping(pieces, field.start, field.end)
    .any(piece => tag_fields.begins_with_tag(article, piece))
}
