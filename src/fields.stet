// Finds the titles, descriptions and alt text that --fields repairs, and what --also names.
import ./characters { line_breaks, line_end }
import ./embedded_code
import ./field_names { Names }
import ./front_matter
import ./html_layout
import ./layout
import ./link_fields
import ./markdown_tables
import ./pieces { Layout, Piece, Place, overlapping }
import ./quoting { Quoting }
import ./syntax { Syntax }
import ./tag_fields
import ./toml
import ./yaml
import ./masking

// A field's text is from byte `start` up to byte `end`, without any quotation marks.
pub data Field {
  start: Size,
  end: Size,
  name: Text,
  quoting: Quoting,
  surroundings: Surroundings = :plain,
  role: Role = :text,
} where start <= end

pub fn Field.place(self) -> Place { Place { start: @start, end: @end } }

// No other stretch may take in a field's quotation marks.
pub fn Field.with_quotes(self) -> Place {
  size = Int(not @quoting.delimiters.is_empty())
  Place { start: @start - size, end: @end + size }
}

pub spec fn Field.contains(self, start: Int, end: Int) -> Bool { @start <= start and end <= @end }

// What else may read a field's text, and so which characters can mean something in it.
pub type Surroundings =
  | plain
  | markdown
  | markdown_table
  | open_tag  // one that some readers would find, as when it begins in front matter

// What a browser does with a field's value. Only --also can name one that isn't text.
pub type Role =
  | text
  | page         // shows it as a page of its own
  | instruction  // follows it, as it does an address, an anchor, a script or an encoding

// Unlike the layout, this masks a template's spaces too, so that they can't divide an attribute.
const printable = ascii_set_where(c => 32 <= c < 127)

// Returns the fields in order. `open` is where a Markdown tag may still be open, and `also` has the
// names that were given to --also.
pub fn find(
  syntax: Syntax,
  article: Str,
  divided: Layout,
  open: [Place],
  also: [Text],
) -> List<Field> {
  // More names lose no field, and change none.
  claim every field in named(field_names.usual, syntax, article, divided, open) {
    result.has(field)
  }

  // Without them, there are no others.
  claim if also.is_empty() {
    result == named(field_names.usual, syntax, article, divided, open)
  }

  usual = named(field_names.usual, syntax, article, divided, open)
  if also.is_empty() { return usual }

  // What's a field already stays the field that it is.
  taken = usual.map(it => it.with_quotes())
  others = named(field_names.given(also), syntax, article, divided, open)
    .filter(it => overlapping(taken, it.start, it.end).is_empty())
  (usual + others).sorted_by(it => it.start)
}

// Returns the fields that have these names, and the titles of links, in order.
pub fn named(
  names: Names,
  syntax: Syntax,
  article: Str,
  divided: Layout,
  open: [Place],
) -> List<Field> {
  front = front_matter.pieces_in(article)
  top = front_matter.end_of(front)

  // A tag that begins in front matter may be open too. In a page, it can run on into the body.
  in_front = html_layout.tags_before(if syntax is :html { article } else { article[..top] }, top)
  open_tags = in_front.map(it => it.place()) + open
  tables: List<Place> = if syntax.is_markdown { markdown_tables.blocks_in(article) } else { [] }
  found = in_front_matter(names, article, front) + in_body(names, syntax, article, front, divided)
  found.map(field => Field {
    ..field,
    name: field.name.lower_ascii(),
    surroundings: surroundings_of(syntax, field, open_tags, tables),
  })
}

fn surroundings_of(syntax: Syntax, field: Field, tags: [Place], tables: [Place]) -> Surroundings {
  if overlapping(tags, field.start, field.end).any(it => it.start < field.start) {
    return :open_tag
  }

  if not syntax.is_markdown { return :plain }
  if overlapping(tables, field.start, field.end).is_empty() { :markdown } else { :markdown_table }
}

// Front matter that's hidden has a piece for its mark too.
fn in_front_matter(names: Names, article: Str, front: [Piece]) -> List<Field> {
  [piece] = front else return []
  (lines, start) = (article[..piece.end], line_end(article, piece.start))
  is_yaml = article[piece.start] == '-'
  settings = if is_yaml { yaml.settings_in(lines, start) } else { toml.settings_in(lines, start) }
  settings.filter(field => {
    text = article[field.start..field.end]
    whole = Piece { start: 0, end: text.size, kind: :markup }
    names.settings.has(field.name)
      and field.quoting.value_of(text) is not none
      and templates_in(:html, text, 0, [whole]).is_empty()
  })
}

// A site may or may not run templates, so each field has to be safe to change either way.
fn in_body(
  names: Names,
  syntax: Syntax,
  article: Str,
  front: [Piece],
  divided: Layout,
) -> List<Field> {
  if syntax is :text { return [] }

  written = layout.blocks_in(syntax, article, front)
  templates = templates_in(syntax, article, front_matter.end_of(front), written)
  templated = masking.masked(article, templates.map(it => it.place()), printable)
  blocks = layout.blocks_in(syntax, templated, front)
  values = Set.of(written.flat_map(piece => tag_fields.quoted_values(article, piece)))
  var found = blocks.flat_map(piece => tag_fields.fields_in(names, templated, piece))
  if syntax.is_markdown { found.append(link_fields.fields_in(templated, blocks)) }
  outermost(found.filter(field => {
    overlapping(templates, field.start, field.end).is_empty()
      and is_outside_code(article, field, divided.pieces)
      and is_outside_code(article, field, written)
      and is_outside_code(article, field, blocks)
      and (values.has((field.start, field.end)) or is_outside_tags(article, field, written))
  }))
}

// A tag in a definition's title is just part of its text.
fn outermost(fields: [Field]) -> List<Field> {
  var kept = List<Field>()
  for field in fields.sorted_by(it => it.start) {
    if field.start >= (kept.last()?.end else 0) { kept.push(field) }
  }

  kept
}

// Finds PHP too, and those inside a tag, which have no pieces of their own in the layout.
fn templates_in(syntax: Syntax, article: Str, top: Size, pieces: [Piece]) -> List<Piece> {
  opened = pieces.map(piece => {
    is_markup = piece.kind is :markup or tag_fields.begins_with_tag(article, piece)
    if is_markup { Piece { ..piece, kind: :prose(syntax) } } else { piece }
  })

  embedded_code.sections_in(syntax, article, top, opened)
}

// Indented code is in no piece, so it would show as a gap in a field of several lines.
fn is_outside_code(article: Str, field: Field, pieces: [Piece]) -> Bool {
  parts = overlapping(pieces, field.start, field.end)
  is_one_line = article[field.start..field.end].find_in(line_breaks) is none
  if parts.is_empty() {
    return is_one_line and field.quoting.escaping is :punctuation
  }

  covered = parts.sum(it => min(it.end, field.end) - max(it.start, field.start))
  covered == field.end - field.start and parts.all(it => may_share(article, it, field, is_one_line))
}

fn may_share(article: Str, piece: Piece, field: Field, is_one_line: Bool) -> Bool {
  match piece.apparent_kind(article) {
    :prose(_) | :markup => true
    // A title that the layout takes for prose may have escapes and code spans in it.
    :escape => is_inside(piece, field)
    :comment_opening | :code(_) =>
      tag_fields.begins_with_tag(article, piece) or (is_inside(piece, field) and is_one_line)
    // The layout can miss the end of a link whose title has escaped quotation marks.
    :in_doubt =>
      field.quoting.escaping is :punctuation and article.bytes[piece.start..].starts_with("](")
    :escaped_code(_) | :lone_code | :hiding_mark | :template(_) => false
  }
}

fn is_outside_tags(article: Str, field: Field, pieces: [Piece]) -> Bool {
  overlapping(pieces, field.start, field.end)
    .all(piece => is_inside(piece, field) or not tag_fields.begins_with_tag(article, piece))
}

fn is_inside(piece: Piece, field: Field) -> Bool {
  field.start <= piece.start and piece.end <= field.end
}
