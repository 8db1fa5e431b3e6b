// Decides what's prose in an article. A renderer takes an example with escaped tags for text, so a
// lone backtick or fence in one pairs with a later one, and turns the real code after it inside
// out. The article is therefore read both as it's written and as it was meant, and only what's
// prose in both readings is prose.
import ./embedded_code
import ./escaped_code { Span }
import ./escapes
import ./front_matter
import ./html_layout
import ./lone_codes
import ./markdown_layout
import ./markdown_spans { starts_tag }
import ./mentions
import ./pieces { Layout, Piece, Place, is_in_prose, overlapping, overlay, parts_outside }
import ./rendered_code
import ./stray_backticks
import ./syntax { Syntax }
import ./templates
import ./masking

// An example can hide the next one until it's been read past. After this many, the rest is in
// doubt.
const most_rereadings = 8

// These can begin code or markup that runs on past the end of an example.
const openers = ascii_set("`~<]")

pub fn divide(syntax: Syntax, article: Str) -> Layout {
  claim every piece in result.pieces {
    if piece.kind is :prose(_) {
      is_in_prose(as_written(syntax, article).pieces, piece.start, piece.end)
    }
  }

  written = as_written(syntax, article)
  elements = escaped_code.elements_in(article)
  if elements.is_empty() { return written }
  meant = as_meant(syntax, article, elements, written.pieces)
  Layout(meant.flat_map(piece => agreed_parts(piece, written.pieces)))
}

pub fn as_written(syntax: Syntax, article: Str) -> Layout {
  claim every piece in front_matter.pieces_in(article) { result.pieces.has(piece) }

  front = front_matter.pieces_in(article)
  Layout(overlay(pieces_either_way(syntax, article, front), front))
}

// A template's tag can leave a backtick or a tag open too. That reaches outside it only on a site
// that runs no templates, so prose has to be prose either way.
fn pieces_either_way(syntax: Syntax, article: Str, front: [Piece]) -> List<Piece> {
  pieces = pieces_in(syntax, article, front)
  tags = pieces.filter(piece => piece.kind is :template(_))
  if tags.is_empty() { return pieces }

  untagged = masking.masked(article, tags.map(it => it.place()), masking.non_space_ascii)
  templated = overlay(pieces_in(syntax, untagged, front), tags)
  with_markup = overlay(pieces, templated.filter(piece => piece.kind is :markup | :lone_code))
  overlay(with_markup, hidden_prose(templated, pieces))
    .flat_map(piece => agreed_parts(piece, templated))
}

// Returns the prose that's written as code. It's left alone, but flagged if it shows damage.
fn hidden_prose(meant: [Piece], written: [Piece]) -> List<Piece> {
  examined = written.filter(piece => not piece.kind.is_skipped())
  meant
    .filter(piece => piece.kind is :prose(_))
    .flat_map(piece => parts_outside(Piece { ..piece, kind: :in_doubt }, examined))
}

// A site generator takes out the highlighted examples first, so nothing in one reaches outside it.
// Which openings begin one depends on that reading, so it's repeated until they stay the same.
fn pieces_in(syntax: Syntax, article: Str, front: [Piece]) -> List<Piece> {
  unmasked = blocks_in(syntax, article, front)
  var blocks = copy unmasked, highlights = List<Place>(), rereadings = 0
  loop {
    sections = embedded_code.sections_in(syntax, article, front_matter.end_of(front), blocks)
    var pieces = overlay(blocks, sections)
    if not highlights.is_empty() { doubt_attributes(edit pieces, article, unmasked) }
    found = sections.filter_map(section => templates.innermost_highlight(article, section))
    doubt =
      first_difference(found, highlights) else return lone_codes.set_apart(syntax, article, pieces)
    if rereadings == most_rereadings { return in_doubt_from(doubt, article, pieces) }

    highlights = found
    blocks = blocks_in(syntax, masking.masked(article, highlights, masking.non_space_ascii), front)
    rereadings += 1
  }
}

// Where no generator runs, a tag that begins in front matter or a highlighted example goes on after
// it. A repair there mustn't be able to begin or end one of its attributes.
fn doubt_attributes(edit pieces: [Piece], article: Str, unmasked: [Piece]) {
  for edit piece in pieces {
    is_in_tag = piece.kind is :prose(_)
      and overlapping(unmasked, piece.start, piece.end)
        .any(it => it.kind is :markup | :in_doubt and starts_tag(article, it.start))
    if not is_in_tag { continue }

    text = article[piece.start..piece.end]
    plain = escapes.unescape_fully(text).text
    if plain.has('=') or quote_count(plain) > quote_count(text) { piece.kind = :in_doubt }
  }
}

fn quote_count(text: Str) -> Int { text.count(`"`) + text.count("'") }

// Reads the article as it is on a site that runs no templates.
pub fn blocks_in(syntax: Syntax, article: Str, front: [Piece]) -> List<Piece> {
  top = front_matter.end_of(front)
  if syntax is :html {
    var blocks = html_layout.divide(article, top)
    tag = html_layout.tag_across(article, top) else return blocks
    doubt_attributes(edit blocks, article, [tag])
    return blocks
  }

  meant = markdown_blocks_in(syntax, article, top)
  if not front.any(it => it.kind is :hiding_mark) { return meant }

  // A renderer takes hidden front matter for Markdown, so what's left open in it runs on.
  written = markdown_blocks_in(syntax, article, 0)
  meant.flat_map(piece => agreed_parts(piece, written))
}

fn markdown_blocks_in(syntax: Syntax, article: Str, top: Size) -> List<Piece> {
  // Mentions come first, since another doubt could cover one.
  var pieces = markdown_layout.divide(syntax, article, top)
  pieces = mentions.put_in_doubt(syntax, article, top, pieces)
  pieces = stray_backticks.put_in_doubt(article, pieces)
  if syntax.is_markdown { rendered_code.put_in_doubt(article, top, pieces) } else { pieces }
}

// Reads the article as if nothing in an example could reach outside it. Which of `elements` are
// examples depends on that reading, so it's repeated until they stay the same.
fn as_meant(syntax: Syntax, article: Str, elements: [Span], written: [Piece]) -> List<Piece> {
  var pieces = copy written, sealed = List<Place>(), rereadings = 0
  loop {
    examples = escaped_code.examples_among(elements, pieces)
    leaky = examples
      .filter(it => article.bytes[it.start..it.end].find_in(openers) is not none)
      .map(it => Place { start: it.start, end: it.end })
    doubt = first_difference(leaky, sealed) else return escaped_code.set_apart(examples, pieces)
    if rereadings == most_rereadings {
      return in_doubt_from(doubt, article, escaped_code.set_apart(examples, pieces))
    }

    sealed = leaky
    pieces = as_written(syntax, masking.masked(article, sealed, openers)).pieces
    rereadings += 1
  }
}

fn in_doubt_from(start: Size, article: Str, take pieces: List<Piece>) -> List<Piece> {
  overlay(pieces, [Piece { start, end: article.size, kind: :in_doubt }])
}

// Returns where the first place begins that only one of the lists has.
fn first_difference(a: [Place], b: [Place]) -> Size? {
  var same = 0
  while same < a.size and a.get(same) == b.get(same) { same += 1 }
  [a.get(same)?.start, b.get(same)?.start].filter_map(start => start).min()
}

// What was meant as prose, but isn't read as prose, is left alone and flagged if it shows damage.
fn agreed_parts(meant: Piece, written: [Piece]) -> List<Piece> {
  claim every part in result {
    if part.kind is :prose(_) {
      meant.kind is :prose(_)
        and meant.contains(part.start, part.end)
        and is_in_prose(written, part.start, part.end)
    }
  }

  if meant.kind is not :prose(_) { return [meant] }
  agreed = overlapping(written, meant.start, meant.end)
    .filter(it => it.kind is :prose(_))
    .map(it => Piece { ..it, start: max(it.start, meant.start), end: min(it.end, meant.end) })
  overlay([Piece { ..meant, kind: :in_doubt }], agreed)
}
