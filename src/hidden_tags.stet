// Finds the tags in Markdown that the layout doesn't take for tags. One can begin inside what only
// looks like a link's target, a comment, another tag or code, so every < is tried. A repair can
// only complete a tag or end an attribute by changing a value, so each is taken as far as its last
// one.
import html
import ./characters { line_breaks, tag_blanks }
import ./front_matter
import ./html_layout
import ./markdown_layout { Block }
import ./markdown_spans { protected_spans, starts_tag }
import ./pieces { Piece, Place, overlapping }
import ./sections { Section }
import ./masking

const name_ends = ascii_set("=<>\"'`|")
const value_ends = ascii_set(" \t\r\n\u{c}=<>\"'`")

// A renderer passes each of these on whole, but a browser ends it at its first >.
const raw_sections: List<Section> = [:instruction, :cdata]

// They aren't in order, and may overlap. A site may or may not run a generator first.
pub fn find(article: Str, pieces: [Piece]) -> List<Place> {
  if not article.bytes.find_all_bytes("<").any(at => starts_tag(article, at)) { return [] }
  top = front_matter.end_of(front_matter.pieces_in(article))
  templates = pieces
    .filter(it => it.apparent_kind(article) is :template(_) | :code(:highlight))
    .map(it => it.place())

  var tags = tags_in(article, 0)
  if top > 0 or not templates.is_empty() {
    tags.append(tags_in(masking.masked(article, templates, masking.non_space_ascii), top))
  }

  tags.filter(tag => not is_known(tag, pieces)).map(tag => tag.place())
}

fn is_known(tag: Piece, pieces: [Piece]) -> Bool {
  parts = overlapping(pieces, tag.start, tag.end)
  tag.kind is :markup
    and parts.first() is some(first)
    and first.start == tag.start
    and (first.kind is :markup or first.kind.is_skipped())
    and not parts.any(it => it.kind is :prose(_))
}

fn tags_in(article: Str, top: Size) -> List<Piece> {
  blocks = markdown_layout.rendered_blocks(article, top)
  var tags = List<Piece>()
  for index, block in blocks {
    text = block.text[..]
    if not text.has('<') { continue }
    found = if block.is_html { raw_tags(text, 0, text.size) } else { inline_tags(text) }
    for tag in found {
      runs_on =
        tag.kind is :in_doubt and not is_ended_by(blocks.get(index + 1), article, block, tag)
      end = if runs_on { article.size } else { block.start + tag.end }
      tags.push(Piece { ..tag, start: block.start + tag.start, end })
    }
  }

  tags
}

// A renderer passes this text on as it is, so a tag that's left open in it takes in what follows.
fn raw_tags(text: Str, start: Size, end: Size) -> List<Piece> {
  html_layout.tags_before(text[start..end], end - start)
    .map(tag => Piece { ..tag, start: start + tag.start, end: start + tag.end })
}

// Outside quotation marks, the tag ends with the <p> that a renderer writes for the next block. It
// writes none for a definition.
fn is_ended_by(next: Block?, article: Str, block: Block, tag: Piece) -> Bool {
  block.is_html
    and next is some(paragraph)
    and not paragraph.is_html
    and not paragraph.text.starts_with("[")
    and article[block.end()..paragraph.start].find_in(line_breaks) is not none
    and html.tokenizer("{block.text[tag.start..]}<p>").first() is not none
}

fn inline_tags(text: Str) -> List<Piece> {
  last_end = text.bytes.find_last('>') else return []
  code = certain_code(text)
  var tags = openings_in(text[..last_end])
    .filter(tag => overlapping(code, tag.start, tag.start + 1).is_empty())
    .filter(tag => (tag.start - text[..tag.start].trim_end_chars(`\`).size) % 2 == 0)

  for section in raw_sections {
    var end = 0
    while text.bytes[end..].find_bytes(section.opening) is some(offset) {
      start = end + offset
      end = start
        + section.ending.size
        + (text.bytes[start..].find_bytes(section.ending) else break)
      tags.append(raw_tags(text, start, end))
    }
  }

  tags
}

// After a tag, a link or a cell, a renderer may pair the backticks differently.
fn certain_code(text: Str) -> List<Piece> {
  if not text.has('`') { return [] }
  limit = min(text.bytes.find_or_end('|'), text.bytes.find_bytes("]:") else text.size)
  var spans = protected_spans(:markdown, text)
  doubt =
    spans.find_where(it => it.end > limit or it.kind is not :code(:span | :inline_fence) | :escape)
  spans.truncate(doubt else spans.size)
  spans
}

// Returns each start of a tag that has a value. Renderers differ, so any text may be a name.
pub fn openings_in(text: [u8]) -> List<Piece> {
  text.find_all_bytes("<").filter_map(start => {
    if not (try text.get(start + 1)).is_letter() { return none }
    Piece { start, end: try last_value_end(text, start + 1), kind: :markup }
  })
}

fn last_value_end(text: [u8], name_start: Size) -> Size? {
  var at = name_start, end: Size? = none
  loop {
    at += text[at..].find_in_or_end(name_ends)
    if text.get(at) != '=' { return end }
    at = text.skip(at + 1, tag_blanks)
    if text.get(at) is some(mark) and mark is '"' | '\'' {
      at += 2 + (text[at + 1..].find(mark) else return text.size)
    } else {
      at += text[at..].find_in_or_end(value_ends)
    }

    end = at
  }
}
