// Finds the fields among a tag's attributes.
import html
import html/scan { Attribute }
import ./field_names { Names }
import ./fields { Field, Role }
import ./markdown_spans { starts_tag }
import ./pieces { Piece }
import ./quoting { Quoting }

fn role_of(element: Str, attribute: Str) -> Role {
  is_handler = attribute.starts_with("on") and attribute.bytes.all(it => it.is_letter())
  if is_handler { :instruction } else { listed_role(element, attribute) }
}

table listed_role(element: Str, attribute: Str) -> Role {
  _        | "href" or "xlink:href" or "src" or "srcset" or "formaction" => :instruction
  _        | "id" or "cite" or "ping" or "background" or "imagesrcset" => :instruction
  "form"   | "action"                  => :instruction
  "object" | "data"                    => :instruction
  "video"  | "poster"                  => :instruction
  "meta"   | "charset" or "http-equiv" => :instruction
  "iframe" | "srcdoc"                  => :page
  _        | _                         => :text
}

// Returns whether an attribute with this name is an address, an anchor or a script on some element.
pub fn may_be_instruction(attribute: Str) -> Bool {
  ["form", "object", "video"].any(element => role_of(element, attribute) is :instruction)
}

const name_ends = ascii_set(" \t\r\n\u{c}/>")

// A <textarea> is code, but the placeholder in its opening tag is no example.
pub fn begins_with_tag(article: Str, piece: Piece) -> Bool {
  (piece.kind is :markup and starts_tag(article, piece.start))
    or (piece.kind is :code(_)
      and article.bytes[piece.start..].starts_with_no_case_ascii("<textarea"))
}

pub fn fields_in(names: Names, article: Str, piece: Piece) -> List<Field> {
  tag = article[piece.start..piece.end]
  attributes = attributes_of(article, piece)
  attributes.filter_map(attribute => {
    Field {
      start: piece.start + attribute.value_start,
      end: piece.start + attribute.value_end,
      name: try field_name(names, tag, attributes, attribute),
      quoting: try quoting_of(tag, attribute),
      role: role_of(tag[1..].cut_in(name_ends).0.lower_ascii(), name_of(tag, attribute)),
    }
  })
}

// Returns where the value of each quoted attribute starts and ends.
pub fn quoted_values(article: Str, piece: Piece) -> List<(Int, Int)> {
  attributes_of(article, piece)
    .filter(it => quoting_of(article[piece.start..piece.end], it) is not none)
    .map(it => (piece.start + it.value_start, piece.start + it.value_end))
}

// Their places count from the start of the piece. An end tag has none.
fn attributes_of(article: Str, piece: Piece) -> List<Attribute> {
  if not begins_with_tag(article, piece) or not article[piece.start + 1].is_letter() { return [] }
  var tag = copy article.bytes[piece.start..piece.end], attributes = List<Attribute>()

  // The tag ends with its piece, so an earlier > is in a value or in the margin of a quotation.
  if piece.kind is :markup {
    for edit byte in tag[..tag.size - 1] {
      if byte == '>' { byte = ' ' }
    }
  }

  if scan.tag(tag, 1, edit attributes) is none { [] } else { attributes }
}

fn quoting_of(tag: Str, attribute: Attribute) -> Quoting? {
  if attribute.value_start == attribute.value_end { return none }
  match tag[attribute.value_start - 1] {
    '"' => :double_attribute
    '\'' => :single_attribute
    else => none
  }
}

fn name_of(tag: Str, attribute: Attribute) -> Text {
  tag[attribute.name_start..attribute.name_end].lower_ascii()
}

fn field_name(names: Names, tag: Str, attributes: [Attribute], attribute: Attribute) -> Text? {
  name = name_of(tag, attribute)
  if name == "content" {
    if meta_name(names, tag) is some(meta) { return meta }
    if attributes.any(it => name_of(tag, it) == "http-equiv") { return none }
  }

  if names.attributes.has(name) { name } else { none }
}

// With http-equiv, the content may also give the page's encoding, or an address to go on to.
fn meta_name(names: Names, text: Str) -> Text? {
  some(:start(tag)) = html.tokenizer(text).first() else return none
  if tag.name != "meta" or tag.get("http-equiv") is not none { return none }
  [tag.get("name"), tag.get("property")]
    .filter_map(name => (try name).lower_ascii())
    .first_where(name => names.metas.has(name))
}
