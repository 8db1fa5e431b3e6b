// Finds each element that holds nothing but a code, as a cell in a table of entities does. The
// article can't say whether that's damage.
import html { Token }
import unicode
import ./characters { line_breaks }
import ./escapes
import ./markdown_html { block_elements }
import ./pieces { Piece, overlapping, overlay }
import ./syntax { Syntax }

// Makes each such code a piece of its own. The other pieces only shrink, so nothing becomes prose.
pub fn set_apart(syntax: Syntax, article: Str, take pieces: List<Piece>) -> List<Piece> {
  if syntax is :text { return pieces }
  bounds = pieces.filter(it => it.kind is not :prose(_))
  var codes = List<Piece>()
  for index, before in bounds {
    after = bounds.get(index + 1)
    code = code_between(syntax, article, before.end, after?.start else article.size) else continue

    // Indented code is in no piece.
    if overlapping(pieces, code.start, code.end).is_empty() { continue }
    some(:start(tag)) = token_of(article, before) else continue
    if html.is_void(tag.name) or tag.is_self_closing { continue }
    if after is some(next) and not ends_element(token_of(article, next), tag.name) { continue }
    codes.push(code)
  }

  overlay(pieces, codes)
}

fn code_between(syntax: Syntax, article: Str, from: Size, to: Size) -> Piece? {
  content = article[from..to]
  if not content.has('&') { return none }

  // The later lines of a quotation begin with its mark.
  has_margins = syntax.is_markdown and content.find_in(line_breaks) is not none
  code = unicode.trim_where(content, it => it.is_space() or (has_margins and it == '>'))
  if not code.starts_with("&") or not is_code(unicode.trim(escapes.decode_references(code))) {
    return none
  }

  start = from + content.bytes.find_or_end('&')
  Piece { start, end: start + code.size, kind: :lone_code }
}

// Returns whether the reader sees one reference that isn't for a space. Its & may be escaped again.
fn is_code(seen: Str) -> Bool {
  var name = seen.strip_prefix("&") else return false
  while html.parse_reference(name, in_attribute: false) is some((meaning, size)) {
    if not name[..size].ends_with(";") { return false }
    if size == name.size { return not unicode.trim(meaning).is_empty() }
    if meaning != "&" { return false }
    name = name[size..]
  }

  false
}

fn token_of(article: Str, piece: Piece) -> Token? {
  if piece.kind is :markup { html.tokenizer(article[piece.start..piece.end]).first() } else { none }
}

// HTML lets some end tags be left out, so the end of an outer element counts too.
fn ends_element(token: Token?, name: Str) -> Bool {
  match token {
    some(:end(_)) => true
    some(:start(next)) => if name == "p" {
      block_elements.has(next.name)
    } else {
      implies_end(name, next.name)
    }
    else => false
  }
}

table implies_end(open: Str, next: Str) -> Bool {
  "td" or "th" | "td" or "th" or "tr" or "tbody" or "tfoot" => true
  "li"         | "li"                   => true
  "dt" or "dd" | "dt" or "dd"           => true
  "option"     | "option" or "optgroup" => true
  _            | _                      => false
}
