// Finds the settings that a site generator reads from the top of an article, in any format.
import ./characters { byte_order_mark, line_end, start_of_text }
import ./pieces { Piece }
import ./search

table Language | opening: Str | assigns: u8 | other_ending: Str {
  yaml         | "---"        | ':'         | "..."
  toml         | "+++"        | '='         | "+++"
}

// Returns the front matter, after any misread byte order mark that hides it from a generator.
pub fn pieces_in(article: Str) -> List<Piece> {
  claim every piece in result { piece.kind is not :prose(_) }

  top = start_of_text(article)
  first_line = article[top..line_end(article, top)].trim_end()
  language = Language.all.first_where(it => first_line.ends_with(it.opening)) else return []
  lead = first_line.trim_suffix(language.opening)
  start = top + lead.size
  end = end_from(article, start, language) else return []

  settings = Piece { start, end, kind: :markup }
  if lead.is_empty() { return [settings] }
  if not search.may_have_been(lead, byte_order_mark) { return [] }
  [Piece { start: top, end: start, kind: :hiding_mark }, settings]
}

// Returns where the rest of the article begins.
pub fn end_of(front: [Piece]) -> Size { front.last()?.end else 0 }

pub fn page_after(article: Str) -> Str { article[end_of(pieces_in(article))..] }

// After any blank lines and comments, front matter begins with a setting such as "title: Help".
fn end_from(article: Str, start: Size, kind: Language) -> Size? {
  var at = line_end(article, start), has_setting = false
  while at < article.size {
    line = article[at..line_end(article, at)]
    at += line.size
    if has_setting {
      if line.trim_end() == kind.opening or line.trim_end() == kind.other_ending { return at }
    } else if not line.is_blank() and not line.trim_start().starts_with("#") {
      has_setting = line.has(kind.assigns) or (kind is :toml and line.starts_with("["))
      if not has_setting { return none }
    }
  }

  none
}
