// Divides HTML into prose, tags and code, by reading it as a browser does.
import html { Token, Tokenizer }
import ./characters { line_end }
import ./pieces { Kind, Piece }

pub const code_elements: List<Text> = [
  "code", "pre", "kbd", "samp", "tt", "var", "script", "style", "textarea", "xmp", "listing",
]

// The page begins at `top`, after any front matter.
pub fn divide(article: Str, top: Size = 0) -> List<Piece> {
  var pieces = List<Piece>(), tokens = html.tokenizer(article[top..])
  var prose_start = top + tokens.position
  loop {
    start = top + tokens.position
    token = tokens.next()
    if token is some(:text(_)) { continue }

    add_paragraphs(edit pieces, article, prose_start, start)
    if start == article.size { return pieces }
    (size, kind) = finish_markup(edit tokens, token) else (article.size - top, Kind.in_doubt)
    pieces.push(Piece { start, end: top + size, kind })
    if kind is :in_doubt { return pieces }
    prose_start = top + size
  }
}

// Returns the tag that begins before `at` and ends after it, if a browser would find one.
pub fn tag_across(article: Str, at: Size) -> Piece? {
  var tokens = html.tokenizer(article)
  while tokens.position < at {
    start = tokens.position
    if (try tokens.next()) is :start(_) and tokens.position > at {
      return Piece { start, end: tokens.position, kind: :markup }
    }
  }

  none
}

// Returns the tags that a browser would find to begin before `at`. The last may never end.
pub fn tags_before(article: Str, at: Size) -> List<Piece> {
  var tags = List<Piece>(), tokens = html.tokenizer(article)
  while tokens.position < at {
    start = tokens.position
    token = tokens.next() else return tags + [Piece { start, end: article.size, kind: :in_doubt }]
    if token is :start(_) | :end(_) {
      tags.push(Piece { start, end: tokens.position, kind: :markup })
    }
  }

  tags
}

// Returns the tag, the comment or the whole code element that begins at `start`.
pub fn markup_at(text: Str, start: Size) -> Piece {
  // The tokenizer drops this, and would return the token after it.
  if text[start..].starts_with("</>") { return Piece { start, end: start + 3, kind: :markup } }

  var tokens = html.tokenizer(text[start..])
  token = tokens.next()
  (size, kind) = finish_markup(edit tokens, token) else (text.size - start, Kind.in_doubt)
  Piece { start, end: start + size, kind }
}

// Returns where the markup that begins with `token` ends, or none if it never does.
fn finish_markup(edit tokens: Tokenizer, token: Token?) -> (Size, Kind)? {
  match try token {
    :start(tag) if code_elements.has(tag.name) => {
      var depth = 1
      while depth > 0 {
        inner = try tokens.next()
        if inner is :start(opened) and opened.name == tag.name { depth += 1 }
        if inner is :end(name) and name == tag.name { depth -= 1 }
      }

      (tokens.position, :code(:element))
    }
    :comment(_) => (tokens.position, :code(:comment))
    :start(_) | :end(_) | :text(_) => (tokens.position, :markup)
  }
}

// Some systems store HTML with blank lines in place of <p>, so those divide prose too.
fn add_paragraphs(edit pieces: List<Piece>, article: Str, from: Size, to: Size) {
  var start = from, at = from
  while at < to {
    line = article[at..line_end(article[..to], at)]
    at += line.size
    if at == to or (line.is_blank() and at - line.size > start) {
      pieces.push(Piece { start, end: at, kind: :prose(:html) })
      start = at
    }
  }
}
