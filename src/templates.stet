// Reads the tags of a site generator's templates, and the examples that it highlights.
import ./characters { line_end }
import ./pieces { Piece, Place }
import ./syntax { Syntax }

// A highlighted example begins and ends with these words, which spaces and dashes may separate.
table Brackets | opening: Str | ending: Str | highlight: Str?  | end_highlight: Str? {
  statement    | `{%`         | `%}`        | `{% highlight`   | `{% endhighlight %}`
  expression   | `{{`         | `}}`        | `{{ < highlight` | `{{ < / highlight > }}`
  embedded     | `<%`         | `%>`        | none             | none
}

const separators = ascii_set(" \t\r\n-")

// Returns what each opening would begin if it weren't in code or another template, by its place.
pub fn by_start(syntax: Syntax, article: Str) -> Map<Size, Piece> {
  var found = Map<Size, Piece>()
  if syntax is :text { return found }
  for brackets in Brackets.all {
    for piece in pieces_in(syntax, article, brackets) { found[piece.start] = piece }
  }

  found
}

// If the section is a highlighted example, returns the part from its last opening on. An earlier
// opening may yet prove to be one that some code only shows.
pub fn innermost_highlight(article: [u8], section: Piece) -> Place? {
  if section.kind is not :code(:highlight) { return none }
  offset = try article[section.start..section.end].find_all_bytes(`{`).last_where(it => {
    Brackets.all.any(brackets => begins_highlight(article, section.start + it, brackets))
  })

  Place { start: section.start + offset, end: section.end }
}

fn pieces_in(syntax: Syntax, article: Str, brackets: Brackets) -> List<Piece> {
  starts = article.bytes.find_all_bytes(brackets.opening)
  if starts.is_empty() { return [] }
  endings = article.bytes.find_all_bytes(brackets.ending)
  blank_lines = blank_lines_in(syntax, article)
  highlight_endings = starts.filter_map(start => {
    Place { start, end: try words_end(article, start, try brackets.end_highlight) }
  })

  starts.filter_map(start => {
    end = (try first_from(endings, start + brackets.opening.size)) + brackets.ending.size
    if first_from(blank_lines, start) is some(blank) and blank < end { return none }
    if not begins_highlight(article, start, brackets) {
      return Piece { start, end, kind: :template(syntax) }
    }

    if highlight_endings.get(highlight_endings.partition_point(it => it.start < end))
        is some(last) {
      Piece { start, end: last.end, kind: :code(:highlight) }
    } else {
      Piece { start, end: article.size, kind: :in_doubt }
    }
  })
}

fn first_from(places: [Int], from: Int) -> Int? {
  places.get(places.partition_point(it => it < from))
}

// In Markdown, a blank line in a quotation still has its marks.
fn blank_lines_in(syntax: Syntax, article: Str) -> List<Int> {
  var starts = List<Int>(), at = 0
  while at < article.size {
    line = article.bytes[at..line_end(article, at)]
    if line.all(byte => byte.is_space() or (syntax.is_markdown and byte == '>')) { starts.push(at) }
    at += line.size
  }

  starts
}

// Other tags have names such as highlight_box and highlight-box.
fn begins_highlight(article: [u8], start: Size, brackets: Brackets) -> Bool {
  words = brackets.highlight else return false
  name_end = words_end(article, start, words) else return false
  article.get(article.skip(name_end, "-")) is some(byte) and (byte.is_space() or byte is '%' | '>')
}

fn words_end(article: [u8], start: Size, words: Str) -> Size? {
  var at = start
  for word in words.words() {
    at = article.skip(at, separators)
    if not article[at..].starts_with(word) { return none }
    at += word.size
  }

  at
}
