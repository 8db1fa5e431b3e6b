// The layout ends a paragraph at a line that looks like a definition or a row, and after one. A
// renderer may not, and then a tag that was left open carries on. Restoring a quotation mark there
// could complete it, or give it another attribute. So could one in a tag that's hidden.
import ./characters { ascii_in, line_breaks, quotation_margin }
import ./findings { Finding, is_same_or_held }
import ./hidden_tags
import ./markdown_lines { line_at }
import ./markdown_spans { starts_tag }
import ./markdown_tables
import ./pieces { Piece, Place, overlapping }
import ./syntax { Syntax }
import ./tag_fields

// A tag that wraps in a quotation has its margin among its white space.
const quoted_blanks = ascii_set(" \t\r\n>")
const name_bytes = ascii_set_where(c => c.is_letter() or c.is_digit() or c is '-' | '_' | ':')

// Returns the places where a tag may still be open, in order.
pub fn find(syntax: Syntax, article: Str, pieces: [Piece]) -> List<Place> {
  if not syntax.is_markdown { return [] }
  merged(wrapping(article, pieces) + hidden_tags.find(article, pieces))
}

// `find` also has tags that a heading or another real block would end. These are the others, which
// are hidden, or have a line that a renderer may take for more of their paragraph.
pub fn within_blocks(syntax: Syntax, article: Str, pieces: [Piece]) -> List<Place> {
  if not syntax.is_markdown { return [] }
  over_rows = wrapping(article, pieces).filter(tag => has_line_like_row(article, pieces, tag))
  merged(over_rows + hidden_tags.find(article, pieces))
}

fn merged(tags: [Place]) -> List<Place> {
  var runs = List<Place>()
  for tag in tags.sorted_by(it => it.start) {
    if edit runs.last() is some(run) and tag.start < run.end {
      run.end = max(run.end, tag.end)
    } else {
      runs.push(tag)
    }
  }

  runs
}

// Each runs from its < to the last > that could end it. No tag can wrap in a real table.
fn wrapping(article: Str, pieces: [Piece]) -> List<Place> {
  var runs = List<Place>(), done = 0
  for piece in pieces {
    is_same_block = article[done..piece.start].trim_chars(quotation_margin).is_empty()
    if is_same_block and edit runs.last() is some(run) and run.end == done {
      run.end = piece.end
    } else if piece.kind is :in_doubt and starts_tag(article, piece.start) {
      runs.push(piece.place())
    }

    done = piece.end
  }

  if runs.is_empty() { return [] }
  tables = markdown_tables.blocks_in(article)
  runs.filter_map(run => {
    text = article.bytes[run.start..run.end]
    if not text.has('=') or not overlapping(tables, run.start, run.end).is_empty() { return none }
    Place { ..run, end: run.start + try text.find_last('>') }
  })
}

fn has_line_like_row(article: [u8], pieces: [Piece], tag: Place) -> Bool {
  var at = (article[..tag.start].find_last_where(byte => line_breaks.has(byte)) else -1) + 1
  while at <= tag.end {
    line = line_at(article, article.skip(at, quotation_margin), [], follows_text: false)
    is_in_fence = overlapping(pieces, line.body, line.body + 1)
      .any(it => it.apparent_kind(article) is :code(:fence | :inline_fence))
    if line.kind is :row | :definition | :command and not is_in_fence { return true }
    at = line.end
  }

  false
}

// In such a tag, a repair of prose may only change characters that are outside ASCII.
pub fn held_in(tags: [Place], finding: Finding) -> Finding {
  :repaired(made) = finding.outcome else return finding
  is_in_tag = not overlapping(tags, finding.start, finding.end).is_empty()
  if is_in_tag and ascii_in(made.after) != ascii_in(made.before) { finding.held() } else { finding }
}

// In an address, any repair would change where a link leads. A field is held back whole.
pub fn keep_addresses(article: Str, tags: [Place], take findings: List<Finding>) -> List<Finding> {
  claim result.size == old findings.size
  claim every index, finding in result { is_same_or_held(finding, (old findings)[index]) }

  // The others are safe already, since their ASCII stays.
  addresses = merged(tags.flat_map(tag => addresses_in(article, tag)))
    .filter(it => not article.bytes[it.start..it.end].is_ascii())
  if addresses.is_empty() { return findings }
  findings.map(finding => {
    (start, end) = (finding.field?.start else finding.start, finding.field?.end else finding.end)
    if overlapping(addresses, start, end).is_empty() { finding } else { finding.held() }
  })
}

// It isn't known where such a tag really ends, so this takes whatever looks like href="a", even in
// another value.
fn addresses_in(article: Str, tag: Place) -> List<Place> {
  text = article[..tag.end]
  var addresses = List<Place>(), at = tag.start, word_end = 0
  while text.bytes[at..].find('=') is some(offset) {
    before = text[at..at + offset].trim_end_chars(quoted_blanks)
    name = before[before.trim_end_chars(name_bytes).size..].lower_ascii()
    at += offset + 1
    if not tag_fields.may_be_address(name) { continue }

    // A renderer may escape the marks that would end a value in a tag that never ends.
    start = text.bytes.skip(at, quoted_blanks)
    if tag.end == article.size { return [Place { ..tag, start }] }
    if text.get(start) is some(mark) and mark is '"' | '\'' {
      end = start + 1 + text.bytes[start + 1..].find_or_end(mark)
      addresses.push(Place { start, end })
    } else if start >= word_end {
      word_end = start + text.bytes[start..].find_in_or_end(quoted_blanks)
      addresses.push(Place { start, end: word_end })
    }
  }

  addresses
}
