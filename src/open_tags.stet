// Where a Markdown tag may still be open, though the layout has prose. Restoring a quotation mark
// there could complete the tag, or give it another attribute.
import ./characters { ascii_in }
import ./findings { Finding, is_same_or_held }
import ./hidden_tags
import ./pieces { Piece, Place, overlapping }
import ./syntax { Syntax }
import ./tag_fields
import ./wrapped_tags

// A tag that wraps in a quotation has its margin among its white space.
const quoted_blanks = ascii_set(" \t\r\n>")
const name_bytes = ascii_set_where(c => c.is_letter() or c.is_digit() or c is '-' | '_' | ':')

// There are two answers, because --fields is more cautious than a renderer requires. It takes a
// wrapped tag to run on even past a heading or a fence, where a renderer would have ended it. That
// caution only keeps ASCII as it is, so it doesn't extend to an address. Each list is in order.
pub data OpenTags {
  rendered: List<Place>,  // those that a renderer could really find
  assumed: List<Place>,   // those, and with --fields all other tags that wrap
}

pub fn find(syntax: Syntax, article: Str, pieces: [Piece], with_fields: Bool) -> OpenTags {
  if not syntax.is_markdown { return OpenTags { rendered: [], assumed: [] } }
  hidden = hidden_tags.find(article, pieces)
  wrapped = wrapped_tags.find(article, pieces)
  over_rows = wrapped.filter(tag => wrapped_tags.has_line_like_row(article, pieces, tag))
  rendered = merged(over_rows + hidden)
  assumed = if with_fields { merged(wrapped + hidden) } else { rendered }
  OpenTags { rendered, assumed }
}

fn merged(tags: [Place]) -> List<Place> {
  var runs = List<Place>()
  for tag in tags.sorted_by(it => it.start) {
    if edit runs.last() is some(run) and tag.start < run.end {
      run.end = max(run.end, tag.end)
    } else {
      runs.push(tag)
    }
  }

  runs
}

// In an open tag, a repair of prose may only change characters that are outside ASCII.
pub fn OpenTags.keep_ascii(self, take findings: List<Finding>) -> List<Finding> {
  claim result.size == old findings.size
  claim every index, finding in result { is_same_or_held(finding, (old findings)[index]) }

  if @assumed.is_empty() { return findings }
  findings.map(it => if changes_ascii_in(@assumed, it) { it.held() } else { it })
}

fn changes_ascii_in(tags: [Place], finding: Finding) -> Bool {
  finding.outcome is :repaired(made)
    and not overlapping(tags, finding.start, finding.end).is_empty()
    and ascii_in(made.after) != ascii_in(made.before)
}

// Any repair would change where an address or an anchor leads, or what a script does. A field is
// held back whole.
pub fn OpenTags.keep_instructions(
  self,
  article: Str,
  take findings: List<Finding>,
) -> List<Finding> {
  claim result.size == old findings.size
  claim every index, finding in result { is_same_or_held(finding, (old findings)[index]) }

  // The others are safe already, since their ASCII stays.
  instructions = merged(@rendered.flat_map(tag => instructions_in(article, tag)))
    .filter(it => not article.bytes[it.start..it.end].is_ascii())
  if instructions.is_empty() { return findings }
  findings.map(finding => {
    (start, end) = (finding.field?.start else finding.start, finding.field?.end else finding.end)
    if overlapping(instructions, start, end).is_empty() { finding } else { finding.held() }
  })
}

// It isn't known where such a tag really ends, so this takes whatever looks like href="a", even in
// another value.
fn instructions_in(article: Str, tag: Place) -> List<Place> {
  text = article[..tag.end]
  var instructions = List<Place>(), at = tag.start, word_end = 0
  while text.bytes[at..].find('=') is some(offset) {
    before = text[at..at + offset].trim_end_chars(quoted_blanks)
    name = before[before.trim_end_chars(name_bytes).size..].lower_ascii()
    at += offset + 1
    if not tag_fields.may_be_instruction(name) { continue }

    // A renderer may escape the marks that would end a value in a tag that never ends.
    start = text.bytes.skip(at, quoted_blanks)
    if tag.end == article.size { return [Place { ..tag, start }] }
    if text.get(start) is some(mark) and mark is '"' | '\'' {
      end = start + 1 + text.bytes[start + 1..].find_or_end(mark)
      instructions.push(Place { start, end })
    } else if start >= word_end {
      word_end = start + text.bytes[start..].find_in_or_end(quoted_blanks)
      instructions.push(Place { start, end: word_end })
    }
  }

  instructions
}
