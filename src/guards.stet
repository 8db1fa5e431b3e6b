// All that holds a repair back, once the search has chosen it. A guard turns a repair into a flag,
// or cuts it down. None ever makes a new change.
//
// Two checks come earlier, since they decide what's chosen: `repair.check` on each stretch by
// itself, and `field_guard.allows` on the repairs of one field together.
import ./findings { Finding, is_part_of, is_same_or_held, writes_ascii }
import ./markdown_guard
import ./open_tags { OpenTags }
import ./pages { Page }
import ./pieces { Piece }
import ./syntax { Syntax }
import ./xml_markup

// Returns the findings from outside the fields and from inside them, as one list in order.
pub fn hold_back(
  syntax: Syntax,
  article: Str,
  pieces: [Piece],
  page: Page,
  open: OpenTags,
  take outside: List<Finding>,
  take inside: List<Finding>,
) -> List<Finding> {
  claim every finding in result {
    (any whole in old outside { is_part_of(finding, whole) })
      or any earlier in old inside { is_same_or_held(finding, earlier) }
  }

  claim if page.encoding is not none and (old inside).all(it => writes_ascii(it)) {
    result.all(it => writes_ascii(it))
  }

  claim syntax is :html or markdown_guard.culprits_among(syntax, article, pieces, result).is_empty()

  // A page's encoding, or XML, may have no room for a character. And where a tag is open, ASCII has
  // to stay. A field has been held to both rules already, before its repairs were checked together.
  var findings = open.keep_ascii(page.confine(outside))
  if not inside.is_empty() { findings = (findings + inside).sorted_by(it => it.start) }

  // An address, an anchor or a script in an open tag can't change at all.
  findings = open.keep_instructions(article, findings)

  // Nor can what XML takes for markup.
  if page.is_xml { findings = xml_markup.hold_back(article, pieces, findings) }

  // Links and blocks have to stay. This comes last, since it compares the article with what all the
  // remaining repairs make of it.
  if syntax is :html {
    findings
  } else {
    markdown_guard.hold_back(syntax, article, pieces, findings)
  }
}
