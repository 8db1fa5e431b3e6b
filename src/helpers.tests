// What the tests of whole articles have in common.
import html
import ./articles { Format, repair }
import ./search { Flag }

pub fn repaired(format: Format, article: Str) -> Text { repair(format, article).text }

pub fn flags(format: Format, article: Str) -> List<Flag> {
  repair(format, article).findings.filter_map(finding => {
    if finding.outcome is :flagged(flag) { flag } else { none }
  })
}

// Returns the repaired article, and whether a repair was held back.
pub fn guarded(article: Str, with_fields: Bool = false) -> (Text, Bool) {
  outcome = repair(:markdown, article, with_fields)
  (outcome.text, outcome.findings.any(it => it.outcome == :flagged(:would_be_markup)))
}

pub fn tags_in(page: Str) -> List<html.Token> {
  html.tokens(page).filter(token => token is not :text(_))
}

pub table Newline | text: Str {
  unix            | "\n"
  windows         | "\r\n"
  old_mac         | "\r"
}

// The last says one thing to a browser that reads it as XHTML, and another as HTML.
pub table Declaration | text: Str {
  charset             | "<meta charset=latin1>"
  header              | "<meta http-equiv=content-type content='text/html; charset=latin1'>"
  xml                 | "<?xml version='1.0' encoding = 'latin1'?>"
  xml_and_meta        | `<?xml version="1.0" encoding="latin1"?><meta charset="utf-8"/>`
}
