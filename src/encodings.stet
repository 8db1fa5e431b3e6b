// Reads the encoding that an HTML page declares.
import html { Tag }

// The names that a browser takes to mean UTF-8.
const utf8_labels: List<Text> = [
  "utf-8", "utf8", "unicode-1-1-utf-8", "unicode11utf8", "unicode20utf8", "x-unicode20utf8",
]

const label_ends = ascii_set(" \t\r\n;\"'")

// Returns the page's encoding, if it isn't UTF-8 and the page is all ASCII. A browser would misread
// any other character that was written into such a page.
pub fn older_encoding(page: Str) -> Text? {
  claim if result is not none { page.bytes.is_ascii() }

  if not page.bytes.is_ascii() { return none }

  // Which of these a browser goes by depends on whether the page is served as XHTML.
  [xml_declared(page), first_declared(page)]
    .filter_map(label => label)
    .first_where(label => not utf8_labels.has(label.lower_ascii()))
}

fn xml_declared(page: Str) -> Text? {
  (declaration, _) = (try page.trim_start().strip_prefix("<?xml ")).cut('>')
  value_of("encoding", declaration)
}

fn first_declared(page: Str) -> Text? {
  for token in html.tokenizer(page) {
    if token is :start(tag) and declared_by(tag) is some(label) { return label }
  }

  none
}

fn declared_by(tag: Tag) -> Text? {
  if tag.name != "meta" { return none }
  if tag.get("charset") is some(label) and not label.is_blank() { return label.trim() }
  if not (try tag.get("http-equiv")).trim().bytes.equals_no_case_ascii("content-type") {
    return none
  }

  value_of("charset", try tag.get("content"))
}

// The settings are like "text/html; charset=windows-1252", and the value may be in quotes.
fn value_of(name: Str, settings: Str) -> Text? {
  for at in settings.lower_ascii().bytes.find_all_bytes(name) {
    value = settings[at + name.size..].trim_start().strip_prefix("=") else continue
    (label, _) = value.trim_start_chars(ascii_set(" \t\r\n\"'")).cut_in(label_ends)
    return if label.is_empty() { none } else { label }
  }

  none
}
