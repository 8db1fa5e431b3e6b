// Finds where CommonMark begins a block of HTML. A renderer passes such a block on as it is, so a
// tag in it can run on over lines that look like bullets or headings.
import html
import ./sections { standard_section_at }

pub type HtmlBlock =
  | up_to_blank_line
  | through(ending: Text)  // the line that has this, even past blank lines

const raw_elements: List<Text> = ["pre", "script", "style", "textarea"]

pub const block_elements: List<Text> = """
  address article aside base basefont blockquote body caption center col colgroup dd details dialog
  dir div dl dt fieldset figcaption figure footer form frame frameset h1 h2 h3 h4 h5 h6 head header
  hr html iframe legend li link main menu menuitem nav noframes ol optgroup option p param search
  section summary table tbody td tfoot th thead title tr track ul
  """.words()
  .map(name => "{name}")

const name_bytes = ascii_set_where(c => c.is_letter() or c.is_digit() or c == '-')

// `body` is a line's own text.
pub fn html_block_of(body: Str, follows_text: Bool) -> HtmlBlock? {
  rest = try body.strip_prefix("<")
  if standard_section_at(body) is some(section) { return :through(section.ending) }
  if rest.starts_with("!") and (try rest.get(1)).is_letter() { return :through(">") }

  name = try name_of(rest.trim_prefix("/"))
  if raw_elements.has(name) and not rest.starts_with("/") { return :through("</{name}>") }
  if block_elements.has(name) or (not follows_text and is_lone_tag(body.trim_end())) {
    return :up_to_blank_line
  }

  none
}

// Returns none for an address, such as the one in <https://example.com>.
fn name_of(tag: Str) -> Text? {
  end = tag.bytes.skip(0, name_bytes)
  is_whole = tag.get(end) is none | some(' ' | '\t' | '\r' | '\n' | '/' | '>')
  if is_whole and (try tag.get(0)).is_letter() { tag[..end].lower_ascii() } else { none }
}

fn is_lone_tag(line: Str) -> Bool {
  var tokens = html.tokenizer(line)
  tokens.next() is some(:start(_) | :end(_)) and tokens.position == line.size
}
