// The characters, and the sets of them, that several formats have in common.

pub const byte_order_mark = "\u{feff}"

pub const letters = ascii_set_where(c => c.is_letter())
pub const digits = ascii_set("0123456789")

pub const spaces = ascii_set(" \t")
pub const line_breaks = ascii_set("\r\n")
pub const blanks = ascii_set(" \t\r\n")

// Inside a tag, HTML takes a form feed for white space too.
pub const tag_blanks = ascii_set(" \t\r\n\u{c}")

// What comes before the text on a line of a Markdown quotation.
pub const quotation_margin = ascii_set(" \t>")

// Returns where the article's text begins, which is after any byte order mark.
pub fn start_of_text(article: Str) -> Size {
  article.size - article.trim_prefix(byte_order_mark).size
}

// A line ends with LF, CR LF or CR.
pub fn line_end(article: [u8], at: Size) -> Size {
  end = at + (article[at..].find_in(line_breaks) else return article.size)
  end + if article[end..].starts_with("\r\n") { 2 } else { 1 }
}

// Markup is made of ASCII, so a change that keeps these bytes can't begin or end any.
pub fn ascii_in(text: [u8]) -> List<u8> { text.filter(byte => byte < 128) }
