// What's markup in each kind of article, and so what a repair mustn't write.
import ./escapes

pub table Syntax   | is_html: Bool | is_markdown: Bool {
  text             | false         | false
  markdown         | false         | true
  html             | true          | false
  html_in_markdown | true          | true  // Whether Markdown applies here depends on the renderer.
}

// Returns whether an escape for this character may be replaced by the character itself.
pub fn Syntax.may_restore(self, character: Char) -> Bool {
  if Int(character) >= 128 or character is '\'' | '"' | '&' | '\\' { return true }
  if Int(character) < 32 or Int(character) == 127 { return false }

  // At the start of a line, even a digit or a space can be Markdown.
  not @is_markdown and not @is_mark(u8(Int(character)))
}

// Returns whether `after` has markup that's made of characters which are harmless elsewhere.
pub fn Syntax.adds_markup(self, before: Str, after: Str) -> Bool {
  tag_ends(after) > tag_ends(before)
    or (@is_html and bare_ampersands(after) > bare_ampersands(before))
    or (@is_markdown and has_live_backslash(after))
}

// Returns whether this is a character that no escape is spelled with, and that no repair may add,
// drop or move: a control character, or one that the syntax builds its markup from.
pub fn Syntax.is_mark(self, byte: u8) -> Bool {
  if byte < 32 or byte == 127 { return true }

  // A page may go through a template, whose tags look like {% a %}, ${a} or [a].
  if not @is_markdown {
    return @is_html and byte is '<' | '>' | '[' | ']' | '{' | '}' | '%' | '$'
  }

  byte < 128
    and not byte.is_letter()
    and not byte.is_digit()
    and byte is not '&' | '#' | ';' | '\\' | '/' | '\'' | '"'
}

// A browser begins a tag, a comment or a declaration at a < that's followed by one of these.
pub fn can_follow_bracket(byte: u8) -> Bool { byte is 'a'..='z' | 'A'..='Z' | '/' | '!' | '?' }

// No tag begins in this text, whatever is put after it.
pub spec fn is_inert(text: [u8]) -> Bool {
  every at in 0..text.size {
    if text[at] == '<' { at + 1 < text.size and not can_follow_bracket(text[at + 1]) }
  }
}

pub fn could_start_tag(text: [u8]) -> Bool {
  claim result == not is_inert(text)

  for at, byte in text {
    if byte == '<' and (at + 1 == text.size or can_follow_bracket(text[at + 1])) { return true }
  }

  false
}

// Counts each > that looks like the end of a tag. Restoring one would leave the rest of an escaped
// tag behind, as in &lt;a href="x">.
fn tag_ends(text: [u8]) -> Int {
  text.find_all_bytes(">").count(at => {
    text.get(at - 1) is some(byte) and (byte.is_letter() or byte.is_digit() or `"'/`.has(byte))
  })
}

fn bare_ampersands(text: Str) -> Int { text.count("&") - escapes.references(text).size }

// Returns whether a backslash would escape some Markdown. That can expose a tag, by taking away one
// of the backticks around it.
fn has_live_backslash(text: [u8]) -> Bool {
  var at = 0
  while text[at..].find('\\') is some(offset) {
    next = text.get(at + offset + 1) else return true
    is_harmless = next.is_letter() or next.is_digit() or next >= 128 or next is ' ' | '\\'
    if not is_harmless { return true }
    at += offset + 2
  }

  false
}
