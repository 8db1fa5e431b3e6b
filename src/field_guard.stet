// Decides whether a field's repaired text can take the place of the old, with nothing else being
// read differently.
import html
import ./characters { ascii_in, line_breaks }
import ./fields { Field }
import ./hidden_tags
import ./html_layout
import ./sections { Section }
import ./syntax { Syntax }
import ./yaml

const span_marks = ascii_set("*_~`")
const brackets = ascii_set("[]<")
const block_marks = ascii_set_where(c => not c.is_letter() and c != '&')

pub fn allows(field: Field, before: Str, after: Str) -> Bool {
  // An attribute isn't ended early, and what has to be plain text in YAML still is.
  claim if result and field.quoting is :double_attribute { not after.bytes.has('"') }
  claim if result and field.quoting is :single_attribute | :single_toml {
    not after.bytes.has('\'')
  }

  claim if result and field.quoting is :plain_yaml { yaml.is_plain_text(after) }

  // No link's target changes, and no page's encoding.
  claim if field.role is :instruction { not result }

  old_value = field.quoting.value_of(before) else return false
  new_value = field.quoting.value_of(after) else return false
  is_writable(field, before, after)
    and tags_in(new_value) == tags_in(old_value)
    and suits_role(field, old_value, new_value)
    and match field.surroundings {
      :plain => true
      :markdown | :markdown_table => is_same_markdown(field, before, after)
      :open_tag => ascii_in(after) == ascii_in(before)
    }
}

fn suits_role(field: Field, old_value: Str, new_value: Str) -> Bool {
  match field.role {
    :text => true
    :page => tags_in(html.unescape(new_value)) == tags_in(html.unescape(old_value))
    :instruction => false
  }
}

// A character that YAML needs an escape for may be there already. It can break the line, and then
// any ASCII beside it can mean something.
fn is_writable(field: Field, before: Str, after: Str) -> Bool {
  left = unwritable(field, after)
  left.is_empty() or (left == unwritable(field, before) and ascii_in(after) == ascii_in(before))
}

fn unwritable(field: Field, text: Str) -> List<Char> {
  text.char_list().filter(it => not field.quoting.may_write(it))
}

// A generator may put the text into a page unescaped. What follows a tag that's left open may be
// prose, so only its ASCII characters have to stay.
fn tags_in(value: Str) -> List<List<u8>> {
  html_layout.divide(value).filter(it => it.kind is not :prose(_)).map(piece => {
    text = value.bytes[piece.start..piece.end]
    if piece.kind is :in_doubt { ascii_in(text) } else { copy text }
  })
}

// A renderer finds blocks and cells before it looks for a tag or a link. It may also take either
// for text, where the layout doesn't.
fn is_same_markdown(field: Field, before: Str, after: Str) -> Bool {
  has_brackets = before.find_in(brackets) is not none
  marks_in(field, has_brackets, after) == marks_in(field, has_brackets, before)
    and line_starts(after) == line_starts(before)
    and hard_breaks(after) == hard_breaks(before)
    and openings_in(after) == openings_in(before)
    and after.count(Section.comment.ending) == before.count(Section.comment.ending)
}

fn openings_in(text: [u8]) -> List<List<u8>> {
  hidden_tags.openings_in(text).map(tag => ascii_in(text[tag.start..tag.end]))
}

// Lists the marks that could mean something, and whether each has a backslash to escape it.
fn marks_in(field: Field, has_brackets: Bool, text: [u8]) -> List<(u8, Bool)> {
  var marks = List<(u8, Bool)>(), is_escaped = false
  for byte in text {
    is_live = span_marks.has(byte)
      or line_breaks.has(byte)
      or (byte == '|' and field.surroundings is :markdown_table)
      or (has_brackets and Syntax.markdown.is_mark(byte))
    if is_live { marks.push((byte, is_escaped)) }
    is_escaped = byte == '\\' and not is_escaped
  }

  marks
}

fn line_starts(text: Str) -> List<Str> {
  text.split_in(line_breaks).map(line => line[..line.bytes.skip(0, block_marks)])[1..]
}

fn hard_breaks(text: Str) -> List<Bool> {
  text.split_in(line_breaks).map(line => line.ends_with("  ")).reversed()[1..]
}
