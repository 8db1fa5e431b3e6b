// Some backslashes that authors type read as escapes by chance, as in \/:*? and CORP\u123456.
import unicode
import ./damage
import ./escapes { Escape }
import ./repair { Repair }

// If the repair undoes backslashes, and all of them are doubtful, returns what it would be with
// those left in.
pub fn rival_of(made: Repair) -> Text? {
  escapers = made.chain.filter(layer => layer is :backslashes(_))
  if escapers.size != 1 { return none }
  rival = damage.apply(escapers, made.after)
  others = made.chain.filter(layer => layer is not :backslashes(_))
  if damage.apply(others, rival) != made.before { return none }

  shown = escapes.decode_references(rival)
  if escapes.backslash_escapes(shown).all(it => is_doubtful(shown, it)) { rival } else { none }
}

fn is_doubtful(text: Str, escape: Escape) -> Bool {
  var before = text[..escape.start], after = text[escape.start + 2..]
  match text[escape.start + 1] {
    '/' => not is_letter_or_digit(before.next_back()) and not is_letter_or_digit(after.next_char())
    'u' => before.bytes.last() is some(byte)
      and byte.is_letter()
      and after.bytes.first_items(5).count(it => it.is_digit()) == 5
    else => false
  }
}

fn is_letter_or_digit(neighbor: Char?) -> Bool {
  neighbor is some(character) and (unicode.is_letter(character) or unicode.is_digit(character))
}
