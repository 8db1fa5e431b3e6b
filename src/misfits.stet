// One misreading can explain all of a stretch by chance, when it only happened to part. Undoing it
// then leaves a character that doesn't fit, as when Mac Roman makes l’école into lՎcole.
import unicode
import ./code_pages { CodePage }
import ./damage
import ./escapes
import ./oddness
import ./repair { Repair }
import ./search { Flag }
import ./separate_accents { twin_of }

// A character in a word is glaring if it's this many times as odd as its clump.
const glaring_ratio = 4

// Returns none if all that the repair makes out of clumps fits.
pub fn objection_to(made: Repair) -> Flag? {
  at = try made.chain.find_where(layer => layer is :misread(_))
  :misread(page) = made.chain[at] else panic("the layer was just found")
  decoded = damage.apply(made.chain[..at], made.after)
  if page is :mac_roman and separate_accents.has_stray(decoded) { return :unexplained }

  present = Set.of(escapes.decode_references(made.after).char_list().filter(it => Int(it) >= 128))
  var earlier: Char = ' ', previous: Char = ' '
  for character in "{decoded} ".chars {
    if rival_of(earlier, previous, character, page, present) is some(rival) {
      return :tied([made.after, made.after.replace("{previous}", rival)])
    }

    (earlier, previous) = (previous, character)
  }

  none
}

// Returns what else the character's clump may well have been. A letter that's `present` elsewhere
// in the stretch is likely to be meant here too.
fn rival_of(left: Char, character: Char, right: Char, page: CodePage, present: Set<Char>) -> Text? {
  if page is :mac_roman and twin_of(character) is some(letter) and present.has(letter) {
    return "{letter}"
  }

  // Good writing doesn't look like several clumps in a row.
  is_alone = Int(left) < 128 and Int(character) >= 128 and Int(right) < 128
  if not is_alone or not unicode.is_printable(character) { return none }
  clump = page.decode("{character}")
  clump_score = oddness.score("{left}{clump}{right}")
  is_glaring = (unicode.is_letter(left) or unicode.is_letter(right))
    and oddness.score("{left}{character}{right}") >= clump_score * glaring_ratio

  // As in NESCAFÉ®, the clump would be an ordinary end for a word.
  is_familiar = clump_score <= oddness.margin
    and not unicode.is_letter(right)
    and clump.first_chars(1).chars.any(it => is_telling(it) and present.has(it))
  if is_glaring or is_familiar { clump } else { none }
}

// It means little if the stretch has a letter that begins its own language's clumps, as Ã does in
// Portuguese, á in Vietnamese and Р in Russian.
fn is_telling(character: Char) -> Bool {
  unicode.script(character) is :latin and character is not 'Ã' | 'Â' | 'á'
}
