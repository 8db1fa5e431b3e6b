// Keeps a page that's read as XML well-formed. XML has only five names for characters, so where a
// repair would leave a new reference by any other, one more layer is undone.
import ./characters { byte_order_mark }
import ./damage { Layer }
import ./escapes
import ./findings { Finding, writes_ascii }
import ./front_matter
import ./repair
import ./repair_parts { layers_used, whole_of }
import ./reversals
import ./search { Outcome }

const known_names: List<Text> = ["&amp;", "&lt;", "&gt;", "&quot;", "&apos;"]

// The declaration may be behind a byte order mark, even a misread one.
pub fn is_xml(name: Str, article: Str) -> Bool {
  if name.lower_ascii().ends_with(".xhtml") { return true }
  (lead, some(rest)) = front_matter.page_after(article).cut('<') else return false
  rest.starts_with("?xml")
    and (lead.is_blank() or search.may_have_been(lead.trim(), byte_order_mark))
}

// If XML has no room for a whole repair, each word is left alone, repaired by itself, or flagged.
// `encoding` is that of an ASCII page in an older one.
pub fn confine(finding: Finding, encoding: Text?) -> List<Finding> {
  claim encoding is none or result.all(it => writes_ascii(it))
  claim every part in result { finding.start <= part.start and part.end <= finding.end }
  claim every part in result { part.field is none or finding.field is not none }
  claim if finding.outcome is :flagged(_) { identical(result, [finding]) }

  :repaired(made) = finding.outcome else return [finding]
  if judge(made.chain, made.after, encoding) is some(whole) and whole is :repaired(_) {
    return [Finding { ..finding, outcome: whole }]
  }

  var findings = List<Finding>()
  for word in whole_of(finding, made).words() {
    if judge(word.chain, word.meant, encoding) is some(outcome) {
      findings.push(Finding { start: word.start, end: word.end, outcome })
    }
  }

  findings
}

// Returns none if the chain did nothing to this text.
fn judge(chain: [Layer], meant: Str, encoding: Text?) -> Outcome? {
  claim if encoding is not none and result is some(:repaired(made)) { made.after.bytes.is_ascii() }

  before = damage.apply(chain, meant)
  if before == meant { return none }

  // A reference that the chain didn't touch was there already, so the page may well define it.
  added = escapes.references(meant).filter(reference => {
    spelling = meant[reference.start..reference.end]
    not is_known(spelling, reference.character) and damage.apply(chain, spelling) != spelling
  })

  after = escapes.decode(meant, added)
  undone = layers_used([Layer.entities(reversals.spellings_of(meant, added))] + chain, after)
  made = repair.check(:html, before, after, undone) else return :flagged(:would_be_markup)
  if not after.chars.all(is_allowed) { return :flagged(:would_be_markup) }
  if encoding is some(name) and not after.bytes.is_ascii() { return :flagged(:page_encoding(name)) }
  :repaired(made)
}

// Returns whether XML reads the reference as HTML does. It doesn't for &#X41; or &#146;.
fn is_known(spelling: Str, character: Char) -> Bool {
  digits = spelling.trim_suffix(";").strip_prefix("&#") else return known_names.has(spelling)
  number = if digits.strip_prefix("x") is some(hex) {
    hex.parse_digits(16)
  } else {
    digits.parse_digits(10)
  }

  number == Int(character) and is_allowed(character)
}

fn is_allowed(character: Char) -> Bool {
  character is '\t' | '\n' | '\r' or (character >= ' ' and character is not '\u{fffe}' | '\u{ffff}')
}
