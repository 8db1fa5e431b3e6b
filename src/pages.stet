// What an HTML page has room for, beyond what any article has.
import ./findings { Finding, is_part_of, writes_ascii }
import ./within_ascii
import ./within_xml

// `encoding` is that of an ASCII page in an older one.
pub data Page { encoding: Text? = none, is_xml: Bool = false }

// Cuts each repair down to what the page can hold.
pub fn Page.confine(self, take findings: List<Finding>) -> List<Finding> {
  claim @encoding is none or result.all(it => writes_ascii(it))
  claim every part in result {
    any whole in old findings { is_part_of(part, whole) }
  }

  if @encoding is some(name) {
    findings = findings.flat_map(it => within_ascii.confine(it, name))
  }

  if @is_xml { findings.flat_map(it => within_xml.confine(it, @encoding)) } else { findings }
}
