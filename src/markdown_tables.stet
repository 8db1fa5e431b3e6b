// Finds where a | may divide the cells of a table, even inside a tag or a link.
import ./characters { line_end }
import ./pieces { Place }

const rule_bytes = ascii_set("|-:> \t\r\n")

// Returns each run of lines, between blank ones, that has a table's rule in it.
pub fn blocks_in(article: [u8]) -> List<Place> {
  var blocks = List<Place>(), start = 0, at = 0, has_rule = false
  while at < article.size {
    line = article[at..line_end(article, at)]
    at += line.size
    if is_rule(line) { has_rule = true }
    if at == article.size or line.trim().is_empty() {
      if has_rule { blocks.push(Place { start, end: at }) }
      (start, has_rule) = (at, false)
    }
  }

  blocks
}

fn is_rule(line: [u8]) -> Bool {
  line.skip(0, rule_bytes) == line.size and line.has('-') and (line.has('|') or line.has(':'))
}
