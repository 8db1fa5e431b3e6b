// Finds PHP and CDATA sections. A browser ends either at its first >, and so do the layouts, but
// the code goes on to an ending of its own.
import ./pieces { Piece, overlapping, overlay }

// Not every <? has a ?> to end it. Word writes <?xml:namespace prefix = o />, for one.
table Section | opening: Str | ending: Str {
  php         | "<?php"      | "?>"
  php_echo    | "<?="        | "?>"
  cdata       | "<![CDATA["  | "]]>"
}

// Makes each section a piece of its own. The other pieces only shrink, so nothing becomes prose.
pub fn set_apart(article: Str, take pieces: List<Piece>) -> List<Piece> {
  var sections = List<Piece>(), done = 0
  for start in article.bytes.find_all_bytes("<") {
    if start < done { continue }
    section = section_at(article, start) else continue
    [around] = overlapping(pieces, start, start + 1) else continue

    // Other code may only show the opening, unless it seems to begin in an earlier section.
    if around.kind is :code and done <= around.start < start { continue }
    found = piece_of(section, article, start)
    if around.kind is :prose(_) or found.end > around.end { sections.push(found) }
    done = found.end
  }

  overlay(pieces, sections)
}

fn section_at(article: [u8], start: Size) -> Section? {
  Section.all.first_where(it => article[start..].starts_with_no_case_ascii(it.opening))
}

fn piece_of(section: Section, article: [u8], start: Size) -> Piece {
  if article[start..].find_bytes(section.ending) is some(offset) {
    Piece { start, end: start + offset + section.ending.size, kind: :code }
  } else {
    Piece { start, end: article.size, kind: :unclosed }
  }
}
