// The markup that holds any text at all, up to an ending of its own.

pub table Section | opening: Str | ending: Str {
  comment         | "<!--"       | "-->"
  cdata           | "<![CDATA["  | "]]>"
  instruction     | "<?"         | "?>"
  php             | "<?php"      | "?>"
  php_echo        | "<?="        | "?>"
}

// To XML and to CommonMark, PHP is just an instruction.
const standard: List<Section> = [:comment, :cdata, :instruction]

// Returns the section that XML or CommonMark would find at the start of the text.
pub fn standard_section_at(text: [u8]) -> Section? {
  standard.first_where(it => text.starts_with(it.opening))
}
