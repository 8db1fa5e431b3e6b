// The one-byte character sets that publishing systems mistake UTF-8 for. They all agree with ASCII,
// so only the bytes from 0x80 up are listed.

// The likeliest comes first, since it's the one that's reported when several give the same text.
pub table CodePage | label: Str {
  windows_1252     | "Windows-1252"
  latin_1          | "Latin-1"
  mac_roman        | "Mac Roman"
  windows_1251     | "Windows-1251"
  dos_437          | "code page 437"
}

// A byte that Windows leaves unassigned becomes the control character of the same number, as it
// does in a browser.
fn CodePage.upper_half(self) -> List<Char> {
  rows: List<Str> = match self {
    :latin_1 => return List.filled_by(128, offset => Char(u8(128 + offset)))
    :windows_1252 => [
      "€\u{81}‚ƒ„…†‡ˆ‰Š‹Œ\u{8d}Ž\u{8f}\u{90}‘’“”•–—˜™š›œ\u{9d}žŸ",
      "\u{a0}¡¢£¤¥¦§¨©ª«¬\u{ad}®¯°±²³´µ¶·¸¹º»¼½¾¿",
      "ÀÁÂÃÄÅÆÇÈÉÊËÌÍÎÏÐÑÒÓÔÕÖ×ØÙÚÛÜÝÞß",
      "àáâãäåæçèéêëìíîïðñòóôõö÷øùúûüýþÿ",
    ]
    :mac_roman => [
      "ÄÅÇÉÑÖÜáàâäãåçéèêëíìîïñóòôöõúùûü",
      "†°¢£§•¶ß®©™´¨≠ÆØ∞±≤≥¥µ∂∑∏π∫ªºΩæø",
      "¿¡¬√ƒ≈∆«»…\u{a0}ÀÃÕŒœ–—“”‘’÷◊ÿŸ\u{2044}€‹›ﬁﬂ",
      "‡·‚„‰ÂÊÁËÈÍÎÏÌÓÔ\u{f8ff}ÒÚÛÙıˆ˜¯˘˙˚¸\u{02dd}˛ˇ",
    ]
    :windows_1251 => [
      "ЂЃ‚ѓ„…†‡€‰Љ‹ЊЌЋЏђ‘’“”•–—\u{98}™љ›њќћџ",
      "\u{a0}ЎўЈ¤Ґ¦§Ё©Є«¬\u{ad}®Ї°±Ііґµ¶·ё№є»јЅѕї",
      "АБВГДЕЖЗИЙКЛМНОПРСТУФХЦЧШЩЪЫЬЭЮЯ",
      "абвгдежзийклмнопрстуфхцчшщъыьэюя",
    ]
    :dos_437 => [
      "ÇüéâäàåçêëèïîìÄÅÉæÆôöòûùÿÖÜ¢£¥₧ƒ",
      "áíóúñÑªº¿⌐¬½¼¡«»░▒▓│┤╡╢╖╕╣║╗╝╜╛┐",
      "└┴┬├─┼╞╟╚╔╩╦╠═╬╧╨╤╥╙╘╒╓╫╪┘┌█▄▌▐▀",
      "αßΓπΣσµτΦΘΩδ∞φε∩≡±≥≤⌠⌡÷≈°∙·√ⁿ²■\u{a0}",
    ]
  }

  rows.flat_map(row => row.char_list())
}

fn CodePage.bytes_by_character(self) -> Map<Char, u8> {
  var bytes = Map<Char, u8>()
  for offset, character in @upper_half() { bytes[character] = u8(128 + offset) }
  bytes
}

const upper_halves: List<List<Char>> = CodePage.all.map(page => page.upper_half())
const upper_bytes: List<Map<Char, u8>> = CodePage.all.map(page => page.bytes_by_character())

pub fn CodePage.character(self, byte: u8) -> Char {
  if byte < 128 { Char(byte) } else { upper_halves[Int(self)][byte - 128] }
}

// Returns none if this code page lacks the character.
pub fn CodePage.byte(self, character: Char) -> u8? {
  if Int(character) < 128 { u8(Int(character)) } else { upper_bytes[Int(self)].get(character) }
}

pub fn CodePage.unassigned_bytes(self) -> List<u8> {
  match self {
    :windows_1252 => [0x81, 0x8d, 0x8f, 0x90, 0x9d]
    :windows_1251 => [0x98]
    :latin_1 | :mac_roman | :dos_437 => []
  }
}

pub fn CodePage.decode(self, bytes: [u8]) -> Text {
  var text = ""
  for byte in bytes { text.push_char(@character(byte)) }
  text
}

// Returns none if this code page lacks one of the characters.
pub fn CodePage.encode(self, text: Str) -> List<u8>? {
  var bytes = List<u8>()
  for character in text.chars { bytes.push(try @byte(character)) }
  bytes
}
