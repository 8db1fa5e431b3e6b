// Publishing systems for the tests to put text through. They share no code with the program.

pub table Sentence | text: Str {
  apostrophe       | "It’s in the café’s menu."
  quotes           | `Click "Save", and don't close Q&A.`
  mixed            | `We're “done” – see C:\Temp & the résumé.`
  russian          | "Откройте «Настройки» и нажмите 'OK'."
  emoji            | "Thanks, you're all set 🎉"
}

pub type System = html_escaper | numeric_escaper | add_slashes | json_encoder | windows | latin_1
pub type Systems = List<System> where it.size <= 5

const windows_extras =
  "€\u{81}\u{201a}ƒ„…†‡ˆ‰Š\u{2039}Œ\u{8d}Ž\u{8f}\u{90}‘’“”•–—˜™š\u{203a}œ\u{9d}žŸ"

pub fn System.mangle(self, text: Str) -> Text {
  match self {
    :html_escaper => text.replace("&", "&amp;").replace(`"`, "&quot;").replace("'", "&#039;")
    :numeric_escaper => text.replace("&", "&amp;")
      .char_list()
      .map(c => if Int(c) < 160 { "{c}" } else { "&#{Int(c)};" })
      .join("")
    :add_slashes => text.replace(`\`, `\\`).replace("'", `\'`).replace(`"`, `\"`)
    :json_encoder => text
      .replace(`\`, `\\`)
      .replace(`"`, `\"`)
      .to_utf16()
      .map(unit => if unit < 128 { "{Char(u8(unit))}" } else { "\\u{Int(unit).hex(4)}" })
      .join("")
    :windows => Text.from_chars(text.bytes.map(byte => {
      if 0x80 <= byte <= 0x9f { windows_extras.char_list()[byte - 0x80] } else { Char(byte) }
    }))
    :latin_1 => Text.from_latin1(text)
  }
}

pub fn mangled(original: Str, systems: [System]) -> Text {
  var text: Text = original
  for system in systems { text = system.mangle(text) }
  text
}

pub const latin_letters: List<Char> = "ÀÅÆÇÉÎÑÖÜßàáâãäåæçèéêëìíîïðñòóôõöøùúûüýþÿœš".char_list()

// Writes the text in ASCII, as a page in any encoding can hold it.
pub fn as_ascii_html(text: Str) -> Text {
  text.char_list().map(c => if Int(c) < 128 and c != '&' { "{c}" } else { "&#{Int(c)};" }).join("")
}
