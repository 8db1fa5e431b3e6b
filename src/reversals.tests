fn without_entities(text: Str) -> Text? { undo_entities(text, _ => true)?.text }
fn without_backslashes(text: Str) -> Text? { undo_backslashes(text)?.text }

test without_entities {
  "Q&amp;A isn&#39;t" => "Q&A isn't"
  "isn&amp;#39;t"     => "isn&#39;t"
  "AT&T isn&#39;t"    => "AT&T isn't"
  "nothing"           => none

  // No one escaper wrote these.
  "AT&T &amp; co"     => none
  "&#39;a&apos;"      => none
}

test "a layer records how each character was spelled" {
  layer = undo_entities("&#039;a&#039; &AMP; b", _ => true)?.layer
  expect layer == :entities(Map.of_pairs([('\'', "&#039;"), ('&', "&AMP;")]))
}

test "some references can be left as they are" {
  expect undo_entities("&lt;&eacute;&gt;", c => Int(c) > 127)?.text == "&lt;é&gt;"
}

test without_backslashes {
  `it\'s in C:\\Temp` => `it's in C:\Temp`
  `it\\'s`            => `it\'s`
  `it\'s in C:\Temp`  => none
  `"C:\"`             => none
}

test "a misreading is undone only if all of the text is UTF-8 underneath" {
  expect undo_misreading("itâ€™s a cafÃ©", :windows_1252)?.text == "it’s a café"
  expect undo_misreading("itâ€™s a café", :windows_1252) is none
  expect undo_misreading("itâ€™s", :latin_1) is none
  expect undo_misreading("plain", :latin_1) is none
}

test "any misreading can be undone" (text: Text, page: CodePage) {
  original = "é{text}"
  expect undo_misreading(Layer.misread(page).apply(original), page)?.text == original
}

test "Windows punctuation comes back from control characters" {
  expect undo_windows_as_latin_1("\u{93}café\u{94}")?.text == "“café”"
  expect undo_windows_as_latin_1("café") is none
}
