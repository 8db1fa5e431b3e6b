test "every byte has a character of its own" {
  page = each(CodePage.all)
  expect page.upper_half().size == 128
  for byte in 0..256 { expect page.byte(page.character(u8(byte))) == u8(byte) }
}

test "an apostrophe, as each code page misreads it" {
  expect CodePage.windows_1252.decode("it’s") == "itâ€™s"
  expect CodePage.latin_1.decode("it’s") == "itâ\u{80}\u{99}s"
  expect CodePage.mac_roman.decode("it’s") == "it‚Äôs"
  expect CodePage.windows_1251.decode("it’s") == "itвЂ™s"
  expect CodePage.dos_437.decode("it’s") == "itΓÇÖs"
}

test "a byte that Windows leaves unassigned becomes a control character" {
  expect CodePage.windows_1252.decode("”") == "â€\u{9d}"
}

test "text with a character from outside the code page can't be encoded" {
  expect CodePage.latin_1.encode("5 €") is none
}
