import ./code_pages { CodePage }

test "ASCII is never odd" { expect score("iPhone a+b\n$x^2") == 0 }

test "writing is clearly less odd than its misreading" {
  text = each("it’s", "un café", "Grüße", "£5", "привет", "ελληνικά", "日本語", "مرحبا", "fine 👍")
  expect score(text) + margin <= score(each(CodePage.all).decode(text))
}

// Each first text happens to be valid UTF-8 in some code page, and would become the second.
test "writing is less odd than what it would turn into by chance" {
  (text, decoded) = each(("CAFÉ”", "CAFɔ"), ("Fuß“", "Fu\u{7d3}"), ("NESCAFÉ®", "NESCAFɮ"))
  expect score(text) < score(decoded)
}
