import ./articles
import ./helpers { guarded }

test "a repair that would make, break or change a link is held back, and the others are made" {
  hazard = each(
    "[caf&eacute;]\n\n[CAFÉ]: /a",
    "[café]\n\n[cafÃ©]: /a",
    "[cafÃ©] don?t\n\n[cafÃ©]: /a",
    "[cafÃ©]: /a\n[café]: /b",
    "a[^Ã©]\n\n[^é]: b",
    "<1&#39;a@b.c>",
    "[a]: /a\n&quot;Visible&quot;",
    "[a]: <a> &quot;b&quot;",
    "[a]:\n/a \\'b\\'",
    "[a](<b)> &quot;c&quot;)",
  ).replace("\n", each("\n", "\r\n", "\r"))
  expect guarded("Itâ€™s\n\n{hazard}\n\nItâ€™s") == ("It’s\n\n{hazard}\n\nIt’s", true)
}

test "a repair can't make a link where lines end in CR" {
  expect guarded("See [cafÃ©].\r\rItâ€™s open.\r\r[café]: /menu\r")
    == ("See [cafÃ©].\r\rIt’s open.\r\r[café]: /menu\r", true)
}

test "a link's text is repaired, and so is its name if all who use it are" {
  expect guarded("[Ã©](a) [cafÃ©] [Ã©tÃ©]\n\n[cafÃ©]: /a\n\n&quot;b&quot;")
    == ("[é](a) [café] [été]\n\n[café]: /a\n\n\"b\"", false)
}

test "emphasis that the damage broke comes back with the repair" {
  expect guarded("Try the *cafÃ©*â€™s menu.") == ("Try the *café*’s menu.", false)
  expect guarded("**Note:**Â\u{a0}Donâ€™t close it.") == ("**Note:**\u{a0}Don’t close it.", false)
  expect guarded("Click â€œ_Save_â€\u{9d} now.") == ("Click “_Save_” now.", false)
  expect guarded("Two *cafÃ©*s are open.") == ("Two *café*s are open.", false)
}

test "emphasized words are repaired, beside code and in links too" {
  expect guarded("**cafÃ©**, (_Ã©tÃ©_) *a **Ã©** b* `*` ~5 [*Ã©*](a_b)")
    == ("**café**, (_été_) *a **é** b* `*` ~5 [*é*](a_b)", false)
}

test "a reference for a mark of emphasis stays a reference" {
  mark = each("&#42;", "&lowbar;", "&#126;")
  expect guarded("Itâ€™s {mark}a{mark}") == ("It’s {mark}a{mark}", false)
}

test "a byte order mark is restored in front of plain text, but not of most blocks" {
  expect guarded("ï»¿Itâ€™s") == ("\u{feff}It’s", false)
  expect guarded("ï»¿**(a)*") == ("\u{feff}**(a)*", false)
  block =
    "ï»¿" + each("- a", "> a", "> # a", "    a", "<div>", "---\na: b\n---", "```\n\nit\\'s\n```")
  expect guarded(block) == (block, true)
}

test "a byte order mark is restored in front of a heading" {
  expect guarded("ï»¿# Whatâ€™s new\n\nItâ€™s &#42;not&#42; bold.\n")
    == ("\u{feff}# What’s new\n\nIt’s &#42;not&#42; bold.\n", false)
}

test "front matter behind a misread byte order mark, and a link beside emphasis, are held back" {
  start = "ï»¿---\ntitle: Menu\n---\n\n**Note:**Â\u{a0}See [cafÃ©].\n\n"
  expect guarded("{start}Itâ€™s open.\n\n[café]: /menu\n")
    == ("{start}It’s open.\n\n[café]: /menu\n", true)
}

test "a heading comes back whatever it says, and whatever ordinary text is below it" {
  mark = each("ï»¿", "Ôªø", "&iuml;&raquo;&iquest;")
  heading = each("#", "## Help", "  # [Help](a) [b]", "# `[` <b>a</b> \\[")
  below = each("", "\n", "\n\n    a", "\nSee [a](b) `c`", "\n- a", "\n---", "\n```\na\n```")
  rest = "{heading}{below}".replace("\n", each("\n", "\r\n", "\r"))
  expect guarded(mark + rest) == ("\u{feff}{rest}", false)
}

test "a heading isn't brought back if that would make or break a link, a tag or code" {
  article = "ï»¿# "
    + each(
      "a\n[b]: /c\n\n[b]",
      "a\n[b\nc]: </d>\n\n[b c]",
      "[a [b] `]`\nc](d)",
      "[a](b\n'c')",
      "[a|b](c)\n-|-",
      "a <b\nc='d'>",
      "a\n<b>\n[c](d)",
      "a `b\nc`",
      "a `b\n| c`",
      "a\n    it\\'s",
      "a\n2.     b",
      "a\n=\n    b",
    ).replace("\n", each("\n", "\r\n", "\r"))
  expect guarded(article) == (article, true)
}

test "in plain text, a byte order mark is restored in front of anything but code" {
  expect articles.repair(:text, "ï»¿# Itâ€™s").text == "\u{feff}# It’s"
  code = "ï»¿" + each(`$ echo \"hi\"`, `    it\'s`, "```\n\nit\\'s\n```", "$ `&lt;\n`")
  expect articles.repair(:text, code).text == code
}

// The first name is lost, and each paragraph that's held back then spoils one more link.
fn chain_of_links(count: Int) -> Text {
  var article = "[Ã©0] don?t\n\n"
  for at in 0..count { article.add("[Ã©{at}]: /a\n\n[Ã©{at}] [Ã©{at + 1}]\n\n") }
  article
}

test "repairs that depend on each other are held back together, and all are if that goes on" {
  short = chain_of_links(most_rounds - 1)
  expect guarded("{short}Itâ€™s") == ("{short}It’s", true)
  long = chain_of_links(most_rounds + 1) + "Itâ€™s"
  expect guarded(long) == (long, true)
}
