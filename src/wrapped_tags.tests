import ./articles

fn repaired(article: Str, with_fields: Bool) -> Text {
  articles.repair(:markdown, article, with_fields).text
}

test "a repair of prose can't complete a tag that began on a line like a row" {
  article = each("|,<b title=\"\r&quot; \">", "> | a <b\n> c=\\\"d e\\\">")
  expect repaired(article, with_fields: each(false, true)) == article
}

test "a repair of prose can't complete a tag that wraps to a row, a definition or a command" {
  article = each(
    "a <b c=\"\n| d&quot; >",
    "- a\n  - b\n    - | <b c=\"\n      d&quot; >",
    "- a\n  - x <b c=\"\n    | d&quot; >",
    "a <b c=\"\n[d]: e\nf&quot; >",
    "a <b c=\"\n$ d\ne&quot; >",
    "# x<y\n| a <b\nc=\\\"d e\\\">",
    "a <b c=\"\{\{\n| d }} e&quot; >",
  )
  expect repaired(article, with_fields: each(false, true)) == article
}

test "in a wrapped tag, a repair that changes no ASCII is still made" {
  tag = each("| a <b\nc='cafÃ©'>", "| <a href='/b'\ndata-src='cafÃ©' src=c>", "| <a href=é\ncafÃ©>")
  expect repaired(tag, with_fields: each(false, true)) == tag.replace("Ã©", "é")
}

test "in a wrapped tag, no repair is made in an address" {
  article = each(
    "\r\n| <a href=\"&amp;\r\nâ€œ\">",
    "> | <a\n> HREF =\n> '/a cafÃ©'>",
    "a <img\nb='\n| c' src=/cafÃ©>",
    "| <a href=\"\n| <b title='cafÃ©'>\">",
    "$ <a href=\"\n[a](<a href=\")Ã©\">",
  )
  expect repaired(article, with_fields: each(false, true)) == article
}

test "only --fields holds back a repair past the end of a real block" {
  start = each("# x<y\n", "x<y\n# ", "x<y\n> ", "x<y\n```\n$ a\n| b\n```\n")
  article = "{start}a=&quot;b> c"
  expect repaired(article, with_fields: true) == article
  expect repaired(article, with_fields: false) == "{start}a=\"b> c"
}

test "a repair is made in a table, in another block, or where the tag can't end" {
  article = each(
    "|a\n|-\n|x<y\n|a=&quot;b> c",
    "- x<y\n- a=&quot;b> c",
    "| x<y\n\na=&quot;b> c",
    "| x<y\na=&quot;b",
  )
  expect repaired(article, with_fields: each(false, true)) == article.replace("&quot;", `"`)
}
