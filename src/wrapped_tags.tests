import ./articles

fn repaired(article: Str) -> Text { articles.repair(:markdown, article, with_fields: true).text }

test "a repair of prose can't complete a tag that began on a line like a row" {
  article = each("|,<b title=\"\r&quot; \">", "> | a <b\n> c=\\\"d e\\\">")
  expect repaired(article) == article
}

test "but it's made in a table, in another block, or where the tag can't end" {
  article = each(
    "|a\n|-\n|x<y\n|a=&quot;b> c",
    "- x<y\n- a=&quot;b> c",
    "| x<y\n\na=&quot;b> c",
    "| x<y\na=&quot;b",
  )
  expect repaired(article) == article.replace("&quot;", `"`)
}
