import ./helpers { guarded }

test "whatever hides the start of a tag, a repair can't complete it" {
  hider = each(
    "[a](@)",
    "a <? @>",
    "a </ @>",
    "a <! @>",
    "x<y a='@'>",
    "$ a @\n",
    "| a @\n    b\n",
    "a|b\n-|-\n`|@`",
    "[^1]: a\n\n    @\n",
    "[a]: b '`'\n@`",
    "\{% highlight a %}\n```\n\{% endhighlight %}\n[a](@)",
    "---\na: b\n```\n---\n[a](@)",
    "<div>[a](<b + c=\")",
  )
  hazard = "{hider.replace("@", `<b c="`)} \\u0022 >"
  article = hazard.replace("\n", each("\n", "\r\n", "\r"))
  expect guarded(article, with_fields: each(false, true)) == (article, true)
}

test "after a tag that's left open in HTML, a repair changes no ASCII" {
  start = each(
    "<div><a title='b",
    "<div>\n```\n<a title='b\n```",
    "> <div><a title='b",
    "<div><a title=\n\n<!-- --> ",
    "a <? > <a title=' ?>",
  )
  article = "{start}\n\nItâ€™s\n\n<div>\\u0027 onclick=c d=\\u0027"
  expect guarded(article, with_fields: each(false, true)) == (article.replace("â€™", "’"), true)
}

test "a field's repair can't complete a tag or a comment" {
  article = each(
    `[a](<b c=') <i title="\u0027 d=\u0027">'>`,
    "<div><a title='b\n\n<div title=\"\\u0027 onclick=c\">",
    `a <b @ title="<? <i c='> \u0027 >">`,
    `a <!-- <b title="\u002d\u002d>">`,
  )
  expect guarded(article, with_fields: true) == (article, true)
}

test "a repair is made beside a complete tag, or a < that can't begin one" {
  start = each(
    `a <b title="a">`,
    `[a](<b c=d>)`,
    "1 < 2 a=\"",
    "1 <2 a=\"",
    `\<b c="`,
    "`<b c=\"`",
    "[a](b) `<b c=`",
    "```\n<b c=\"\n```\n",
    "- [a](<b c=\")\n-",
    "<div>\nx<y\n\n",
  )
  article = "{start} &quot;a&quot; > <i title='<b c=d> Q&amp;amp;A'>"
  expect guarded(article, with_fields: true)
    == (article.replace("&quot;", `"`).replace("amp;amp;", "amp;"), false)
}
