import ./layout
import ./syntax { Syntax }

// Lists the examples that are found. Here [ and ] stand for &lt; and &gt;.
fn examples(syntax: Syntax, sketch: Str) -> Text {
  article = sketch.replace("[", "&lt;").replace("]", "&gt;")
  layout.divide(syntax, article).pieces
    .filter(piece => piece.kind is :escaped_code(_))
    .map(piece => article[piece.start..piece.end].replace("&lt;", "[").replace("&gt;", "]"))
    .join(" | ")
}

test "an example needs both of its escaped tags" {
  syntax = each(Syntax.text, Syntax.markdown, Syntax.html)
  expect examples(syntax, "a [code]b[/code] c [TT/]d[/tt ]") == "[code]b[/code] | [TT/]d[/tt ]"
  expect examples(
    syntax,
    each(
      "[/pre] a [pre] b",
      "[pre]a[/code]",
      "[pre]a</pre>",
      "[pre]a[/pre",
      "[b]a[/b]",
      "[pre-release]a[/pre] [preview]b[/pre]",
    ),
  ) == ""
}

test "where tags don't nest properly, all that could be code is kept" {
  sketch = each(
    "[pre] a [pre]b[pre]c[/pre]d[/pre]",
    "[code] a [pre][code]b[/code]c[/pre]",
    "&amp;lt;pre&amp;gt;a\n\nb[/pre]",
  )
  expect examples(:html, "x {sketch} y") == sketch
}

test "a tag that real code or another example shows doesn't begin an example" {
  expect examples(:html, "<code>[pre]</code> a <code>[/pre]</code>") == ""
  expect examples(:html, `<a title="[pre]">a [/pre]`) == ""
  expect examples(:markdown, "`[pre]` a [pre]b[/pre]") == "[pre]b[/pre]"
  expect examples(:markdown, "```\n[pre]\n```\na [/pre]") == ""
  expect examples(:markdown, "a\n\n    [pre]b[/pre]\n\nc") == ""
  expect examples(:html, "[tt]&amp;lt;pre>[/tt] a [tt]&amp;lt;/pre>[/tt]")
    == "[tt]&amp;lt;pre>[/tt] | [tt]&amp;lt;/pre>[/tt]"
}

test "indentation and lone backticks don't hide an example's tags" {
  expect examples(:text, "    [pre]\na\n    [/pre]") == "[pre]\na\n    [/pre]"
  expect examples(:markdown, "[kbd]`[/kbd] a [tt]`b` c[/tt]") == "[kbd]`[/kbd] | [tt]`b` c[/tt]"
}
