// Code is left alone, however it's marked, and the prose around it is repaired.
import ./articles { Format }
import ./helpers { Newline, flags, repaired }

test "code examples are left alone" {
  code = `it\'s &amp;amp; Ã©`
  example = each("`{code}`", "<code>{code}</code>", "\n\n    {code}\n", "\n~~~\n{code}\n~~~\n")
  format = each(Format.text, Format.markdown)
  expect repaired(format, "Itâ€™s {example} cafÃ©") == "It’s {example} café"
  expect repaired(:html, "Itâ€™s<pre>{code}</pre>cafÃ©") == "It’s<pre>{code}</pre>café"
}

test "a code span is left alone where it wraps onto a line that looks like another block" {
  article = each(`Run %echo \"hi\"⏎| grep \"h\"% now`, `If x<y then %a>b% and %it\'s%`)
    .replace("%", "`")
    .replace("⏎", "\n")
  expect repaired(each(Format.text, Format.markdown), article) == article
}

test "code is left alone after a backtick in an earlier cell, in a footnote, or where it wraps" {
  article = each(
    "| Key | Does |\n|-|-|\n| Ctrl+` | Runs `%` |\n",
    "[^1]: Run:\n    ~~~\n    %\n    ~~~\n",
    "| a `b\n    c\n%`",
  ).replace("%", `echo \"hi\" &amp;&amp; ls`)
  expect repaired(:markdown, article) == article
}

test "a footnote's fence is left alone, and the prose around it is repaired" {
  lead = each("[^a]: P\n    ", "[^a]:\n    ", "[^a]: ", "[^b]: P\n[^a]: P\n    P\n\t")
  fence = each("~~~", "```")
  body = each("C", "C\n\n    C")
  sketch = "{lead}{fence}\n    {body}\n    {fence}\n\nP".replace("\n", each(Newline.all).text)
  article = sketch.replace("C", `it\'s`)
  expect repaired(:markdown, article.replace("P", `it\'s`)) == article.replace("P", "it's")
}

test "code is left alone after a fence that only its list item ends, and the rest is flagged" {
  article = "1. ```\n   a\n2. b\n\n```\nit\\'s\n```\nitâ€™s"
  expect repaired(:markdown, article) == article and flags(:markdown, article) == [:after_unclosed]

  sound = each("1. ```\r\n   a\r\n\r\n\tb\r\n   ```\r\n", "> - ```\n>\n>   a\n>   ```\n")
  expect repaired(:markdown, "{sound}itâ€™s") == "{sound}it’s"
}

test "a code block is left alone wherever a renderer shows one" {
  article = each(
    "```md\n\t```\n%\n```\n",
    "##\tTitle\n    %\n",
    "#\n    %\n",
    "It was in\n2019. Run:\n\n    %\n",
    "-   a\n\n  b\n\n    %\n",
    "- a\n\n>     %\n",
    "a\r\r    %\r",
  ).replace("%", `it\'s`)
  expect repaired(:markdown, article) == article
}

test "a list item's later paragraphs are prose, however wide its marker is" {
  article = each("1.  a\n\n       %\n", "-\n    %\n")
  expect repaired(:markdown, article.replace("%", "Itâ€™s")) == article.replace("%", "It’s")
}

test "code is left alone straight after a block of HTML, or in one that's cut short" {
  article = each(
    "<!-- language: sh -->\n    %\n",
    "<pre>a</pre>\n    %\n",
    "<div>\n- a\n\n    %\n",
    "<script>\n\n%\n",
  ).replace("%", `it\'s`)
  expect repaired(:markdown, article) == article
}

// Blocks as CommonMark reads them. Each P is damaged prose, and each C is code.
table Blocks       | sketch: Str {
  wrapped          | "P\n    P"
  wrapped_number   | "P\n2019. P\n\n    C"
  heading          | "#\tP\n    C"
  empty_heading    | "#\n    C"
  underlined       | "P\n===\n    C"
  short_underline  | "P\n-\n    C"
  rule             | "P\n* * *\n    C"
  fence            | "```\n    ```\nC\n\nC\n```\nP"
  tabs_in_fence    | "~~~\n\t\t~~~\nC\n~~~\n    C"
  ended_list       | "-   P\n\n  P\n\n    C"
  ended_empty_item | "1.\n\n    C"
  quote_after_list | "- P\n>     C"
  list_in_quote    | "> - P\n\n    C"
  lazy_line        | "- P\nP\n\n    P\n\n      C"
  wide_item        | "1.  P\n\n       P"
  comment          | "P\n<!-- C\n\nC --> P\n    C"
  element          | "<pre>\n\nC\n</pre>\n    C"
  list_in_html     | "P\n<div>\n- P\n    P\n\n    C"
  list_after_tag   | "<b>P</b>\n- P\n\n    P"
}

// What goes in front of the first line of a list item or a quotation, and in front of the others.
table Wrapper | first: Str | rest: Str {
  bullet      | "+ "       | "  "
  wide_bullet | "-   "     | "    "
  number      | "10. "     | "    "
  late_start  | "1)\n   "  | "   "
  quotation   | "> "       | "> "
}

type Nesting = List<(Blocks, Wrapper, Blocks)> where it.size <= 4

test "however blocks are nested, all of the prose is repaired and none of the code" (
  innermost: Blocks,
  nesting: Nesting,
  newline: Newline,
) {
  var sketch: Text = innermost.sketch
  for (before, wrapper, after) in nesting {
    wrapped = wrapper.first + sketch.replace("\n", "\n{wrapper.rest}")
    sketch = "{before.sketch}\n\nP\n\n{wrapped}\n\n{after.sketch}"
  }

  article = sketch.replace("\n", newline.text).replace("C", `it\'s`)
  expect repaired(:markdown, article.replace("P", `it\'s`)) == article.replace("P", "it's")
}

test "in plain text, a command that's indented under a numbered step is left alone" {
  article = each("1. Run this:\n\n    echo \\\"hi\\\"\n", "- Run this:\n\techo \\\"hi\\\"\n")
  expect repaired(:text, article) == article
}

test "a command is left alone on the lines that a backslash carries it on to" {
  article = "$ echo \\\n  \\\"hi\\\"\n"
  expect repaired(each(Format.text, Format.markdown), article) == article
}

// What an author of plain text writes above an example. It's all prose.
table Lead      | sketch: Str {
  sentence      | "P"
  step          | "1. P"
  bullet        | "- P\n  P"
  wrapped_step  | "10. P\n    P"
  nested_bullet | "- P\n    - P\n      P"
}

table PlainExample | sketch: Str {
  spaced           | "\n\n    C\n\n    C"
  tight            | "\n     C"
  tabbed           | "\n\n\tC\n\t# C"
  command          | "\n$ C"
  long_command     | "\n  $ C \\\n  - C \\\nC"
}

test "in plain text, an example is left alone whatever it follows, and the prose is repaired" {
  sketch = "{each(Lead.all).sketch}{each(PlainExample.all).sketch}\nP"
  article = sketch.replace("\n", each(Newline.all).text).replace("C", `it\'s`)
  expect repaired(:text, article.replace("P", `it\'s`)) == article.replace("P", "it's")
}

test "PHP and CDATA are left alone after a > of their own" {
  article = each(`<?php if ($a->b) { $s = "\u00e9"; } ?>`, `<![CDATA[ a > b ? "\u00e9" : c ]]>`)
  expect repaired(each(Format.all), article) == article
}

table Delimiters | opening: Str     | ending: Str {
  php            | "<?php "         | "?>"
  php_echo       | "<?= "           | "?>"
  php_in_tag     | "<b <?PHP "      | "?>>"
  cdata          | "<![CDATA["      | "]]>"
  cdata_in_svg   | "<svg><![CDATA[" | "]]></svg>"
  comment        | "<!-- "          | "-->"
  script         | "<script>"       | "</script>"
}

const program_parts: List<Text> = ["a->b ", "a > b ", "<i>c</i> ", "\n", "\n\n", "\n- ", `it\'s `]

test "code is left alone up to its own ending, whatever it holds, and the prose is repaired" (
  delimiters: Delimiters,
  choices: List<u8>,
  format: Format,
) {
  body = choices.map(choice => program_parts[Int(choice) % program_parts.size]).join("")
  code = "{delimiters.opening}{body}{delimiters.ending}"

  // In Markdown, a comment can only outlast its paragraph if it begins its line.
  is_long = body.contains("\n\n") or body.contains("\n- ")
  gap = if delimiters is :comment and format is :markdown and is_long { "\n" } else { " " }
  expect repaired(format, "Itâ€™s{gap}{code} cafÃ©\n\n{code}\n\nÃ©tÃ©")
    == "It’s{gap}{code} café\n\n{code}\n\nété"
}
