fn kind(line: Str) -> LineKind { line_at(line, 0, []).kind }

test kind {
  "words"            => :text
  "      \r\n"       => :blank
  "* * *"            => :blank
  "**"               => :text
  "_*_"              => :text
  "    code"         => :indented
  "\tcode"           => :indented
  ">     code"       => :indented
  "-     code"       => :indented
  "> 1. ```sh"       => :fence
  "~~~"              => :fence
  "```a``` b"        => :text
  "$ ls"             => :command
  "## Title"         => :single
  "#1 choice"        => :text
  "| a | b |"        => :single
  "[home]: /index"   => :definition
  "[^1]: A footnote" => :text
}

test "a line's body comes after its quotation marks and bullets" {
  line = line_at("> > 12. - item\nnext", 0, [])
  expect (line.body, line.end, line.quote_depth, line.new_margins) == (10, 15, 2, [8, 10])
}

test "indentation is counted from the margin of the open list item" {
  expect line_at("     more", 0, [2]).kind == :text
  expect line_at("      code", 0, [2]).kind == :indented
}

fn after_fence(article: Str) -> Str { article[fence_end(article, line_at(article, 0, []))..] }

test after_fence {
  "```\na\n```\nb"                => "b"
  "````\n```\n~~~~\n`````\r\nb"   => "b"
  "```\n``` x\n    ```\n> ```\nb" => ""
  "> ~~~\n> a\n> ~~~\n> b"        => "> b"
  "> ~~~\n> a\nb"                 => "b"
}
