fn kind(line: Str) -> LineKind { line_at(line, 0, [], follows_text: false).kind }

test kind {
  "words"            => :text
  "      \r\n"       => :blank
  "* * *"            => :rule
  "**"               => :text
  "_*_"              => :text
  "    code"         => :indented
  "\tcode"           => :indented
  ">     code"       => :indented
  "-     code"       => :indented
  "> 1. ```sh"       => :fence
  "~~~"              => :fence
  "```a``` b"        => :text
  "$ ls"             => :command
  "## Title"         => :heading
  "#1 choice"        => :text
  "| a | b |"        => :row
  "[home]: /index"   => :definition
  "[^1]: A footnote" => :text
}

test "a line's body comes after its quotation marks and bullets" {
  line = line_at("> > 12. - item\nnext", 0, [], follows_text: false)
  expect (line.body, line.end) == (10, 15)
  expect line.opened == [:quotation, :quotation, :item(4), :item(2)]
}

test "indentation is counted from the margin of the open list item" {
  expect line_at("     more", 0, [:item(2)], follows_text: false).kind == :text
  expect line_at("      code", 0, [:item(2)], follows_text: false).kind == :indented
}
