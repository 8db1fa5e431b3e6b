import ./markdown_layout

// Lists what's in doubt.
fn doubted(article: Str) -> Text {
  put_in_doubt(article, markdown_layout.divide(:markdown, article))
    .filter(piece => piece.kind is :in_doubt)
    .map(piece => "[{article[piece.start..piece.end]}]")
    .join("")
}

test doubted {
  "a `b\n| c` d"           => "[`b\n| c`]"
  "a `b\n1. c` d `e` f"    => "[`b\n1. c` d `e`]"
  "$ a `b\nc` d"           => "[`b\nc`]"
  "x<y `a>b` c"            => "[`a>b`]"
  "f[0](`a)b` c"           => "[`a)b`]"
  "`a ``b\n| c` d`` e"     => "[`a ``b\n| c` d``]"
  "`a\n| b` ``c ` d`` e"   => "[`a\n| b` ``c ` d``]"
  "a `b\n\nc` d"           => ""
  "- a `\n- b `c`"         => ""
  "a ` b `` c"             => ""
  "$ a `b`\nc\n$ d `e`"    => ""
  "<kbd>`</kbd> a `b` c `" => ""
}
