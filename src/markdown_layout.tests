import ./front_matter

fn prose(syntax: Syntax, article: Str) -> Text {
  divide(syntax, article, front_matter.end_of(front_matter.pieces_in(article)))
    .filter(piece => piece.kind is :prose(_))
    .map(piece => article[piece.start..piece.end].trim())
    .filter(text => not text.is_empty())
    .join("|")
}

test prose {
  :markdown, "# a\nb\nc\n\nd"                          => "# a|b\nc|d"
  :markdown, "a\r\nb\r\n\r\nc\r\n"                     => "a\r\nb|c"
  :markdown, "- a\n- b\n  c\n1. d"                     => "a|b\n  c|d"
  :markdown, "> a\n> b\n>\n> > c"                      => "a\n> b|c"
  :markdown, "a `b\nc` d"                              => "a|d"
  :markdown, "a `b\n2. c` d"                           => "a|d"
  :markdown, "a `b\n\nc` d"                            => "a `b|c` d"
  :markdown, "a\n```\nb\n\nc\n```\nd"                  => "a|d"
  :markdown, "a\n\n    b\n\n\tc\nd"                    => "a|d"
  :markdown, "1. a\n\n    b\n\n       c\n\nd\n\n    e" => "a|b|d"
  :markdown, "- a\n  ```\n  b\n  ```\n- c"             => "a|c"
  :markdown, "> - a\n\n    b"                          => "a"
  :markdown, "- a\n\n  > - b\n\n    c"                 => "a|b|c"
  :markdown, "a\n    b"                                => "a\n    b"
  :text, "a\n    b\n$ c\nd"                            => "a|d"
  :markdown, "a <pre>b\n\n```\nc</pre> d"              => "a|d"
  :markdown, "<!-- a\n\nb -->\nc"                      => "c"
  :markdown, "the <code> tag\n\nb"                     => "the|b"
  :markdown, "> <a\n> title='b'>c"                     => "c"
  :markdown, "[a](b) c\n[d]: e"                        => "[a|c|[d"
  :markdown, "[<!--]:-->a"                             => "[|a"
  :markdown, "> <pre><a\n> </pre><a"                   => ""
  :markdown, "\u{feff}---\ntitle: a\n---\nb"           => "b"
  :markdown, "+++\n[a]\nb = 1\n+++\nc"                 => "c"
  :markdown, "---\na\n\n---\nb"                        => "a|b"
}

fn after_fence(article: Str) -> Str { article[divide(:markdown, article)[0].end..] }

test after_fence {
  "```\na\n```\nb"                => "b"
  "````\n```\n~~~~\n`````\r\nb"   => "b"
  "```\n``` x\n    ```\n> ```\nb" => ""
  "> ~~~\n> a\n> ~~~\n> b"        => "> b"
  "> ~~~\n> a\nb"                 => "b"
}

test "a paragraph that begins with a tag is HTML" {
  expect divide(:markdown, "<p>a</p>")[1].kind == :prose(:html_in_markdown)
  expect divide(:text, "<p>a</p>")[1].kind == :prose(:text)
}

table Fragment | text: Str {
  word         | "é"
  space        | "  "
  newline      | "\n"
  quote        | "> "
  bullet       | "- "
  backtick     | "`"
  fence        | "```"
  backslash    | `\`
  open_tag     | "<a"
  open_pre     | "<pre>"
  close_pre    | "</pre>"
  comment      | "<!--"
  comment_end  | "-->"
  bracket      | "["
  link         | "]("
  definition   | "]:"
  mark         | `"`
}

test "pieces are in order, and no tag begins in prose" (fragments: List<Fragment>, is_text: Bool) {
  article = fragments.map(fragment => fragment.text).join("")
  var done = 0
  for piece in divide(if is_text { :text } else { :markdown }, article) {
    expect done <= piece.start and article.slice(piece.start, piece.end) is not none
    if piece.kind is :prose(_) {
      for at in piece.start..piece.end { expect not starts_tag(article, at) }
    }

    done = piece.end
  }
}
