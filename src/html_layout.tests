// Draws prose in [brackets], other markup in (parentheses), and leaves code bare.
fn drawn(article: Str) -> Text {
  divide(article)
    .map(piece => {
      text = article[piece.start..piece.end]
      match piece.kind {
        :prose(_) => "[{text}]"
        :escape | :comment_opening | :code(_) | :escaped_code(_) | :lone_code => "{text}"
        :markup | :hiding_mark | :template(_) => "({text})"
        :in_doubt => "({text}…"
      }
    })
    .join("")
}

test drawn {
  "<p>a &amp; b</p>c"             => "(<p>)[a &amp; b](</p>)[c]"
  "1 < 2 <3 <"                    => "[1 < 2 <3 <]"
  "a\nb\n\nc"                     => "[a\nb\n\n][c]"
  `<a title="x > y">z`            => `(<a title="x > y">)[z]`
  "a<!-- <b> -->c"                => "[a]<!-- <b> -->[c]"
  "a<PRE>b<code>c</code>d</Pre>e" => "[a]<PRE>b<code>c</code>d</Pre>[e]"
  "<kbd><kbd>a</kbd>b</kbd>c"     => "<kbd><kbd>a</kbd>b</kbd>[c]"
  "<script>if (a<b) x</script>c"  => "<script>if (a<b) x</script>[c]"
  "a<code>b"                      => "[a](<code>b…"
  `a<b c="d>e`                    => `[a](<b c="d>e…`
  "\u{feff}a"                     => "[a]"
  ""                              => ""
}
