import ./layout

// Lists the kind of each piece of a Markdown article that isn't prose.
fn kinds(article: Str) -> Text {
  layout.divide(:markdown, article).pieces
    .filter(piece => piece.kind is not :prose(_))
    .map(piece => "{piece.kind}")
    .join(" ")
}

test kinds {
  `a \* \<b> <!-- c`                     => "escape escape comment_opening"
  "a `b` ``c`` ```d```"                  => "code(span) code(span) code(inline_fence)"
  "~~~\na\n~~~\n$ b"                     => "code(fence) code(command)"
  "a <tt>b</tt> <!-- c --> <i>"          => "code(element) code(comment) markup"
  "a <?php $b->c ?>"                     => "code(embedded)"
  `{% highlight a %}b{% endhighlight %}` => "code(highlight)"
}

test "code that loses its opening is a remainder, and any other piece keeps its kind" {
  cut = Piece { start: 2, end: 4, kind: :in_doubt }
  fence = Piece { start: 0, end: 6, kind: :code(:fence) }
  expect overlay([fence], [cut]).map(it => it.kind) == [:code(:fence), :in_doubt, :code(:remainder)]
  expect overlay([Piece { ..fence, kind: :markup }], [cut]).map(it => it.kind)
    == [:markup, :in_doubt, :markup]
}

test "only a remainder is taken for what it begins like" {
  (text, kind): (Str, Kind) = each(
    ("```", :code(:fence)),
    ("~~~", :code(:fence)),
    ("$", :code(:command)),
    ("<", :code(:element)),
    (`{`, :code(:highlight)),
    (`\`, :escape),
    ("``a", :code(:remainder)),
  )
  remainder = Piece { start: 0, end: text.size, kind: :code(:remainder) }
  expect remainder.apparent_kind(text) == kind
  expect Piece { ..remainder, kind: :code(:span) }.apparent_kind(text) == :code(:span)
}
