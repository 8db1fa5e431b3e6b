test decode_references {
  "Q&amp;A"                        => "Q&A"
  "&amp;amp;"                      => "&amp;"
  "&#39;&#039;&#x27;&apos;"        => "''''"
  "it&#146;s"                      => "it’s"
  "&#0;&#99999999999999999999999;" => "\u{fffd}\u{fffd}"
  "AT&T; R&D &notes; &; &#; &"     => "AT&T; R&D &notes; &; &#; &"
  "?a=1&copy=2"                    => "?a=1&copy=2"
}

fn decode_backslashes(text: Str) -> Text { decode(text, backslash_escapes(text)) }

test decode_backslashes {
  `it\'s \"on\/off\"`      => `it's "on/off"`
  `it\\\'s`                => `it\'s`
  `it\u2019s \uD83D\ude00` => "it’s 😀"
  `\ud83d! \ud83d\u0041`   => "\u{fffd}! \u{fffd}A"
  `C:\new\users\u12 \`     => `C:\new\users\u12 \`
}

test "every layer comes off, and each character keeps its place" {
  plain = unescape_fully(`é&amp;lt&#59;\\u0026#233;\&quot;&x;`)
  expect plain.text == `é<é"&x;`
  expect [0, 2, 3, 5, 6, 9].map(at => plain.place_of(at)) == [0, 2, 14, 26, 33, 36]
}
