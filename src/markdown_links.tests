fn labels(text: Str) -> Text {
  labels_in(text).map(it => it.name(text) + if it.is_definition { ":" } else { "" }).join("|")
}

test labels {
  "[a [ÉTÉ] c] [d\n>  e]:" => "été|d e"
  `\[a] [b\]c] \\[d]:`     => `b\]c|d`
  "[a]: b [c]:\n> - [d]:"  => "a:|c|d:"
  "\u{feff}[a]: b"         => "a:"
}

fn targets(text: Str) -> Text {
  targets_in(text, labels_in(text)).map(it => text[it.start..it.end].trim()).join("|")
}

test targets {
  `[a](b(c) "d\")") e`      => `b(c) "d\")"`
  "[a](<b)> (c) ) [d](e f)" => "<b)> (c)"
  "<1'a@b.c> <1;@b.c> <1>"  => "1'a@b.c"
  "> [a]:\n> b\n> 'c'\nd"   => "> b\n> 'c'"
  "[a]: b\n'c' d"           => "b"
  "[a]: b\n\n'c'"           => "b"
  "[a]: b\n'c\n\nd'"        => "b"
  "[a]: b\n'c\nd'"          => "b\n'c\nd'"
  "[a]: b c\n[^1]: d"       => ""
}
