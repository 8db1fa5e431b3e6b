// Lists each word of a text whose & was escaped, and where it is once that text is at byte 10.
fn words(meant: Str) -> Text {
  chain: List<Layer> = [:entities(Map.of_pairs([('&', "&amp;")]))]
  whole = Part { chain, meant, start: 10, end: 10 + damage.apply(chain, meant).size }
  whole.words().map(it => "[{it.meant}]{it.start}-{it.end}").join(" ")
}

test words {
  "Q&A"     => "[Q&A]10-17"
  "Q&A  é&" => "[Q&A]10-17 [  ]17-19 [é&]19-26"
  "1 < 2"   => "[1]10-11 [ ]11-12 [< ]12-14 [2]14-15"
}

test "a part's chain has only the layers and the spellings that it has a use for" {
  entities = Layer.entities(Map.of_pairs([('&', "&amp;"), ('"', "&quot;")]))
  expect layers_used([:misread(:windows_1252), entities], "Q&A")
    == [:entities(Map.of_pairs([('&', "&amp;")]))]
}
