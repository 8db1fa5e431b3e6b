fn settings(text: Str) -> Text {
  settings_in(text, 0).map(it => "{it.name}={text[it.start..it.end]}").join("|")
}

test settings {
  "a: 'b''c' # d\ne: \"f\\\" #\"\ng: 'h' i" => `a=b''c|e=f\" #`
  "a: b c  # d\ne :\tf#g:h\r\n'i': j\r"     => "a=b c|e=f#g:h|i=j"
  "# a\n\n  b: c\n  d:\n    e: f\n  g: h"   => "b=c|g=h"
  "a: b\n\n  c\nd: e\n  # f\ng:\n  h"       => "d=e"
  "a: b: c\nd:e\nf: &g h\ni: !j k"          => ""
  "a:\n- b: c\n- 'd\ne: f'\ng: h"           => "g=h"
  "a: \"b\\\"\nc: d\"\ne: f"                => "e=f"
  "a: |\n  \"b\nc: d"                       => "c=d"
  "a:\n  b\n  \"c\nd: e"                    => "d=e"
  "a:\n  b: c\n  d: \"e\nf: g\"\nh: i"      => "h=i"
  "a: \{b: \"}\", # }\nc: it's }\nd: e"     => "d=e"
}

test "plain text can't be empty, or have YAML's marks where they count" {
  expect not is_plain_text(each("", " a", "a ", "a: b", "a:", "a #b", "- a", "?", ":a", `"a" b`))
}

test "plain text can't begin with a mark" {
  expect not is_plain_text(each("&amp; a", "*a", "!a", "@a", "`a`", "[a]", "|", "> a", "'a'", "%"))
}

test "plain text can't be another kind of value" {
  values = "~ Null TRUE no Off -.inf .NaN = 12 -1.5 .5 1e999 1_000 1,000 0x1F 0o17 1:30 2027-01-09"
  expect values.words().all(it => not is_plain_text(it))
  expect not is_plain_text("2027-1-9 10:00:00Z")
}

test "plain text can have marks and digits elsewhere" {
  expect is_plain_text(each("a:b", "C#", "-a", `a "b"`, "it's [a]", "10-20", "1.2.3", "1 2", "e"))
}
