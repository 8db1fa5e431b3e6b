fn settings(text: Str) -> Text {
  settings_in(text, 0).map(it => "{it.name}={text[it.start..it.end]}").join("|")
}

test settings {
  "a = \"b\\\"\" # it's\r\n  'c'='d\\'\r"  => `a=b\"|c=d\`
  "a = 1\nb = c\nd.e = 'f'\ng = 'h' i\n"   => ""
  "# [a]\nb = 'c'\n [d]\ne = 'f'\n"        => "b=c"
  "a = [\n[1], # ]\nb = ']'\n]\nc = 'd'\n" => "c=d"
  "a = '''\nb = 'c'\n''''\nd = '''e'''\n"  => "d=e"
  "a = \"\"\"\\\"\"\"\nb = 'c'\n\"\"\"\n"  => ""
  "a = ''\nb = 'c\n"                       => "a="
}
