import ./articles

fn report_on(original: Str) -> Report {
  findings = articles.repair(:text, original).findings
  Report { articles: [describe("a.txt", :text, original, findings)] }
}

fn explained(original: Str) -> Text {
  report_on(original).articles[0].stretches.map(stretch => stretch.explanation("a.txt")).join("\n")
}

test "a repair is explained by its chain, and a flag by its reason" {
  expect explained("fine\n\n5Â&nbsp;km\nof it\\'s\n\nÅ›wiat\n\n\u{1b}[2J\u{fffd}") == """
    a.txt:3: repaired
      was: 5Â&nbsp;km↵of it\\'s
      now: 5⟨U+00A0⟩km↵of it's
      damage 1: UTF-8 was read as Windows-1252
      damage 2: escaped with backslashes, ' as \\'
      damage 3: escaped with entities, ⟨U+00A0⟩ as &nbsp;
    a.txt:6: left unchanged: the evidence is tied
      was: Å›wiat
      could be: Å›wiat
      could be: świat
    a.txt:8: left unchanged: characters were lost outright
      was: ⟨U+001B⟩[2J\u{fffd}
    """
}

test "the JSON has all that's needed to apply the damage again" {
  expect json.encode(report_on("&Atilde;&copy;\n\ndon?t"))
    == `{"articles":[{"file":"a.txt","format":"text","stretches":[`
      + `{"line":1,"start":0,"end":14,"original":"&Atilde;&copy;","repaired":"é","damage":[`
      + `{"kind":"misread","written_as":"UTF-8","read_as":"Windows-1252"},`
      + `{"kind":"entities","spellings":{"Ã":"&Atilde;","©":"&copy;"}}]},`
      + `{"line":3,"start":16,"end":21,"original":"don?t","flag":"lost"}]}],"failed":[]}`
}

test "a stretch's line is counted however the lines end" {
  article = "a\n\nQ&amp;A\n\n\ndon?t".replace("\n", each("\n", "\r\n", "\r"))
  expect report_on(article).articles[0].stretches.map(it => it.line) == [3, 6]
}

test "only the first line after an unclosed tag is shown, however the lines end" {
  expect explained("x<y Ã©{each("\n", "\r\n", "\r")}b").ends_with("\n  was: <y Ã©")
}

test "the summary counts repairs and flags" {
  expect report_on("Q&amp;A\n\ndon?t").summary() == "1 article: 1 stretch repaired, 1 flagged"
}

test "each flag is reported under its own name" {
  (name, article) = each(
    ("lost", "don?t"),
    ("tied", "Å›wiat"),
    ("would_be_markup", "&lt;b&gt;"),
    ("unexplained", "café-cafÃ©"),
    ("inside_markup", `<img alt="cafÃ©">`),
    ("inside_escaped_code", "&lt;tt&gt;a&lt;/tt&gt;"),
    ("after_unclosed", "x<y isnâ€™t"),
  )
  expect report_on(article).articles[0].stretches.map(it => it.flag?.name else "") == [name]
}

test "a stretch in a field has its own line and place, and the field's name" {
  page = "<a\nTITLE='Itâ€™s'\nalt='don?t'>Ã©"
  findings = articles.repair(:html, page, with_fields: true).findings
  article = describe("a.html", :html, page, findings)
  [title, alt, _] = article.stretches else panic("not three stretches")
  expect title.explanation("a.html").starts_with("a.html:2: repaired (title)\n  was: Itâ€™s\n")
  expect alt.explanation("a.html").starts_with("a.html:3: left unchanged (alt): characters were")

  encoded = json.encode(Report { articles: [article] })
  expect encoded.contains(`{"line":3,"start":28,"end":33,"field":"alt","original":"don?t",`)
  expect encoded.count(`"field"`) == 2
}
