// Front matter comes out as it went in, in every format.
import ./articles { Format }
import ./helpers { Declaration, Newline, flags, repaired }
import ./search { Flag }

test "front matter is left alone if it's TOML, or begins with a comment" {
  article = each(
    "+++\ntitle = \"Say &quot;hi&quot; now\"\n+++\n",
    "---\n# Draft\ntitle: \"Say &quot;hi&quot; now\"\n---\n",
  )
  expect repaired(:markdown, article) == article
}

test "an HTML page's front matter is left alone, and flagged as Markdown's is" {
  (front, expected): (Str, List<Flag>) = each(
    ("---\nlayout: page\npermalink: /cafÃ©/\n---\n", [:inside_markup]),
    (
      "---\ntitle: \"The \\u0022Save\\u0022 button\"\nsummary: \"Say \\\"hi\\\" to Q&amp;A\"\n---\n",
      [],
    ),
    ("ï»¿+++\ntitle = \"The \\u0022Save\\u0022 button\"\n+++\n", [:would_be_markup]),
  )
  page = "{front}<p>Itâ€™s open.</p>\n"
  expect repaired(:html, page) == "{front}<p>It’s open.</p>\n" and flags(:html, page) == expected
}

test "lines between --- that don't begin with a setting are prose" {
  page = "---\nItâ€™s not a setting\n---\n<p>Itâ€™s open.</p>\n"
  format = each(Format.all)
  expect repaired(format, page) == page.replace("â€™", "’") and flags(format, page) == []
}

test "front matter is left alone when its hidden first lines are flagged, or an example leaves it" {
  article = each(
    "ï»¿+++\na = \"don?t\"\n\npermalink = \"/cafÃ©/\"\n+++\n",
    "---\npermalink: /cafÃ©/\na: \{% highlight a %}\n---\n\{% endhighlight %}\n",
  )
  expect repaired(each(Format.all), article) == article
}

test "code after hidden front matter is left alone, whether its author or a renderer sees code" {
  article = "ï»¿+++\na = 1\n"
    + each("+++\n    %\n", "<?php\n+++\n\n```\n%\n```\n", "```\n+++\n\n%\n", "b = `\n+++\n% `\n")
      .replace("%", `it\'s`)
  expect repaired(each(Format.text, Format.markdown), article) == article
}

table FrontMatter | opening: Str | assigns: Str | ending: Str {
  yaml            | "---"        | ": "         | "---"
  yaml_document   | "--- "       | ": "         | "..."
  toml            | "+++"        | " = "        | "+++"
}

test "front matter is never changed, however it begins, and the prose after it is repaired" {
  kind = each(FrontMatter.all)
  mark = each("", "\u{feff}", "ï»¿")
  lead = each("", "\n", "# Draft\n\n  # Review\n")
  settings = "id{kind.assigns}1\n\ntitle{kind.assigns}\"Say &quot;hi&quot; now\"\n"
  front =
    "{mark}{kind.opening}\n{lead}{settings}{kind.ending}\n\n".replace("\n", each(Newline.all).text)
  expect repaired(each(Format.all), "{front}Itâ€™s") == "{front}It’s"
}

// `is_damaged` is whether front matter is flagged for having this in a setting.
table Value   | text: Str                        | is_damaged: Bool {
  misread     | "/cafÃ©/"                        | true
  escaped     | "Q&amp;amp;A"                    | true
  lost        | "don?t"                          | true
  reference   | "Q&amp;A caf&eacute;"            | false
  backslashes | `"\"Save\" \u0022 it\'s"`        | false
  paragraphs  | "a\n\nb"                         | false
  template    | `{{ a }} <%= b`                  | false
  highlight   | `{% highlight a %}`              | false
  php         | "<?php"                          | false
  element     | "<b>a</b> <script> <pre> <!-- b" | false
  example     | "&lt;tt&gt;"                     | false
}

table Mark | text: Str               | hides: Bool {
  absent   | ""                      | false
  real     | "\u{feff}"              | false
  windows  | "ï»¿"                   | true
  mac      | "Ôªø"                   | true
  cyrillic | "п»ї"                   | true
  twice    | "Ã¯Â»Â¿"                | true
  escaped  | "&iuml;&raquo;&iquest;" | true
  json     | `\ufeff`                | true
  doubled  | "\u{feff}ï»¿"           | true
}

type Values = List<Value> where 1 <= it.size <= 5

test "whatever front matter holds, it comes out byte for byte, and is flagged alike in every format" (
  mark: Mark,
  kind: FrontMatter,
  values: Values,
  newline: Newline,
) {
  settings = values.map(it => "a{kind.assigns}{it.text}\n").join("")
  front = "{mark.text}{kind.opening}\n{settings}{kind.ending}\n\n".replace("\n", newline.text)
  body = `Itâ€™s open. %> &lt;/tt&gt; {% endhighlight %} ?>`.replace(". ", ".\n\n")
  var expected = List<Flag>()
  if mark.hides { expected.push(:would_be_markup) }
  if values.any(it => it.is_damaged) { expected.push(:inside_markup) }
  for format in Format.all {
    expect repaired(format, front + body) == front + repaired(format, body)
    expect flags(format, front + body) == expected + flags(format, body)
  }
}

test "the page after front matter is repaired as it would be alone, in any encoding" {
  front = "{each(Mark.all).text}---\na: {each(Value.all).text}\n---\n"
  declaration = each(Declaration.all.map(it => it.text) + [""])
  page =
    "{declaration}The caf&eacute; has &amp;quot;Q&amp;amp;A&amp;quot;.<p>It&acirc;&euro;&trade;s"
  expect repaired(:html, front + page) == front + repaired(:html, page)
}
