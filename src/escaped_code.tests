import ./articles { Format, repair }
import ./helpers { flags, repaired }
import ./layout
import ./syntax { Syntax }
import ./systems { Sentence, System, Systems, mangled }

// Lists the examples that are found. Here [ and ] stand for &lt; and &gt;.
fn examples(syntax: Syntax, sketch: Str) -> Text {
  article = sketch.replace("[", "&lt;").replace("]", "&gt;")
  layout.divide(syntax, article).pieces
    .filter(piece => piece.kind is :escaped_code(_))
    .map(piece => article[piece.start..piece.end].replace("&lt;", "[").replace("&gt;", "]"))
    .join(" | ")
}

test "an example needs both of its escaped tags" {
  syntax = each(Syntax.text, Syntax.markdown, Syntax.html)
  expect examples(syntax, "a [code]b[/code] c [TT/]d[/tt ]") == "[code]b[/code] | [TT/]d[/tt ]"
  expect examples(
    syntax,
    each(
      "[/pre] a [pre] b",
      "[pre]a[/code]",
      "[pre]a</pre>",
      "[pre]a[/pre",
      "[b]a[/b]",
      "[pre-release]a[/pre] [preview]b[/pre]",
    ),
  ) == ""
}

test "where tags don't nest properly, all that could be code is kept" {
  sketch = each(
    "[pre] a [pre]b[pre]c[/pre]d[/pre]",
    "[code] a [pre][code]b[/code]c[/pre]",
    "&amp;lt;pre&amp;gt;a\n\nb[/pre]",
  )
  expect examples(:html, "x {sketch} y") == sketch
}

test "a tag that real code or another example shows doesn't begin an example" {
  expect examples(:html, "<code>[pre]</code> a <code>[/pre]</code>") == ""
  expect examples(:html, `<a title="[pre]">a [/pre]`) == ""
  expect examples(:markdown, "`[pre]` a [pre]b[/pre]") == "[pre]b[/pre]"
  expect examples(:markdown, "```\n[pre]\n```\na [/pre]") == ""
  expect examples(:markdown, "a\n\n    [pre]b[/pre]\n\nc") == ""
  expect examples(:html, "[tt]&amp;lt;pre>[/tt] a [tt]&amp;lt;/pre>[/tt]")
    == "[tt]&amp;lt;pre>[/tt] | [tt]&amp;lt;/pre>[/tt]"
}

test "indentation and lone backticks don't hide an example's tags" {
  expect examples(:text, "    [pre]\na\n    [/pre]") == "[pre]\na\n    [/pre]"
  expect examples(:markdown, "[kbd]`[/kbd] a [tt]`b` c[/tt]") == "[kbd]`[/kbd] | [tt]`b` c[/tt]"
}

test "an example with escaped tags is flagged only if it shows damage by its format's rules" {
  expect flags(:text, "&lt;tt&gt;x&lt;/tt&gt;") == [:inside_escaped_code]
  expect flags(:markdown, "&lt;tt&gt;x&lt;/tt&gt;") == []
  expect flags(:markdown, "&lt;tt&gt;a &amp; b&lt;/tt&gt;") == [:inside_escaped_code]
  expect flags(:markdown, "<p>&lt;tt&gt;a &amp; b&lt;/tt&gt;</p>") == []
  expect flags(:html, "&lt;tt&gt;a &amp; b&lt;/tt&gt;") == []
  expect flags(:html, "&amp;lt;tt&amp;gt;x&amp;lt;/tt&amp;gt;") == [:inside_escaped_code]
  expect flags(:html, "&lt;tt&gt;caf\u{fffd}&lt;/tt&gt;") == [:inside_escaped_code]
}

// Systems that escape angle brackets, and so the tags around an example.
type TagEscaper = named | decimal | opening_only | all_punctuation | json
type TagEscapers = List<TagEscaper> where 1 <= it.size <= 3

fn TagEscaper.mangle(self, text: Str) -> Text {
  match self {
    :named => System.html_escaper.mangle(text).replace("<", "&lt;").replace(">", "&gt;")
    :decimal => text.replace("&", "&#38;").replace("<", "&#60;").replace(">", "&#062;")
    :opening_only => text.replace("&", "&AMP;").replace("<", "&LT;")
    :all_punctuation => text.char_list()
      .map(c => if `<>&#;/\="'`.contains("{c}") { "&#x{Int(c).hex(2)};" } else { "{c}" })
      .join("")
    :json => System.json_encoder.mangle(text)
      .replace("/", `\/`)
      .replace("&", `\u0026`)
      .replace("<", `\u003c`)
      .replace(">", `\u003E`)
  }
}

type Element = code | pre | kbd | samp | tt | script | style | textarea | xmp | listing | variable
type Listing = List<Line> where it.size <= 5

type Line =
  | sentence(Sentence, Systems)
  | blank
  | indented
  | bullet
  | code_span
  | real_tag
  | same_element
  | quoted_closing_tag

fn example_of(element: Element, is_fancy: Bool, listing: Listing, escapers: TagEscapers) -> Text {
  name: Text = if element is :variable { "var" } else { element.name }
  opening: Text = if is_fancy { "<{name.upper_ascii()} title=\"a > b\"\nid=c>" } else { "<{name}>" }
  lines: List<Text> = listing.map(line => match line {
    :sentence(sentence, systems) => "\n{mangled(sentence.text, systems)}"
    :blank => "\n\n"
    :indented => "\n\n    it\\'s "
    :bullet => "\n- it\\'s "
    :code_span => " `it\\'s` "
    :real_tag => "[br]"
    :same_element => "<{name}>it\\'s</{name}> it\\'s "
    :quoted_closing_tag => "&lt;/{name}&gt; it\\'s "
  })

  var example = "{opening}echo \\\"hi\\\" [damage] {lines.join("")}</{name}>"
  for escaper in escapers { example = escaper.mangle(example) }

  // Markdown allows a reference for a backslash, so only a bare one shows damage in every format.
  example.replace("[br]", "<br>").replace("[damage]", `it\'s`)
}

test "however an example's tags were escaped, it's kept and flagged, and the prose is repaired" (
  element: Element,
  is_fancy: Bool,
  listing: Listing,
  escapers: TagEscapers,
  later_systems: Systems,
  format: Format,
) {
  example = mangled(example_of(element, is_fancy, listing, escapers), later_systems)

  article = "Itâ€™s {example}\n\ncafÃ© {example}\n\nÃ©tÃ©"
  outcome = repair(format, article)
  expect outcome.text == "It’s {example}\n\ncafé {example}\n\nété"

  flagged = outcome.findings.filter(finding => finding.outcome is :flagged(_))
  expect flagged.map(finding => article[finding.start..finding.end]) == [example[..], example[..]]
}

test "real code is left alone after a lone backtick or fence in an escaped example" {
  format = each(Format.text, Format.markdown)
  span = "&lt;code&gt;a ` b&lt;/code&gt; Run `echo \\\"hi\\\"` now."
  expect repaired(format, span) == span
  fence = "&lt;pre&gt;\n```\n&lt;/pre&gt;\n\n```\necho \\\"hi\\\"\n```\n"
  expect repaired(format, fence) == fence
}

test "prose that a backtick in an escaped example turns into code is flagged, and not changed" {
  article = "&lt;kbd&gt;`&lt;/kbd&gt; isnâ€™t `Ã©` but itâ€™s"
  expect repaired(:markdown, article) == "&lt;kbd&gt;`&lt;/kbd&gt; isnâ€™t `Ã©` but it’s"
  expect flags(:markdown, article) == [:after_unclosed]
}

// An author's article, part by part. Each % is filled with damaged text.
table Part      | sketch: Str                    | is_code: Bool {
  words         | " % "                          | false
  paragraph     | "\n\n"                         | false
  span          | " `%` "                        | true
  double_span   | " `` % ` % `` "                | true
  element       | " <code>%</code> "             | true
  fence         | "\n```\n%\n\n%\n```\n"         | true
  tildes        | "\n~~~\n%\n~~~\n"              | true
  indented      | "\n\n    %\n\n"                | true
  command       | "\n$ %\n"                      | true
  escaped       | " [tt]% `%` %[/tt] "           | true
  lone_backtick | " [code]% ` %[/code] "         | true
  lone_pair     | " [kbd]``[/kbd] "              | true
  lone_fence    | " [pre]\n%\n```sh\n%[/pre] "   | true
  lone_tildes   | " [pre]\n~~~\n[/pre] "         | true
  lone_tag      | " [samp]% <a title='%[/samp] " | true
  wrapped_span  | " `%\n| %` "                   | true
  lone_comment  | " [samp]<!-- %[/samp] "        | true
}

type Draft = List<Part> where it.size <= 24

test "whatever the examples before it hold, code is kept, and damaged prose is never passed over" (
  draft: Draft,
  is_text: Bool,
) {
  var article = "Intro", code = List<Int>(), prose = List<Int>()
  for part in draft {
    for index, text in part.sketch.replace("[", "&lt;").replace("]", "&gt;").split('%').list() {
      if index > 0 {
        if part.is_code { code.push(article.size) } else { prose.push(article.size) }
        article.add(`it\'s`)
      }

      article.add(text)
    }
  }

  findings = repair(if is_text { :text } else { :markdown }, article).findings
  for finding in findings.filter(it => it.outcome is :repaired(_)) {
    expect not code.any(at => finding.start <= at < finding.end)
  }

  for at in prose {
    expect findings.any(finding => finding.start <= at < finding.end)
  }
}
