import ./articles { Format }

// Lists each field's name and text.
fn found(format: Format, article: Str, also: [Text] = []) -> Text {
  find(format.syntax, article, layout.divide(format.syntax, article), [], also)
    .map(it => "{it.name}={article[it.start..it.end]}")
    .join("|")
}

fn in_tags(article: Str) -> Text { found(:html, article) }

test in_tags {
  `<img src="a" ALT="b" Title = 'c "d"'>`                            => `alt=b|title=c "d"`
  `<input placeholder="a"aria-label="b" data-title="c"/>`            => "placeholder=a|aria-label=b"
  `<img alt=a title=""></a title="b">`                               => ""
  `<img alt="a" alt="b" src='title="c"'>`                            => "alt=a"
  `<META CONTENT="a" NAME=Description>`                              => "description=a"
  `<meta name="x" property="OG:title" content='a'>`                  => "og:title=a"
  `<meta property="og:description" content="a">`                     => "og:description=a"
  `<meta name="author" content="a"><p name=description content="b">` => ""
  `<meta name=description http-equiv=refresh content="a">`           => ""
  `<textarea placeholder="a"><b title="b"></textarea>`               => "placeholder=a"
}

test "there's no field in code, in an escaped example, or in a tag that never ends" {
  article = each(
    `<code title="a"><img alt="b"></code>`,
    `<!-- <img alt="a"> -->`,
    `&lt;tt&gt;<img alt="a">&lt;/tt&gt;`,
    `{% highlight html %}<img alt="a">{% endhighlight %}`,
    `<?php echo '> <img alt="a">' ?>`,
    `<img alt="a"`,
  )
  expect in_tags(article) == ""
}

test "a value with a template's tag in it is no field, but the others in its tag are" {
  template = each(`{{ a }}`, `{{ "a" | b }}`, `{% a %}`, `<%= a %>`, `{{ a alt="b" }}`)
  attribute = each(`alt="x {template}"`.replace(`{template}`, template), template)
  expect in_tags("<img {attribute} title=\"c\">") == "title=c"
  expect in_tags(`<img alt="<?= $a ?>" title="c">`) == "title=c"
}

test "a value is no field if it's in another attribute until templates have run" {
  expect in_tags(`<img {{ src=' }} alt="a" b'>`) == ""
  expect in_tags(`{% highlight a %}<a href='{% endhighlight %}<img alt="a" b'>`) == ""
}

fn in_markdown(article: Str) -> Text { found(:markdown, article) }

test in_markdown {
  `a <b title="c">d</b>`                     => "title=c"
  "<div>\n<img\n- alt='a'>"                  => "alt=a"
  "> <img src=a\n> alt='b'\n> title='c'>"    => "alt=b|title=c"
  "`<img alt='a'>`\n\n    <img alt='b'>"     => ""
  "```\n<img alt='a'>\n```\n$ <img alt='b'>" => ""
  "\{\{ ` }} <img alt='a'> `"                => ""
  "\{\{ ` }} ` <img alt='a'> `"              => ""
  "&lt;tt&gt;`&lt;/tt&gt; <img alt='a'> `"   => ""
}

test "a tag in plain text has no fields" { expect found(:text, `<img alt="a">`) == "" }

test "front matter has the same fields in every format, unless it's hidden" {
  front = "---\ntitle: a\nTitle: b\nname: c\nsummary: d\ndescription: e\n---\ntitle: f"
  format = each(Format.all)
  expect found(format, each("", "\u{feff}") + front) == "title=a|summary=d|description=e"
  expect found(format, "ï»¿{front}") == ""
}

test "a double-quoted setting is no field if it has an escape that the program doesn't undo" {
  front = `---|title: "a\nb"|summary: "\xE9"|description: "\\n"|---`.replace("|", "\n")
  expect found(each(Format.all), front) == `description=\\n`
}

test "a setting is no field if it isn't text, or has a template's tag in it" {
  value = each("12", "[a]", "*a", "|", "&amp;quot;a", `a {{ b }}`, `a {% b %}`, "<%= a %>")
  expect found(each(Format.all), "---\ntitle: {value}\n---\n") == ""
}

fn titles(article: Str) -> Text { in_markdown(article).replace("link_title=", "") }

test titles {
  `[a](b "\"c\" (d")`                                  => `\"c\" (d`
  `[a](b "c \"d\" :) e") ![f](<g h> 'i') [j](k (l\)))` => `c \"d\" :) e|i|l\)`
  "[a](b\n'c\nd')"                                     => "c\nd"
  `[a]({{ b }}/c "d") [e](f "{{ g }}")`                => "d"
  "[a]: b 'c'\n[d]: <e> 'f \\* `g`'"                   => "c|f \\* `g`"
  "[a]: b\n'c'\n\n[d]:\ne 'f'"                         => "c|f"
  "[a]: b\n    'c'\n\n> [d]: e\n> 'f'"                 => "c|f"
  "[a]: b \"<i title='c'>\""                           => "<i title='c'>"
  "[a]: b 'c' d\n\n[^1]: e 'f'"                        => ""
  "[a]:\n\n    'b'\n\n[c]: d\n>     'e'"               => ""
  "[a]: b 'c\n```\nd\n```\n'"                          => ""
  "`[a](b 'c')`\n\n    [d]: e 'f'"                     => ""
  `<a href="[b](c 'd')"> \](e 'f')`                    => ""
}

test "only Markdown has links" {
  expect found(each(Format.text, Format.html), "[a](b 'c')\n\n[d]: e 'f'") == ""
}

fn in_tags_also(article: Str) -> Text { found(:html, article, ["data-Tip", "a:b.c_1"]) }

test in_tags_also {
  `<b DATA-tip="a" title='b' A:B.C_1='c'>`                           => "data-tip=a|title=b|a:b.c_1=c"
  `<b data-tips="a" tip="b" x-data-tip="c" data-tip=d>`              => ""
  `<b data-tip="a" data-tip="b">`                                    => "data-tip=a"
  `<meta content="a" NAME="Data-TIP">`                               => "data-tip=a"
  `<meta name="a:b.c_1" property="data-tip" content="a">`            => "a:b.c_1=a"
  `<meta name="data-tip" property="og:title" content="a">`           => "og:title=a"
  `<meta name="data-tip" http-equiv=refresh content="a">`            => ""
  `<meta name="data-tips" content="a"><p name=data-tip content="b">` => ""
  `<b data-tip="{{ a }}"><pre data-tip="b"></pre>`                   => ""
  `<textarea data-tip="a"><b data-tip="b"></textarea>`               => "data-tip=a"
}

fn with_content(article: Str) -> Text { found(:markdown, article, ["content", "author"]) }

test with_content {
  `<b content="a"><meta name=b content="c">`   => "content=a|content=c"
  `<meta name=description content="a">`        => "description=a"
  `<meta name=author content="a">`             => "author=a"
  `<meta http-equiv=content-type content="a">` => ""
  "> <meta content='a'\n> HTTP-EQUIV=refresh>" => ""
  "[a](b 'c') <b author='d'>"                  => "link_title=c|author=d"
  "[a]: b \"<i author='c'>\""                  => "link_title=<i author='c'>"
  "[a]: x<b/author= 'c'\nd>"                   => "link_title=c"
}

test "a name counts in all three places, even if --fields knows it in one" {
  article = "---\nalt: a\n---\n<meta name=title content='b'><b summary='c' title='d'>"
  expect found(:html, article, ["alt", "title", "summary"]) == "alt=a|title=b|summary=c|title=d"
}

test "a setting has to have exactly the name, and be at the top level" {
  also: List<Text> = ["linkTitle", "a.b", "c:d"]
  format = each(Format.all)
  in_yaml = "---\nlinktitle: a\nlinkTitle: b\na:\n  b: c\n  c:d: e\na.b: f\nc:d: g\ntitle: h\n---\n"
  expect found(format, in_yaml, also) == "linktitle=b|a.b=f|c:d=g|title=h"
  in_toml = "+++\nlinkTitle = 'a'\na.b = 'c'\n'a.b' = 'd'\n[e]\nlinkTitle = 'f'\n+++\n"
  expect found(format, in_toml, also) == "linktitle=a|a.b=d"
}
