import ./articles { Format, repair }
import ./escapes
import ./helpers { repaired }
import ./systems { Sentence, System, Systems, mangled }

// Returns the repaired article, and then each flag with the name of its field.
fn summary(format: Format, article: Str, also: [Text] = []) -> Text {
  outcome = articles.repair(format, article, with_fields: true, also)
  flags = outcome.findings.filter_map(finding => {
    :flagged(flag) = finding.outcome else return none
    " [{"{flag}".cut('(').0} {finding.field?.name else "-"}]"
  })

  outcome.text + flags.join("")
}

fn in_page(page: Str) -> Text { summary(:html, page) }

test in_page {
  `<a title="&amp;quot;A&amp;quot; &amp;lt;b&amp;gt;">` => `<a title="&quot;A&quot; &lt;b&gt;">`
  `<a title="Q&amp;A, &quot;B&quot;">`                  => `<a title="Q&amp;A, &quot;B&quot;">`
  `<a title="It\'s" alt='A \u0022b\u0022'>`             => `<a title="It's" alt='A "b"'>`
  `<a title="Jos\u00e9 cafÃ©">`                         => `<a title="José café">`
  `<a title="café-cafÃ©" alt="Ã©">`                     => `<a title="café-cafÃ©" alt="é"> [unexplained title]`
  `<a title='It\u0027s' alt="Ã©">`                      => `<a title='It\u0027s' alt="é"> [would_be_markup title]`
  `<a title="\u003cb\u003e">`                           => `<a title="\u003cb\u003e"> [would_be_markup title]`
}

test "damage in the rest of a tag is flagged, and holds back no field" {
  expect in_page(`<a href="/Ã©" title="Ã©" id="a" alt="b" name="don?t">`)
    == `<a href="/Ã©" title="é" id="a" alt="b" name="don?t"> [inside_markup -] [inside_markup -]`
}

test "a field stays whole if one word's repair would end it" {
  tag = `<a title="Jos\u00e9 cafÃ© \u0022a\u0022">`
  expect in_page(tag) == tag + " [would_be_markup title]".repeat(3)
}

test "on an ASCII page in an older encoding, a field keeps the references that it needs" {
  expect in_page(`<meta charset=latin1><a title="&quot;Caf&eacute;&quot; Q&amp;amp;A">`)
    == `<meta charset=latin1><a title="&quot;Caf&eacute;&quot; Q&amp;A">`
}

test "a code example in a field is left alone, and the prose around it is repaired" {
  expect in_page(`<a title="Ã© <code>it\'s</code> Ã©">`) == `<a title="é <code>it\'s</code> é">`
  expect in_page(`<a title="Ã© &lt;tt&gt;it\'s&lt;/tt&gt;">`)
    == `<a title="é &lt;tt&gt;it\'s&lt;/tt&gt;"> [inside_escaped_code title]`
}

test "a repair can't change a tag in a field, which a generator may put into a page" {
  tag = each(
    `<a title="<b c='d \u0027 onclick=\u0027e' f>">`,
    `<a title="<b c='d \u0027 onclick=e">`,
    `<a title="<b \u006fnclick=d">`,
    `<a title="<b href='x /Ã© ' c>">`,
  )
  expect in_page(tag).starts_with("{tag} [would_be_markup title]")
}

test "the words beside a tag in a field are repaired" {
  expect in_page(`<a title="Use <b> if it\'s Ã©">`) == `<a title="Use <b> if it's é">`
  expect in_page(`<a title="x<y isnâ€™t">`) == `<a title="x<y isn’t">`
}

fn in_markdown(article: Str) -> Text { summary(:markdown, article) }

test "in Markdown, a field is repaired as it is in a page" {
  expect in_markdown(`Ã© <b title="Q&amp;amp;A &#124; 1&#45;2&#33; it\'s">&#33; Ã©`)
    == `é <b title="Q&amp;A | 1-2! it's">&#33; é`
  expect in_markdown("<b title='Ã© `a\\\"b` Ã©\nÃ©'>") == "<b title='é `a\\\"b` é\né'>"
}

test "a field's repair can't make a cell, a block, a link, code or emphasis in Markdown" {
  article = each(
    "a | b\n--|--\n<b title='c\\u007cd'> | e",
    "> a | b\n> :-|--\n> <b title=\"c\\\\|d\\'s\"> | e",
    "a <b title='c\n\\u002d d'>",
    "a <b title='c\n\\u0023 d'>",
    "a <b title='c\n\\u0031. d'>",
    "a <b title='c\n\\u0020\nd'>",
    "a <b @c title='d \\u0020\ne'>",
    "` <b title='\\u0060'>",
    "a <b @c title='\\u002ad\\u002a'>",
    "a <b @c title='\\u0021[d](e)'>",
  )
  expect in_markdown(article) == "{article} [would_be_markup title]"
}

test "a field stays whole if one word's repair would change a link" {
  article = `a <b @c title="Jos\u00e9 [d](/cafÃ©)">`
  expect in_markdown(article) == article + " [would_be_markup title]".repeat(2)
}

// Returns what becomes of a title's value, which is the same in every format.
fn in_yaml(value: Str) -> Text {
  outcomes = Format.all.map(format => summary(format, "---\ntitle: {value}\n---\n"))
  expect outcomes.all(it => it == outcomes[0])
  outcomes[0].trim_prefix("---\ntitle: ").replace("\n---\n", "")
}

test in_yaml {
  `It\'s Q&amp;amp;A&#33; # ok` => "It's Q&amp;A! # ok"
  `Say \"hi\"`                  => `Say "hi"`
  "Ã© # Ã©"                     => "é # Ã© [inside_markup -]"
  "Don?t"                       => "Don?t [lost title]"
}

test "a plain setting stays if it would be cut short, invalid or no longer text" {
  value = each(`a \u0023b`, `a\u003a`, `a\u0020`, `\u0026amp;`, `\u00312`, `tru\u0065`, "aâ€¨b’s")
    .replace("’", "â€™")
  expect in_yaml(value) == "{value} [would_be_markup title]"
}

test "in a tag that began in front matter, a repair changes no ASCII" {
  front = "---\na: <b c='\ntitle: It\\'s\nsummary: Ã©\n---\n"
  expect in_page("{front}<i title=\"it\\'s\">'>")
    == "{front.replace("Ã©", "é")}<i title=\"it\\'s\">'>" + " [would_be_markup title]".repeat(2)
}

test "on an ASCII page in an older encoding, a setting's repairs are ASCII too" {
  page = "---\ntitle: Café Q&amp;amp;A\nsummary: Ã©\n---\n<meta charset=latin1>"
  expect in_page(page) == page.replace("&amp;amp;", "&amp;") + " [page_encoding summary]"
}

test "on an ASCII page in an older encoding, a setting's own escapes stay" {
  page =
    "---\ntitle: \"\\u00e9 Q&amp;amp;A\"\nsummary: \"\\u00c3\\u00a9\"\n---\n<meta charset=latin1>"
  expect in_page(page) == page.replace("&amp;amp;", "&amp;") + " [page_encoding summary]"
}

test "a literal string in TOML has no escapes of its own, and no room for an apostrophe" {
  front = "+++\ntitle = 'Say \\\"hi\\\"'\nsummary = 'Don\\u0027t'\n+++\n"
  expect summary(each(Format.all), front) == front.replace(`\"`, `"`) + " [would_be_markup summary]"
}

fn as_title(title: Str) -> Text {
  outcome = in_markdown("[a](b {title})").replace("[a](b ", "").replace(") [", " [")
  expect in_markdown("[a]: b {title}") == "[a]: b {outcome.trim_suffix(")")}"
  outcome.trim_suffix(")")
}

test as_title {
  `"It\'s \*"`             => `"It\'s \*"`
  `"Don\\'t \* caf\u00e9"` => `"Don't \* café"`
  `'\\\'Ã©\\\' Ã©'`        => `'\'é\' é'`
  `"\\\"Ã©\\\""`           => `"\"é\""`
  `"\u0028a\u0029"`        => `"(a)"`
  `(\u0028a\u0029)`        => `(\u0028a\u0029) [would_be_markup link_title]`
  `"a\u0022"`              => `"a\u0022" [would_be_markup link_title]`
  `"a\u005c"`              => `"a\u005c" [would_be_markup link_title]`
}

test "damage in a link's address is flagged, and doesn't hold back its title" {
  expect in_markdown(`[Ã©](/Ã© "Ã©")`) == `[é](/Ã© "é") [inside_markup -]`
  expect in_markdown(`[a]: /Ã© "Ã©"`) == `[a]: /Ã© "é" [inside_markup -]`
}

test "a field with a link in it is repaired, unless the link would change" {
  front = "---\ntitle: Itâ€™s [Ã©](/a)\nsummary: See [a](/Ã©)\n---\n"
  expect in_markdown(front)
    == "---\ntitle: It’s [é](/a)\nsummary: See [a](/Ã©)\n---\n [would_be_markup summary]"
}

test "a line that the layout takes for a new block may be in a tag, so its ASCII stays" {
  line = each(`[d]: e "\u0027 f"`, `| <i title="\u0027 f">`)
  expect in_markdown("a <b c='\n{line}\n'>").contains("[would_be_markup")
  expect in_markdown("a <b c='\n\n{line}\n'>").contains(`"' f"`)
}

test "a setting may have a character that YAML takes for a line break" {
  expect in_yaml("\u{2028} \\'a\\'") == "\u{2028} \\'a\\' [would_be_markup title]"
  expect in_yaml("a\u{2028} Q&amp;amp;A") == "a\u{2028} Q&amp;amp;A [would_be_markup title]"
  expect in_yaml("Ã\u{85}ngstrÃ¶m it\\'s") == "Ångström it's"
}

test "a field's repair can't close a link that began before it" {
  article = `[a](b "\")<i title="\u0029">`
  expect in_markdown(article) == "{article} [would_be_markup title]"
}

test "a title's repair can't move an escape to the start of a line, where rustdoc misses it" {
  article = "[a](b \"\n\\u005c\\\"\")"
  expect in_markdown(article) == "{article} [would_be_markup link_title]"
}

test "the prose straight below a definition is repaired apart from its title" {
  expect in_markdown("[a]: <b> 'Ã© <'\nItâ€™s") == "[a]: <b> 'é <'\nIt’s"
}

test "damage in a field's code is still flagged" {
  expect in_markdown("<b title='`Ã©` Ã©'>") == "<b title='`Ã©` é'> [inside_markup title]"
}

test "an address or a declaration stays, even if --also names it" {
  (element, name) = each(
    ("a", "href"),
    ("use", "xlink:href"),
    ("img", "src"),
    ("source", "srcset"),
    ("button", "formaction"),
    ("FORM", "action"),
    ("object", "data"),
    ("video", "poster"),
    ("meta", "charset"),
    ("meta", "http-equiv"),
  )
  tag = "<{element} {name.upper_ascii()}=\"utf&amp;#45;8\" title=\"Ã©\">"
  expect summary(each(Format.html, Format.markdown), tag, [name])
    == "{tag.replace("Ã©", "é")} [would_be_markup {name}]"
}

test "src and action are text in a setting, in a meta, or where they give no address" {
  page = "---\nsrc: Ã©\n---\n<meta name=src content='Ã©'><my-form action='Ã©'>"
  expect summary(:html, page, ["src", "action"]) == page.replace("Ã©", "é")
}

test "a repair can't make or change a tag in a frame's own page" {
  value = each("&amp;lt;b&amp;gt;", "&lt;a href=/cafÃ© &gt;", `&lt;b c='d \u0027 e'&gt;`)
  frame = "<iframe srcdoc=\"{value}\"></iframe>"
  expect summary(:html, frame, ["srcdoc"]) == "{frame} [would_be_markup srcdoc]"
}

test "the words in a frame's own page are repaired" {
  expect summary(:html, `<iframe srcdoc="&lt;p&gt;cafÃ©"></iframe>`, ["srcdoc"])
    == `<iframe srcdoc="&lt;p&gt;café"></iframe>`
}

// A browser runs or follows these, on any element. New events are added to HTML every year.
const followed: List<Text> = [
  "onclick", "onError", "onpointerrawupdate", "onx", "id", "cite", "ping", "background",
  "imagesrcset",
]

test "a script, an anchor or an address is treated just as href is, wherever it's named" {
  name = each(followed)
  value = each("/cafÃ©", "f('&amp;lt;b&amp;gt;')", `it\'s`, "don?t", "sound")
  shape = each(`<a @="%">`, `<LINK title="Ã©" @="%"/>`, "| <td\n@=\"%\">").replace("%", value)
  format = each(Format.html, Format.markdown)
  expect summary(format, shape.replace("@", name), [name]).replace(name.lower_ascii(), name)
    == summary(format, shape.replace("@", "href"), ["href"]).replace("href", name)
}

test "a setting, a meta, or a name that only looks like a script's or an address's, is text" {
  name = each("on-label", "one2", "data-onclick", "idea", "data-id", "cited")
  page = "---\nid: Ã©\n---\n<meta name=cite content='Ã©'><b {name}='Ã©'>"
  expect summary(:html, page, [name, "id", "cite"]) == page.replace("Ã©", "é")
}

// Each @ is damaged text, which `system` escapes. In a plain setting it follows a word, since an &
// at the start would make an anchor.
table Holder | shape: Str                   | system: System? | format: Format? {
  attribute  | "<img src=a alt=\"@\">"      | :html_escaper   | :html
  inline_tag | "a <b title='@'>"            | :html_escaper   | :markdown
  link       | "[a](b \"@\")"               | :add_slashes    | :markdown
  definition | "[a]: <b>\n'@'"              | :add_slashes    | :markdown
  plain      | "---\ntitle: a @ # b\n---\n" | none            | none
  yaml       | "---\nsummary: \"@\"\n---\n" | :json_encoder   | none
  toml       | "+++\ntitle = \"@\"\n+++\n"  | :json_encoder   | none
}

test "a field comes to say what prose in a page would, or else it stays and is flagged" (
  sentence: Sentence,
  systems: Systems,
  holder: Holder,
  any_format: Format,
) {
  damaged = mangled(sentence.text, systems)
  written = if holder.system is some(system) { system.mangle(damaged) } else { damaged }
  (before, some(after)) = holder.shape.cut('@') else panic("no field")
  outcome = repair(holder.format else any_format, "{before}{written}{after}", with_fields: true)
  expect outcome.text.starts_with(before) and outcome.text.ends_with(after)
  expect outcome.findings.all(it => it.field is not none)

  is_attribute = holder.system == :html_escaper
  meant = repaired(:html, if is_attribute { written } else { damaged })
  text = outcome.text[before.size..outcome.text.size - after.size]
  if outcome.findings.any(it => it.outcome == :flagged(:would_be_markup)) {
    // Only a quotation mark that no backslash ever escaped has no way to be written.
    mark = after.first_bytes(1)
    expect text == written and meant.contains(mark) and mark != " "
    expect damaged.contains("quot;") or damaged.contains("#039;") or is_attribute
  } else if is_attribute or holder.system is none {
    expect text == meant
  } else {
    expect escapes.decode(text, escapes.backslash_escapes(text)) == meant
  }
}
