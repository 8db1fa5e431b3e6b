fn repaired(format: Format, article: Str) -> Text { repair(format, article).text }

fn flags(format: Format, article: Str) -> List<Flag> {
  repair(format, article).findings.filter_map(finding => {
    if finding.outcome is :flagged(flag) { flag } else { none }
  })
}

test "each paragraph gets its own chain, and the layout is kept" {
  article = "\u{feff}# Q&amp;amp;A\r\n\r\n- Itâ€™s\r\n- It\\'s  \r\n\r\n> It‚Äôs"
  expect repaired(:markdown, article) == "\u{feff}# Q&A\r\n\r\n- It’s\r\n- It's  \r\n\r\n> It’s"
  expect repair(:markdown, article).findings.size == 4
}

test "code examples are left alone" {
  code = `it\'s &amp;amp; Ã©`
  example = each("`{code}`", "<code>{code}</code>", "\n\n    {code}\n", "\n~~~\n{code}\n~~~\n")
  format = each(Format.text, Format.markdown)
  expect repaired(format, "Itâ€™s {example} cafÃ©") == "It’s {example} café"
  expect repaired(:html, "Itâ€™s<pre>{code}</pre>cafÃ©") == "It’s<pre>{code}</pre>café"
}

test "escaped markup stays escaped" {
  expect repaired(:html, "<p>&amp;lt;script&amp;gt;</p>") == "<p>&lt;script&gt;</p>"
  expect repaired(:markdown, "&amp;lt;script&amp;gt;") == "&lt;script&gt;"
  expect repaired(:markdown, "&amp;#91;a&amp;#93;(b)") == "&#91;a&#93;(b)"
  expect repaired(:markdown, "[a](b &quot;c&quot;)") == "[a](b &quot;c&quot;)"
  expect repaired(:markdown, "it\\'s\\\\`<b>`") == "it\\'s\\\\`<b>`"
  expect repaired(:text, "&amp;lt;script&amp;gt;") == "&amp;lt;script&amp;gt;"
  expect repaired(:text, "<b title=x &gt;") == "<b title=x &gt;"
}

test "a flagged stretch stays as it is, while its neighbors are repaired" {
  article = "It&#39;s a caf\u{fffd}\n\nÅ›wiat\n\nIt&#39;s"
  expect repaired(:text, article) == "It&#39;s a caf\u{fffd}\n\nÅ›wiat\n\nIt's"
  expect flags(:text, article) == [:lost, :tied(["Å›wiat", "świat"])]
}

test "damage where it isn't safe to repair is flagged" {
  expect flags(:html, `<img alt="cafÃ©">`) == [:inside_markup]
  expect flags(:html, `<a href="?a&amp;b" onclick="f('it\'s')">`) == []
  expect flags(:markdown, "[a](?b&amp;amp;c)") == [:inside_markup]
  expect flags(:markdown, "If x<y then it\\'s less") == [:after_unclosed]
}

test guess_format {
  "a.TXT", "<html>"       => :text
  "a.htm", "a"            => :html
  "html", "<p>a</p>"      => :markdown
  "", "\n<!DOCTYPE html>" => :html
}
