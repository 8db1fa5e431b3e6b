fn repaired(syntax: Syntax, stretch: Str) -> Text? {
  :repaired(made) = try judge(syntax, stretch) else return none
  made.after
}

fn flag(syntax: Syntax, stretch: Str) -> Flag? {
  :flagged(reason) = try judge(syntax, stretch) else return none
  reason
}

test repaired {
  :text, "It&amp;amp;#39;s"                      => "It's"
  :text, `It\\\'s \\\"on\\\"`                    => `It's "on"`
  :text, "ItÃ¢â‚¬â„¢s"                           => "It’s"
  :text, "It&amp;acirc;&amp;euro;&amp;trade;s"   => "It’s"
  :text, `It\u00e2\u20ac\u2122s \u0026amp; more` => "It’s & more"
  :text, `It\&#039;s a caf√©`                    => "It's a café"
  :text, "It\u{92}s"                             => "It’s"
  :text, "ÐŸÑ€Ð¸Ð²ÐµÑ‚"                          => "Привет"
  :markdown, "&amp;lt;b&amp;gt; is bold"         => "&lt;b&gt; is bold"
  :markdown, "5Â&nbsp;km"                        => "5\u{a0}km"
  :html, "Q&amp;amp;A isn&amp;#39;t"             => "Q&amp;A isn&#39;t"
  :html, "caf&Atilde;&copy; &amp; &lt;b&gt;"     => "café &amp; &lt;b&gt;"
  :html, `isn\&#39;t &lt;b&gt;`                  => "isn't &lt;b&gt;"
}

test "only the layers that there's evidence for are undone" {
  expect repaired(:text, `Q&amp;A on \\\\server`) == `Q&A on \\\\server`
  expect repaired(:text, "NESCAFÉ® &amp; co") == "NESCAFÉ® & co"
  expect repaired(:html, `caf&eacute; isn\'t`) == "caf&eacute; isn't"
  expect judge(:html, "Q&amp;A in the caf&eacute;") is none
  expect judge(:text, "NESCAFÉ®") is none
}

test "the chain is in the order that the damage happened" {
  :repaired(made) = judge(:text, "caf&Atilde;&copy;") else panic("not repaired")
  expect made.chain is [:misread(:windows_1252), :entities(_)]
}

test "a lone clump for a common character is enough" {
  text = each("não", "a – b", "a ✓ b", "go→ b", "\u{feff}Help", "MÔNICA", "a ” b")
  page = each(CodePage.windows_1252, CodePage.latin_1, CodePage.mac_roman)
  expect repaired(:text, page.decode(text)) == text
}

test "an accent that's shown by itself is repaired along with its sentence" {
  text = "It’s (\u{340}), isn’t it – très déjà…"
  expect repaired(:text, CodePage.mac_roman.decode(text)) == text
}

test "a word in capitals that only looks like a clump isn't changed" {
  expect judge(:text, each("“AMANHÃ”", "«IRMÃ»", "«\u{a0}IRMÃ\u{a0}»")) is none
  expect flag(:text, "AMANHÃ…") == :tied(["AMANHÃ…", "AMANHÅ"])
}

test "a doubled backslash is undone only along with a stray one" {
  expect repaired(:text, `It\\u2019s in C:\\\\Temp`) == `It’s in C:\Temp`
  expect flag(:text, `C:\\Temp`) == :tied([`C:\\Temp`, `C:\Temp`])
  expect judge(:markdown, `C:\\Temp`) is none
}

test "weak clumps add up" {
  expect flag(:text, "Å›wiat") == :tied(["Å›wiat", "świat"])
  expect repaired(:text, "Å›wiat, Å›lad, Å›roda, Å›wit") == "świat, ślad, środa, świt"
}

test "HTML's own references don't hide a weak clump" {
  expect flag(:html, "&Aring;&rsaquo;wiat") == :tied(["&Aring;&rsaquo;wiat", "świat"])
  expect repaired(:html, "&Aring;&rsaquo;".repeat(4)) == "śśśś"
  expect judge(:html, "NESCAF&Eacute;&reg; &amp; co") is none
}

test flag {
  :text, "It&#39;s a caf\u{fffd}"     => :lost
  :text, "It&#39;s a caf&amp;#65533;" => :lost
  :text, "Ã¢â‚¬Å“yesÃ¢â‚¬"            => :lost
  :text, "&lt;script&gt;"             => :would_be_markup
  :text, "&amp;lt;script&amp;gt;"     => :would_be_markup
  :text, `\u003cscript\u003e`         => :would_be_markup
  :text, "café-cafÃ©"                 => :unexplained
}

test "a chain can be eight layers long, and a longer one isn't half undone" {
  expect repaired(:text, "Q&" + "amp;".repeat(8) + "A") == "Q&A"
  expect flag(:text, "Q&" + "amp;".repeat(9) + "A") == :unexplained
}
