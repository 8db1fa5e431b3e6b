import ./articles

// Returns the repaired page, and then each flag.
fn in_xml(page: Str) -> Text {
  outcome = articles.repair(:html, page, with_fields: true, name: "a.xhtml")
  flags = outcome.findings.filter_map(finding => {
    if finding.outcome is :flagged(flag) { " [{"{flag}".cut('(').0}]" } else { none }
  })

  outcome.text + flags.join("")
}

test in_xml {
  "&amp;ldquo;Q&amp;amp;A&amp;nbsp;&amp;lt;"    => "“Q&amp;A\u{a0}&lt;"
  "&amp;quot;&amp;apos; a&amp;#233;&amp;#xE9;"  => "&quot;&apos; a&#233;&#xE9;"
  "It&amp;#146;s a&amp;#X41;"                   => "It’s aA"
  `caf&eacute; it\'s`                           => "caf&eacute; it's"
  "It’s it&amp;rsquo;s"                         => "It’s it’s"
  "a&amp;lbrace; it&amp;rsquo;s"                => "a&amp;lbrace; it’s [would_be_markup]"
  "a&amp;LT; b&amp;AMP; c&amp;#1;"              => "a&amp;LT; b&amp;AMP; c&amp;#1; [would_be_markup] [would_be_markup] [would_be_markup]"
  `<a title="a&amp;QUOT;" alt="b&amp;eacute;">` => `<a title="a&amp;QUOT;" alt="bé"> [would_be_markup]`
  "---\ntitle: It&amp;rsquo;s\n---\n"           => "---\ntitle: It’s\n---\n"
}

test "an ASCII page in an older encoding gets neither the character nor its name" {
  page = `<?xml version="1.0" encoding="latin1"?><p title="%">Q&amp;amp;A %</p>`.replace(
    "%",
    "It&amp;rsquo;s",
  )
  expect in_xml(page) == page.replace("amp;amp;", "amp;") + " [page_encoding]".repeat(2)
}

test "repairs are held back once HTML takes some of XML's markup for text" {
  expect in_xml(`Ã©<iframe/><b c=" \u0022 "/>`).starts_with(`é<iframe/><b c=" \u0022 "/> [`)
  sound = `<!DOCTYPE a [ <!ENTITY b "'"> ]><!-- ' --><![CDATA[ <a ]]><a b='>'/> 1 < 2 `
  expect in_xml("{sound}Ã©") == "{sound}é"
}
