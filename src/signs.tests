test has_damage {
  :text, "Q&amp;A"                    => true
  :markdown, "Q&amp;A"                => true
  :html, "Q&amp;A"                    => false
  :html, "Q&amp;amp;A"                => true
  :text, "a&nbsp;&lt;b&gt;"           => true
  :markdown, "a&nbsp;&lt;b&gt; &#42;" => false
  :text, `it\'s`                      => true
  :text, `it\\'s`                     => true
  :html, `it\&#39;s`                  => true
  :text, `it\u2019s`                  => true
  :text, `\\server\share`             => false
  :text, "déjà vu, cafÃ©"             => true
  :html, "caf&Atilde;&copy;"          => true
  :text, "it\u{92}s"                  => true
  :markdown, "5Â&nbsp;km"             => true
}

test "good writing has no signs of damage" {
  text = each(
    "“CAFÉ” — São Paulo, NÃO, âme, Ærø",
    "„Fuß“ ist größer",
    "¿Qué? ¡SÍ! 5 °C, m², NESCAFÉ®",
    "Ці файли відкрито. Всё хорошо.",
    "设置Wi-Fi网络",
    "Tiếng Việt ĐÃ LƯU",
  )
  expect not has_damage(each(Syntax.all), text) and not has_loss(text)
}

test has_loss {
  "caf\u{fffd}"                  => true
  "cafï¿½"                       => true
  "don?t"                        => true
  "it???s"                       => true
  "itâ??s"                       => true
  "â€œyesâ€ he said"             => true
  "â€œyesâ€"                     => true
  "voilÃ  tout"                  => true
  "Done.Â Next"                  => true
  "â€œyesâ€\u{9d}"               => false
  "itâ€&trade;s"                 => false
  "Why?Then page?s=1 or page?id" => false
  "page?s_id=1 or page?t[0]=a"   => false
  "ðŸ‘"                          => true
  "ðŸ&lsquo;&lsaquo; ðŸ‘‹"       => false
  "IRMÃ E"                       => false
}

test "a word that ends like a contraction with â for its apostrophe is a loss" {
  word =
    each("itâs", "Iâd", "youâll", "weâre", "Iâve", "donât", "nât", "Iâm", "caféâs", "cafe\u{301}âs")
  expect has_loss(each("", "a ", "(") + word + each("", " a", ".", "-a", "&nbsp;a", `\"`))
}

test "an â that doesn't begin a contraction's ending is a letter" {
  expect not has_loss(
    each(
      "mât dégât cât pâle âme",
      "âs 1990âs âSaveâ a â b",
      "pâsé blâs&eacute; blâs\\u00e9 renâtre",
      "Siâm XIâm Iâme",
    )
  )
}

test has_dropped_byte {
  "Ãndice de pÃ¡ginas"  => true
  "Ã?ndice de pÃ¡ginas" => true
  "Ärger für den cafÃ©" => false
  "Straße am cafÃ©"     => false
  "Ärger"               => false
  "Ã&copy;tÃ©"          => false
}
