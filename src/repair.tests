import ./reversals

// Returns whether taking one layer of references off `before` passes the check.
fn may_decode(syntax: Syntax, before: Str) -> Bool {
  reversal = reversals.undo_entities(before, _ => true) else panic("no layer comes off")
  check(syntax, before, reversal.text, [reversal.layer]) is not none
}

test "a chain has to reproduce the original" {
  expect check(:text, "cafÃ©", "café", [:misread(:windows_1252)])?.after == "café"
  expect check(:text, "cafÃ©", "cafe", [:misread(:windows_1252)]) is none
  expect check(:text, "cafÃ©", "café", [:misread(:mac_roman)]) is none
  expect check(:text, "cafÃ©", "café", []) is none
}

test "no kind of article gains a tag, half of one, or a control character" {
  before = each(
    "&lt;script&gt;",
    "&lt;/p",
    "&lt;!--",
    "&lt;?php",
    "<&#98;>",
    "a &lt;",
    "x&gt;",
    "&#27;[2J",
    "a&#10;b",
  )
  expect not may_decode(each(Syntax.all), before)
}

test may_decode {
  :text, "1 &lt; 2, so open Settings &gt; Help" => true
  :text, "2 &#42; 3"                            => true
  :markdown, "Q&amp;A isn&#39;t"                => true
  :markdown, "&gt; quote"                       => false
  :markdown, "&#91;go&#93;(javascript:x)"       => false
  :markdown, "&#49;. item"                      => false
  :markdown, "a &#92;"                          => false
  :markdown, "a &#92;*b*"                       => false
  :markdown, "C:&#92;Temp"                      => true
  :html, "Q&amp;amp;A &amp;lt;b&amp;gt;"        => true
  :html, "1 &lt; 2"                             => false
  :html, "?a=1&amp;copy=2"                      => false
  :html_in_markdown, "Q&amp;A"                  => false
  :html_in_markdown, "&#42;a&#42;"              => false
}
