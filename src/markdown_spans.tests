fn spans(syntax: Syntax, paragraph: Str) -> Text {
  protected_spans(syntax, paragraph)
    .map(span => {
      "{paragraph[span.start..span.end]}{if span.kind is :in_doubt { "…" } else { "" }}"
    })
    .join(" | ")
}

test spans {
  :text, "a `b` c ``d ` e`` f"                  => "`b` | ``d ` e``"
  :text, "a `` b `c` d"                         => "`c`"
  :text, "`<b` c <i title='`'> d`"              => "`<b` | <i title='`'>"
  :text, "a <code>b</code> 1 < 2"               => "<code>b</code>"
  :text, "if x<y then"                          => "<y then…"
  :text, `a\*b [c](d)`                          => ""
  :markdown, `a\*b \\* it\'s C:\Temp`           => `\*`
  :markdown, "\\`a` b"                          => "\\`"
  :markdown, `\&copy; \&amp;#39; \<b>`          => `\& | \<b`
  :markdown, `[a](b_(c) "d)") e`                => `](b_(c) "d)")`
  :markdown, `[a](b "c) d`                      => `](b "c) d…`
  :html_in_markdown, "`<b>` `<a title='` x'> y" => "`<b>` | `<a title='` x'>…"
}
