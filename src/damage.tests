fn html_escaper() -> Layer { :entities(Map.of_pairs([('&', "&amp;"), ('\'', "&#39;")])) }
fn quote_escaper() -> Layer { :backslashes(Map.of_pairs([('\'', `\'`)])) }

test "each layer does its own damage" {
  expect html_escaper().apply(`Q&A's "best"`) == `Q&amp;A&#39;s "best"`
  expect quote_escaper().apply("it's") == `it\'s`
  expect Layer.misread(:windows_1252).apply("café") == "cafÃ©"
  expect Layer.windows_as_latin_1.apply("café’s") == "café\u{92}s"
}

test "a chain is applied from first to last" {
  expect apply([], "it's") == "it's"
  expect apply([quote_escaper(), html_escaper(), html_escaper()], "it's") == `it\&amp;#39;s`
  expect apply([html_escaper(), quote_escaper()], "it's") == "it&#39;s"
}
