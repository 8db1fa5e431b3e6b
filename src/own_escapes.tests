import ./articles
import ./report

fn report_on(value: Str) -> List<report.Stretch> {
  article = "---\ntitle: {value}\n---\n"
  findings = articles.repair(:text, article, with_fields: true).findings
  report.describe("a", :text, article, findings).stretches
}

// Lists each stretch that's reported, and what becomes of it.
fn summary(value: Str) -> Text {
  report_on(value).map(it => "[{it.original} => {it.repaired else it.flag?.name else ""}]").join("")
}

test summary {
  `"Say \"hi\" \u00e9 \/ C:\\Temp"` => ""
  `'It''s'`                         => ""
  `"Don\\'t"`                       => `[Don\\'t => Don't]`
  `'It''s \"Ã©\"'`                  => `[It''s \"Ã©\" => It''s "é"]`
  `"\"caf\u00c3\u00a9\" \u0026 co"` => `[\"caf\u00c3\u00a9\" \u0026 co => \"café\" \u0026 co]`
  `"\u00e9 Q\u0026amp;amp;A"`       => `[\u00e9 Q\u0026amp;amp;A => \u00e9 Q&amp;A]`
  `"\\\"a\\\""`                     => `[\\\"a\\\" => \"a\"]`
  `"\\u0022a\\u0022"`               => `[\\u0022a\\u0022 => \u0022a\u0022]`
  `"\\\"a\\\" Don\\'t"`             => `[\\\"a\\\" => \"a\"][Don\\'t => Don't]`
  `"\"Don\\'t\""`                   => `[Don\\'t => Don't]`
  `"\u00c3\u00a9 Ã©"`               => `[\u00c3\u00a9 => é][Ã© => é]`
  `"\\u2028a"`                      => `[\\u2028a => \u2028a]`
  `"\"a\" don?t"`                   => `[\"a\" don?t => lost]`
  `"\ud83c"`                        => `[\ud83c => lost]`
  `"\u003c\\u0062>"`                => `[\u003c\\u0062> => would_be_markup]`
  `"&quot;Q&amp;amp;A&quot;"`       => `[&quot;Q&amp;amp;A&quot; => would_be_markup]`
  `'Don\u0027t'`                    => `[Don\u0027t => would_be_markup]`
  `'a\u0027\u0027b'`                => `[a\u0027\u0027b => would_be_markup]`
}

test "the field's own escapes are the last layer of the chain, where they were undone" {
  expect report_on(`"\"caf\u00c3\u00a9\""`)[0].explanation("a").ends_with("""
    damage 1: UTF-8 was read as Windows-1252
      damage 2: escaped with backslashes, Ã as \\u00c3, © as \\u00a9
    """)
}
