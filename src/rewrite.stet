// Puts the repairs into an article. Every byte that the program writes to an article comes from
// here.
import ./findings { Finding, writes_ascii }
import ./syntax { Syntax, is_inert }

// The findings have to be in order, and each repair has to be of the text at its place.
pub fn apply(syntax: Syntax, article: Str, findings: [Finding]) -> Text {
  // Only the repaired stretches change. Flagged stretches, and all between, are copied exactly.
  claim result.bytes == rewritten(article.bytes, findings)

  // Each repair was made from the very text that it replaces.
  claim every finding in findings { fits(article.bytes, finding) }

  // No tag is gained or lost, even where a repair meets the text beside it.
  claim tag_count(result.bytes) == tag_count(article.bytes)

  // A field is judged as HTML, so in Markdown its repair may restore a comma or a dash.
  claim marks(kept_syntax(syntax, findings), result.bytes)
    == marks(kept_syntax(syntax, findings), article.bytes)
  claim every finding in findings { keeps_marks(syntax, finding) }

  // Only a repair can bring in a character that's outside ASCII.
  claim if article.bytes.is_ascii() and findings.all(it => writes_ascii(it)) {
    result.bytes.is_ascii()
  }

  kept = kept_syntax(syntax, findings)
  var output = "", done = 0
  for index, finding in findings {
    invariant done == end_of(findings[..index]) and done <= article.size

    // The output so far is the input so far, with its repairs.
    invariant output.bytes == rewritten_so_far(article.bytes, findings[..index])
    invariant if article.bytes.is_ascii() and findings.all(it => writes_ascii(it)) {
      output.bytes.is_ascii()
    }

    // The output so far has the tags of the input so far, and both or neither end with a <.
    invariant has_same_tags(output.bytes, article.bytes[..done])
    invariant marks(kept, output.bytes) == marks(kept, article.bytes[..done])

    gap = article[done..finding.start]
    stretch = article[finding.start..finding.end]
    proof both_gain(output.bytes, article.bytes[..done], gap.bytes)
    prove article.bytes[..done] + gap.bytes == article.bytes[..finding.start]
    prove article.bytes[..finding.start] + stretch.bytes == article.bytes[..finding.end]
    proof marks_add_up(kept, article.bytes[..finding.start], stretch.bytes)
    output.add(gap)
    match finding.outcome {
      :repaired(made) => {
        if made.before != stretch { panic("a repair is of some other text") }
        if output.bytes.last() == '<' { panic("a stretch begins inside a tag") }
        if marks_in(kept, made.after) != marks_in(kept, stretch) {
          panic("a repair changes markup")
        }

        is_prose = finding.field is none and kept != syntax
        if is_prose and marks_in(syntax, made.after) != marks_in(syntax, stretch) {
          panic("a repair of prose changes Markdown")
        }

        proof inert_adds_nothing(output.bytes, made.after.bytes)
        proof inert_adds_nothing(article.bytes[..finding.start], stretch.bytes)
        output.add(made.after)
      }
      :flagged(_) => output.add(stretch)
    }

    done = finding.end
  }

  proof both_gain(output.bytes, article.bytes[..done], article.bytes[done..])
  output.add(article[done..])
  output
}

// Returns the syntax whose marks stay the same throughout the article.
pub fn kept_syntax(syntax: Syntax, findings: [Finding]) -> Syntax {
  if syntax.is_markdown and findings.any(it => it.field is not none) { :html } else { syntax }
}

// Outside the fields, a repair keeps all the marks of the article's own syntax.
pub spec fn keeps_marks(syntax: Syntax, finding: Finding) -> Bool {
  match finding.outcome {
    :repaired(made) => finding.field is not none
      or marks(syntax, made.after.bytes) == marks(syntax, made.before.bytes)
    :flagged(_) => true
  }
}

fn marks_in(syntax: Syntax, text: [u8]) -> List<u8> {
  claim result == marks(syntax, text)

  text.filter(byte => syntax.is_mark(byte))
}

// The control characters and line breaks, and those that make up the syntax's markup, in order.
pub spec fn marks(syntax: Syntax, text: [u8]) -> [u8] {
  text.filter(byte => is_structural(syntax, byte))
}

spec fn is_structural(syntax: Syntax, byte: u8) -> Bool {
  match byte {
    0..=31 | 127 => true
    '<' | '>' | '[' | ']' | '{' | '}' | '%' | '$' => syntax is not :text
    '(' | ')' | '!' | ':' | '@' | '^' | '*' | '_' | '~' | '`' | '|' | '-' | '+' | '=' | '.' | ' '
      | ',' | '?' => syntax is :markdown | :html_in_markdown
    else => false
  }
}

pub spec fn rewritten(article: [u8], findings: [Finding]) -> [u8] {
  rewritten_so_far(article, findings) + between(article, end_of(findings), article.size)
}

spec fn rewritten_so_far(article: [u8], findings: [Finding]) -> [u8] {
  last = findings.last() else return []
  earlier = findings[..findings.size - 1]
  stretch = match last.outcome {
    :repaired(made) => made.after.bytes
    :flagged(_) => between(article, last.start, last.end)
  }

  rewritten_so_far(article, earlier) + between(article, end_of(earlier), last.start) + stretch
}

pub spec fn fits(article: [u8], finding: Finding) -> Bool {
  match finding.outcome {
    :repaired(made) => made.before.bytes == between(article, finding.start, finding.end)
    :flagged(_) => true
  }
}

spec fn end_of(findings: [Finding]) -> Int {
  if findings.size == 0 { 0 } else { findings[findings.size - 1].end }
}

spec fn between(article: [u8], start: Int, end: Int) -> [u8] {
  if 0 <= start <= end <= article.size { article[start..end] } else { [] }
}

// Counts the places where a browser could begin a tag, a comment or a declaration.
pub spec fn tag_count(text: [u8]) -> Int {
  if text.size == 0 { return 0 }
  rest = text[..text.size - 1]
  last = text[text.size - 1]
  is_tag = ends_with_bracket(rest) and last is 'a'..='z' | 'A'..='Z' | '/' | '!' | '?'
  tag_count(rest) + Int(is_tag)
}

spec fn ends_with_bracket(text: [u8]) -> Bool { text.size > 0 and text[text.size - 1] == '<' }

spec fn has_same_tags(a: [u8], b: [u8]) -> Bool {
  tag_count(a) == tag_count(b) and ends_with_bracket(a) == ends_with_bracket(b)
}

proof fn both_gain(a: [u8], b: [u8], more: [u8]) {
  require has_same_tags(a, b)
  claim has_same_tags(a + more, b + more)

  if more.size > 0 {
    shorter = more[..more.size - 1]
    both_gain(a, b, shorter)
  }
}

proof fn inert_adds_nothing(text: [u8], more: [u8]) {
  require not ends_with_bracket(text), is_inert(more)
  claim has_same_tags(text + more, text)
}

proof fn marks_add_up(syntax: Syntax, a: [u8], b: [u8]) {
  claim marks(syntax, a + b) == marks(syntax, a) + marks(syntax, b)
}
