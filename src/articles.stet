// Repairs a whole article.
import ./characters { byte_order_mark }
import ./encodings { older_encoding }
import ./escapes { decode_references, unescape_fully }
import ./field_repair
import ./fields { Field }
import ./findings { Finding, writes_ascii }
import ./front_matter
import ./guards
import ./layout
import ./markdown_guard
import ./open_tags
import ./pages { Page }
import ./pieces { Layout, Piece, Place, parts_outside }
import ./prose
import ./rewrite { fits, keeps_marks, kept_syntax, marks, rewritten, tag_count }
import ./search { Flag }
import ./signs
import ./syntax { Syntax }
import ./within_xml

pub table Format | syntax: Syntax {
  text           | :text
  markdown       | :markdown
  html           | :html
}

// The findings are in order, and their positions are in the original.
pub data Repaired { text: Text, findings: List<Finding> }

// With fields, `also` names more of them. The file's `name` can make a page XML.
pub fn repair(
  format: Format,
  article: Str,
  with_fields: Bool = false,
  also: [Text] = [],
  name: Str = "",
) -> Repaired {
  // Nothing changes but the stretches that are reported as repaired.
  claim result.text.bytes == rewritten(article.bytes, result.findings)
  claim every finding in result.findings { fits(article.bytes, finding) }

  // Only --fields brings in a field. What's reported for one is inside one that was found.
  claim with_fields or result.findings.all(it => it.field is none)
  claim every finding in result.findings {
    if finding.field is some(field) {
      fields_in(format.syntax, article, also).has(field)
        and field.contains(finding.start, finding.end)
    }
  }

  // Apart from the fields, code examples are left alone, and so is all else that isn't prose,
  // whether the article is read as it was meant or as it's written.
  claim every finding in result.findings {
    finding.field is not none or keeps_out_of_code(finding, layout.divide(format.syntax, article))
  }

  claim every finding in result.findings {
    finding.outcome is :flagged(_)
      or finding.field is not none
      or layout.as_written(format.syntax, article).is_only_prose(finding.start, finding.end)
  }

  // No other repair touches front matter, or a misread byte order mark that hides it, in any
  // format.
  claim every piece in front_matter.pieces_in(article) {
    every finding in result.findings {
      finding.outcome is :flagged(_)
        or finding.field is not none
        or piece.avoids(finding.start, finding.end)
    }
  }

  // The article has exactly as many tags as it had.
  claim tag_count(result.text.bytes) == tag_count(article.bytes)

  // It has the same lines, and the same brackets and other marks in the same order. A field in
  // Markdown only has to keep those of HTML.
  claim if not with_fields or format is not :markdown {
    marks(format.syntax, result.text.bytes) == marks(format.syntax, article.bytes)
  }

  claim marks(kept_syntax(format.syntax, result.findings), result.text.bytes)
    == marks(kept_syntax(format.syntax, result.findings), article.bytes)
  claim every finding in result.findings { keeps_marks(format.syntax, finding) }

  // No repair is made that the comparison of Markdown's links would object to.
  claim if format is :markdown {
    markdown_guard.culprits_among(
      :markdown,
      article,
      layout.divide(:markdown, article).pieces,
      result.findings,
    ).is_empty()
  }

  // An ASCII page that declares an older encoding is still ASCII, so no browser can misread it.
  // Front matter is no part of the page.
  claim if format is :html and older_encoding(front_matter.page_after(article)) is not none {
    result.findings.all(it => writes_ascii(it))
      and (result.text.bytes.is_ascii() or not article.bytes.is_ascii())
  }

  divided = layout.divide(format.syntax, article)
  page = if format is :html { page_of(name, article) } else { Page {} }
  open = open_tags.find(format.syntax, article, divided.pieces, with_fields)
  found: List<Field> = if with_fields {
    fields.find(format.syntax, article, divided, open.assumed, also)
  } else {
    []
  }

  outside = examine_outside_fields(format, article, divided, found)
  inside = examine_fields(format, article, found, page)
  findings = guards.hold_back(format.syntax, article, divided.pieces, page, open, outside, inside)
  Repaired { text: rewrite.apply(format.syntax, article, findings), findings }
}

fn page_of(name: Str, article: Str) -> Page {
  Page {
    encoding: older_encoding(front_matter.page_after(article)),
    is_xml: within_xml.is_xml(name, article),
  }
}

spec fn fields_in(syntax: Syntax, article: Str, also: [Text]) -> [Field] {
  divided = layout.divide(syntax, article)
  open = open_tags.find(syntax, article, divided.pieces, with_fields: true)
  fields.find(syntax, article, divided, open.assumed, also)
}

// Nothing in code is even reported. A repair touches no code, escaped example, tag or link target.
spec fn keeps_out_of_code(finding: Finding, divided: Layout) -> Bool {
  divided.is_outside_code(finding.start, finding.end)
    and (finding.outcome is :flagged(_) or divided.is_only_prose(finding.start, finding.end))
}

fn examine_fields(format: Format, article: Str, found: [Field], page: Page) -> List<Finding> {
  claim every finding in result {
    finding.field is some(field) and found.has(field) and field.contains(finding.start, finding.end)
  }

  claim page.encoding is none or result.all(it => writes_ascii(it))

  found.flat_map(field => {
    field_repair.examine(format.syntax, field, article[field.start..field.end], page)
  })
}

fn examine_outside_fields(
  format: Format,
  article: Str,
  divided: Layout,
  found: [Field],
) -> List<Finding> {
  claim every finding in result {
    finding.field is none and keeps_out_of_code(finding, divided)
  }

  holes = found.map(it => it.with_quotes())
  divided.pieces.flat_map(piece => examine_around(holes, format, article, piece))
}

fn examine_around(holes: [Place], format: Format, article: Str, piece: Piece) -> List<Finding> {
  claim every finding in result { may_report(piece, finding) }

  parts_outside(piece, holes).flat_map(part => examine(format, part, article[part.start..part.end]))
}

spec fn may_report(piece: Piece, finding: Finding) -> Bool {
  piece.contains(finding.start, finding.end)
    and finding.field is none
    and piece.kind is not :escape | :comment_opening | :code(_)
    and (finding.outcome is :flagged(_) or piece.kind is :prose(_))
}

pub fn examine(format: Format, piece: Piece, text: Str) -> List<Finding> {
  require text.size == piece.end - piece.start
  claim every finding in result { may_report(piece, finding) }

  flag: Flag = match piece.kind {
    :prose(syntax) => return prose.examine(syntax, text, piece.start)
    :escaped_code(syntax) if search.judge(syntax, text) is not none => :inside_escaped_code
    :lone_code => :tied([text, decode_references(text)])
    :hiding_mark => :would_be_markup
    :markup if is_markup_damaged(text) => :inside_markup
    :template(syntax) if is_template_damaged(syntax, text) => :inside_markup
    :in_doubt if shows_damage_or_loss(format.syntax, text) => :after_unclosed
    :escape | :comment_opening | :code(_) => return []
    :escaped_code(_) | :markup | :template(_) | :in_doubt => return []
  }

  [Finding { start: piece.start, end: piece.start + text.trim_end().size, outcome: :flagged(flag) }]
}

// Attributes and front matter have backslashes of their own, and one layer of references.
fn is_markup_damaged(text: Str) -> Bool {
  signs.has_damage(:html, text.replace(`\`, "")) or signs.has_loss(unescape_fully(text).text)
}

// A template's tag has backslashes of its own too, but is otherwise judged as prose is.
fn is_template_damaged(syntax: Syntax, text: Str) -> Bool {
  search.judge(syntax, text.replace(`\`, "")) is not none or is_markup_damaged(text)
}

fn shows_damage_or_loss(syntax: Syntax, text: Str) -> Bool {
  signs.has_damage(syntax, text) or signs.has_loss(signs.as_seen(syntax, text))
}

table format_of_extension(extension: Str) -> Format? {
  "txt" or "text"            => :text
  "md" or "markdown"         => :markdown
  "html" or "htm" or "xhtml" => :html
  else                       => none
}

// Returns none if the name isn't an article's.
pub fn format_of_name(name: Str) -> Format? {
  (_, extension) = name.cut_last('.')
  format_of_extension((try extension).lower_ascii())
}

// Markdown is the safe guess, since its rules guard both its own markup and HTML's.
pub fn guess_format(name: Str, article: Str) -> Format {
  start = article.trim_prefix(byte_order_mark).trim_start().bytes
  is_page = ["<!doctype html", "<html", "<?xml"].any(it => start.starts_with_no_case_ascii(it))
  format_of_name(name) else if is_page { :html } else { :markdown }
}
