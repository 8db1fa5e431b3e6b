// Explains what was done to an article, in words for a person and in JSON for a program.
import json { Json }
import unicode
import ./articles { Format }
import ./characters { line_breaks }
import ./damage { Layer, Spellings }
import ./findings { Finding }
import ./search { Flag }

// `failed` names the files and subfolders that couldn't be read or written.
pub data Report { articles: List<Article>, failed: List<Text> = [] }
pub data Article { file: Text, format: Format, stretches: List<Stretch> }

// A stretch has either `repaired` and `damage`, or else `flag`.
pub data Stretch {
  line: Int,
  start: Size,  // in bytes, in the original
  end: Size,
  field: Text? = none,
  original: Text,
  repaired: Text? = none,
  damage: List<Step>? = none,
  flag: Reason? = none,
  readings: List<Text>? = none,
  encoding: Text? = none,
}

pub type Step = entities(Escaping) | backslashes(Escaping) | misread(Misreading)
pub data Escaping { spellings: Map<Text, Text> }
pub data Misreading { written_as: Text, read_as: Text }

pub table Reason      | explanation: Str {
  lost                | "characters were lost outright"
  tied                | "the evidence is tied"
  would_be_markup     | "a repair would turn text into markup"
  unexplained         | "no short chain of damage explains it"
  inside_markup       | "the damage is inside markup"
  inside_escaped_code | "the damage is in a code example whose tags were escaped"
  after_unclosed      | "the damage follows a tag, a link or a backtick that isn't closed"
  page_encoding       | "the page's encoding would spoil a repair that isn't ASCII"
}

pub Report is Json
pub Step is Json { tag = :member("kind") }

pub fn describe(file: Str, format: Format, original: Str, findings: [Finding]) -> Article {
  // Each finding is reported, in its place and with its own text.
  claim result.stretches.size == findings.size
  claim every index, finding in findings { reports(result.stretches[index], original, finding) }

  var stretches = List<Stretch>(), line = 1, counted = 0
  for finding in findings {
    line += line_breaks_in(original[counted..finding.start])
    counted = finding.start
    stretches.push(stretch_of(finding, line, original[finding.start..finding.end]))
  }

  Article { file, format, stretches }
}

fn line_breaks_in(text: Str) -> Int { text.count("\n") + text.count("\r") - text.count("\r\n") }

spec fn reports(stretch: Stretch, original: Str, finding: Finding) -> Bool {
  is_in_place = stretch.start == finding.start
    and stretch.end == finding.end
    and stretch.field == finding.field?.name
    and finding.end <= original.size
    and stretch.original.bytes == original.bytes[finding.start..finding.end]
  is_in_place and match finding.outcome {
    :repaired(made) => stretch.flag is none
      and stretch.repaired == made.after
      and stretch.damage?.size == made.chain.size
    :flagged(_) => stretch.flag is not none and stretch.repaired is none
  }
}

fn stretch_of(finding: Finding, line: Int, original: Str) -> Stretch {
  field = finding.field?.name
  place = Stretch { line, start: finding.start, end: finding.end, field, original }
  match finding.outcome {
    :repaired(made) => Stretch { ..place, repaired: made.after, damage: made.chain.map(step_of) }
    :flagged(:tied(readings)) => Stretch { ..place, flag: :tied, readings }
    :flagged(:page_encoding(encoding)) => Stretch { ..place, flag: :page_encoding, encoding }
    :flagged(flag) => Stretch { ..place, flag: reason_of(flag) }
  }
}

table reason_of(flag: Flag) -> Reason {
  :lost                => :lost
  :tied(_)             => :tied
  :would_be_markup     => :would_be_markup
  :unexplained         => :unexplained
  :inside_markup       => :inside_markup
  :inside_escaped_code => :inside_escaped_code
  :after_unclosed      => :after_unclosed
  :page_encoding(_)    => :page_encoding
}

fn step_of(layer: Layer) -> Step {
  match layer {
    :entities(spellings) => :entities(escaping_of(spellings))
    :backslashes(spellings) => :backslashes(escaping_of(spellings))
    :misread(page) => :misread(Misreading { written_as: "UTF-8", read_as: page.label })
    :windows_as_latin_1 => :misread(Misreading { written_as: "Windows-1252", read_as: "Latin-1" })
  }
}

fn escaping_of(spellings: Spellings) -> Escaping {
  Escaping {
    spellings: Map.of_pairs(spellings.map((character, written) => ("{character}", written))),
  }
}

pub fn Report.to_json(self) -> Text { json.pretty(json.encode(self)) + "\n" }

pub fn Report.flagged_count(self) -> Int {
  @articles.sum(article => article.stretches.count(stretch => stretch.flag is not none))
}

pub fn Report.summary(self) -> Text {
  flagged = @flagged_count()
  repaired = @articles.sum(article => article.stretches.size) - flagged
  articles = @articles.size.with_noun("article", "articles")
  counts = "{articles}: {repaired.with_noun("stretch", "stretches")} repaired, {flagged} flagged"
  if @failed.is_empty() { counts } else { "{counts}; {@failed.size} more failed" }
}

pub fn Stretch.explanation(self, file: Str) -> Text {
  field: Text = if @field is some(name) { " ({name})" } else { "" }
  verdict: Text = if @flag is some(reason) {
    "left unchanged{field}: {reason.explanation}"
  } else {
    "repaired{field}"
  }

  // What follows an unclosed tag can be all the rest of the article.
  original = if @flag == :after_unclosed { @original.cut_in(line_breaks).0 } else { @original[..] }
  var lines: List<Text> = ["{shown(file)}:{@line}: {verdict}", "  was: {shown(original)}"]
  if @repaired is some(text) { lines.push("  now: {shown(text)}") }
  if @encoding is some(name) { lines.push("  encoding: {shown(name)}") }
  if @readings is some(readings) {
    for reading in readings { lines.push("  could be: {shown(reading)}") }
  }

  if @damage is some(steps) {
    for index, step in steps { lines.push("  damage {index + 1}: {step.explanation()}") }
  }

  lines.join("\n")
}

fn Step.explanation(self) -> Text {
  match self {
    :entities(escaping) => "escaped with entities, {escaping.explanation()}"
    :backslashes(escaping) => "escaped with backslashes, {escaping.explanation()}"
    :misread(misreading) => "{misreading.written_as} was read as {misreading.read_as}"
  }
}

fn Escaping.explanation(self) -> Text {
  @spellings.map((character, written) => "{shown(character)} as {written}").join(", ")
}

// Spells out what can't be seen. Backslashes are what the text is about, so none are added.
fn shown(text: Str) -> Text {
  var visible = ""
  for character in text.chars {
    if character == '\n' {
      visible.add("↵")
    } else if character == ' ' or unicode.is_printable(character) {
      visible.push_char(character)
    } else {
      visible.add("⟨U+{Int(character).hex(4).upper_ascii()}⟩")
    }
  }

  visible
}
