// Holds back the repairs that would change a Markdown article's markup. No repair adds or drops a
// bracket or any other mark, but what a mark means can depend on the text around it. Plain text has
// no links, but does have code.
import ./characters { byte_order_mark, line_end }
import ./findings { Finding, is_same_or_held }
import ./markdown_lines { line_at }
import ./markdown_links { Label, Target, labels_in, targets_in }
import ./markdown_spans { starts_tag }
import ./markdown_title
import ./pieces { Piece, Place }
import ./rewrite
import ./syntax { Syntax }

// Holding back one repair can spoil another, as when both are of a link's name. If that goes on
// for longer than this, no repair is made.
const most_rounds = 8

pub fn hold_back(
  syntax: Syntax,
  article: Str,
  pieces: [Piece],
  take findings: List<Finding>,
) -> List<Finding> {
  claim culprits_among(syntax, article, pieces, result).is_empty()

  // It only ever turns a repair into a flag.
  claim result.size == old findings.size
  claim every index, finding in result { is_same_or_held(finding, (old findings)[index]) }

  for _ in 0..most_rounds {
    culprits = culprits_among(syntax, article, pieces, findings)
    if culprits.is_empty() { return findings }
    for index in culprits { findings[index] = findings[index].held() }
  }

  findings.map(it => it.held())
}

// Returns the positions, among `findings`, of the repairs that change the article's markup.
pub fn culprits_among(
  syntax: Syntax,
  article: Str,
  pieces: [Piece],
  findings: [Finding],
) -> List<Size> {
  claim if findings.all(it => it.outcome is :flagged(_)) { result.is_empty() }

  if findings.all(it => it.outcome is :flagged(_)) { return [] }
  uncovers_a_line = findings[0].start == 0
    and findings[0].outcome is :repaired(made)
    and made.after.starts_with(byte_order_mark)
  if not syntax.is_markdown and not uncovers_a_line { return [] }

  repaired = rewrite.apply(syntax, article, findings)
  var in_original = List<Place>(), in_targets = List<Size>()
  if uncovers_a_line {
    in_original.append(uncovered_block(syntax, article, pieces, repaired))
  }

  places = findings.map(it => Place { start: it.start, end: it.end })
  if syntax.is_markdown {
    labels = labels_in(article)
    repaired_labels = labels_in(repaired)
    targets = targets_in(article, labels)
    repaired_targets = targets_in(repaired, repaired_labels)
    in_original.append(relinked(article, labels, repaired, repaired_labels))
    in_original.append(retargeted_fields(findings, article, targets, repaired, repaired_targets))
    in_targets = touching(places, targets.map(it => it.place()))
      + touching(places_once_repaired(findings), repaired_targets.map(it => it.place()))
  }

  touched = touching(places, in_original) + in_targets.filter(it => findings[it].field is none)
  culprits = touched.filter(index => findings[index].outcome is :repaired(_))

  // A field's repairs are made together or not at all.
  fields = culprits.filter_map(index => findings[index].field?.place())
  culprits + touching(places, Set.of(fields).keys())
}

// A field may be a link's title, or have a whole link in it, so it isn't enough that it touches a
// target. Returns the places, in the original, of those whose repairs would change one.
fn retargeted_fields(
  findings: [Finding],
  article: Str,
  targets: [Target],
  repaired: Str,
  repaired_targets: [Target],
) -> List<Place> {
  var places = List<Place>(), repaired_places = List<Place>(), growth = 0
  for finding in findings {
    if finding.field is some(field) {
      if places.last() != field.place() {
        places.push(field.place())
        repaired_places.push(Place { start: field.start + growth, end: field.end + growth })
      }

      repaired_places[places.size - 1].end += growth_of(finding)
    }

    growth += growth_of(finding)
  }

  before = targets_by_field(article, targets, places)
  after = targets_by_field(repaired, repaired_targets, repaired_places)
  var changed = List<Place>()
  for index, place in places {
    if before[index] != after[index] { changed.push(place) }
  }

  changed
}

// Lists the part of each target that's in each field, or none where the field is its title.
fn targets_by_field(text: Str, targets: [Target], fields: [Place]) -> List<List<Text?>> {
  var parts = List.filled(fields.size, List<Text?>())
  for target in targets {
    // The ) that ends a link counts too, since a field's repair can restore one.
    end = target.end + 1
    for index in touching(fields, [Place { start: target.start, end }]) {
      field = fields[index]
      part: Text = text[max(target.start, field.start)..min(end, field.end)]
      parts[index].push(if target.title == field { none } else { part })
    }
  }

  parts
}

// A renderer skips a byte order mark, but not a misread one. So restoring it can turn the first
// line into a block, which is allowed only for a heading. A fence would change all that follows,
// too.
fn uncovered_block(syntax: Syntax, article: Str, pieces: [Piece], repaired: Str) -> List<Place> {
  line = line_at(repaired, byte_order_mark.size, [], follows_text: false)
  is_harmless = match line.kind {
    :fence => return [Place { start: 0, end: article.size }]
    :command | :indented => false
    :heading if syntax.is_markdown =>
      line.opened.is_empty() and markdown_title.can_stand_alone(article, pieces)
    :blank | :rule | :definition | :heading | :row => not syntax.is_markdown
    :text =>
      not syntax.is_markdown or (line.body == line.start and not starts_tag(repaired, line.body))
  }

  if is_harmless { [] } else { [Place { start: 0, end: line_end(article, 0) }] }
}

fn places_once_repaired(findings: [Finding]) -> List<Place> {
  var places = List<Place>(), growth = 0
  for finding in findings {
    start = finding.start + growth
    growth += growth_of(finding)
    places.push(Place { start, end: finding.end + growth })
  }

  places
}

fn growth_of(finding: Finding) -> Int {
  if finding.outcome is :repaired(made) { made.after.size - made.before.size } else { 0 }
}

// Returns the positions of those `places`, which are in order, that overlap one of `others`.
fn touching(places: [Place], others: [Place]) -> List<Size> {
  var positions = List<Size>()
  for other in others {
    first = places.partition_point(it => it.end <= other.start)
    for index in first..places.partition_point(it => it.start < other.end) { positions.push(index) }
  }

  positions
}

// Where a label would gain, lose or switch its definition, returns each label whose name would
// change to or from that label's. The places are in the original.
fn relinked(article: Str, labels: [Label], repaired: Str, repaired_labels: [Label]) -> List<Place> {
  if labels.size != repaired_labels.size { return [Place { start: 0, end: article.size }] }
  if not labels.any(it => it.is_definition) { return [] }

  before = labels.map(it => it.name(article))
  after = repaired_labels.map(it => it.name(repaired))
  defined_before = first_definitions(labels, before)
  defined_after = first_definitions(labels, after)
  var disputed = Set<Text>()
  for index in 0..labels.size {
    if defined_before.get(before[index]) != defined_after.get(after[index]) {
      disputed.extend([before[index], after[index]])
    }
  }

  var places = List<Place>()
  for index, label in labels {
    is_disputed = disputed.has(before[index]) or disputed.has(after[index])
    if is_disputed and before[index] != after[index] { places.push(label.place) }
  }

  places
}

fn first_definitions(labels: [Label], names: [Text]) -> Map<Text, Size> {
  var positions = Map<Text, Size>()
  for index, label in labels {
    if label.is_definition { _ = positions.get_or_insert(names[index], index) }
  }

  positions
}
