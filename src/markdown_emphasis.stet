// Works out whether repairs would change what a renderer emphasizes or strikes through. A run of *,
// _ or ~ can open or close according to the characters on either side, which a repair may change.
import unicode
import ./pieces { Piece, Place }

data Run {
  place: Place,
  mark: u8,
  scope: Size,  // is the same for runs that no bracket, table cell or line break divides
  left: Neighbor,
  right: Neighbor,
}

type Neighbor = space | punctuation | symbol | letter

type Dialect =
  | commonmark
  | github   // which, like older renderers, doesn't count a symbol such as © as punctuation
  | rustdoc  // in which ~~ can open before anything but a space

const notable = ascii_set("*_~[]|\n\\")

// Looking further back for an opening run would take quadratic time.
const deepest_nesting = 64

// Returns the runs in `original` that may pair differently in `repaired`, each with the byte on
// either side. `pieces` are the original's.
pub fn changes(original: Str, repaired: Str, pieces: [Piece]) -> List<Place> {
  before = runs_in(original)
  after = runs_in(repaired)
  if before.size != after.size { return [Place { start: 0, end: original.size }] }

  var changed = List<Place>()
  for paragraph in paragraphs_of(before, pieces) {
    touched = paragraph.filter(index => before[index].neighbors() != after[index].neighbors())
    for dialect in Dialect.all {
      altered = touched.filter(index => before[index].roles(dialect) != after[index].roles(dialect))
      if altered.is_empty() { continue }
      pairs = pairs_of(dialect, paragraph, before)
      if pairs is none or pairs != pairs_of(dialect, paragraph, after) {
        changed.extend(altered.map(index => widened(before[index].place)))
      }
    }
  }

  changed
}

fn widened(place: Place) -> Place { Place { start: max(place.start - 1, 0), end: place.end + 1 } }

fn Run.neighbors(self) -> (Neighbor, Neighbor) { (@left, @right) }

data Roles { can_open: Bool, can_close: Bool }

fn Run.roles(self, dialect: Dialect) -> Roles {
  left = @left.read_by(dialect)
  right = @right.read_by(dialect)
  is_eager = dialect is :rustdoc and @mark == '~' and @size() > 1
  starts_word = right is :letter or (right is :punctuation and (left is not :letter or is_eager))
  ends_word = left is :letter or (left is :punctuation and right is not :letter)

  // An underscore in the middle of a word does nothing.
  Roles {
    can_open: starts_word and (@mark != '_' or left is not :letter),
    can_close: ends_word and (@mark != '_' or right is not :letter),
  }
}

fn Neighbor.read_by(self, dialect: Dialect) -> Neighbor {
  if self is not :symbol { self } else if dialect is :github { :letter } else { :punctuation }
}

// Returns the positions of the runs that may be in prose, for each series of pieces with no gap.
fn paragraphs_of(runs: [Run], pieces: [Piece]) -> List<List<Size>> {
  var paragraphs = List<List<Size>>(), paragraph = List<Size>(), next = 0, done = 0
  for piece in pieces {
    if piece.start > done and not paragraph.is_empty() {
      paragraphs.push(replace(edit paragraph, []))
    }

    done = piece.end
    while next < runs.size and runs[next].place.start < piece.end {
      is_inside = runs[next].place.start >= piece.start
      if is_inside and piece.kind is not :code | :markup { paragraph.push(next) }
      next += 1
    }
  }

  paragraphs.push(paragraph)
  paragraphs
}

// Pairs the runs as a renderer does. Returns none if a pair reaches out of its scope, since a link
// or the end of a block may then keep it apart.
fn pairs_of(dialect: Dialect, paragraph: [Size], runs: [Run]) -> List<(Size, Size)>? {
  var pairs = List<(Size, Size)>(), open = List<(Size, Int)>()
  for index in paragraph {
    run = runs[index]
    var unused = run.size()
    while unused > 0
        and open.find_last_where(((opener, _)) => can_pair(dialect, runs[opener], run))
          is some(at) {
      (opener, opener_unused) = open[at]
      if runs[opener].scope != run.scope { return none }
      pairs.push((opener, index))
      open.truncate(at)
      if opener_unused > unused { open.push((opener, opener_unused - unused)) }
      unused -= opener_unused
    }

    if unused > 0 and run.roles(dialect).can_open { open.push((index, unused)) }
    if open.size > deepest_nesting { return none }
  }

  pairs
}

fn Run.size(self) -> Int { @place.end - @place.start }

fn can_pair(dialect: Dialect, opener: Run, closer: Run) -> Bool {
  if not closer.roles(dialect).can_close or opener.mark != closer.mark { return false }
  if opener.mark == '~' { return opener.size() == closer.size() }

  // This is CommonMark's "rule of three", which lets *a**b**c* nest.
  is_ambiguous = opener.roles(dialect).can_close or closer.roles(dialect).can_open
  not is_ambiguous or (opener.size() + closer.size()) % 3 != 0 or opener.size() % 3 == 0
}

fn runs_in(text: Str) -> List<Run> {
  var runs = List<Run>(), scope = 0, outer_scopes = List<Size>(), at = 0
  while at < text.size and text.bytes[at..].find_in(notable) is some(offset) {
    start = at + offset
    at = start + 1
    match text[start] {
      '\\' => if text.get(at) != '\n' { at += 1 }
      '[' => {
        outer_scopes.push(scope)
        scope = at
      }
      ']' => scope = outer_scopes.pop() else at
      '|' | '\n' => {
        outer_scopes.clear()
        scope = at
      }
      else => {
        while text.get(at) == text[start] { at += 1 }
        runs.push(run_at(text, Place { start, end: at }, scope))
      }
    }
  }

  runs
}

fn run_at(text: Str, place: Place, scope: Size) -> Run {
  var earlier = text[..place.start].trim_prefix("\u{feff}"), later = text[place.end..]
  (left, right) = (neighbor_of(earlier.next_back()), neighbor_of(later.next_char()))
  Run { place, mark: text[place.start], scope, left, right }
}

fn neighbor_of(character: Char?) -> Neighbor {
  found = character else return :space
  if found is 'a'..='z' | 'A'..='Z' { return :letter }
  if found is ' ' | '\t' | '\n' | '\r' | '\u{c}' or unicode.category(found) is :space_separator {
    return :space
  }

  if not unicode.is_punctuation_or_symbol(found) { return :letter }
  if Int(found) < 128 or unicode.category(found).label.starts_with("P") {
    :punctuation
  } else {
    :symbol
  }
}
