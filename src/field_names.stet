// The names that make a field of an attribute, a <meta> or a setting.

// Those of attributes and metas are in lower case, since they match in any case.
pub data Names { attributes: Set<Text>, metas: Set<Text>, settings: Set<Text> }

// Those that --fields knows by itself.
pub const usual = Names {
  attributes: Set.of(["alt", "title", "placeholder", "aria-label"]),
  metas: Set.of(["description", "og:title", "og:description"]),
  settings: Set.of(["title", "description", "summary"]),
}

// One use of --also, such as "subtitle,data-tooltip".
pub type NameList = Text
  where is_list(it), "takes names of ASCII letters, digits, -, _, : and ., with commas between them"

const name_bytes = ascii_set_where(c => c.is_letter() or c.is_digit() or c is '-' | '_' | ':' | '.')

fn is_list(list: Str) -> Bool {
  list.split(',').all(name => not name.is_empty() and name.bytes.all(it => name_bytes.has(it)))
}

pub fn names_in(lists: [NameList]) -> List<Text> {
  lists.flat_map(list => list.split(',').map(name => "{name}"))
}

// Each name that's given to --also counts in all three places.
pub fn given(names: [Text]) -> Names {
  // It only matters which names are given, and not in what order or how often.
  claim every name: Text { result.settings.has(name) == names.has(name) }
  claim every name: Text {
    result.attributes.has(name) == names.any(it => it.lower_ascii() == name)
  }

  claim result.metas == result.attributes

  lowered = Set.of(names.map(it => it.lower_ascii()))
  Names { attributes: lowered, metas: lowered, settings: Set.of(names) }
}
