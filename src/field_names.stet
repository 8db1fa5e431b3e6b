// The names that make a field of an attribute, a <meta> or a setting.

// Those of attributes and metas are in lower case, since they match in any case.
pub data Names { attributes: Set<Text>, metas: Set<Text>, settings: Set<Text> }

// Those that --fields knows by itself.
pub const usual = Names {
  attributes: Set.of(["alt", "title", "placeholder", "aria-label"]),
  metas: Set.of(["description", "og:title", "og:description"]),
  settings: Set.of(["title", "description", "summary"]),
}

// Each name that's given to --also counts in all three places.
pub fn given(names: [Text]) -> Names {
  lowered = Set.of(names.map(it => it.lower_ascii()))
  Names { attributes: lowered, metas: lowered, settings: Set.of(names) }
}
