import ./layout

fn prose(article: Str) -> Text {
  layout.as_written(:markdown, article).pieces
    .filter(piece => piece.kind is :prose(_))
    .map(piece => article[piece.start..piece.end].trim())
    .join("|")
}

test prose {
  "a <?php $b->c ?> d"                              => "a|d"
  "a <?php $b->c\n\nd"                              => "a"
  "a `<?php` b `?>` c"                              => "a|b|c"
  "    <?php\na ?>"                                 => "a ?>"
  "a <?xml:namespace /> b ?>"                       => "a|b ?>"
  "a <?php $b->c('<tt>') ?><?= $b->c('</tt>') ?> e" => "a|e"
}
