# Notes

## Rules that must always hold
1. Applying the reported damage to a repaired stretch gives back the original exactly.
2. A repair never turns visible text into an active tag, or ends an attribute. In Markdown, it
   doesn't make, break or change a link in brackets or code either, whatever the line endings, apart
   from the text of a link's title with `--fields`. The only block that it may bring back is a
   heading behind a misread byte order mark. Emphasis and strikethrough aren't active tags: a repair
   never adds or drops a `*`, `_` or `~`, but they may then pair differently.
3. A stretch whose evidence is tied, or that has lost characters, stays as it is and is flagged.
4. Code examples are left alone, and so is a code element whose tags were escaped, as in
   `&lt;code&gt;`. A template's tags and highlighted examples come out byte for byte as they went
   in. PHP or a highlighted example whose tags were escaped is prose, and so is the text between
   `\<code>` and `\</code>` in Markdown.
5. Nothing changes without being reported, and text that shows no damage doesn't change.
6. The original articles are never overwritten.
7. A repair never spoils a character that a browser showed correctly. So an ASCII page that declares
   an encoding other than UTF-8 stays ASCII, and its declaration never changes. This doesn't cover a
   page that already has characters outside ASCII, or that declares no encoding.
8. Where a paragraph has the same letter both escaped and misread, a repair never turns either into
   something else.
9. Front matter comes out byte for byte as it went in, in every format, apart from the text of its
   fields with `--fields`.
10. With `--fields`, a browser, renderer or site generator finds the same tags, attributes, link
    targets and settings as before, and only the fields' text differs. Front matter that was valid
    stays valid.
11. Rules 1 and 2 hold for a field as it's written in the file, and rule 2 even when a generator
    puts the field into a page unescaped. A repair never adds an escape or changes the quoting.
12. Without `--fields`, no field is repaired or reported by itself. `--also` turns on `--fields`.
13. The order of the names for `--also`, and giving one twice, change nothing. A value that's a
    field without `--also` is the same field with it.
14. A page that's XML, and was well-formed, is still well-formed.

## Other rules
- A stretch is repaired completely or not at all.
- A loss holds back its whole stretch. Where words are judged one by one, a tie holds back one word.
- For the rule on `itâs`, a word is a run of letters in any script, with their accents. The endings
  count only in the case that README.md gives, so `DONâT` isn't noticed.
- What's left of an emoji stands as a word if it has white space, the stretch's edge, or ASCII other
  than a letter on each side, or is in curly quotation marks. It may have `?` for the lost bytes. A
  lone `â`, which is all that's left of ⏏, is good text. In Windows-1251, only an emoji of four
  bytes counts.
- HTML reads `&#152;` as `˜`. Where that would complete a clump in Windows-1251, as in `FР“С˜r`,
  it's damage that no chain explains, so it's flagged.
- Where layers could have come in either order with the same result, one order is reported. Where
  several code pages give the same text, the likeliest is reported.
- A separate accent that Mac Roman misreads as Windows-1252 does a letter is believed where
  Vietnamese, Romanian, Polish or Lithuanian would put it. If the stretch has other separate
  accents, it's believed on any vowel or `d h l m n r s t z`. Elsewhere, the words are judged one by
  one.
- It's a tie if the stretch also has that letter, as in `It‚Äôs Jo&atilde;o, JoÃ£o`. So is a word
  that would gain the letter where the stretch already has the accent, as in `ba&#803;n baÃ£n`.
- A stretch is a tie if its chain would make a word that reads well into a very odd one, as in
  `Fuß“ itâ€™s`, or would swallow a letter at a word's end that the stretch has elsewhere, as in
  `NESCAFÉ® CAFÃ‰`.
- Code is anything in backticks or a fence, an indented block, a line that begins with `$ `, a
  comment, PHP, a CDATA section, a highlighted example, or an element such as `<code>`, `<pre>`,
  `<kbd>` or `<script>`. In an HTML article, only the last five count. Damage in code isn't
  reported.
- In Markdown, a tag behind a backslash is text, even in a pair such as `\<code>` and `\</code>`,
  except in a block of HTML. So is a `<!--` in mid-line that its paragraph, heading or table row
  doesn't close. Any other comment that never ends is flagged as `after_unclosed` if it shows
  damage.
- In Markdown and plain text, a comment or a code element is unclear if it has words in it, and its
  ending would be in a code span or a fence if there were no tags. If it begins in mid-sentence, an
  indented line, a `$ ` line and a fence that never ends count too. All from there to the next blank
  line after its ending is left alone, or after a fence all the rest of the article, and is flagged
  as `after_unclosed` if it shows damage.
- PHP begins with `<?php` or `<?=`. If it or a CDATA section never ends, the rest of the article is
  left alone, and flagged as `after_unclosed` if it shows damage.
- A template's opening begins nothing in an escaped example or in another template either. A
  backslash in front doesn't stop it. In Markdown, a line with only `>` marks is blank.
- A template's tag that's wholly inside an HTML tag or a link's target is judged as part of that.
- A fence, a backtick or a tag that's left open in a highlighted example ends with it, unless it
  comes before a second highlight opening in that example. After more than eight examples that each
  hide the next in this way, the rest is left alone, and flagged as `after_unclosed` if it shows
  damage.
- On a site that runs no generator, a tag that's left open in a highlighted example or in an HTML
  page's front matter runs on. Prose that it would take in is left alone if it has an `=` or a code
  for a quotation mark, and flagged as `after_unclosed` if it shows damage.
- What's left open in a template's tag is read both ways, since a site may run no templates. Text
  that either reading takes for code or markup is left alone. What's code in one reading and prose
  in the other is flagged as `after_unclosed` if it shows damage.
- A code element whose tags were escaped, in any way and to any depth, stays as it is from its
  opening tag through its closing tag, in every format. It's flagged as one stretch if anything in
  it, tags included, would be repaired or flagged as prose.
- An escaped opening tag is prose if no escaped closing tag of its name comes after it. If the later
  ones all belong to other examples, it's kept with the first of those, along with the text between.
- An escaped opening tag begins no example if it's in backticks, a fence, a `$ ` line, a comment, a
  real code element or markup. Indentation doesn't stop it, and a closing tag counts wherever it is.
- A renderer pairs a lone backtick, fence or open tag in such an example with a later one. The real
  code after it is still left alone. So is the prose that a renderer would take for code, which is
  flagged as `after_unclosed` if it shows damage. After more than eight examples that each hide the
  next in this way, all the rest of the article is treated like that prose.
- A code span may wrap onto a line that looks like another block, such as `| grep`, or begin inside
  what looks like a tag or a link's target. All from its first backtick to the paragraph's last is
  then left alone, and flagged as `after_unclosed` if it shows damage.
- In Markdown, what would be a code span within one cell of a table is left alone, and so is a fence
  in a footnote. Either may be flagged as `after_unclosed` if it shows damage.
- In Markdown, a renderer ends a fence with its list item. So from the first line of a fence that
  isn't indented to its item, the rest of the article is left alone, and flagged as `after_unclosed`
  if it shows damage.
- Lists and quotations nest at most 100 deep. Any further marker is text.
- In plain text, any line that's indented by four spaces or a tab is code, unless it begins a nested
  list item, or lines up with an item's text straight above it.
- A `$ ` line that ends with a backslash takes in the next line too.
- Markdown keeps its own backslashes, as in `\*`, and one layer of references for any ASCII
  character but `'`, `"` and `&`. A reference for an invisible character, such as `&nbsp;`, isn't
  evidence of damage there. A block of HTML, or a paragraph that begins with a tag, keeps one layer
  of references, as HTML does.
- HTML keeps one layer of references for `< > [ ] { } % $`, so that neither a browser nor a template
  gains a tag.
- A fence or a `$ ` line is code even in a block of HTML. The rest of that block is then left alone,
  and flagged as `after_unclosed` if it shows damage.
- In Markdown, a repair is flagged as `would_be_markup` if it would make, break or change a link,
  even one that the author meant. So a link's name is repaired only if it then matches the same
  definition as before. Where each repair that's held back spoils another, more than seven times
  over, all of the article's repairs are held back.
- In a Markdown tag that wraps to or from a line like a row, a definition or a `$ ` line, a repair
  that changes any ASCII, or touches an address that isn't ASCII, is flagged `would_be_markup`. The
  tag is taken to run to the last `>` before a blank line or a bullet. It needs an `=`, and can't be
  in a real table.
- So is such a repair in any other tag that a renderer could find, from its `<` through its last
  attribute's value. That needs a letter after the `<`, an `=`, and a later `>` in the same block.
  Even a `<` in a code span counts, if a tag, a link or a `|` comes before it in its paragraph. In a
  block of HTML, a tag is whatever a browser would find.
- A tag that's left open in a block of HTML, or in an inline `<? ?>` or CDATA section, takes in all
  the rest of the article in the same way, and so does any address after it. That isn't so if it's
  left outside quotation marks and a paragraph or a heading comes next.
- Front matter is YAML between `---` and `---` or `...`, or TOML between two `+++`. After any blank
  lines and comments, it begins with a setting. No template, example or PHP begins in it.
- Front matter that's hidden by a misread or escaped byte order mark is judged like any other. In
  Markdown and plain text, prose that a fence or a backtick in it would take in is left alone, and
  flagged as `after_unclosed` if it shows damage.
- In Markdown and plain text, a misread byte order mark is also flagged as `would_be_markup` if it
  hides code on the first line, or in Markdown, any other block but a paragraph or a `#` heading.
- Before a heading, it's flagged only if the heading could change how the next line is read: where
  that line would become code, a definition or another block, or where a bracket, a tag or a code
  span runs on to it.
- A page's encoding is older if its `<?xml ?>` line says so, or the first real `<meta>` that names
  one, wherever that is. Any name but one of UTF-8's counts, even one that browsers don't know.
  Front matter is no part of the page, so it declares nothing and needn't be ASCII.
- On an ASCII page in an older encoding, a repair that isn't ASCII is made word by word, or between
  a word's references, with as few layers undone as will show correctly. A word that would need a
  new reference, such as `caf\u00e9`, is flagged whole.
- Input with an unknown name is HTML if it begins with `<!doctype html`, `<html` or `<?xml`.
- A page begins with `<?xml` even after front matter, white space or a byte order mark, misread or
  not. A `.xhtml` file that `--format` makes text or Markdown isn't XML.
- In XML, a name that the page already has may stay. A new number stays a number, unless XML reads
  it differently, as it does `&#146;`. If a stretch's characters can't all be written, its words are
  repaired or flagged one by one. A character that XML forbids is flagged `would_be_markup`.
- Where XML sees markup and HTML sees text, as after `<iframe/>`, each repair from there on is
  flagged `would_be_markup`.
- A reference needs its semicolon, and `\n` and `\t` aren't taken for escapes.
- A doubled backslash alone isn't evidence. After a colon, as in `C:\\Temp`, it's a tie, except in
  Markdown.
- For a doubtful backslash, a letter or digit beside a `\/` may be of any script, and counts as it
  reads once the other damage is undone. A `\u` may have more than five digits.
- A code that stands alone as a word is a tie if its stretch talks about escaping or encodings, or
  also has the character that it stands for as a word. Punctuation around either doesn't matter. In
  Markdown, `&copy;` counts as that character beside `&amp;copy;`.
- For a code that's alone in an element, the element is one of HTML's, whose end tag may be left
  out. The code may be escaped again, as in `&amp;amp;copy;`. A space is any of Unicode's white
  space, which leaves out the zero-width ones.
- An escaped ASCII control character, such as `&#13;`, is never restored.
- A folder's articles are the files with a known extension. Other files, links and hidden folders
  are neither read nor copied. An article or a subfolder that can't be read or written doesn't stop
  the others.
- `--out` and `--report` can't be the input or each other, or be inside or around either. README.md
  gives the limit for a dangling link.

### With `--fields`
- A field's repairs are made together or not at all. If one would change how the field or anything
  around it is read, each is flagged `would_be_markup`.
- The markup on each side of a field is judged by itself, so a tag can get several `inside_markup`
  flags.
- A setting's name has to be in lower case, or just as `--also` gives it, and may be quoted. Its
  value begins on the same line, and has no anchor or YAML tag. In TOML, it's quoted, and comes
  before the first table.
- Of two attributes with one name, only the first is a field. The `content` of a `<meta>` that also
  has `http-equiv` isn't one, and nor is a value with PHP in it.
- A value isn't a field if it's in code, or in some other part of a tag, either before or after a
  site's templates have run.
- A code example inside a field is left alone, and flagged if it shows damage. A repair that would
  change a tag inside a field is flagged `would_be_markup`.
- Where a tag may still be open, a repair that changes any ASCII is flagged `would_be_markup`.
  That's in a field after a tag that was left open in it or in front matter, and in a Markdown tag
  that's hidden or that wraps, even past a heading, a fence or the start of a quotation or a block
  of HTML.
- A YAML setting is flagged `would_be_markup` if it would gain a raw U+2028, U+2029 or U+FEFF.
- Prose straight below a definition's title is judged apart from it, so it isn't held back.
- A field's own escape stays unless what it spells is damaged. In a double-quoted setting, `\'` and
  `\/` count as its own, even where YAML or TOML has no such escape. A tie's readings are shown
  without those escapes.
- In Markdown, a field's repair is flagged `would_be_markup` if it would restore a `*`, `_`, `~` or
  backtick, or a `|` in a table. So is one that would change how a later line begins, a hard line
  break, a link in the field, or any punctuation in a field that has a `[`, `]` or `<`.

### With `--also`
- A `<meta>`'s `content` is reported under the first of these that makes it a field: a name that
  `--fields` knows, its `name`, its `property`, and `content` itself.
- A dot is just part of a name. So `seo.title` matches that very key, which TOML has to quote, and
  never a nested setting.
- A field that's an address is never repaired, and its repairs are flagged `would_be_markup`. Those
  are `href`, `xlink:href`, `src`, `srcset`, `imagesrcset`, `formaction`, `cite`, `ping` and
  `background`, a `<form>`'s `action`, an `<object>`'s `data` and a `<video>`'s `poster`. The same
  goes for `id`, for `on` followed only by letters, and for a `<meta>`'s `charset` and `http-equiv`.
- An `<iframe>`'s `srcdoc` is a page of its own, so a repair that would make or change a tag or code
  in that page is flagged `would_be_markup`.
- A list of names that begins with a dash has to be joined to the option, as in `--also=-tip`.
