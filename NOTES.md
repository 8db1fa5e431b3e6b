# Notes

## Rules that must always hold
1. Applying the reported damage to a repaired stretch gives back the original exactly.
2. A repair never turns visible text into an active tag, or ends an attribute. In Markdown, it
   doesn't make, break or change a link in brackets or code either, whatever the line endings, apart
   from the text of a link's title with `--fields`. The only block that it may bring back is a
   heading behind a misread byte order mark. Emphasis and strikethrough aren't active tags: a repair
   never adds or drops a `*`, `_` or `~`, but they may then pair differently.
3. A stretch whose evidence is tied, or that has lost characters, stays as it is and is flagged.
4. Code examples are left alone, and so is a code element whose tags were escaped, as in
   `&lt;code&gt;`. A template's tags and highlighted examples come out byte for byte as they went
   in. PHP or a highlighted example whose tags were escaped is prose, and so is the text between
   `\<code>` and `\</code>` in Markdown.
5. Nothing changes without being reported, and text that shows no damage doesn't change.
6. The original articles are never overwritten.
7. A repair never spoils a character that a browser showed correctly. So an ASCII page that declares
   an encoding other than UTF-8 stays ASCII, and its declaration never changes. This doesn't cover a
   page that already has characters outside ASCII, or that declares no encoding.
8. Where a paragraph has the same letter both escaped and misread, a repair never turns either into
   something else.
9. Front matter comes out byte for byte as it went in, in every format, apart from the text of its
   fields with `--fields`.
10. With `--fields`, a browser, renderer or site generator finds the same tags, attributes, link
    targets and settings as before, and only the fields' text differs. Front matter that was valid
    stays valid.
11. Rules 1 and 2 hold for a field as it's written in the file, and rule 2 even when a generator
    puts the field into a page unescaped. A repair never adds an escape or changes the quoting.
12. Without `--fields`, no field is repaired or reported by itself. `--also` turns on `--fields`.
13. The order of the names for `--also`, and giving one twice, change nothing. A value that's a
    field without `--also` is the same field with it.
14. A page that's XML, and was well-formed, is still well-formed.

## Other rules
These are the rules that neither SPEC.md nor README.md gives.

### Repairs, losses and ties
- A stretch is repaired completely or not at all. A loss holds back its whole stretch. Where words
  are judged one by one, a tie holds back one word.
- Where layers could have come in either order with the same result, one order is reported. Where
  several code pages give the same text, the likeliest is reported.
- A reference needs its semicolon, and `\n` and `\t` aren't taken for escapes. An escaped ASCII
  control character, such as `&#13;`, is never restored.
- A doubled backslash alone isn't evidence. After a colon, as in `C:\\Temp`, it's a tie, except in
  Markdown.
- For a doubtful backslash, a letter or digit beside a `\/` may be of any script, and counts as it
  reads once the other damage is undone. A `\u` may have more than five digits.
- For the rule on `itâs`, a word is a run of letters in any script, with their accents. The endings
  count only in the case that README.md gives, so `DONâT` isn't noticed.
- What's left of an emoji stands as a word if it has white space, the stretch's edge, or ASCII other
  than a letter on each side, or is in curly quotation marks. It may have `?` for the lost bytes. In
  Windows-1251, only an emoji of four bytes counts.
- HTML reads `&#152;` as `˜`. Where that would complete a clump in Windows-1251, as in `FР“С˜r`,
  it's damage that no chain explains, so it's flagged.
- A separate accent that Mac Roman misreads as Windows-1252 does a letter is believed where
  Vietnamese, Romanian, Polish or Lithuanian would put it. If the stretch has other separate
  accents, it's believed on any vowel or `d h l m n r s t z`. Elsewhere, the words are judged one by
  one. It's a tie if the stretch also has that letter, as in `It‚Äôs Jo&atilde;o, JoÃ£o`. So is a
  word that would gain the letter where the stretch already has the accent, as in `ba&#803;n baÃ£n`.
- A stretch is a tie if its chain would make a word that reads well into a very odd one, as in
  `Fuß“ itâ€™s`, or would swallow a letter at a word's end that the stretch has elsewhere, as in
  `NESCAFÉ® CAFÃ‰`.
- A code that stands alone as a word is a tie if its stretch talks about escaping or encodings, or
  also has the character that it stands for as a word. Punctuation around either doesn't matter. In
  Markdown, `&copy;` counts as that character beside `&amp;copy;`.
- For a code that's alone in an element, the element's end tag may be left out where HTML allows
  that. The code may be escaped again, as in `&amp;amp;copy;`. A space is any of Unicode's white
  space, which leaves out the zero-width ones.

### Code and templates
- Code is anything in backticks or a fence, an indented block, a line that begins with `$ `, a
  comment, PHP, a CDATA section, a highlighted example, or an element such as `<code>`, `<pre>`,
  `<kbd>` or `<script>`. In an HTML article, only the last five count. PHP begins with `<?php` or
  `<?=`.
- A `$ ` line that ends with a backslash takes in the next line too. A fence or a `$ ` line is code
  even in a block of HTML.
- In plain text, any line that's indented by four spaces or a tab is code, unless it begins a nested
  list item, or lines up with an item's text straight above it.
- A code element whose tags were escaped, in any way and to any depth, stays as it is from its
  opening tag through its closing tag, in every format. It's flagged as one stretch if anything in
  it, tags included, would be repaired or flagged as prose.
- An escaped opening tag is prose if no escaped closing tag of its name comes after it. If the later
  ones all belong to other examples, it's kept with the first of those, along with the text between.
  It begins no example if it's in backticks, a fence, a `$ ` line, a comment, a real code element or
  markup. Indentation doesn't stop it, and a closing tag counts wherever it is.
- A template's opening begins nothing in an escaped example or in another template. A backslash in
  front doesn't stop it. In Markdown, a line with only `>` marks is blank. A template's tag that's
  wholly inside an HTML tag or a link's target is judged as part of that.
- A fence, a backtick or a tag that's left open in a highlighted example ends with it, unless it
  comes before a second highlight opening in that example.

### Text that's in doubt
Text that may or may not be prose is left alone, and flagged `after_unclosed` if it shows damage.
That covers:
- A comment, PHP or a CDATA section that never ends. The last two take in the rest of the article.
- In Markdown and plain text, a comment or a code element that may be only a mention. That's one
  with words in it, whose ending would be in a code span or a fence if there were no tags. If it
  begins in mid-sentence, an indented line, a `$ ` line and a fence that never ends count too. The
  doubt lasts to the next blank line after its ending, or after a fence to the end of the article.
- Prose that another reading takes for code, because something was left open in an escaped example,
  in a template's tag or, in Markdown and plain text, in hidden front matter. Real code after it is
  still left alone, and so is what either reading of a template's tag takes for markup.
- Prose that a tag would take in on a site that runs no generator, where the tag was left open in a
  highlighted example or in an HTML page's front matter. That's only if the prose has an `=` or a
  code for a quotation mark.
- The rest of the article, after more than eight escaped examples, or eight highlighted ones, that
  each hide the next.
- All from the first backtick of a code span to its paragraph's last, if the span wraps onto a line
  that looks like another block, such as `| grep`, or begins inside what looks like a tag or a
  link's target.
- In Markdown, what would be a code span within one cell of a table, and a fence in a footnote.
  Either may also be taken for code, and then isn't flagged.
- In Markdown, the rest of the article from the first line of a fence that isn't indented to its
  list item, since a renderer ends the fence with the item.
- The rest of a block of HTML, after a fence or a `$ ` line in it.

### Markdown
- Markdown keeps its own backslashes, as in `\*`, and one layer of references for any ASCII
  character but `'`, `"` and `&`. A reference for an invisible character, such as `&nbsp;`, isn't
  evidence of damage there. A block of HTML, or a paragraph that begins with a tag, keeps one layer
  of references, as HTML does.
- In a block of HTML, a backslash doesn't make a tag into text. Elsewhere, a `<!--` in mid-line is
  text unless its own paragraph, heading or table row closes it.
- Lists and quotations nest at most 100 deep. Any further marker is text.
- A repair is flagged `would_be_markup` if it would make, break or change a link, even one that the
  author meant. So a link's name is repaired only if it then matches the same definition as before.
  Where each repair that's held back spoils another, more than seven times over, all of the
  article's repairs are held back.
- A misread byte order mark is flagged `would_be_markup` if it hides any block but a paragraph or a
  `#` heading, or in plain text, if it hides code on the first line. Before a heading, it's flagged
  only where the next line would become code, a definition or another block, or where a bracket, a
  tag or a code span runs on to it.

### Open tags
Where a Markdown tag may still be open, a repair is flagged `would_be_markup` if it changes any
ASCII, or touches an address, an anchor or a script that isn't ASCII. A tag may be open:
- Where it wraps to or from a line like a row, a definition or a `$ ` line. It's taken to run to the
  last `>` before a blank line or a bullet. It needs an `=`, and can't be in a real table.
- Wherever else a renderer could find one, from its `<` through its last attribute's value. That
  needs a letter after the `<`, an `=`, and a later `>` in the same block. Even a `<` in a code span
  counts, if a tag, a link or a `|` comes before it in its paragraph. In a block of HTML, a tag is
  whatever a browser would find.
- In all the rest of the article, after one that's left open in a block of HTML, or in an inline
  `<? ?>` or CDATA section. Any address after it runs to the end too. That isn't so if it's left
  outside quotation marks and a paragraph or a heading comes next.

With `--fields`, a repair can't change ASCII in two more places:
- A Markdown tag that wraps past a heading, a fence, or the start of a quotation or a block of HTML.
- In any format, a field after a tag that was left open in that field or in front matter.

### Pages and front matter
- Input with an unknown name is HTML if it begins with `<!doctype html`, `<html` or `<?xml`.
- HTML keeps one layer of references for `< > [ ] { } % $`, so that neither a browser nor a template
  gains a tag.
- A page's encoding is older if its `<?xml ?>` line says so, or the first real `<meta>` that names
  one, wherever that is. Any name but one of UTF-8's counts, even one that browsers don't know.
  Front matter is no part of the page, so it declares nothing and needn't be ASCII.
- On an ASCII page in an older encoding, a repair that isn't ASCII is made word by word, or between
  a word's references, with as few layers undone as will show correctly. A word that would need a
  new reference, such as `caf\u00e9`, is flagged whole.
- A page begins with `<?xml` even after front matter, white space or a byte order mark, misread or
  not. A `.xhtml` file that `--format` makes text or Markdown isn't XML.
- In XML, a name that the page already has may stay. A new number stays a number, unless XML reads
  it differently, as it does `&#146;`. If a stretch's characters can't all be written, its words are
  repaired or flagged one by one. A character that XML forbids is flagged `would_be_markup`. So is
  each repair from the first place where XML sees markup and HTML sees text, as after `<iframe/>`.
- Front matter is YAML between `---` and `---` or `...`, or TOML between two `+++`. After any blank
  lines and comments, it begins with a setting. No template, example or PHP begins in it. If it's
  hidden by a misread or escaped byte order mark, it's judged like any other.

### Files
- A folder's articles are the files with a known extension. Other files, links and hidden folders
  are neither read nor copied. An article or a subfolder that can't be read or written doesn't stop
  the others.
- `--out` and `--report` can't be the input or each other, or be inside or around either.

### With `--fields`
- A field's repairs are made together or not at all.
- The markup on each side of a field is judged by itself, so a tag can get several `inside_markup`
  flags. Prose straight below a definition's title is judged apart from it too.
- A setting's name has to be in lower case, or just as `--also` gives it, and may be quoted. Its
  value has no anchor or YAML tag. In TOML, it's quoted, and comes before the first table.
- Of two attributes with one name, only the first is a field. The `content` of a `<meta>` that also
  has `http-equiv` isn't one, and nor is a value with PHP in it. Nor is a value that's in code, or
  in some other part of a tag, either before or after a site's templates have run.
- A code example inside a field is left alone, and flagged if it shows damage.
- A field's own escape stays unless what it spells is damaged. In a double-quoted setting, `\'` and
  `\/` count as its own, even where YAML or TOML has no such escape. A tie's readings are shown
  without those escapes.
- A repair is flagged `would_be_markup` if it would change a tag inside its field, or give a YAML
  setting a raw U+2028, U+2029 or U+FEFF.
- In Markdown, a field's repair is flagged `would_be_markup` if it would restore a `*`, `_`, `~` or
  backtick, or a `|` in a table. So is one that would change how a later line begins, a hard line
  break, a link in the field, or any punctuation in a field that has a `[`, `]` or `<`.

### With `--also`
- A `<meta>`'s `content` is reported under the first of these that makes it a field: a name that
  `--fields` knows, its `name`, its `property`, and `content` itself.
- A dot is just part of a name. So `seo.title` matches that very key, which TOML has to quote, and
  never a nested setting.
- The addresses that are never repaired are `href`, `xlink:href`, `src`, `srcset`, `imagesrcset`,
  `formaction`, `cite`, `ping` and `background`, a `<form>`'s `action`, an `<object>`'s `data` and a
  `<video>`'s `poster`. A handler is `on` followed only by letters. A `<meta>`'s `http-equiv` is
  treated as its `charset` is.
- An `<iframe>`'s `srcdoc` is a page of its own, so a repair that would make or change code in that
  page is flagged `would_be_markup` too.
- A list of names that begins with a dash has to be joined to the option, as in `--also=-tip`.
