# Reviews

## 2027-01-09, of a78d5ff

### What was tried
- About 200 articles written by hand, in all three formats, with and without `--fields` and
  `--also`. The doubtful Markdown was rendered with rustdoc before and after.
- 537,000 real translated messages. Only 14 were changed, and each had really been misread. Then
  120,000 of them, misread in each of the five code pages. At most 9 for a page came out wrong, and
  at most 64 were missed, mostly short labels or rare scripts.
- About 3,400 real manuals and changelogs. Ten were changed, as under gap 2 below.
- 400,000 random hostile articles, with no panic. On 12,000 more, the order and repeats of `--also`
  changed nothing, the usual fields got the same findings as with `--fields`, and the report's
  places, lines and repairs matched the output.
- Folders with links, a pipe, odd names, and empty, cut and non-UTF-8 files. Outputs inside and
  around the input, a full disk, and the program piped into itself. No original was overwritten.
- Articles of up to 5 MB, and chains of eight layers. None took a second.

### Bugs, worst first

**1. Mentioning `<!--` or `<script>` in prose gets later code changed, and later prose skipped.**
Each of these Markdown articles exits with 0 and has no flag. The first:

    Comments begin with <!-- in HTML:

    ```html
    <!-- footer -->
    Q&amp;A &copy; 2024
    ```

    Itâ€™s done.

The second:

    Paste the \<script> tag:

    ```html
    <script src="w.js"></script>
    ```

    Itâ€™s done. Then run:

    ```
    echo \"hi\" &amp;&amp; ls
    ```

- Right: the fences come out as they went in (SPEC.md, and rules 2 and 4 in NOTES.md), and `Itâ€™s`
  is repaired or flagged. rustdoc shows each first line as plain text, and each fence as code.
- Seen: the code becomes `Q&A © 2024` in the first, and `echo "hi" && ls` in the second. In both,
  `Itâ€™s` is neither repaired nor reported.
- A bare `<script>` or `<textarea>` does it too, even with `--format text`. Code spans and indented
  code can be hit as well. In this third article, the command becomes `echo "hi"`:

      Add a \<style> block.

      End it with `</style>`. Then run `echo \"hi\"` and `ls`.

**2. In Markdown, a repair can turn visible text into an active tag.** README.md's limits admit
these three, but SPEC.md rules them out. Each exits with 0 and has no flag.

    $ a <img src=x
    onerror=\"alert(1); a\">

and

    | a <img src=x
        class=c
    onerror=\"alert(1); a\">

and

    <div><a title="x

    <div>\u0022 onclick=\u0022a()\u0022 b=\u0022

    <p class="a">

- Right: each stays as it is, and is flagged.
- Seen: the quotation marks are restored. rustdoc shows the first two as text before the repair, and
  as a real `<img>` with an `onerror` after it. In the third, the `<a>` gains an `onclick`.

**3. A well-formed XHTML page stops being well-formed.** The input is `p.xhtml`:

    <?xml version="1.0" encoding="UTF-8"?>
    <!DOCTYPE html>
    <html xmlns="http://www.w3.org/1999/xhtml"><body><p>It&amp;rsquo;s here</p></body></html>

- Right: `It’s`, or a flag. README.md lists `.xhtml` as a format, and this page defines no `&rsquo;`.
  An undefined entity is a fatal error in XML, so one damaged word becomes a page that won't load.
- Seen: `It&rsquo;s here`, and exit code 0. Python's XML parser reads the original, and refuses the
  output with "undefined entity".

**4. Damage is passed over in a line of prose that begins like `[Agent]:`.** The input, with
`--format text`, is `[Agent]: We don\'t ship to the &quot;old&quot; address`.
- Right: `[Agent]: We don't ship to the "old" address`, as it is without the brackets. Plain text has
  no links, and no rule makes this line code or markup.
- Seen: no change, no flag, and exit code 0. The same goes for Markdown's
  `[Note]: don\'t use the &quot;old&quot; page`, which rustdoc shows as a paragraph. And
  `[Agent]: We donâ€™t ship there` isn't repaired in plain text, but is flagged `inside_markup`.

**5. A tie isn't flagged if its other reading can't be written.** This one is small. The input is
the Markdown `Å›wiat C:\`, or `Å›wiat <`, with no line break after it.
- Right: a flag, by SPEC.md and rule 3. `Å›wiat` alone is flagged `tied`.
- Seen: no flag, and exit code 0.

### Known gaps that could hurt a user, for the owner to decide
README.md or NOTES.md names each of these, or its kind. All were seen, and all but one exit with 0.
1. **Good text can be spoiled on a page in an older encoding.** In
   `<meta charset="iso-8859-1"><p>© caf&eacute; Q&amp;amp;A</p>`, the correct `&eacute;` becomes a raw
   `é`, which a browser then shows as `Ã©`. It does on a page that declares no encoding, too. Should
   such a page keep its correct references?
2. **An article about escaping loses its examples, unless they're marked as code.**
   `To escape an apostrophe, write O\'Brien.` loses its backslash. In HTML,
   `Type &amp;nbsp; to get a non-breaking space.` then shows a blank where the code was. In real
   documents, `.g\u200cit/config` gained an invisible character, and the command
   `# aplay -Dplug:\'dmix:SLAVE=\"hw:1,0\",RATE=44100\'` lost its backslashes. Should more be ties?
3. **Addresses can change.** `--also cite` and `--also background` repair those attributes, which
   are addresses in HTML itself but aren't in NOTES.md's list. `--also content` repairs the address
   of an `og:image`, and `--also permalink` moves the page. `--also name` repairs
   `<a name="cafÃ©">` but not the link to it, though that link is flagged, so the exit code is 1. A
   bare `https://a.example/cafÃ©` is repaired with no option at all. Should these be flagged?
4. **Indented prose is taken for code, so its damage isn't reported.** That's so under `!!! note`,
   and in the second paragraph of a footnote, which rustdoc shows as prose. A wrapped line that
   begins `$ 5 and itâ€™s` is skipped too. Should such damage get a flag?
5. **A wrong letter can be written.** `It‚Äôs JoÃ£o` becomes `It’s Jọo`, `├┤` becomes `ô`, and
   `| Copyright | &amp;copy; |` loses the code that the table was showing. Should these be ties?
