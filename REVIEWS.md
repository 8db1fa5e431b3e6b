# Reviews

## 2027-01-09, of a78d5ff

### What was tried
- About 200 articles written by hand, in all three formats, with and without `--fields` and
  `--also`. The doubtful Markdown was rendered with rustdoc before and after.
- 537,000 real translated messages. Only 14 were changed, and each had really been misread. Then
  120,000 of them, misread in each of the five code pages. At most 9 for a page came out wrong, and
  at most 64 were missed, mostly short labels or rare scripts.
- About 3,400 real manuals and changelogs. Ten were changed, as under gap 2 below.
- 400,000 random hostile articles, with no panic. On 12,000 more, the order and repeats of `--also`
  changed nothing, the usual fields got the same findings as with `--fields`, and the report's
  places, lines and repairs matched the output.
- Folders with links, a pipe, odd names, and empty, cut and non-UTF-8 files. Outputs inside and
  around the input, a full disk, and the program piped into itself. No original was overwritten.
- Articles of up to 5 MB, and chains of eight layers. None took a second.

### Bugs, worst first

**1. Mentioning `<!--` or `<script>` in prose gets later code changed, and later prose skipped.**
Each of these Markdown articles exits with 0 and has no flag. The first:

    Comments begin with <!-- in HTML:

    ```html
    <!-- footer -->
    Q&amp;A &copy; 2024
    ```

    Itâ€™s done.

The second:

    Paste the \<script> tag:

    ```html
    <script src="w.js"></script>
    ```

    Itâ€™s done. Then run:

    ```
    echo \"hi\" &amp;&amp; ls
    ```

- Right: the fences come out as they went in (SPEC.md, and rules 2 and 4 in NOTES.md), and `Itâ€™s`
  is repaired or flagged. rustdoc shows each first line as plain text, and each fence as code.
- Seen: the code becomes `Q&A © 2024` in the first, and `echo "hi" && ls` in the second. In both,
  `Itâ€™s` is neither repaired nor reported.
- A bare `<script>` or `<textarea>` does it too, even with `--format text`. Code spans and indented
  code can be hit as well. In this third article, the command becomes `echo "hi"`:

      Add a \<style> block.

      End it with `</style>`. Then run `echo \"hi\"` and `ls`.

**2. In Markdown, a repair can turn visible text into an active tag.** README.md's limits admit
these three, but SPEC.md rules them out. Each exits with 0 and has no flag.

    $ a <img src=x
    onerror=\"alert(1); a\">

and

    | a <img src=x
        class=c
    onerror=\"alert(1); a\">

and

    <div><a title="x

    <div>\u0022 onclick=\u0022a()\u0022 b=\u0022

    <p class="a">

- Right: each stays as it is, and is flagged.
- Seen: the quotation marks are restored. rustdoc shows the first two as text before the repair, and
  as a real `<img>` with an `onerror` after it. In the third, the `<a>` gains an `onclick`.

**3. A well-formed XHTML page stops being well-formed.** The input is `p.xhtml`:

    <?xml version="1.0" encoding="UTF-8"?>
    <!DOCTYPE html>
    <html xmlns="http://www.w3.org/1999/xhtml"><body><p>It&amp;rsquo;s here</p></body></html>

- Right: `It’s`, or a flag. README.md lists `.xhtml` as a format, and this page defines no `&rsquo;`.
  An undefined entity is a fatal error in XML, so one damaged word becomes a page that won't load.
- Seen: `It&rsquo;s here`, and exit code 0. Python's XML parser reads the original, and refuses the
  output with "undefined entity".

**4. Damage is passed over in a line of prose that begins like `[Agent]:`.** The input, with
`--format text`, is `[Agent]: We don\'t ship to the &quot;old&quot; address`.
- Right: `[Agent]: We don't ship to the "old" address`, as it is without the brackets. Plain text has
  no links, and no rule makes this line code or markup.
- Seen: no change, no flag, and exit code 0. The same goes for Markdown's
  `[Note]: don\'t use the &quot;old&quot; page`, which rustdoc shows as a paragraph. And
  `[Agent]: We donâ€™t ship there` isn't repaired in plain text, but is flagged `inside_markup`.

**5. A tie isn't flagged if its other reading can't be written.** This one is small. The input is
the Markdown `Å›wiat C:\`, or `Å›wiat <`, with no line break after it.
- Right: a flag, by SPEC.md and rule 3. `Å›wiat` alone is flagged `tied`.
- Seen: no flag, and exit code 0.

### Known gaps that could hurt a user, for the owner to decide
README.md or NOTES.md names each of these, or its kind. All were seen, and all but one exit with 0.
1. **Good text can be spoiled on a page in an older encoding.** In
   `<meta charset="iso-8859-1"><p>© caf&eacute; Q&amp;amp;A</p>`, the correct `&eacute;` becomes a raw
   `é`, which a browser then shows as `Ã©`. It does on a page that declares no encoding, too. Should
   such a page keep its correct references?
2. **An article about escaping loses its examples, unless they're marked as code.**
   `To escape an apostrophe, write O\'Brien.` loses its backslash. In HTML,
   `Type &amp;nbsp; to get a non-breaking space.` then shows a blank where the code was. In real
   documents, `.g\u200cit/config` gained an invisible character, and the command
   `# aplay -Dplug:\'dmix:SLAVE=\"hw:1,0\",RATE=44100\'` lost its backslashes. Should more be ties?
3. **Addresses can change.** `--also cite` and `--also background` repair those attributes, which
   are addresses in HTML itself but aren't in NOTES.md's list. `--also content` repairs the address
   of an `og:image`, and `--also permalink` moves the page. `--also name` repairs
   `<a name="cafÃ©">` but not the link to it, though that link is flagged, so the exit code is 1. A
   bare `https://a.example/cafÃ©` is repaired with no option at all. Should these be flagged?
4. **Indented prose is taken for code, so its damage isn't reported.** That's so under `!!! note`,
   and in the second paragraph of a footnote, which rustdoc shows as prose. A wrapped line that
   begins `$ 5 and itâ€™s` is skipped too. Should such damage get a flag?
5. **A wrong letter can be written.** `It‚Äôs JoÃ£o` becomes `It’s Jọo`, `├┤` becomes `ô`, and
   `| Copyright | &amp;copy; |` loses the code that the table was showing. Should these be ties?

## 2027-01-09, of 2bb90a3

The code is the same as in the review above, so none of its bugs or gaps is repeated here.

### What was tried
- About 300 more articles written by hand: tables, footnotes, plain text, odd nesting of tags,
  escaped templates, and good text that has backslashes. The doubtful Markdown was rendered with
  rustdoc before and after.
- 57,000 real translated messages, each put through up to three layers of real escapers and
  misreadings, in all three formats. Over 99.5% came back as they had been. Of the rest that I read,
  most were flagged or had held a reference to begin with, and a few are under bug 7.
- Real messages with bytes lost in four ways, and the 466 emoji that have a byte which Windows-1252
  lacks. See bug 4.
- About 275 real Markdown files, with damage planted in their words, compared with what rustdoc
  shows as code and prose. That found no bug.
- About 55 pieces of markup and damage, each repeated up to 40,000 times, with and without a late
  ending. None took a second.
- Hard and dangling links as outputs, `/dev/stdin`, and names that are long or aren't UTF-8. No
  article that was read was overwritten.

### Bugs, worst first
Each of these exits with 0 and has no flag.

**1. Good text with a backslash is spoiled.** Neither of these is damaged, or about escaping. The
first is hit in plain text and HTML, and the second in Markdown too.

    File names can’t contain \/:*?"<>|

    Log in as CORP\u123456.

- Right: each stays as it is, with a flag or without one (rule 5 in NOTES.md, and SPEC.md's "only
  the layers for which there is evidence"). The first is Windows' own list, and the second is a
  domain and a user's name.
- Seen: `File names can’t contain /:*?"<>|`, which leaves the backslash out of the list, and
  `Log in as CORPሴ56.`, with an Ethiopic letter in the middle of the word.

**2. In Markdown, a lone backtick in a table's cell gets the code in the next cell changed.**

    | Key | Does |
    |-|-|
    | Ctrl+` | Runs `echo \"hi\" &amp;&amp; ls` |

- Right: the command comes out as it went in (SPEC.md, and rules 2 and 4). rustdoc shows the key as
  text, and the command as code.
- Seen: the command becomes `echo "hi" && ls`.
- Prose is skipped too. If the second cell is ``Itâ€™s the key for `bash` ``, then `Itâ€™s` is
  neither repaired nor reported.
- A fence in a footnote is changed as well. rustdoc shows this one as code, once something refers to
  the note, and it becomes `echo "hi"`:

      [^1]: Run:
          ~~~
          echo \"hi\"
          ~~~

**3. In Markdown, a repair can turn visible text into an active tag on a single line.** README.md's
limits admit only tags that wrap or that outlast a block of HTML, and none of these does. Each line
is an article:

    See [a](<img src=x onerror="alert(1)//) &quot; >

    a <? <img src=x onerror="alert(1)//> &quot; >

    x<y, a="<img src=x onerror='alert(1)//"> &#39; >

- Right: each stays as it is, and is flagged (SPEC.md, and rule 2).
- Seen: the quotation mark is restored. rustdoc shows each as text before the repair, and as a real
  `<img>` with an `onerror` after it.
- `</` or `<!` in place of `<?` does it too. So does this row, in the table of bug 2:

      | ` | <img src=x onerror="alert(1)//` &quot; > |

**4. Some common losses aren't flagged.** SPEC.md says that a stretch which lost characters stays
unchanged and is flagged.
- The input is `Open the PDFÂ file. Itâ€™s ready.`, with an ordinary space after the `Â`, in any
  format.
  - Right: unchanged, and flagged `lost`, as it is with `pdf` in lower case. Neither README.md nor
    NOTES.md has an exception for capitals.
  - Seen: `Open the PDFÂ file. It’s ready.` is reported as repaired, with the stray letter still in
    it. Real French and Polish messages were hit too, as in `ATTENTIONÂ :`.
- The inputs are `âŒ Not supported` and `Click â–¶ï¸ to play`, which are ❌ and ▶️ with a byte
  dropped.
  - Right: flagged `lost`. README.md says that a dropped byte is noticed even with no whole clump
    beside it, if it was an emoji.
  - Seen: no change and no flag. That's so for 89 of the 466 emoji, including ⚠️, ⭐, ❗ and ⏳.

**5. A fence that never ends hides all the damage after it.** In plain text, an underlined heading
is enough. The input, with `--format text`:

    Billing
    ~~~~~~~

    Itâ€™s due.

- Right: `It’s due.`, or a flag. README.md gives `after_unclosed` for damage that follows a fence
  that isn't closed.
- Seen: no change and no flag. The same goes for a fence of backticks whose ending was forgotten.
  With three such headings, the second section was repaired, and the first and third were skipped.

**6. A highlighted example is changed if its tags were escaped.** One layer of entities over a
Markdown or HTML article gives this:

    {{&lt; highlight sh &gt;}}
    echo \"hi\"
    {{&lt; /highlight &gt;}}

- Right: it stays as it is. Rule 4 leaves code examples alone "even when their tags were escaped".
- Seen: the command becomes `echo "hi"`. It does in `&lt;?php echo \"hi\"; ?&gt;` too, and between
  two `&#96;`.

**7. In Markdown, a slash that was escaped twice is left damaged.** This one is small. The input is
`and\\\/or it\\u2019s`, which is `and/or it’s` after two rounds of PHP's JSON escaping.
- Right: `and/or it’s`, or a flag, as `and\\/or` gets.
- Seen: `and\\\/or it’s`, which rustdoc shows as `and\/or it’s`.

**8. The report can replace the repaired article.** This one is small. With no `out.md` yet, run
`ln -s out.md r.json`, and then `tmp/main a.md --out out.md --report r.json`.
- Right: an error, since NOTES.md says that `--out` and `--report` can't be each other.
- Seen: `out.md` holds the JSON, and the repaired article is gone. A dangling link also gets the
  report written inside the input folder.

### Known gaps that could hurt a user, for the owner to decide
README.md or NOTES.md names each of these, or its kind. All were seen, and all exit with 0.
1. **Working bold text can break.** The Markdown `**Price&nbsp;** it&#39;s free` renders in bold.
   The repair also turns the correct `&nbsp;` into a raw one, and then rustdoc shows the asterisks.
   Should a repair be held back if it would undo emphasis that worked?
2. **A lost apostrophe outside English passes as repaired.** `DÃ©lai dâattente` becomes
   `Délai dâattente`. Of about 13,500 real messages that were read as Latin-1 and lost their control
   characters, 213 were changed with no flag. Should a stray `â` in a misread stretch be a loss?
3. **A server's name can lose a backslash.** `Connect to \\printserver. It\'s new.` becomes
   `Connect to \printserver. It's new.` One chain does explain that, but so does an escaper of
   quotation marks alone. Should a word that begins with `\\` be a tie, as `C:\\Temp` is?
4. **Backticks that stand for apostrophes hide damage.** In the plain text
   ``It`s here and itâ€™s what you`ll need``, the middle is taken for code, so it isn't reported.
   Should such damage get a flag?
