// These tests run the real main on a simulated machine.
import file_details
import server/scenarios { CommandResult, check_all_or_nothing, read_file, run_command, write_file }

fn with_tool(scene: fn()) {
  scenarios.run(
    main,
    autostart: false,
    files: [
      ("a.md", "Itâ€™s `Ã©`\n"),
      ("lost.txt", "don?t\n"),
      ("page.html", "Q&amp;amp;A"),
      ("help/a.md", "Q&amp;A"),
      ("help/billing/b.html", "Q&amp;amp;A"),
      ("help/sound.txt", "fine"),
      ("help/style.css", "&amp;"),
      ("help/.git/c.md", "&amp;"),
    ],
    scene,
  )
}

test "the article goes to standard output, and the explanation to standard error" with scenarios {
  with_tool(() => {
    expect run_command("a.md") == CommandResult {
      stdout: "It’s `Ã©`\n",
      stderr: "a.md:1: repaired\n  was: Itâ€™s\n  now: It’s\n"
        + "  damage 1: UTF-8 was read as Windows-1252\n1 article: 1 stretch repaired, 0 flagged\n",
    }
  })
}

test "a flag makes the exit code 1, and the article is still written" with scenarios {
  with_tool(() => {
    expect run_command("-q lost.txt") == CommandResult {
      exit_code: 1,
      stdout: "don?t\n",
      stderr: "1 article: 0 stretches repaired, 1 flagged\n",
    }
  })
}

test "the format comes from the option, or else from the name" with scenarios {
  with_tool(() => {
    expect run_command("page.html").stdout == "Q&amp;A"
    expect run_command("page.html --format text").stdout == "Q&A"
    expect run_command("", input: "Q&amp;amp;A").stdout == "Q&A"
    expect run_command("", input: "").stdout == ""
  })
}

test "the article and the report can go to files" with scenarios {
  with_tool(() => {
    expect run_command("a.md -o b.md -r report.json").stdout == ""
    expect read_file("b.md") == "It’s `Ã©`\n"
    expect read_file("report.json") is some(report) and report.contains(`"repaired": "It’s"`)
  })
}

fn refusal(message: Str) -> CommandResult {
  CommandResult { exit_code: 2, stderr: "unmangle: {message}\n" }
}

test "an original is never overwritten" with scenarios {
  with_tool(() => {
    expect run_command("a.md -o ./a.md") == refusal("--out has to be apart from the input")
    expect run_command("a.md -r a.md") == refusal("--report has to be apart from the input")
    expect run_command("a.md -o b -r b") == refusal("--report has to be apart from --out")
    expect read_file("a.md") == "Itâ€™s `Ã©`\n"
  })
}

test "input that can't be read is an error" with scenarios {
  with_tool(() => {
    expect run_command("x") == refusal(`"x": no such file or folder`)
    expect run_command("", input: [0xe9]) == refusal("standard input isn't UTF-8")
  })
}

test "a folder's articles are written to the same places in another" with scenarios {
  with_tool(() => {
    expect run_command("-q help -o fixed")
      == CommandResult { stderr: "3 articles: 2 stretches repaired, 0 flagged\n" }
    expect read_file("fixed/a.md") == "Q&A"
    expect read_file("fixed/billing/b.html") == "Q&amp;A"
    expect read_file("fixed/sound.txt") == "fine"
    expect read_file("fixed/style.css") is none and read_file("fixed/.git/c.md") is none
  })
}

test "a repaired folder keeps its flagged article, and needs no second repair" with scenarios {
  files = [
    ("help/a.md", "Itâ€™s open.\n"),
    ("help/billing/b.html", "<p>Q&amp;amp;A</p>\n"),
    ("help/lost.txt", "We don?t ship.\n"),
    ("help/style.css", "/* cafÃ© */\n"),
  ]
  scenarios.run(main, autostart: false, files: files.map(x => (x.0, x.1.bytes)), () => {
    expect run_command("help --out fixed --report report.json --quiet")
      == CommandResult { exit_code: 1, stderr: "3 articles: 2 stretches repaired, 1 flagged\n" }
    expect read_file("fixed/a.md") == "It’s open.\n"
    expect read_file("fixed/billing/b.html") == "<p>Q&amp;A</p>\n"
    expect read_file("fixed/lost.txt") == "We don?t ship.\n"
    expect read_file("fixed/style.css") is none

    expect run_command("fixed/billing/b.html") == CommandResult {
      stdout: "<p>Q&amp;A</p>\n",
      stderr: "1 article: 0 stretches repaired, 0 flagged\n",
    }
  })
}

test "a folder needs an output that's apart from it" with scenarios {
  with_tool(() => {
    expect run_command("help") == refusal("a folder of articles needs --out")
    expect run_command("help -o help/fixed") == refusal("--out has to be apart from the input")
    expect run_command("help/billing -o help") == refusal("--out has to be apart from the input")
    expect run_command("help -o fixed -r help/a.md")
      == refusal("--report has to be apart from the input")
  })
}

test "an article that can't be read doesn't stop the others" with scenarios {
  with_tool(() => {
    write_file("help/a.md", [0xe9])
    result = run_command("-q help -o fixed")
    expect result.exit_code == 2
    expect result.stderr.contains("a.md") and result.stderr.ends_with("; 1 more failed\n")
    expect read_file("fixed/a.md") is none and read_file("fixed/billing/b.html") == "Q&amp;A"
  })
}

fn lock(folder: Path) {
  scenarios.main_host().edit_disk(disk => {
    with Fs, Disk, FileInfo, FileControl = edit disk { file_details.chmod(folder, 0) }
  })
}

test "a subfolder that can't be read doesn't stop the other articles" with scenarios {
  with_tool(() => {
    lock("help/billing")
    result = run_command("-q help -o fixed")
    expect result.exit_code == 2 and read_file("fixed/a.md") == "Q&A"
    expect result.stderr.contains("billing") and result.stderr.ends_with("; 1 more failed\n")

    lock("help")
    expect run_command("-q help -o fixed") == refusal(`"help": access is denied`)
  })
}

test "whatever fails, an output is the old article or the new one" with scenarios {
  with_tool(() => check_all_or_nothing("-q a.md -o lost.txt"))
}

test "a chain of eight layers is undone, and one of nine is flagged" with scenarios {
  with_tool(() => {
    (eight, nine) = ("Q&{"amp;".repeat(8)}A", "Q&{"amp;".repeat(9)}A")
    result = run_command("--format text", input: "{eight}\n\n{nine}\n")
    expect result.exit_code == 1 and result.stderr.contains("no short chain")
    expect result.stdout == "Q&A\n\n{nine}\n"
  })
}

test "each paragraph comes back from its own code page" with scenarios {
  with_tool(() => {
    paragraphs = [
      "ItвЂ™s the cafГ©вЂ™s menu.",
      "ItΓÇÖs the caf├⌐ΓÇÖs menu.",
      "Itâ\u{80}\u{99}s the cafÃ©â\u{80}\u{99}s menu.",
      "It\u{92}s the café\u{92}s menu.\n",
    ]
    result = run_command("--format text", input: paragraphs.join("\n\n"))
    expect result.exit_code == 0 and result.stderr.contains("code page 437")
    expect result.stdout == "It’s the café’s menu.\n\n".repeat(3) + "It’s the café’s menu.\n"
  })
}

// Returns the exit code and the article that's written.
fn run_on(format: Format, article: Str) -> (Int, Text) {
  result = run_command("--format {format}", input: article)
  (result.exit_code, result.stdout)
}

test "an example whose tags were escaped is left alone, and flagged if damaged" with scenarios {
  with_tool(() => {
    echo = `&lt;code&gt;echo \"hi\"&lt;/code&gt;`
    expect run_on(each(Format.all), "<p>Itâ€™s easy: {echo} and youâ€™re done.</p>\n")
      == (1, "<p>It’s easy: {echo} and you’re done.</p>\n")

    script =
      "&amp;lt;pre class=&amp;quot;js&amp;quot;&amp;gt;\nsay(&amp;#39;it\\&amp;#39;s&amp;#39;)"
        + "\n\nsay(&amp;quot;\\u00e9&amp;quot;)\n&amp;lt;/pre&amp;gt;"
    expect run_on(:markdown, "{script}\n\nItâ€™s done.\n") == (1, "{script}\n\nIt’s done.\n")

    sound = "<p>Write &lt;code&gt;x&lt;/code&gt; for code.</p>\n"
    expect run_on(:html, "{sound}<p>A lone &lt;pre&gt; isnâ€™t an example.</p>\n")
      == (0, "{sound}<p>A lone &lt;pre&gt; isn’t an example.</p>\n")
  })
}

test "an ASCII page in an older encoding stays ASCII" with scenarios {
  with_tool(() => {
    latin = "<meta charset=\"iso-8859-1\">\n"
    expect run_on(:html, "{latin}<p>The caf&eacute; Q&amp;amp;A</p>\n")
      == (0, "{latin}<p>The caf&eacute; Q&amp;A</p>\n")

    windows = "<meta http-equiv=\"Content-Type\" content=\"text/html; charset=windows-1252\">\n"
      + "<p>It&acirc;&euro;&trade;s here.</p>\n"
    result = run_command("--format html", input: "{windows}<p>It&amp;rsquo;s there.</p>\n")
    expect result.exit_code == 1 and result.stdout == "{windows}<p>It&rsquo;s there.</p>\n"
    expect result.stderr.contains("encoding") and result.stderr.contains("windows-1252")
  })
}

test "an apostrophe that left only its â behind is flagged as lost" with scenarios {
  with_tool(() => {
    clicks = "Donât click âSaveâ until itâs ready.\n"
    result = run_command("--format text", input: clicks)
    expect result.exit_code == 1 and result.stdout == clicks and result.stderr.contains("lost")

    likes = "Itâs the cafÃ© that youâll like.\n\n"
    mixed = run_command("--format markdown", input: "{likes}Itâ€™s open.\n")
    expect mixed.exit_code == 1 and mixed.stdout == "{likes}It’s open.\n"
    expect mixed.stderr.contains("lost")

    good = "Le mât est pâle. Cât costă?\n\n"
    expect run_on(:text, "{good}Le dÃ©gÃ¢t du mÃ¢t.\n") == (0, "{good}Le dégât du mât.\n")
  })
}

test "--fields repairs attributes and descriptions" with scenarios {
  with_tool(() => {
    article = """
      <meta name="description" content="Whatâ€™s new in the cafÃ©">
      <meta content="Q&amp;amp;A" property="og:title">
      <img src="a.png" ALT="Click &amp;quot;Save&amp;quot;" title='Don&amp;#39;t close'>
      <input placeholder="Searchâ€¦" aria-label="It\\'s open">

      """
    result = run_command("--fields --format html", input: article)
    expect result.exit_code == 0 and result.stderr.contains("(alt)")
    expect result.stdout == """
      <meta name="description" content="What’s new in the café">
      <meta content="Q&amp;A" property="og:title">
      <img src="a.png" ALT="Click &quot;Save&quot;" title='Don&#39;t close'>
      <input placeholder="Search…" aria-label="It's open">

      """
  })
}

test "--fields leaves other attributes, templates and code alone" with scenarios {
  with_tool(() => {
    article = """
      <a href="/cafÃ©" title="Itâ€™s open">Itâ€™s here</a>
      <img alt=cafÃ©><img alt="\{\{ name }} cafÃ©">
      <meta name="author" content="JosÃ©">
      <code><img alt="cafÃ©"></code>

      """
    result = run_command("--fields --format html", input: article)
    expect result.exit_code == 1 and result.stderr.contains("markup")
    expect result.stdout == """
      <a href="/cafÃ©" title="It’s open">It’s here</a>
      <img alt=cafÃ©><img alt="\{\{ name }} cafÃ©">
      <meta name="author" content="JosÃ©">
      <code><img alt="cafÃ©"></code>

      """
  })
}

test "a loss or a tie in one field holds back no other" with scenarios {
  with_tool(() => {
    article = """
      <img alt="caf\u{fffd} menu, itâ€™s new" title="Itâ€™s open">
      <img alt="Å\u{203a}wiat" title="Q&amp;amp;A">

      """
    result = run_command("--fields --format html", input: article)
    expect result.exit_code == 1 and result.stderr.contains("tied")
    expect result.stdout == """
      <img alt="caf\u{fffd} menu, itâ€™s new" title="It’s open">
      <img alt="Å\u{203a}wiat" title="Q&amp;A">

      """
  })
}

test "a field on an ASCII page in an older encoding stays ASCII" with scenarios {
  with_tool(() => {
    article = """
      <meta charset="iso-8859-1">
      <img alt="caf&eacute; Q&amp;amp;A" title="It&acirc;&euro;&trade;s">

      """
    result = run_command("--fields --format html", input: article)
    expect result.exit_code == 1 and result.stderr.contains("encoding")
    expect result.stdout == """
      <meta charset="iso-8859-1">
      <img alt="caf&eacute; Q&amp;A" title="It&acirc;&euro;&trade;s">

      """
  })
}

test "--help gives --fields" with scenarios {
  with_tool(() => { expect run_command("--help").stdout.contains("--fields") })
}

test "a field stays if its repair would end it, or change what kind of value it is" with scenarios {
  with_tool(() => {
    article = """
      ---
      title: \\"Save\\" button
      description: Step 1\\u003a open
      summary: Itâ€™s open
      ---
      <img alt="Say \\u0022hi\\u0022" title="Use &amp;lt;b&amp;gt; here">

      """
    result = run_command("--fields --format html", input: article)
    expect result.exit_code == 1 and result.stderr.contains("markup")
    expect result.stdout == """
      ---
      title: \\"Save\\" button
      description: Step 1\\u003a open
      summary: It’s open
      ---
      <img alt="Say \\u0022hi\\u0022" title="Use &lt;b&gt; here">

      """
  })
}

test "--fields repairs settings, but not their comments or those that are nested" with scenarios {
  with_tool(() => {
    article = """
      ---
      title: Whatâ€™s new in Q&amp;amp;A # was cafÃ©
      description: "Say \\"hi\\" to the cafÃ©"
      summary: 'It''s the cafÃ©'
      permalink: /cafÃ©/
      seo:
        title: cafÃ©
      ---
      Itâ€™s open.

      """
    write_file("news.md", article)
    result = run_command("--fields news.md")
    expect result.exit_code == 1 and result.stderr.contains("(summary)")
    expect result.stdout == """
      ---
      title: What’s new in Q&amp;A # was cafÃ©
      description: "Say \\"hi\\" to the café"
      summary: 'It''s the café'
      permalink: /cafÃ©/
      seo:
        title: cafÃ©
      ---
      It’s open.

      """
  })
}

test "--fields repairs what a setting's own escapes spell" with scenarios {
  with_tool(() => {
    article = """
      +++
      title = "caf\\u00c3\\u00a9 menu"
      description = "Don\\\\'t close"
      summary = "The \\u0022Save\\u0022 button"
      +++
      <p>Itâ€™s open.</p>

      """
    write_file("menu.html", article)
    result = run_command("--fields menu.html")
    expect result.exit_code == 0 and result.stderr.contains("(description)")
    expect result.stdout == """
      +++
      title = "café menu"
      description = "Don't close"
      summary = "The \\u0022Save\\u0022 button"
      +++
      <p>It’s open.</p>

      """
  })
}

test "--fields repairs the titles of links, images and definitions" with scenarios {
  with_tool(() => {
    article = """
      ![The cafÃ©](/menu.png "Todayâ€™s menu") and [help](/q 'Q&amp;amp;A') and [this](/s "Say \\"hi\\"").

      See <abbr title="Itâ€™s short">this</abbr> and the [faq].

      [faq]: /faq (Itâ€™s here)

      """
    result = run_command("--fields --format markdown", input: article)
    expect result.exit_code == 0 and result.stderr.contains("link_title")
    expect result.stdout == """
      ![The café](/menu.png "Today’s menu") and [help](/q 'Q&amp;A') and [this](/s "Say \\"hi\\"").

      See <abbr title="It’s short">this</abbr> and the [faq].

      [faq]: /faq (It’s here)

      """
  })
}

test "without --fields too, a repair can't complete a tag that wraps from a row" with scenarios {
  with_tool(() => {
    tag = "| a <b\ntitle=\\\"d e\\\">\n\n"
    result = run_command("--format markdown", input: "{tag}Itâ€™s open.\n")
    expect result.exit_code == 1 and result.stderr.contains("markup")
    expect result.stdout == "{tag}It’s open.\n"
  })
}

test "with --fields, a tag is taken to be open past the end of a heading" with scenarios {
  with_tool(() => {
    article = "# If x<y\nSet a=&quot;b> c\n\n![Menu](m.png \"The cafÃ©\")\n"
    result = run_command("--fields --format markdown", input: article)
    expect result.exit_code == 1 and result.stderr.contains("would turn text into markup")
    expect result.stdout == article.replace("Ã©", "é")
  })
}

test "--also names attributes, in any case" with scenarios {
  with_tool(() => {
    article = """
      <button DATA-TOOLTIP="Donâ€™t close" title="Q&amp;amp;A">Itâ€™s open</button>
      <input type="submit" value='Letâ€™s go'>

      """
    result = run_command("--also data-tooltip,Value --format html", input: article)
    expect result.exit_code == 0 and result.stderr.contains("(data-tooltip)")
    expect result.stdout == """
      <button DATA-TOOLTIP="Don’t close" title="Q&amp;A">It’s open</button>
      <input type="submit" value='Let’s go'>

      """
  })
}

test "--also names metas, and may be given again" with scenarios {
  with_tool(() => {
    article = """
      <meta property="twitter:title" content="Whatâ€™s new">
      <meta content="JosÃ©" name="Author">
      <meta name="keywords" content="cafÃ©">

      """
    result = run_command("--also twitter:title --also author,author --format html", input: article)
    expect result.exit_code == 1 and result.stderr.contains("(twitter:title)")
    expect result.stdout == """
      <meta property="twitter:title" content="What’s new">
      <meta content="José" name="Author">
      <meta name="keywords" content="cafÃ©">

      """
  })
}

test "--also names top-level settings, by their exact names" with scenarios {
  with_tool(() => {
    article = """
      ---
      title: The cafÃ©
      subtitle: Itâ€™s quicker now
      linkTitle: 'Whatâ€™s new'
      excerpt: "Weâ€™ve moved the \\"Pay\\" button"
      Excerpt: cafÃ©
      seo:
        subtitle: cafÃ©
      ---
      Itâ€™s open.

      """
    write_file("news.md", article)
    result = run_command("--also subtitle,linkTitle,excerpt news.md")
    expect result.exit_code == 1 and result.stderr.contains("(linktitle)")
    expect result.stdout == """
      ---
      title: The café
      subtitle: It’s quicker now
      linkTitle: 'What’s new'
      excerpt: "We’ve moved the \\"Pay\\" button"
      Excerpt: cafÃ©
      seo:
        subtitle: cafÃ©
      ---
      It’s open.

      """
  })
}

test "--also names settings in TOML" with scenarios {
  with_tool(() => {
    article = """
      +++
      sidebar_label = "caf\\u00c3\\u00a9 menu"
      [params]
      sidebar_label = "cafÃ©"
      +++
      Itâ€™s open.

      """
    write_file("menu.txt", article)
    result = run_command("--fields --also sidebar_label menu.txt")
    expect result.exit_code == 1 and result.stderr.contains("(sidebar_label)")
    expect result.stdout == """
      +++
      sidebar_label = "café menu"
      [params]
      sidebar_label = "cafÃ©"
      +++
      It’s open.

      """
  })
}

test "what --also names is found and flagged as other fields are" with scenarios {
  with_tool(() => {
    article = """
      See <span data-tip="Itâ€™s short">this</span> and <span data-tips="cafÃ©">that</span>.

      Write `<b data-tip="cafÃ©">` or <b data-tip="\{\{ name }} cafÃ©">this</b>.

      Then <i data-tip="Say \\u0022hi\\u0022">wave</i> and <i data-tip="caf\u{fffd}">eat</i>.

      """
    result = run_command("--also data-tip --format markdown", input: article)
    expect result.exit_code == 1 and result.stderr.contains("(data-tip)")
    expect result.stdout == """
      See <span data-tip="It’s short">this</span> and <span data-tips="cafÃ©">that</span>.

      Write `<b data-tip="cafÃ©">` or <b data-tip="\{\{ name }} cafÃ©">this</b>.

      Then <i data-tip="Say \\u0022hi\\u0022">wave</i> and <i data-tip="caf\u{fffd}">eat</i>.

      """
  })
}

test "--also turns on --fields, even if it matches nothing" with scenarios {
  with_tool(() => {
    article = """
      <img src="a.png" alt="The cafÃ©">

      """
    result = run_command("--also caption --format html", input: article)
    expect result.exit_code == 0 and result.stderr.contains("(alt)")
    expect result.stdout == """
      <img src="a.png" alt="The café">

      """
  })
}

test "a name that's empty or has another character is an error, and nothing is written"
    with scenarios {
  with_tool(() => {
    names = each("subtitle,", ",a", "a,,b", ",", "", "a/b", "a*", "a=b", "café")
    place = each("--format html", "a.md -o b.md -r report.json")
    result = run_command("--also a --also={names} {place}", input: "<p>Itâ€™s open.</p>\n")
    expect result.exit_code == 2 and result.stderr.contains("--also") and result.stdout == ""
    expect read_file("b.md") is none and read_file("report.json") is none
  })
}

test "a name from --also is in lower case in the JSON, for a folder too" with scenarios {
  with_tool(() => {
    write_file("help/a.md", "---\n-Az_0:9.x: cafÃ©\n---\n")
    expect run_command("--also=-Az_0:9.x help -o fixed -r report.json").exit_code == 0
    expect read_file("fixed/a.md") == "---\n-Az_0:9.x: café\n---\n"
    expect read_file("report.json") is some(report) and report.contains(`"field": "-az_0:9.x"`)
  })
}

test "the order of the names, and giving one twice, change nothing" with scenarios {
  with_tool(() => {
    write_file("a.md", "---\na: Ã©\nA: Ã©\n---\n<meta property=a name=b content='Ã©' a='Ã©'>")
    first = run_command("a.md --also a,A,b,content")
    expect first.exit_code == 0 and first.stderr.contains("(b)")
    names = each("content,b,A,a", "A --also content --also a,b", "b,a,b,A,a --also content,A")
    expect run_command("a.md --also {names}") == first
  })
}

test "--help gives --also" with scenarios {
  with_tool(() => { expect run_command("--help").stdout.contains("--also NAMES") })
}

test "a script, an anchor or an address stays even if --also names it" with scenarios {
  with_tool(() => {
    article = """
      <q id="cafÃ©" cite="/cafÃ©" data-tip="Itâ€™s short" onclick="x.innerHTML='&amp;lt;b&amp;gt;'">Hello</q>

      """
    result = run_command("--also onclick,cite,id,data-tip --format html", input: article)
    expect result.exit_code == 1 and result.stderr.contains("(onclick)")
    expect result.stdout == article.replace("Itâ€™s", "It’s")
  })
}

test "good text doesn't lose a backslash that only looks like an escape" with scenarios {
  with_tool(() => {
    good = "File names can’t contain \\/:*?\"<>|\n\nLog in as CORP\\u123456.\n\n"
    damaged =
      "Pay by card and\\/or cash.\n\nPrices for 2010\\u20132015 are in the users\\u2019 guide.\n"
    expect run_on(:text, good + damaged)
      == (1, "{good}Pay by card and/or cash.\n\nPrices for 2010–2015 are in the users’ guide.\n")
  })
}

test "a clump that's cut short after a capital is flagged as lost" with scenarios {
  with_tool(() => {
    kept = "Open the PDFÂ file. Itâ€™s ready.\n\nHÂLÂ burada\n\n"
    result = run_command("--format text", input: "{kept}The cafÃ© is open.\n")
    expect result.exit_code == 1 and result.stderr.contains("lost")
    expect result.stdout == "{kept}The café is open.\n"
  })
}

test "an emoji with a dropped byte is flagged as lost" with scenarios {
  with_tool(() => {
    kept = "âŒ Not supported\n\nClick â–¶ï¸ to play\n\n"
    result = run_command("--format markdown", input: "{kept}âœ… Supported\n")
    expect result.exit_code == 1 and result.stderr.contains("lost")
    expect result.stdout == "{kept}✅ Supported\n"
  })
}

test "an XHTML page gets the character, and not a name that XML lacks" with scenarios {
  with_tool(() => {
    page = """
      <?xml version="1.0" encoding="UTF-8"?>
      <!DOCTYPE html>
      <html xmlns="http://www.w3.org/1999/xhtml"><body>
      <p>It&amp;rsquo;s here</p>
      <p>Our Q&amp;amp;A page</p>
      <img src="a.png" alt="The caf&amp;eacute; door"/>
      </body></html>

      """
    write_file("p.xhtml", page)
    result = run_command("--fields p.xhtml")
    expect result.exit_code == 0 and result.stderr.contains("(alt)")
    expect result.stdout
      == page.replace("&amp;rsquo;", "’").replace("&amp;eacute;", "é").replace("amp;amp;", "amp;")
  })
}

test "a page is XML by its name or by how it begins, and any other keeps its names" with scenarios {
  with_tool(() => {
    (name, start, apostrophe) = each(
      ("p.XHTML", "", "’"),
      ("p.html", "<?xml version='1.0'?>", "’"),
      ("p.html", "\u{feff}<?xml version='1.0'?>", "’"),
      ("p.html", "---\na: b\n---\n<?xml version='1.0'?>", "’"),
      ("p", "<?xml version='1.0'?>", "’"),
      ("p.html", "", "&rsquo;"),
      ("p.html", "<html><?xml:namespace prefix = o />", "&rsquo;"),
      ("p.md", "<?xml version='1.0'?>", "&rsquo;"),
    )
    write_file(name, "{start}<p>It&amp;rsquo;s</p>")
    expect run_command(name).stdout == "{start}<p>It{apostrophe}s</p>"
  })
}

test "an XHTML page in an older encoding gains a number, but no name" with scenarios {
  with_tool(() => {
    declaration = `<?xml version="1.0" encoding="iso-8859-1"?>`
    page = "{declaration}\n<p>Our Q&amp;amp;A isn&amp;rsquo;t in the caf&amp;#233;.</p>\n"
    write_file("p.xhtml", page)
    result = run_command("p.xhtml")
    expect result.exit_code == 1 and result.stderr.contains("iso-8859-1")
    expect result.stdout == "{declaration}\n<p>Our Q&amp;A isn&amp;rsquo;t in the caf&#233;.</p>\n"
  })
}

test "a mention of <!-- begins no comment" with scenarios {
  with_tool(() => {
    article = """
      Comments begin with <!-- in HTML:

      ```html
      <!-- footer -->
      Q&amp;A &copy; 2024
      ```

      Itâ€™s done.

      """
    expect run_on(:markdown, article) == (0, article.replace("â€™", "’"))
  })
}

test "a tag behind a backslash is just text" with scenarios {
  with_tool(() => {
    article = """
      Add a \\<style> block.

      End it with `</style>`. Then run `echo \\"hi\\"` and `ls`.

      Paste the \\<script> tag:

      ```html
      <script src="w.js"></script>
      ```

      Itâ€™s done. Then run:

      ```
      echo \\"hi\\" &amp;&amp; ls
      ```

      """
    expect run_on(:markdown, article) == (0, article.replace("â€™", "’"))
  })
}

test "a lone backtick exposes no code in a cell or a footnote, and hides no damage" with scenarios {
  with_tool(() => {
    kept = """
      | Key | Does |
      |-|-|
      | Ctrl+` | Runs `echo \\"hi\\"` |

      [^1]: Run:
          ~~~
          echo \\"hi\\"
          ~~~

      \{% x ` %} Itâ€™s here, and `code` too.
      """
    result = run_command("--format markdown", input: "{kept}\n\nItâ€™s done.\n")
    expect result.exit_code == 1 and result.stderr.contains("isn't closed")
    expect result.stdout == "{kept}\n\nIt’s done.\n"
  })
}

test "a repair can't complete a tag, or end an attribute" with scenarios {
  with_tool(() => {
    hazards = """
      See [a](<img src=x onerror="alert(1)//) &quot; >

      a <? <img src=x onerror="alert(1)//> &quot; >

      x<y, a="<img src=x onerror='alert(1)//"> &#39; >

      $ a <img src=x
      onerror=\\"alert(1); a\\">

      | a <img src=x
          class=c
      onerror=\\"alert(1); a\\">

      Itâ€™s open.

      <div><a title="x

      <div>\\u0022 onclick=\\u0022a()\\u0022 b=\\u0022

      <p class="a">

      """
    sound = "If a < b, say &quot;yes&quot;, and <b>don&#39;t</b> wait.\n\n"
    result = run_command("--format markdown", input: sound + hazards)
    expect result.exit_code == 1 and result.stderr.count("left unchanged") == 6
    expect result.stdout
      == "If a < b, say \"yes\", and <b>don't</b> wait.\n\n" + hazards.replace("â€™", "’")
  })
}
