#!/usr/bin/env python3
"""Runs articles of a few megabytes, in shapes that would expose any quadratic work."""
import os
import subprocess
from concurrent.futures import ThreadPoolExecutor

COUNT = 200_000
ARTICLES = {
    "paragraphs": "It&amp;#39;s a cafÃ©.\n\n" * COUNT,
    "one mixed paragraph": "é itâ€™s Q&amp;A " * COUNT,
    "deep layers": "&amp;amp;amp;amp; \\\\\\\\\\\\\\' Ã¢â‚¬â„¢ " * (COUNT // 50),
    "endless layers": "&" + "amp;" * COUNT,
    "backslashes": "\\" * COUNT + "'",
    "backticks": "a \\`` " * COUNT,
    "wrapped code spans": "a `b\n| c` d\n- " * COUNT,
    "open tags": "a <code> <!-- <b\n\n" * COUNT,
    "wrapped tags": "| a <b\nc=&quot;d >\n\n" * (COUNT // 2) + "# x<y a=&quot;b > c\n" * (COUNT // 2),
    "wrapped addresses": "| <a\n" + "href='Ã©' src=src=Ã© " * (COUNT // 2) + ">",
    "hidden tags": "[a](<b c='Ã©) <d href=\"`e` \\<f " * (COUNT // 2) + "&quot; >",
    "tags that never end": "<div><a b='\n\n" + "src=" * COUNT + "\n\n" + "<? > <b " * COUNT + "?> Ã©",
    "one address": "| <a\n" + "src=" * COUNT + "Ã©>\n",
    "mentions": "a <tt> `</tt>` Ã© <!-- " * (COUNT // 2) + "\n\n" + "| <!-- a\n" * COUNT + "\n-->",
    "cells and footnotes": "a|b\n-|-\n" + "`|`Ã©`|" * COUNT + "\n\n" + "[^a]: ~~~\n    Ã©\n" * (COUNT // 2),
    "XML": "<?xml version='1.0'?>" + "<p>It&amp;rsquo;s</p>" * COUNT + "’ a&amp;rsquo; b&amp;lbrace; " * COUNT,
    "cut emoji": "âœ?" * COUNT + "a " + "âš\xa0" * COUNT + " PDFÂ " * COUNT,
    "doubtful backslashes": "\\/ a\\u20131 " * COUNT,
    "closed tags": "<b>Ã©</b>" * COUNT,
    "escaped examples": "&lt;tt&gt;a&lt;/tt&gt; b " * COUNT,
    "escaped open tags": "&lt;pre&gt;\n\n" * COUNT + "&lt;/pre&gt;",
    "lone backticks in examples": "&lt;tt&gt;`&lt;/tt&gt; a `b` " * (COUNT // 2),
    "lone fences in examples": "&lt;pre&gt;\n```\n&lt;/pre&gt;\n```\na\n```\n" * (COUNT // 2),
    "older encoding": "<meta charset=latin1>" + "caf&eacute;&amp;amp;Q &Atilde;&copy; " * COUNT,
    "older encoding, one word": "<meta charset=latin1>" + "&eacute;&amp;amp;" * COUNT,
    "links": "[a](b " * COUNT,
    "links in a damaged article": "Ã©\n\n" + "[a](b[c]( <d '" * COUNT,
    "links that depend on each other": "[Ã©0] don?t\n\n"
    + "".join(f"[Ã©{n}]: /a\n\n[Ã©{n}] [Ã©{n + 1}]\n\n" for n in range(COUNT // 10)),
    "blocks of HTML": "<div>\n- a <b title='\n$ c \\\nd\n\n" * COUNT,
    "one block of HTML": "<div>" + "\n- <pre>\n\n</pre> Ã©" * COUNT,
    "PHP": "<?php $a->b ?> Ã© `<?=` " * COUNT + "<![CDATA[ " * COUNT,
    "templates": "Ã© {{ a }} <b <%= c %>> `{%` " * (COUNT // 2),
    "templates that never end": "{{ {% <% Ã© " * COUNT + "\n\n}} %} %>" + "{% highlight a %}" * COUNT,
    "highlighted examples": "{% highlight a %}\n<?php\n{% endhighlight %}\nÃ©\n\n" * (COUNT // 2),
    "examples of both kinds that hide each other": "{{ a }}\n"
    + "{% highlight a %}\n```\n{% endhighlight %}\n```\na\n```\n" * 7
    + "&lt;pre&gt;\n```\n&lt;/pre&gt;\n```\na\n```\n" * (COUNT // 10),
    "lone codes": "<td>&amp;copy;</td>" * COUNT + "<b>&" + "amp;" * COUNT + "</b>",
    "hidden title": "ï»¿# " + "[a](b) " * COUNT + "\nÃ©",
    "front matter": "ï»¿---\n" + "a: <b Ã© {{\n" * COUNT + "---\nÃ© {{ a }} &lt;tt&gt;`&lt;/tt&gt;",
    "no mark before front matter": "&amp;amp; Ã© " * COUNT + "---\na: b\n---\n&lt;tt&gt;`&lt;/tt&gt;",
    "short clumps": "ßa Ã© " * COUNT,
    "lines that end in CR": "> - Ã©\r" * COUNT,
    "nested lists": "- " * COUNT + "a" + "\n" * COUNT,
}

# These are run with --fields.
WITH_FIELDS = {
    "attributes": "<img alt='cafÃ©' src='Ã©' title='{{ a }}'>" * (COUNT // 2),
    "one tag": "<img " + "alt='Ã©' a{{ b }}=c " * COUNT + ">",
    "one long attribute": "<img alt='" + "é itâ€™s <b> Q&amp;A\n" * (COUNT // 2) + "'>",
    "tags in one tag until templates run": "{{ <a b=' }}" + '<i title="Ã©">' * COUNT + "'>",
    "link titles": '[a](b "Ã© \\"c\\"") ' * (COUNT // 2),
    "links that share a title": "[a](b" * COUNT + ' "' + "Ã© " * COUNT + '"' + ")" * COUNT,
    "definitions in a table": "a|b\n-|-\n" + "[a]: <b> 'Ã©'\nx<y\n" * (COUNT // 2),
    "tags in a title": '[a]: b "{{ c }}' + "<i title='Ã©'>" * (COUNT // 2) + '"',
    "YAML": "---\n" + 'title: "Ã©"\na: [b,\n c]\n' * (COUNT // 2) + "---\n",
    "one long setting": '---\ntitle: "' + '\\"Don\\\\\'t\\" \\u00c3\\u00a9 ' * (COUNT // 4) + '"\n---\n',
    "one line of YAML": "---\n" + "- a: " * COUNT + "b\n" + "\n" * COUNT + "---\n",
    "TOML": "+++\n" + "title = 'Ã©' # a\n" * (COUNT // 2) + "a = " + "[" * COUNT + "\n+++\n",
}

# These are run with ten thousand names for --also.
NAMES = [f"n{number}" for number in range(10_000)]
WITH_NAMES = {
    "named attributes": "<a n1='Ã©' title='Ã©' href='Ã©'><meta name=N2 content='Ã©'>" * (COUNT // 4),
    "tags with every name": ("<meta " + "".join(f"{name}='Ã©' " for name in NAMES) + "content='Ã©'>") * 10,
    "named settings": "---\n" + "n9999: Ã©\ntitle: Ã©\n" * (COUNT // 4) + "---\n",
    "one long frame": "<iframe srcdoc='" + "&lt;b&gt; Ã© " * (COUNT // 2) + "'></iframe>",
}
ALL = ARTICLES | WITH_FIELDS | WITH_NAMES


def check(name):
    for format in ["text", "markdown", "html"]:
        command = [os.environ["PROGRAM"], "--quiet", "--format", format]
        command += ["--fields"] * (name in WITH_FIELDS)
        command += ["--also", ",".join(NAMES + ["href", "content", "srcdoc"])] * (name in WITH_NAMES)
        article = ALL[name]
        run = subprocess.run(command, input=article.encode(), capture_output=True, timeout=30)
        assert run.returncode in (0, 1), (name, format, run.stderr)
        if name == "paragraphs" and format != "html":
            assert run.stdout.decode() == "It's a café.\n\n" * COUNT


with ThreadPoolExecutor(2) as pool:
    list(pool.map(check, ALL))
