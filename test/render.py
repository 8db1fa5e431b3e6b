#!/usr/bin/env python3
"""Renders hostile Markdown before and after its repair, and expects the same tags, links and code.

The renderer is rustdoc's, which follows CommonMark and shares nothing with the program.
"""
import os
import random
import re
import subprocess
import sys
from concurrent.futures import ThreadPoolExecutor
from html.parser import HTMLParser

DAMAGE = ["&eacute;", "Ã©", "â€™", "â€œ", "Â\xa0", "&quot;", "&#39;", "\\'", '\\"', "&amp;"]
TEXT = ["a", "1", " ", " ", ",", "é", "'", '"', "\n", "\n\n"]

# Each T becomes a tag that's still open, which one of ENDS may complete once it's repaired.
OPEN_TAGS = ['<b c="', "<b c='", "<b c=", "<b ", '<a href="']
ENDS = ["&quot; >", "&#39; >", '\\"d e\\">', "\\u0022>", '">']

# Each N becomes the number of its article, so that no article uses another's definitions.
TOPICS = {
    "links": ["[", "](", ")", "![N](u ", "[N](<)> ", "\\'t\\')", "\\'t\\'"],
    "definitions": ["\n\n[N]: u\n", "\n\n[N]: <u> ", "\n\n[N]:\nu ", "&quot;t&quot;\n", "[N]"],
    "names": ["[éN]", "[Ã©N]", "[&Eacute;N]", "\n\n[éN]: u\n", "\n\n[Ã©N]: v\n", "n?t "],
    "addresses": ["<1", "@b.c>", "<1&#39;@b.c>", "<b title=", "<b>", ">"],
    "emphasis": ["*a", "a*", "**", "_", "__", "~~a", "a~~", "[", "](u)", "\n- a", "\n> a"],
    "blocks": ["\n+   ", "\n2. ", "\n> ", "\n#\n", "\n*\n", "\n___\n", "\n    ", "\n\n    ", "\n\t"],
    "code": ["`a", "a`", " `` ", "\n| a", "\n$ a", "\n2. a", "x<y ", "y>", "&lt;tt&gt;", "&lt;/tt&gt;"],
    "code in cells": ["\n\na|b\n-|-\n", "\n\n|a|b|\n|-|-|\n|", "|", "|", "\\|", "`a", "a`", "x<y ", "\n    a"],
    "templates": ["{{", "}}", "{% ", " %}", "<%", "%>", "`a", "<b title='", "'>", "[", "](u)"],
    "titles": ["[", "](u)", "[N]", "\n[N]: u\n", "`a", "<b ", "\n<b>\n", "\n    ", "\n2. ", "\n=\n"],
    "wrapped tags": ['a<b c="', "a<b c='", "\n| ", "\n|a<b c=\"\n", "\n[N]: u\n", "\n$ a\n", " >", " >"],
    "hidden tags": ["[a](T)", "[a](T", "a <? T>", "a </T>", "a<y, a='T'>", "\n$ T\n", "\\T", "`T`", *ENDS],
    "tags over blocks": ["\n| T\n    d\n", "\n# T\n", "\n- T\n", "\n> T\n", "\n\na|b\n-|-\n`|T`", *ENDS],
    "open blocks": ["\n\n<div>T\n\n", "\n\n<div>[a](T)", "\n\n<div>", "a <? >T ?>", "\\u0022 d=\\u0027", *ENDS],
}

# These are repaired with --fields. Each F becomes the text of a field, made of damage and HAZARDS.
FIELD_TOPICS = {
    "link titles": ['[a](u "F")', "![a](<u> 'F')", "[a](u (F))", "[", "](u '", "')", "`a", "\n> "],
    "defined titles": ['\n\n[N]: u "F"\n', "\n[N]: u\n'F'\n", "\n\n[N]: <u> (F)\n", "[N]", "a<b c='", "'>"],
    "attributes": ['<b title="F">', "<b title='F'>", "<b @ title='F'>", "`a", "[", "](u)", "\n> "],
    "cells": ["\n\na|b\n-|-\n", "|", '<b title="F">', '[a](u "F")'],
    "fields in hidden tags": ["[a](T)", "a <? T>", "\n\n<div>T\n\n", '<b title="F">', "<b title='F'>", *ENDS],
    "named attributes": ['<b tip="F">', "<b title='F' TIP='F'>", '<a href="F">', "`a", "[", "](u)", "\n| "],
}
OPTIONS = {topic: ["--fields"] for topic in FIELD_TOPICS} | {"named attributes": ["--also=tip,href"]}
HAZARDS = [f"\\u{ord(mark):04x}" for mark in "\"'()\\|`*!:-# "] + ["\\\\", "\\", "[a]", "(u)", "\n", " "]

# A title that's hidden by a misread byte order mark may come back, and so end its line and paragraph.
STARTS = {"titles": "ï»¿# "}
FREE_TAGS = {"titles": {"h1", "p", "br"}}

# In these, a browser takes prose into a tag that's left open, and reads its words as attributes. That
# prose may still be repaired outside ASCII. Every other topic is compared exactly.
PROSE_IN_TAGS = {"open blocks", "fields in hidden tags"}

EMPHASIS = {"em", "strong", "del"}
ARTICLES_PER_TOPIC = 4500
DIVIDER = "\n\n###### next\n\n"


class Markup(HTMLParser):
    """Lists an article's tags, where they lead, and the text of its code."""

    def __init__(self, page, topic):
        super().__init__()
        self.fixed = ("href", "src") if topic in FIELD_TOPICS else ("href", "src", "title")
        self.free_tags = EMPHASIS | FREE_TAGS.get(topic, set())
        self.is_exact = topic not in PROSE_IN_TAGS
        self.parts, self.is_in_code = [], False
        # Unlike a browser, this parser takes a no-break space for a space. And which way rustdoc
        # curls a quotation mark depends on the earlier ones.
        self.feed(page if self.is_exact else page.translate(str.maketrans("\xa0”‘", "·“’")))

    def handle_starttag(self, tag, attributes):
        self.is_in_code = tag == "code"
        if tag not in self.free_tags:
            self.parts.append((tag, [it for it in attributes if it[0] in self.fixed]))
            names = [name for name, _ in attributes]
            self.parts.append(names if self.is_exact else [re.sub("[^\0-\x7f]+", "é", it) for it in names])

    def handle_endtag(self, tag):
        self.is_in_code = False
        if tag not in self.free_tags:
            self.parts.append(tag)

    def handle_data(self, text):
        if self.is_in_code:
            self.parts.append(text)


def normalized(article):
    """Does what CommonMark would with a byte order mark and a lone CR, since rustdoc may not."""
    return re.sub("\r\n?", "\n", article.removeprefix("\ufeff"))


def markup_of(articles, topic):
    with open("all.md", "w", encoding="utf-8") as file:
        file.write("% All" + DIVIDER + DIVIDER.join(map(normalized, articles)) + DIVIDER)
    subprocess.run(["rustdoc", "--markdown-no-toc", "-o", ".", "all.md"], check=True)
    with open("all.html", encoding="utf-8") as file:
        # The link that rustdoc gives each heading isn't the article's.
        without_anchors = re.sub('<a class="doc-anchor".*?</a>', "", file.read())
    pages = re.split("<h6.*?</h6>", without_anchors)[1:-1]
    assert len(pages) == len(articles), "an article ran on into the next"
    return [Markup(page, topic).parts for page in pages]


def field_text(_):
    return "".join(random.choice(random.choice([DAMAGE, HAZARDS])) for _ in range(3))


def repaired(article, options):
    command = [os.environ["PROGRAM"], "--quiet", "--format", "markdown", *options]
    run = subprocess.run(command, input=article.encode(), capture_output=True)
    assert run.returncode in (0, 1), (article, run.stderr)
    return run.stdout.decode()


try:
    subprocess.run(["rustdoc", "--version"], check=True, capture_output=True)
except (OSError, subprocess.CalledProcessError):
    with open(os.environ["SKIP_FILE"], "w") as file:
        file.write("rustdoc isn't installed")
    sys.exit()

random.seed(1)
for topic, marks in (TOPICS | FIELD_TOPICS).items():
    drawn = (
        "".join(random.choice(random.choice([DAMAGE, TEXT, marks, marks])) for _ in range(10))
        for _ in range(ARTICLES_PER_TOPIC)
    )
    originals = [
        STARTS.get(topic, "")
        + re.sub("F", field_text, re.sub(r"T(?!IP)", lambda _: random.choice(OPEN_TAGS), article))
        .replace("N", str(number))
        .replace("\n", ["\n", "\r\n", "\r"][number % 3])
        for number, article in enumerate(drawn)
    ]
    with ThreadPoolExecutor(4) as pool:
        outputs = list(pool.map(lambda article: repaired(article, OPTIONS.get(topic, [])), originals))
    changed = sum(original != output for original, output in zip(originals, outputs))
    assert changed > ARTICLES_PER_TOPIC // 4, (topic, changed)
    before, after = (markup_of(it, topic) for it in (originals, outputs))
    for case in zip(originals, outputs, before, after):
        assert case[2] == case[3], case
