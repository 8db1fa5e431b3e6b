#!/usr/bin/env python3
"""Repairs hostile XHTML pages, and expects Python's XML parser to find the same markup in them.

A page with no flag also has to say what the same page says once it's repaired as HTML.
"""
import html
import json
import random
import re
from xml.parsers import expat

from chains import misread
from folders import repair_all

COUNT = 9000
WORDS = [*"'\"&<{%’é\xa0", " ", " ", "a", "It’s", "Q&A", "\uffff", "&rsquo;", "&eacute;", "&nbsp;"]
WORDS += ["&lbrace;", "&LT;", "&AMP;", "&QUOT;", "&colon;", "&#1;", "&#X41;", "&#146;", "&#233;", "&#xfffe;"]
SYSTEMS = [
    html.escape,
    lambda text: json.dumps(text)[1:-1],
    lambda text: misread(text, "UTF-8", "Windows-1252"),
    lambda text: "".join(it if it.isalpha() else f"\\u{ord(it):04x}" for it in text),
    lambda text: text.encode("ascii", "xmlcharrefreplace").decode(),
]

# Each @ is damaged text. The last few are markup to XML, but text to a browser that reads HTML.
SHAPES = ["<p>@</p>", '<img alt="@"/>', "<b title='@'>@</b>"] * 6
SHAPES += ['<title/><b c=" @ "/>', "<_a b=' @ '/>", "<?a > @ ?>"]
STARTS = ["", "<?xml version='1.0'?>", "<?xml version='1.0' encoding='iso-8859-1'?>"]


def mangled():
    text = "".join(random.choices(WORDS, k=random.randint(1, 4)))
    for system in random.choices(SYSTEMS, k=random.randrange(3)):
        text = system(text)
    return html.escape(text) if random.randrange(3) else f"{html.escape(text)} {mangled()}"


def page():
    body = "".join(random.choices(SHAPES, k=random.choice([1, 1, 3])))
    return random.choice(STARTS) + "<html>" + re.sub("@", lambda _: mangled(), body) + "</html>"


def parsed(text):
    """Lists the markup, without the fields. Returns none if the page isn't well-formed."""
    markup = []
    parser = expat.ParserCreate()
    parser.StartElementHandler = lambda name, attributes: markup.append(
        (name, [it for it in attributes.items() if it[0] not in ("alt", "title")])
    )
    parser.ProcessingInstructionHandler = lambda *parts: markup.append(parts)
    try:
        parser.Parse(text.encode(), True)
    except expat.ExpatError:
        return None
    return markup


random.seed(1)
pages = [it for it in (page() for _ in range(COUNT)) if parsed(it)]
in_html = repair_all(pages, "html", "--fields")
in_xml = repair_all(pages, "xhtml", "--fields")
compared = 0
for original, (as_html, _), (output, stretches) in zip(pages, in_html, in_xml):
    assert parsed(output) == parsed(original), (original, output)
    if original.startswith("<html") and output != original and not any("flag" in it for it in stretches):
        assert html.unescape(output) == html.unescape(as_html), (original, output, as_html)
        compared += 1
assert compared > COUNT // 30, compared
