#!/usr/bin/env python3
"""Holds the built program to its JSON report, using Python's codecs and HTML parser.

Applying each reported chain has to give back the original, the output has to be the input with just
the reported repairs, and a parser has to find the same tags in both.
"""
import html
import json
import os
import random
import subprocess
from html.parser import HTMLParser

from chains import CODECS, check_replay, misread

WORDS = "it’s don't \"Save\" “done” café Q&A – résumé привет 日本語 🎉 £5 the menu opens".split()
ESCAPED_MARKUP = ["&lt;script&gt;", "&lt;/p&gt;", "&#60;img src=x&#62;", "1 &lt; 2"]


def mangle(text):
    for _ in range(random.randrange(4)):
        page = random.choice(list(CODECS)[1:])
        text = random.choice([html.escape(text), json.dumps(text)[1:-1], misread(text, "UTF-8", page)])
    return text


def tags(page):
    found = []
    parser = HTMLParser()
    parser.handle_starttag = lambda *tag: found.append(tag)
    parser.handle_endtag = found.append
    parser.feed(page)
    return found


def paragraph():
    words = random.choices(WORDS, k=8) + random.choices(ESCAPED_MARKUP, k=random.randrange(2))
    return f"{mangle(' '.join(words))} <b>{mangle(random.choice(WORDS))}</b>\n\n"


def check(name, article):
    """Returns the repaired article, and the stretches that were repaired."""
    original = article.encode()
    with open(name, "wb") as file:
        file.write(original)
    run = subprocess.run([os.environ["PROGRAM"], "-q", name, "-r", "report.json"], capture_output=True)
    with open("report.json", encoding="utf-8") as file:
        stretches = json.load(file)["articles"][0]["stretches"]
    repairs = [stretch for stretch in stretches if "repaired" in stretch]
    assert run.returncode == int(len(repairs) < len(stretches)), run.stderr

    check_replay(article, run.stdout.decode(), stretches)
    assert tags(run.stdout.decode()) == tags(article), name
    return run.stdout.decode(), repairs


random.seed(1)
for name in ["a.txt", "a.md", "a.html"]:
    _, repairs = check(name, "".join(paragraph() for _ in range(2000)))
    assert len(repairs) > 1500, (name, len(repairs))

# On an ASCII page in an older encoding, each word's chain is cut from its stretch's.
body = "".join(paragraph() for _ in range(2000)).encode("ascii", "xmlcharrefreplace").decode()
output, repairs = check("older.html", "<meta charset=latin1>" + body)
assert output.isascii() and len(repairs) > 500, len(repairs)

# The proofs take the program's code pages on trust, so try every byte that UTF-8 can have in each.
leads = [*range(0xC0, 0x840, 0x40), *range(0x1000, 0x10000, 0x1000)]
leads += range(0x10000, 0x110000, 0x30000)
for page in list(CODECS)[1:]:
    codes = [*range(0xA0, 0x100), *leads]
    text = "".join(f"It’s ({chr(code)}), isn’t it – très déjà…\n\n" for code in codes)
    output, _ = check("page.txt", misread(text, "UTF-8", page))
    assert output == text, (page, set(text.split("\n")) - set(output.split("\n")))

punctuation = bytes(range(0x80, 0xA0)).decode("cp1252", "ignore")
text = "".join(f"a {character} b\n\n" for character in punctuation)
assert check("windows.txt", misread(text, "Windows-1252", "Latin-1"))[0] == text
