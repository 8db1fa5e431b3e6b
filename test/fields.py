#!/usr/bin/env python3
"""Reads hostile fields with Python's YAML, TOML and HTML parsers, before and after their repair.

Only the fields' text may differ, and that has to gain no tag. Each chain has to replay.
"""
import html
import json
import os
import random
import re
import sys
from html.parser import HTMLParser

try:
    import tomllib
    import yaml
except ImportError:
    with open(os.environ["SKIP_FILE"], "w") as file:
        file.write("PyYAML or tomllib isn't installed")
    sys.exit()

from chains import misread
from folders import repair_all

COUNT = 6000
WORDS = [*" '\"\\#:-,&<>[]*|=é’\u2028", " ", " ", "a", "b", "1", "true", "<b", "café", "It's", "Q&A"]
NAMES = ["title", "description", "summary"]
ATTRIBUTES = ["alt", "title", "placeholder", "aria-label"]
SYSTEMS = [
    html.escape,
    lambda text: json.dumps(text)[1:-1],
    lambda text: text.replace("\\", "\\\\").replace("'", "\\'").replace('"', '\\"'),
    lambda text: misread(text, "UTF-8", "Windows-1252"),
    lambda text: "".join(it if it.isalpha() else f"\\u{ord(it):04x}" for it in text),
    lambda text: "".join(it if it.isalpha() else f"&#{ord(it)};" for it in text),
]


def mangled():
    text = "".join(random.choices(WORDS, k=random.randint(1, 4)))
    for system in random.choices(SYSTEMS, k=random.randrange(3)):
        text = system(text)
    return text if random.randrange(3) else f"{text} {mangled()}"


def double_quoted():
    return json.dumps(mangled(), ensure_ascii=random.random() < 0.5)


def yaml_setting(name):
    value = random.choice([mangled(), double_quoted(), "'" + mangled().replace("'", "''") + "'"])
    shapes = ["K: V"] * 6 + ["K: V # Ã©", "K: V\n  Ã©", "K: &a V", "a:\n  K: V", "a: |\n  V"]
    shapes += ["a: 'b\nK: V'", 'a: "b\nK: V"', "a: {b: c,\nK: V}", "a:\n- K: V"]
    return random.choice(shapes).replace("K", name).replace("V", value)


def toml_setting(name):
    value = random.choice([double_quoted(), f"'{mangled()}'"])
    shapes = ["K = V"] * 6 + ["K=V # Ã©", "K.a = V", "[K]\nK = V", "K = [V]", "a = '''\nK = V\n'''"]
    return random.choice(shapes).replace("K", name).replace("V", value)


def tag(attributes):
    parts = []
    for name in random.sample(attributes + ["href", "content"], 3):
        mark = random.choice(['"', '"', "'", "'", ""])
        parts.append(f"{name}={mark}{mangled()}{mark}")
    return f"<img {' '.join(parts)}>"


def tags(page, free=()):
    """Lists the tags, without the values of the attributes that are free to change."""
    found = []
    parser = HTMLParser()
    parser.handle_starttag = lambda name, attributes: found.append(
        (name, [key if key in free else (key, value) for key, value in attributes])
    )
    parser.handle_endtag = found.append
    # Unlike a browser, this parser skips any of Unicode's white space, and a second =.
    parser.feed(re.sub("[\x85\xa0\u2028]|(?<==)=", "_", page))
    return found


def tags_put_in(value):
    """What follows a tag that's left open may be prose, so letters outside ASCII can be repaired."""
    return tags(re.sub("[^\0-\x7f]+", "é", value) + "<p>")


def framed_tags(frame):
    """Lists the tags in a frame's own page."""
    return tags_put_in(html.unescape(frame.split('"')[1]))


def settings(load, article, names):
    """Returns none if they aren't valid. A field stands for the tags that it would put in a page."""
    try:
        found = load(article[4:-4])
    except (yaml.YAMLError, ValueError):
        return None
    if not isinstance(found, dict):
        return None
    return [
        (name, tags_put_in(value) if name in names and isinstance(value, str) else repr(value))
        for name, value in found.items()
    ]


def before_and_after(articles, extension, option):
    """Enough of the articles have to change for a comparison to mean something."""
    outputs = [output for output, _ in repair_all(articles, extension, option)]
    changed = sum(article != output for article, output in zip(articles, outputs))
    assert changed > len(articles) // 6, (extension, changed)
    return zip(articles, outputs)


def check(option, names, attributes):
    random.seed(1)
    for load, fence, setting in [(yaml.safe_load, "---", yaml_setting), (tomllib.loads, "+++", toml_setting)]:
        for extension in ["txt", "md", "html"]:
            drawn = (
                f"{fence}\n" + "".join(setting(name) + "\n" for name in random.sample(names, 2)) + f"{fence}\n"
                for _ in range(COUNT // 3)
            )
            valid = [it for it in drawn if settings(load, it, names)]
            for article, output in before_and_after(valid, extension, option):
                assert settings(load, output, names) == settings(load, article, names), (article, output)

    pages = [tag(attributes) + tag(attributes) for _ in range(COUNT)]
    for article, output in before_and_after(pages, "html", option):
        assert tags(output, attributes) == tags(article, attributes), (article, output)


check("--fields", NAMES, ATTRIBUTES)

# An href has to stay, even though it's named.
check("--also=linkTitle,sub-title,data-tip,href", ["title", "linkTitle", "sub-title"], ["alt", "data-tip"])

frames = [f'<iframe srcdoc="{html.escape(mangled())}"></iframe>' for _ in range(COUNT)]
for article, output in before_and_after(frames, "html", "--also=srcdoc"):
    assert framed_tags(output) == framed_tags(article), (article, output)
