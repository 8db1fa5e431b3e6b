"""Applies a report's chains of damage with Python's own codecs, for the other scripts."""
CODECS = {
    "UTF-8": "utf-8",
    "Windows-1252": "cp1252",
    "Latin-1": "latin-1",
    "Mac Roman": "mac_roman",
    "Windows-1251": "cp1251",
    "code page 437": "cp437",
}


def misread(text, written_as, read_as):
    raw = text.encode(CODECS[written_as])
    return "".join(bytes([byte]).decode(CODECS[read_as], "ignore") or chr(byte) for byte in raw)


def apply(step, text):
    if step["kind"] == "misread":
        return misread(text, step["written_as"], step["read_as"])
    return "".join(step["spellings"].get(character, character) for character in text)


def check_replay(article, output, stretches):
    """The output has to be the article with just these repairs, and each chain has to undo one."""
    original = article.encode()
    assert all(a["end"] <= b["start"] for a, b in zip(stretches, stretches[1:])), article
    expected, done = b"", 0
    for repair in (stretch for stretch in stretches if "repaired" in stretch):
        text = repair["repaired"]
        for step in repair["damage"]:
            text = apply(step, text)
        assert text == repair["original"] == original[repair["start"]:repair["end"]].decode(), repair
        expected += original[done:repair["start"]] + repair["repaired"].encode()
        done = repair["end"]
    assert output.encode() == expected + original[done:], article
