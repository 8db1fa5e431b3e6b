"""Repairs many articles in one run of the program, for the other scripts."""
import json
import os
import subprocess
import tempfile
from pathlib import Path

from chains import check_replay


def repair_all(articles, extension, option):
    """Returns each article's output and its reported stretches. Each chain has to replay."""
    names = [f"{number}.{extension}" for number in range(len(articles))]
    with tempfile.TemporaryDirectory(dir=".") as folder:
        Path(folder, "in").mkdir()
        for name, article in zip(names, articles):
            Path(folder, "in", name).write_bytes(article.encode())
        command = [os.environ["PROGRAM"], option, "-q", "in", "-o", "out", "-r", "report.json"]
        run = subprocess.run(command, cwd=folder, capture_output=True)
        assert run.returncode in (0, 1), run.stderr
        report = json.loads(Path(folder, "report.json").read_bytes())
        stretches = {it["file"]: it["stretches"] for it in report["articles"]}
        results = [(Path(folder, "out", name).read_bytes().decode(), stretches[name]) for name in names]

    for article, (output, reported) in zip(articles, results):
        check_replay(article, output, reported)
    return results
