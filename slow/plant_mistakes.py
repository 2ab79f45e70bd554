#!/usr/bin/env python3
"""Plants each mistake of mistakes.txt in a copy of the project, and fails if one goes unnoticed.

Words on the command line choose just the mistakes that have one of them in their title.
"""
import shutil
import subprocess
import sys
import tempfile
from pathlib import Path

here = Path(__file__).resolve().parent


def read_mistakes():
    for block in (here / "mistakes.txt").read_text().strip().split("\n\n")[1:]:
        title, place, right, wrong = block.split("\n")
        file, command = place.split(": ")
        yield title, file, command, right[2:], wrong[2:]


def passes(project, command):
    words = [f"site/src/{word}" if "/" in word else word for word in command.split()]
    return subprocess.run(["stet", *words], cwd=project, capture_output=True).returncode == 0


def plant(project, file, command, right, wrong):
    path = project / "site/src" / file
    source = path.read_text()
    if source.count(right) != 1:
        return "OUT OF DATE"
    if not passes(project, command):
        return "FAILS ANYWAY"

    path.write_text(source.replace(right, wrong))
    try:
        if not passes(project, "check"):
            return "DOESN'T COMPILE"
        return "GOT THROUGH" if passes(project, command) else "caught"
    finally:
        path.write_text(source)


def main():
    outcomes = []
    with tempfile.TemporaryDirectory() as folder:
        project = Path(folder) / "project"
        shutil.copytree(here.parent, project, ignore=shutil.ignore_patterns(".git", "tmp", "dist"))
        for title, *mistake in read_mistakes():
            if len(sys.argv) == 1 or any(word in title for word in sys.argv[1:]):
                outcomes.append(plant(project, *mistake))
                print(f"{outcomes[-1]}: {title}", flush=True)

    print(f"{outcomes.count('caught')} of {len(outcomes)} were caught.")
    return 0 if set(outcomes) == {"caught"} else 1


sys.exit(main())
