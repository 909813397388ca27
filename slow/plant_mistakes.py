#!/usr/bin/env python3
"""Plants each mistake of mistakes.txt in a copy of the project, and sees that it's caught.

With words as arguments, it plants only the mistakes whose titles have one of them.
"""
import shutil
import subprocess
import sys
import tempfile
from pathlib import Path

PROJECT = Path(__file__).resolve().parent.parent


def read_mistakes():
    """Yields (title, the arguments of stet that should fail, [[file, old, new]])."""
    for block in (PROJECT / "slow/mistakes.txt").read_text().split("\n\n"):
        lines = [line for line in block.splitlines() if not line.startswith("#")]
        if not lines:
            continue
        edits = []
        for line in lines[2:]:
            mark, text = line[0], line[2:].replace("\\n", "\n")
            if mark == "@":
                file = text
            elif mark == "-":
                edits.append([file, text, ""])
            else:
                edits[-1][2] = text
        yield lines[0], lines[1].split()[1:], edits


def stet(folder, arguments):
    return subprocess.run(["stet", *arguments], cwd=folder, text=True,
                          stdout=subprocess.PIPE, stderr=subprocess.STDOUT)


def try_mistake(folder, arguments, edits):
    """Returns whether it was caught, and a line that says how, or why not."""
    for file, old, new in edits:
        path = folder / "site/src" / file
        source = path.read_text()
        if source.count(old) != 1:
            return False, f"it can't be planted, since {file} hasn't exactly one `{old}`"
        path.write_text(source.replace(old, new))

    # A mistake that doesn't compile shows nothing, unless it's a claim that the compiler refuses.
    run = stet(folder, ["check"])
    if run.returncode != 0:
        is_caught = arguments == ["check"] and "never uses" in run.stdout
        return is_caught, run.stdout.splitlines()[-1] if is_caught else run.stdout
    run = stet(folder, arguments)
    return run.returncode != 0, run.stdout.splitlines()[-1]


def main():
    for command in ["prove", "test"]:
        if stet(PROJECT, [command]).returncode != 0:
            sys.exit(f"`stet {command}` fails with no mistake planted, so mend that first.")

    words, missed = sys.argv[1:], 0
    for title, arguments, edits in read_mistakes():
        if words and not any(word in title for word in words):
            continue
        with tempfile.TemporaryDirectory() as scratch:
            folder = Path(scratch) / "project"
            shutil.copytree(PROJECT, folder, ignore=shutil.ignore_patterns(".git", "tmp"))
            is_caught, how = try_mistake(folder, arguments, edits)
        missed += not is_caught
        print(f"{'caught' if is_caught else 'NOT CAUGHT'}: {title}\n    {how}", flush=True)

    print(f"{missed} not caught.")
    return 1 if missed else 0


if __name__ == "__main__":
    sys.exit(main())
