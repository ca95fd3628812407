#!/usr/bin/env python3
"""Enters broods in the built program: the largest file, and one that the film would replace."""
import os
import subprocess
import xml.etree.ElementTree as ElementTree
from pathlib import Path

PROGRAM = os.environ["PROGRAM"]


def run(*arguments, **options):
    options.setdefault("stdout", subprocess.PIPE)
    return subprocess.run([PROGRAM, *arguments], stderr=subprocess.PIPE, encoding="utf-8", **options)


# Eight broods, with the longest names and mottoes, and twenty long rules each.
motto = "<&>'\"]]>é蝉🐦".ljust(50, "W")
long_rule = "wait if " + "total < 999 and " * 1000 + "turn = 0\n"
largest = "".join(
    f"brood {letter * 12}: {motto}\n{long_rule * 19}send {at + 1}\n" for at, letter in enumerate("ABCDEFGW")
)
Path("largest.txt").write_text(largest, encoding="utf-8")
printed = run("-b", "largest.txt", check=True).stdout
heading, table, matches, closest = printed.split("\n\n")
assert heading.startswith("120 matches.") and table.count(motto) == 8 and len(matches.splitlines()) == 92

film = Path("standoff.svg").read_text(encoding="utf-8")
words = list(ElementTree.fromstring(film).itertext())
assert f"“{motto}”" in words
assert "After You, After Seventeen Years:" + closest.split(":")[1].rstrip(".\n") in words

# The broods can come down a pipe, and the film can go down one.
piped = run("-b", "/dev/stdin", "-o", "/dev/stdout", input=largest, check=True)
assert (piped.stdout, piped.stderr) == (film, printed)

# By whatever name the film would reach the broods' file, it's refused and the file is kept.
broods = "brood Larks: up before anybody\nsend all\n"
Path("broods.txt").write_text(broods)
os.mkdir("folder")
os.symlink("broods.txt", "soft")
os.link("broods.txt", "hard")
names = ["broods.txt", "folder/../broods.txt", os.path.abspath("broods.txt"), "soft", "hard"]
refused = [run("-b", source, "-o", out) for source in names for out in names]
with open("broods.txt", "a") as file:
    refused.append(run("-b", "broods.txt", "-o", "/dev/stdout", stdout=file))
for done in refused:
    assert done.returncode == 2 and not done.stdout and "where the film would go" in done.stderr, done
assert all(Path(name).read_text() == broods for name in names)

done = run("-b", "folder", "-o", "new.svg")
assert done.returncode == 2 and not done.stdout and not os.path.exists("new.svg"), done
