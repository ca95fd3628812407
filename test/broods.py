#!/usr/bin/env python3
"""Enters the largest file of broods in the built program, by name and down a pipe."""
import os
import xml.etree.ElementTree as ElementTree
from pathlib import Path

from program import is_refused, run

# Eight broods, with the longest names and mottoes, and twenty long rules each.
motto = "<&>'\"]]>é蝉🐦".ljust(50, "W")
long_rule = "wait if " + "total < 999 and " * 1000 + "turn = 0\n"
largest = "".join(
    f"brood {letter * 12}: {motto}\n{long_rule * 19}send {at + 1}\n" for at, letter in enumerate("ABCDEFGW")
)
Path("largest.txt").write_text(largest, encoding="utf-8")
printed = run("-b", "largest.txt", check=True).stdout.decode()
heading, table, matches, closest = printed.split("\n\n")
assert heading.startswith("120 matches.") and table.count(motto) == 8 and len(matches.splitlines()) == 92

film = Path("standoff.svg").read_text(encoding="utf-8")
words = list(ElementTree.fromstring(film).itertext())
assert f"“{motto}”" in words
assert "After You, After Seventeen Years:" + closest.split(":")[1].rstrip(".\n") in words

# The broods can come down a pipe, and the film can go down one.
piped = run("-b", "/dev/stdin", "-o", "/dev/stdout", input=largest.encode(), check=True)
assert (piped.stdout.decode(), piped.stderr.decode()) == (film, printed)

# A folder can't be read as a file of broods.
os.mkdir("folder")
done = run("-b", "folder", "-o", "new.svg")
assert is_refused(done) and not os.path.exists("new.svg"), done
