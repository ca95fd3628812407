#!/usr/bin/env python3
"""Has the built program film every pairing of the largest night, both ways round."""
import itertools
import os
import re
import xml.etree.ElementTree as ElementTree
from collections import Counter
from pathlib import Path

from program import is_refused, run

# They come out together in most turns, so a match that was played again would score differently.
Path("eight.txt").write_text(
    "".join(f"brood {letter * 12}: go\nsend {at + 1}\n" for at, letter in enumerate("ABCDEFGW"))
)
night = ["-b", "eight.txt"]
usual = run(*night).stdout.decode()
rows = [row.split() for row in usual.split("\n\n")[1].splitlines()[1:]]
standings = {row[0]: int(row[1]) for row in rows}
assert len(standings) == 16

as_first, as_second = Counter(), Counter()
for first, second in itertools.permutations(standings, 2):
    done = run(*night, "--film", f" {first.lower()} , {second.upper()} ", "--out", "/dev/stdout")
    printed = done.stderr.decode()
    assert done.returncode == 0 and printed.startswith(usual), printed
    score = re.fullmatch(rf"Filmed: ({first} (\d+), {second} (\d+))\.\n", printed[len(usual) :])
    as_first[first] += int(score[2])
    as_second[second] += int(score[3])

    lines = list(ElementTree.fromstring(done.stdout).itertext())
    naming_both = [line for line in lines if first in line and second in line]
    assert naming_both == [f"After You, After Seventeen Years: {score[1]}", score[1]], naming_both
    hats = re.findall(r"The (\w+), in (bowlers|top hats),", "\n".join(lines))
    assert hats == [(first, "bowlers"), (second, "top hats")], hats

# On either side, a brood's filmed matches are the ones that the standings counted.
assert dict(as_first) == dict(as_second) == standings

# A name that isn't text is refused like any other, and can't send the terminal a command.
done = run(*night, "--film", b"Scouts,\xff\x1b[2J", "--out", "refused.svg")
assert is_refused(done) and not os.path.exists("refused.svg"), done
message = done.stderr.decode()
assert "--film" in message and "\x1b" not in message, done
