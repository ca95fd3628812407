#!/usr/bin/env python3
"""Wherever the film and standard output go, the film arrives whole and so do the standings."""
import itertools
import os
from pathlib import Path

from program import link_to_stdout, run, usual_output

standings, film = usual_output()
to_stdout = link_to_stdout()
os.symlink("standoff.svg", "to-film")

# Where each --out leads. 1 is standard output, and None is no --out at all.
outs = {
    None: "standoff.svg",
    "./standoff.svg": "standoff.svg",
    "to-film": "standoff.svg",
    "other.svg": "other.svg",
    "/dev/stdout": 1,
    "/dev/fd/1": 1,
    to_stdout: 1,
    "/dev/null": "/dev/null",
}


def outcome(out, stdout):
    """Returns what each place holds afterwards, leaving out those that are empty."""
    files = ["standoff.svg", "other.svg"]
    for name in files:
        Path(name).write_bytes(b"")

    arguments = ["--out", out] if out else []
    done = run(*arguments, redirection="" if stdout == "pipe" else f">{stdout}", check=True)

    places = {name: Path(name).read_bytes() for name in files}
    places.update(pipe=done.stdout, stderr=done.stderr)
    return {place: held for place, held in places.items() if held}


wrong = []
for out, stdout in itertools.product(outs, ["pipe", "standoff.svg", "other.svg", "/dev/null"]):
    if (out, stdout) == (to_stdout, "/dev/null"):
        # The runtime won't follow a link to a device, so this film can't be saved.
        done = run("--out", out, redirection=">/dev/null")
        assert done.returncode == 1 and b"the film wasn't saved" in done.stderr
        continue

    film_place = stdout if outs[out] == 1 else outs[out]
    is_taken = film_place == stdout != "/dev/null"
    expected = {film_place: film, "stderr" if is_taken else stdout: standings}
    expected.pop("/dev/null", None)
    if outcome(out, stdout) != expected:
        wrong.append(f"--out {out} > {stdout}")

assert not wrong, f"{len(wrong)} cases lost or mixed up their output: {wrong}"
