#!/usr/bin/env python3
"""By whatever name the film reaches a file, and whichever stream has it open, nothing in it is lost."""
import itertools
import os
import subprocess
from pathlib import Path

from program import PROGRAM, is_refused, link_to_stdout, run, usual_output

standings, film = usual_output()

kept = Path("kept.txt")
os.mkdir("folder")
os.symlink("kept.txt", "soft")
os.symlink("../soft", "folder/far")
names = ["kept.txt", "folder/../kept.txt", os.path.abspath("kept.txt")]
links = ["soft", "folder/far", "folder/./far"]


def outcome(held, out, redirection):
    kept.write_bytes(held)
    done = run("--out", out, redirection=redirection)
    now = kept.read_bytes()
    if done.returncode == 0:
        return {film: "replaced", held + film: "added"}.get(now, "mixed up")

    # With 2>>, the message follows what the file held. With 2<, it can't be written.
    message = now[len(held) :] if redirection.startswith("2>>") else done.stderr
    name = out.replace("/./", "/").encode()  # That's how the runtime spells a path.
    is_told = name in message and b"--out" in message or redirection.startswith("2<")
    is_whole = now in (held, held + message)
    return "refused" if is_refused(done) and is_told and is_whole else "failed"


# A link to the file that standard output or error is writing to leads to that stream.
streams = {">>kept.txt": ["/dev/stdout", "/dev/fd/1", link_to_stdout()], "2>>kept.txt": ["/dev/stderr"]}
redirections = ["", *streams, "<kept.txt", "1<kept.txt", "2<kept.txt", "3>>kept.txt"]
wrong = []
for held, redirection in itertools.product([b"my broods\n", b"<svg/>\n"], redirections):
    for out in names + links + streams.get(redirection, []):
        if redirection in streams and out not in names:
            expected = "added"
        else:
            expected = "replaced" if held.startswith(b"<svg") else "refused"
        if (got := outcome(held, out, redirection)) != expected:
            wrong.append(f"{held} {got} by --out {out} {redirection}")

assert not wrong, f"{len(wrong)} cases went wrong: {wrong}"

# The file of broods is kept by whatever name the film would reach it, even through standard output.
broods = b"brood Larks: up before anybody\nsend all\n"
kept.write_bytes(broods)
os.link("kept.txt", "hard")
aliases = names + links + ["hard"]
refused = [run("-b", source, "-o", out) for source in aliases for out in aliases]
for redirection in [">>kept.txt", "1<>kept.txt"]:
    refused.append(run("-b", "kept.txt", "-o", "/dev/stdout", redirection=redirection))
for done in refused:
    assert is_refused(done) and b"where the film would go" in done.stderr, done
assert all(Path(name).read_bytes() == broods for name in aliases)

# Otherwise /dev/stdout goes wherever the shell has sent standard output, even over a file.
assert outcome(b"my notes\n", "/dev/stdout", "1<>kept.txt") == "replaced"

# A named pipe is never read from, which would wait forever.
os.mkfifo("pipe")
with subprocess.Popen(["timeout", "60", "cp", "pipe", "piped.svg"]):
    done = run("--out", "pipe")
assert (done.returncode, done.stdout, Path("piped.svg").read_bytes()) == (0, standings, film), done

# The rule is the same for a huge file. This one is sparse, so it takes no room.
for held, code in [(b"", 2), (b"<svg", 0)]:
    kept.write_bytes(held)
    os.truncate(kept, 2**32)
    assert run("--out", "kept.txt").returncode == code
    assert kept.stat().st_size == (2**32 if code else len(film))

# Runs that save one film at once never take each other's work for something else.
runs = [subprocess.Popen([PROGRAM, "-o", "shared.svg"], stdout=subprocess.DEVNULL) for _ in range(16)]
assert [it.wait() for it in runs] == [0] * 16 and Path("shared.svg").read_bytes() == film
