#!/usr/bin/env python3
"""By whatever name the film reaches a file, and whichever stream has it open, nothing in it is lost."""
import itertools
import os
import subprocess
from pathlib import Path

PROGRAM = os.environ["PROGRAM"]
standings = subprocess.run([PROGRAM], check=True, capture_output=True).stdout
film = Path("standoff.svg").read_bytes()

kept = Path("kept.txt")
os.mkdir("folder")
os.symlink("kept.txt", "soft")
os.symlink("../soft", "folder/far")
os.symlink("/dev/stdout", "to-stdout")
names = ["kept.txt", "folder/../kept.txt", os.path.abspath("kept.txt")]
links = ["soft", "folder/far", "folder/./far"]


def run(out, redirection=""):
    command = ["sh", "-c", f'exec "$0" --out "$1" {redirection}', PROGRAM, out]
    return subprocess.run(command, capture_output=True, timeout=60)


def outcome(held, out, redirection):
    kept.write_bytes(held)
    done = run(out, redirection)
    now = kept.read_bytes()
    if done.returncode == 0:
        return {film: "replaced", held + film: "added"}.get(now, "mixed up")

    # With 2>>, the message follows what the file held. With 2<, it can't be written.
    message = now[len(held) :] if redirection.startswith("2>>") else done.stderr
    name = out.replace("/./", "/").encode()  # That's how the runtime spells a path.
    is_told = name in message and b"--out" in message or redirection.startswith("2<")
    is_whole = now in (held, held + message)
    return "refused" if done.returncode == 2 and not done.stdout and is_told and is_whole else "failed"


# A link to the file that standard output or error is writing to leads to that stream.
streams = {">>kept.txt": ["/dev/stdout", "/dev/fd/1", "to-stdout"], "2>>kept.txt": ["/dev/stderr"]}
redirections = ["", *streams, "<kept.txt", "1<kept.txt", "2<kept.txt", "3>>kept.txt"]
wrong = []
for held, redirection in itertools.product([b"my broods\n", b"<svg/>\n"], redirections):
    for out in names + links + streams.get(redirection, []):
        if redirection in streams and out not in names:
            expected = "added"
        else:
            expected = "replaced" if held.startswith(b"<svg") else "refused"
        if (got := outcome(held, out, redirection)) != expected:
            wrong.append(f"{held} {got} by --out {out} {redirection}")

assert not wrong, f"{len(wrong)} cases went wrong: {wrong}"

# A named pipe is never read from, which would wait forever.
os.mkfifo("pipe")
with subprocess.Popen(["timeout", "60", "cp", "pipe", "piped.svg"]):
    done = run("pipe")
assert (done.returncode, done.stdout, Path("piped.svg").read_bytes()) == (0, standings, film), done

# The rule is the same for a huge file. This one is sparse, so it takes no room.
for held, code in [(b"", 2), (b"<svg", 0)]:
    kept.write_bytes(held)
    os.truncate(kept, 2**32)
    assert run("kept.txt").returncode == code and kept.stat().st_size == (2**32 if code else len(film))

# Runs that save one film at once never take each other's work for something else.
runs = [subprocess.Popen([PROGRAM, "-o", "shared.svg"], stdout=subprocess.DEVNULL) for _ in range(16)]
assert [it.wait() for it in runs] == [0] * 16 and Path("shared.svg").read_bytes() == film
