"""What the scripts in this folder share. It has no #! line, so it isn't run as a script itself."""
import os
import subprocess
from pathlib import Path

PROGRAM = os.environ["PROGRAM"]


def run(*arguments, redirection="", input=None, check=False):
    """Runs the built program, and captures what the shell's redirection doesn't send elsewhere."""
    command = ["sh", "-c", f'exec "$0" "$@" {redirection}', PROGRAM, *arguments]
    return subprocess.run(command, input=input, check=check, capture_output=True, timeout=60)


def is_refused(done):
    return done.returncode == 2 and not done.stdout


def usual_output():
    """Returns the standings and the film of a run with no options."""
    standings = run(check=True).stdout
    return standings, Path("standoff.svg").read_bytes()


def link_to_stdout():
    """Makes a link that leads to standard output, and returns its name."""
    os.symlink("/dev/stdout", "to-stdout")
    return "to-stdout"
