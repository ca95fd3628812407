#!/usr/bin/env python3
"""Runs the built program, and checks that a strict XML reader accepts the film that it saves."""
import os
import re
import subprocess
import xml.etree.ElementTree as ElementTree


def run(*arguments):
    command = [os.environ["PROGRAM"], *arguments]
    return subprocess.run(command, check=True, capture_output=True, text=True).stdout


def read(path):
    with open(path, encoding="utf-8") as file:
        return file.read()


def check_film(source, printed):
    film = ElementTree.fromstring(source)
    score = re.search(r"Closest match: (.*)\.", printed)[1]
    assert film.find("{http://www.w3.org/2000/svg}title").text.endswith(score)
    assert "Still nobody moved." in film.itertext()

    # Everything that it refers to is in the file, once.
    ids = [element.get("id") for element in film.iter() if element.get("id")]
    assert len(ids) == len(set(ids))
    for element in film.iter():
        for name, value in element.attrib.items():
            if name == "href" or value.startswith("url("):
                assert re.fullmatch(r"#(.*)|url\(#(.*)\)", value).expand(r"\1\2") in ids, value
            elif name in ("fill", "stroke", "stop-color"):
                assert re.fullmatch(r"none|#(..?)\1\1", value), f"{value} isn't a gray"

    flicker = film.find(".//*[@id='flicker']").get("values").split(";")
    assert 0 < max(map(float, flicker)) - min(map(float, flicker)) < 0.12


printed = run()
check_film(read("standoff.svg"), printed)
assert run("--out", "again.svg") == printed
assert read("again.svg") == read("standoff.svg")

# A film that's piped to another program is the film, and nothing else.
assert run("--out", "/dev/stdout") == read("standoff.svg"), "the piped film isn't the saved one"

for seed in [*range(40), -(2**63), 2**63 - 1]:
    printed = run(f"--seed={seed}", "--out", "film.svg")
    check_film(read("film.svg"), printed)
