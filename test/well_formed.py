#!/usr/bin/env python3
"""Runs the built program, and checks that a strict XML reader accepts the film that it saves."""
import re
import xml.etree.ElementTree as ElementTree
from pathlib import Path

from program import run, usual_output


def check_film(source, printed):
    film = ElementTree.fromstring(source)
    score = re.search(r"Closest match: (.*)\.", printed.decode())[1]
    assert film.find("{http://www.w3.org/2000/svg}title").text.endswith(score)
    assert "Still nobody moved." in film.itertext()

    # Everything that it refers to is in the file, once.
    ids = [element.get("id") for element in film.iter() if element.get("id")]
    assert len(ids) == len(set(ids))
    for element in film.iter():
        for name, value in element.attrib.items():
            if name == "href" or value.startswith("url("):
                assert re.fullmatch(r"#(.*)|url\(#(.*)\)", value).expand(r"\1\2") in ids, value
            elif name in ("fill", "stroke", "stop-color"):
                assert re.fullmatch(r"none|#(..?)\1\1", value), f"{value} isn't a gray"

    flicker = film.find(".//*[@id='flicker']").get("values").split(";")
    assert 0 < max(map(float, flicker)) - min(map(float, flicker)) < 0.12


standings, film = usual_output()
check_film(film, standings)
assert run("--out", "again.svg", check=True).stdout == standings
assert Path("again.svg").read_bytes() == film

# A film that's piped to another program is the film, and nothing else.
assert run("--out", "/dev/stdout", check=True).stdout == film, "the piped film isn't the saved one"

for seed in [*range(40), -(2**63), 2**63 - 1]:
    printed = run(f"--seed={seed}", "--out", "film.svg", check=True).stdout
    check_film(Path("film.svg").read_bytes(), printed)
