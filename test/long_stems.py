#!/usr/bin/env python3
"""Checks that $PROGRAM's search for half drops costs no more for each letter when stems are long.

It runs in an empty folder. No stem gets a warning, so every one is searched to its end.
"""
import os
import subprocess


def seconds_to_pack(filler, stem_size):
    source = ["[same]", "ു് = ്", "ൿ = ക്{ZWJ}", "{ZWNJ} = -", "[class c]", "+ -", "് > - + ുക"]
    source += ["[stems c]"] + ["ട" + filler * (stem_size - 2) + "്"] * (3_000_000 // stem_size)
    with open("source", "w", encoding="utf-8") as file:
        file.write("\n".join(source))

    before = os.times().children_user
    command = [os.environ["PROGRAM"], "pack", "source", "-o", "dict"]
    assert subprocess.run(command, check=True, capture_output=True).stderr == b""
    return os.times().children_user - before


for filler in ["ക", "\u200c"]:  # With the second, nearly every tail counts as the same as OLD.
    short, long = seconds_to_pack(filler, 25), seconds_to_pack(filler, 1000)
    assert long < 3 * short, (filler, long, short)
