#!/usr/bin/env python3
"""Checks that $PROGRAM's search for half drops costs no more for each letter when stems are long.

It runs in an empty folder. No stem gets a warning, so every one is searched to its end.
"""
from helpers import pack


def pack_stems(filler, stem_size):
    source = ["[same]", "ു് = ്", "ൿ = ക്{ZWJ}", "{ZWNJ} = -", "[class c]", "+ -", "് > - + ുക"]
    source += ["[stems c]"] + ["ട" + filler * (stem_size - 2) + "്"] * (3_000_000 // stem_size)
    return pack(source)


for filler in ["ക", "\u200c"]:  # With the second, nearly every tail counts as the same as OLD.
    short, long = pack_stems(filler, 25), pack_stems(filler, 1000)
    assert long < 3 * short, (filler, long, short)
