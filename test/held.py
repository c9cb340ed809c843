#!/usr/bin/env python3
"""Asks $PROGRAM for suggestions after a key was held down, and allows it seconds, not minutes.

It runs in an empty folder. With the argument "all", it tries each sequence and letter of its table.
"""
import sys

from helpers import CHILLUS, pack, run

# A fuller table of old and new spellings than the sample's.
same = [f"{new} = {old}" for new, old in CHILLUS.items()]
same += [f"ർ{letter}്{letter} = ർ{letter}" for letter in "കഗചജടണതദനപബമയവ"]
same += ["ന്റ = ൻ്റ = ൻറ", "ർ = ൎ", "ൽപ = ല്പ", "റ്റ = ററ", "മ്പ = ൻപ", "\u0d41\u0d4d = \u0d4d"]
same += ["ഐ = എ\u0d46", "ഓ = ഒ\u0d3e", "ഔ = ഒ\u0d57", "\u0d48 = \u0d46\u0d46", "\u200c = -"]
same += ["\u0d4a = \u0d46\u0d3e", "\u0d4b = \u0d47\u0d3e", "\u0d4c = \u0d46\u0d57 = \u0d57"]
pack(["വാർത്ത", "[same]", *same])

sequences = {sequence for line in same for sequence in line.split(" = ")} - {"-"}
pieces = sorted(sequences | set("".join(sequences))) if sys.argv[1:] == ["all"] else ["ർ"]
for piece in pieces:
    word = piece * (200 // len(piece))  # Nearly as long as any that's searched in full.
    advice = run("suggest", "dict", word, exit_code=1, timeout=20).output
    assert advice == f"{word}: no suggestions\n"
