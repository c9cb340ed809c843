#!/usr/bin/env python3
"""Asks $PROGRAM for suggestions after a key was held down, and allows it seconds, not minutes.

It runs in an empty folder. With the argument "all", it tries each sequence and letter of its table.
"""
import os
import subprocess
import sys

# A fuller table of old and new spellings than the sample's.
same = [f"{new} = {letter}്\u200d" for new, letter in zip("ൺൻർൽൾൿ", "ണനരലളക")]
same += [f"ർ{letter}്{letter} = ർ{letter}" for letter in "കഗചജടണതദനപബമയവ"]
same += ["ന്റ = ൻ്റ = ൻറ", "ർ = ൎ", "ൽപ = ല്പ", "റ്റ = ററ", "മ്പ = ൻപ", "\u0d41\u0d4d = \u0d4d"]
same += ["ഐ = എ\u0d46", "ഓ = ഒ\u0d3e", "ഔ = ഒ\u0d57", "\u0d48 = \u0d46\u0d46", "\u200c = -"]
same += ["\u0d4a = \u0d46\u0d3e", "\u0d4b = \u0d47\u0d3e", "\u0d4c = \u0d46\u0d57 = \u0d57"]

with open("source", "w", encoding="utf-8") as file:
    file.write("\n".join(["വാർത്ത", "[same]", *same]))
subprocess.run([os.environ["PROGRAM"], "pack", "source", "-o", "dict"], check=True)

sequences = {sequence for line in same for sequence in line.split(" = ")} - {"-"}
pieces = sorted(sequences | set("".join(sequences))) if sys.argv[1:] == ["all"] else ["ർ"]
for piece in pieces:
    word = piece * (200 // len(piece))  # Nearly as long as any that's searched in full.
    command = [os.environ["PROGRAM"], "suggest", "dict", word]
    result = subprocess.run(command, capture_output=True, encoding="utf-8", timeout=20)
    assert (result.returncode, result.stdout, result.stderr) == (1, f"{word}: no suggestions\n", "")
