#!/usr/bin/env python3
"""Checks that $PROGRAM packs about as fast, however the stems meet their class's joining changes.

It runs in an empty folder. It compares processor times, so that the machine's speed doesn't matter.
"""
import itertools
import os
import subprocess

CONSONANTS = "കഗങചജഞടഡണതദധനപബഭമയരലവശഷസഹളഴറ"
SAME = ["ൻ = ന്{ZWJ}", "ർ = ര്{ZWJ}", "ൽ = ല്{ZWJ}", "ന്റ = ൻ്റ = ൻറ", "{0D4B} = {0D47}{0D3E}"]
pairs = ["\u0d4b".join(pair) for pair in itertools.product(CONSONANTS, repeat=2)]


def seconds_to_pack(drops, stem_end):
    source = ["[same]", *SAME, "[class c]"]
    source += [f"{drops[n % len(drops)]} > ന + {suffix}" for n, suffix in enumerate(pairs[:200])]
    source += ["[stems c]"] + [pair * 6 + stem_end for pair in pairs]
    with open("source", "w", encoding="utf-8") as file:
        file.write("\n".join(source))

    before = os.times().children_user
    command = [os.environ["PROGRAM"], "pack", "source", "-o", "dict"]
    subprocess.run(command, check=True, capture_output=True)
    return os.times().children_user - before


plain = seconds_to_pack(["ൻ"], "ൻ")
for drops, stem_end in [
    (["ം", "ർ", "ൽ", "ൻ"], "ൻ"),  # Most endings don't fit.
    (["ം"], "ൻ"),  # None does.
    (["ൻ"], "ന്{ZWJ}"),  # The stem is from an older keyboard.
    (["ന്{ZWJ}"], "ൻ"),  # The change is.
    (["{ZWJ}"], "ൻ"),  # The change cuts into another spelling of the stem.
]:
    seconds = seconds_to_pack(drops, stem_end)
    assert seconds < 3 * plain, (drops, stem_end, seconds, plain)
