#!/usr/bin/env python3
"""Compares $PROGRAM on stacked endings with the same 435 combinations written out.

It runs in an empty folder. The optional argument is the number of stems. It compares processor
times, so that the machine's speed doesn't matter.
"""
import itertools
import os
import sys

from helpers import ANY_SIGN_OR_NONE, CHILLUS, pack, rng, run, syllables

STEM_COUNT = int(sys.argv[1]) if len(sys.argv) > 1 else 1000
SAME = [f"{new} = {old}" for new, old in CHILLUS.items()]
SAME += ["ന്റ = ൻ്റ = ൻറ", "{0D4B} = {0D47}{0D3E}", "{ZWNJ} = -"]
MISFITS = ["ം", "ൻ", "ർ", "ൽ", "ൺ", "്", "ി"]


def part(low, high):
    return syllables(rng.randint(low, high), ANY_SIGN_OR_NONE)


levels = [[part(1, 2) for _ in range(count)] for count in (3, 29, 5)]
combinations = ["ള".join(parts) + "ൾ" for parts in itertools.product(*levels)]
bases = [part(2, 5) for _ in range(STEM_COUNT)]
words = [rng.choice(bases) + "ള" + rng.choice(combinations) for _ in range(200_000)]
slips = [word[:-2] + "അൾ" for word in words[:100]]


def measure(classes):
    """Each time is the shorter of two runs."""
    source = ["[same]", *SAME, *classes, "[stems c0]", "ൾ ".join(bases) + "ൾ"]
    pack_time = min(pack(source) for _ in range(2))
    check_time = min(run("check", "dict", text="\n".join(words)).seconds for _ in range(2))
    advice = run("suggest", "dict", *slips, exit_code=1).output
    return {"pack": pack_time, "check": check_time, "size": os.path.getsize("dict")}, advice


plain, plain_advice = measure(["[class c0]"] + [f"ൾ > ള + {ending}" for ending in combinations])

# OLD is as the form has it, from another keyboard, or only part of that spelling.
for change in ["ൾ > ള", "ള്{ZWJ} > ള", "്{ZWJ} > -"]:
    classes = []
    for depth, suffixes in enumerate(levels):
        then = f"then c{depth + 1}" if depth + 1 < len(levels) else ""
        changes = [change] + [f"{old} > ള" for old in MISFITS]
        classes += [f"[class c{depth}]"]
        classes += [f"{each} + {suffix}ൾ {then}" for suffix in suffixes for each in changes]
    stacked, advice = measure(classes)
    print(change, stacked, plain)
    assert advice == plain_advice
    for cost, factor in [("pack", 3), ("check", 2), ("size", 1.1)]:
        assert stacked[cost] < factor * plain[cost], (change, cost)
