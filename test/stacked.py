#!/usr/bin/env python3
"""Compares $PROGRAM on stacked endings with the same 435 combinations written out.

It runs in an empty folder. The optional argument is the number of stems. It compares processor
times, so that the machine's speed doesn't matter.
"""
import itertools
import os
import random
import subprocess
import sys

STEM_COUNT = int(sys.argv[1]) if len(sys.argv) > 1 else 1000
CONSONANTS = "കഗങചജഞടഡണതദധനപബഭമയരലവശഷസഹളഴറ"
SIGNS = ["", "", "ാ", "ി", "ീ", "ു", "ൂ", "െ", "ോ", "്"]
SAME = [f"{new} = {letter}്\u200d" for new, letter in zip("ൺൻർൽൾൿ", "ണനരലളക")]
SAME += ["ന്റ = ൻ്റ = ൻറ", "{0D4B} = {0D47}{0D3E}", "{ZWNJ} = -"]
MISFITS = ["ം", "ൻ", "ർ", "ൽ", "ൺ", "്", "ി"]
rng = random.Random(1)


def syllables(low, high):
    return "".join(rng.choice(CONSONANTS) + rng.choice(SIGNS) for _ in range(rng.randint(low, high)))


def run(*arguments, text="", exit_code=0):
    """Returns the shorter time of two runs, and what was printed."""
    times = []
    for _ in range(2):
        before = os.times().children_user
        command = [os.environ["PROGRAM"], *arguments]
        result = subprocess.run(command, input=text, capture_output=True, encoding="utf-8")
        times.append(os.times().children_user - before)
        assert (result.returncode, result.stderr) == (exit_code, ""), (arguments, result.stderr)
    return min(times), result.stdout


levels = [[syllables(1, 2) for _ in range(count)] for count in (3, 29, 5)]
combinations = ["ള".join(parts) + "ൾ" for parts in itertools.product(*levels)]
bases = [syllables(2, 5) for _ in range(STEM_COUNT)]
words = [rng.choice(bases) + "ള" + rng.choice(combinations) for _ in range(200_000)]
slips = [word[:-2] + "അൾ" for word in words[:100]]


def measure(classes):
    with open("source", "w", encoding="utf-8") as file:
        file.write("\n".join(["[same]", *SAME, *classes, "[stems c0]", "ൾ ".join(bases) + "ൾ"]))
    pack_time, _ = run("pack", "source", "-o", "dict")
    check_time, _ = run("check", "dict", text="\n".join(words))
    _, advice = run("suggest", "dict", *slips, exit_code=1)
    return {"pack": pack_time, "check": check_time, "size": os.path.getsize("dict")}, advice


plain, plain_advice = measure(["[class c0]"] + [f"ൾ > ള + {ending}" for ending in combinations])

# OLD is as the form has it, from another keyboard, or only part of that spelling.
for change in ["ൾ > ള", "ള്{ZWJ} > ള", "്{ZWJ} > -"]:
    classes = []
    for depth, suffixes in enumerate(levels):
        then = f"then c{depth + 1}" if depth + 1 < len(levels) else ""
        changes = [change] + [f"{old} > ള" for old in MISFITS]
        classes += [f"[class c{depth}]"]
        classes += [f"{each} + {suffix}ൾ {then}" for suffix in suffixes for each in changes]
    stacked, advice = measure(classes)
    print(change, stacked, plain)
    assert advice == plain_advice
    for cost, factor in [("pack", 3), ("check", 2), ("size", 1.1)]:
        assert stacked[cost] < factor * plain[cost], (change, cost)
