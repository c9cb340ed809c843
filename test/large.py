#!/usr/bin/env python3
"""Packs a large made-up dictionary with $PROGRAM, and compares its verdicts with a plain set.

It runs in an empty folder. The optional argument is the number of stems, which have 100 forms each.
"""
import os
import sys

from helpers import ANY_SIGN_OR_NONE, pack, rng, run, syllables

STEM_COUNT = int(sys.argv[1]) if len(sys.argv) > 1 else 10_000
CHANGES = [("ം", "ത്ത"), ("ൻ", "ന"), ("ൽ", "ല"), ("ട്", "ട്ട"), ("ി", "ിയ")]


def old_style(word):
    return word.replace("ൻ", "ന്\u200d").replace("ൽ", "ല്\u200d").replace("\u0d4b", "\u0d47\u0d3e")


def check(*options, text):
    return run("check", *options, "dict", text=text, exit_code=1).output.splitlines()


source = ["[same]", "ൻ = ന്{ZWJ}", "ൽ = ല്{ZWJ}", "{0D4B} = {0D47}{0D3E}"]
forms, candidates, classes = set(), [], []
for number in range(20):
    drop, link = CHANGES[number % len(CHANGES)]
    suffixes = [syllables(rng.randint(1, 3), ANY_SIGN_OR_NONE) for _ in range(100)]
    bases = [syllables(rng.randint(2, 5), ANY_SIGN_OR_NONE) for _ in range(STEM_COUNT // 20)]
    source += [f"[class c{number}]"] + [f"{drop} > {link} + {suffix}" for suffix in suffixes]
    source += [f"[stems c{number}]"] + [base + drop for base in bases]
    forms.update(base + link + suffix for base in bases for suffix in suffixes)
    classes.append((bases, link, suffixes))

# Half of these take an ending from a class that's picked at random.
for _ in range(100_000):
    bases, link, suffixes = rng.choice(classes)
    suffixes = rng.choice([suffixes, rng.choice(classes)[2]])
    candidates.append(rng.choice(bases) + link + rng.choice(suffixes))

pack(source)
assert os.path.getsize("dict") < os.path.getsize("source"), "the endings weren't shared"

for respell in (str, old_style):
    found = check(text="\n".join(map(respell, candidates)))
    numbered = enumerate(candidates, 1)
    assert found == [f"stdin:{n}:1: {respell(word)}" for n, word in numbered if word not in forms]

mixed = "\n".join(f"{word} Science" for word in candidates)
found = check("--skip-english", text=mixed)
assert found == [f"stdin:{n}:1: {word}" for n, word in enumerate(candidates, 1) if word not in forms]

meant = [word for word in candidates[:200] if word in forms]
advice = run("suggest", "dict", *("അ" + word[1:] for word in meant), exit_code=1).output.splitlines()
assert len(advice) == len(meant)
for word, line in zip(meant, advice):
    assert word in line.split(": try ")[1].split(", "), line

# A text that's one endless word.
for letter, caveat in [("ൻ", ""), ("\u0d4d", " (too long to search in full)")]:
    word = old_style(letter * 1_000_000)
    assert check("--suggest", text=word) == [f"stdin:1:1: {word}: no suggestions{caveat}"]
assert run("check", "--suggest", "--skip-english", "dict", text="a" * 1_000_000).output == ""
word = "\u200d" * 500_000 + "ക" + "൯" * 500_000
assert check("-s", text=word) == [f"stdin:1:1: {word}: no suggestions"]

# The longest words that a source may have.
part = "ക" * 999
pack(["[class c]", f"- > ക{part} + {part}ം", f"- > ക{part} + {part}ൻ", "[stems c]", f"{part} ക{part}"])
assert run("check", "dict", text="ക" * 2999 + "ം").output == ""
