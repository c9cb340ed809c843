#!/usr/bin/env python3
"""Packs a large made-up dictionary with $PROGRAM, and compares its verdicts with a plain set.

It runs in an empty folder. The optional argument is the number of stems, which have 100 forms each.
"""
import os
import random
import subprocess
import sys

STEM_COUNT = int(sys.argv[1]) if len(sys.argv) > 1 else 10_000
CONSONANTS = "കഗങചജഞടഡണതദധനപബഭമയരലവശഷസഹളഴറ"
SIGNS = ["", "", "ാ", "ി", "ീ", "ു", "ൂ", "െ", "ോ", "്"]
CHANGES = [("ം", "ത്ത"), ("ൻ", "ന"), ("ൽ", "ല"), ("ട്", "ട്ട"), ("ി", "ിയ")]
rng = random.Random(1)


def syllables(low, high):
    return "".join(rng.choice(CONSONANTS) + rng.choice(SIGNS) for _ in range(rng.randint(low, high)))


def old_style(word):
    return word.replace("ൻ", "ന്\u200d").replace("ൽ", "ല്\u200d").replace("\u0d4b", "\u0d47\u0d3e")


def run(*arguments, text="", exit_code=0):
    command = [os.environ["PROGRAM"], *arguments]
    result = subprocess.run(command, input=text, capture_output=True, encoding="utf-8")
    assert (result.returncode, result.stderr) == (exit_code, ""), (arguments, result.stderr)
    return result.stdout.splitlines()


source = ["[same]", "ൻ = ന്{ZWJ}", "ൽ = ല്{ZWJ}", "{0D4B} = {0D47}{0D3E}"]
forms, candidates, classes = set(), [], []
for number in range(20):
    drop, link = CHANGES[number % len(CHANGES)]
    suffixes = [syllables(1, 3) for _ in range(100)]
    bases = [syllables(2, 5) for _ in range(STEM_COUNT // 20)]
    source += [f"[class c{number}]"] + [f"{drop} > {link} + {suffix}" for suffix in suffixes]
    source += [f"[stems c{number}]"] + [base + drop for base in bases]
    forms.update(base + link + suffix for base in bases for suffix in suffixes)
    classes.append((bases, link, suffixes))

# Half of these take an ending from a class that's picked at random.
for _ in range(100_000):
    bases, link, suffixes = rng.choice(classes)
    suffixes = rng.choice([suffixes, rng.choice(classes)[2]])
    candidates.append(rng.choice(bases) + link + rng.choice(suffixes))

with open("source", "w", encoding="utf-8") as file:
    file.write("\n".join(source))
run("pack", "source", "-o", "dict")
assert os.path.getsize("dict") < os.path.getsize("source"), "the endings weren't shared"

for respell in (str, old_style):
    found = run("check", "dict", text="\n".join(map(respell, candidates)), exit_code=1)
    numbered = enumerate(candidates, 1)
    assert found == [f"stdin:{n}:1: {respell(word)}" for n, word in numbered if word not in forms]

mixed = "\n".join(f"{word} Science" for word in candidates)
found = run("check", "--skip-english", "dict", text=mixed, exit_code=1)
assert found == [f"stdin:{n}:1: {word}" for n, word in enumerate(candidates, 1) if word not in forms]

meant = [word for word in candidates[:200] if word in forms]
advice = run("suggest", "dict", *("അ" + word[1:] for word in meant), exit_code=1)
assert len(advice) == len(meant)
for word, line in zip(meant, advice):
    assert word in line.split(": try ")[1].split(", "), line

# The longest words that a source may have, and a text that's one endless word.
with open("long", "w", encoding="utf-8") as file:
    part = "ക" * 999
    file.write(f"[class c]\n- > ക{part} + {part}ം\n- > ക{part} + {part}ൻ\n[stems c]\n{part} ക{part}")
run("pack", "long", "-o", "long.dict")
assert run("check", "long.dict", text="ക" * 2999 + "ം") == []
for letter, caveat in [("ൻ", ""), ("\u0d4d", " (too long to search in full)")]:
    word = old_style(letter * 1_000_000)
    found = run("check", "--suggest", "dict", text=word, exit_code=1)
    assert found == [f"stdin:1:1: {word}: no suggestions{caveat}"]
assert run("check", "--suggest", "--skip-english", "dict", text="a" * 1_000_000) == []
word = "\u200d" * 500_000 + "ക" + "൯" * 500_000
assert run("check", "-s", "dict", text=word, exit_code=1) == [f"stdin:1:1: {word}: no suggestions"]
