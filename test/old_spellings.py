#!/usr/bin/env python3
"""Checks that $PROGRAM packs a list from an older keyboard about as small as from a newer one.

It runs in an empty folder.
"""
import os

from variants import pack, rng, run, syllables


def old_chillus(text):
    for new, letter in zip("ൺൻർൽൾൿ", "ണനരലളക"):
        text = text.replace(new, f"{letter}്\u200d")
    return text


def packed_size(heading, beginnings, endings):
    words = [beginning + ending for beginning in beginnings for ending in endings]
    pack([heading, *words])

    # The words are still spelled as they were written.
    asked = rng.sample(words, 100)
    for word, line in zip(asked, run("explain", "dict", *asked)[1].splitlines(), strict=True):
        assert line in [f"{word}: listed", f"{word}: stem {word}, class case, no ending"], line
    return os.path.getsize("dict")


beginnings = list({syllables(3): None for _ in range(5000)})
endings = [syllables(2) + ["ൽ", "ം", "ൾ", "ം"][n % 4] for n in range(100)]
new = packed_size("[words]", beginnings, endings)
old = packed_size("[words]", beginnings, [old_chillus(ending) for ending in endings])
assert old < 3 * new, (old, new)
