#!/usr/bin/env python3
"""Checks that $PROGRAM packs a list from an older keyboard about as small as from a newer one.

It runs in an empty folder.
"""
import os

from helpers import CHILLUS, pack_with_sample, rng, run, syllables


def old_chillus(text):
    for new, old in CHILLUS.items():
        text = text.replace(new, old)
    return text


def packed_size(heading, beginnings, endings):
    words = [beginning + ending for beginning in beginnings for ending in endings]
    pack_with_sample([heading, *words])

    # The words are still spelled as they were written.
    asked = rng.sample(words, 100)
    for word, line in zip(asked, run("explain", "dict", *asked).output.splitlines(), strict=True):
        assert line in [f"{word}: listed", f"{word}: stem {word}, class case, no ending"], line
    return os.path.getsize("dict")


beginnings = list({syllables(3): None for _ in range(5000)})
endings = [syllables(2) + ["ൽ", "ം", "ൾ", "ം"][n % 4] for n in range(100)]
new = packed_size("[words]", beginnings, endings)
old = packed_size("[words]", beginnings, [old_chillus(ending) for ending in endings])
assert old < 3 * new, (old, new)


def old_signs(text):
    return old_chillus(text.replace("ൻറ", "ന്റ")).replace("\u0d4b", "\u0d47\u0d3e")


def non_joiners(text):
    return text.replace("്", "്\u200c")


def sometimes(text):
    return rng.choice([str, old_signs])(text)


def inner_syllables(count):
    ends = ["", "", "", "", "ൽ", "ൾ", "ൻ", "ർ", "ൺ", "ക്", "ൻറ"]
    return "".join(syllables(1) + rng.choice(ends) for _ in range(count))


# Other spellings may be anywhere in a word or a stem, and the teacher needn't have kept to one.
beginnings = list({inner_syllables(rng.randint(2, 4)): None for _ in range(3000)})
endings = [inner_syllables(2) for _ in range(30)]
for heading in ["[words]", "[stems case]"]:
    new = packed_size(heading, beginnings, endings)
    for respell in [old_chillus, old_signs, non_joiners, sometimes]:
        for first, last in [(respell, respell), (respell, str), (str, respell)]:
            old = packed_size(heading, list(map(first, beginnings)), list(map(last, endings)))
            assert old < 3 * new, (heading, first.__name__, last.__name__, old, new)
