#!/usr/bin/env python3
"""Checks that $PROGRAM packs about as fast, however the stems meet their class's joining changes.

It runs in an empty folder. It compares processor times, so that the machine's speed doesn't matter.
"""
import itertools

from helpers import CONSONANTS, pack

SAME = ["ൻ = ന്{ZWJ}", "ർ = ര്{ZWJ}", "ൽ = ല്{ZWJ}", "ന്റ = ൻ്റ = ൻറ", "{0D4B} = {0D47}{0D3E}"]
pairs = ["\u0d4b".join(pair) for pair in itertools.product(CONSONANTS, repeat=2)]


def pack_class(drops, stem_end):
    stems = [pair * 6 + stem_end for pair in pairs]
    endings = [f"{drops[n % len(drops)]} > ന + {suffix}" for n, suffix in enumerate(pairs[:200])]
    warnings = "".join(f"spellpack: warning: no ending of c fits {stem}\n" for stem in stems)
    source = ["[same]", *SAME, "[class c]", *endings, "[stems c]", *stems]
    return pack(source, errors=warnings if drops == ["ം"] else "")


plain = pack_class(["ൻ"], "ൻ")
for drops, stem_end in [
    (["ം", "ർ", "ൽ", "ൻ"], "ൻ"),  # Most endings don't fit.
    (["ം"], "ൻ"),  # None does.
    (["ൻ"], "ന്{ZWJ}"),  # The stem is from an older keyboard.
    (["ന്{ZWJ}"], "ൻ"),  # The change is.
    (["{ZWJ}"], "ൻ"),  # The change cuts into another spelling of the stem.
]:
    seconds = pack_class(drops, stem_end)
    assert seconds < 3 * plain, (drops, stem_end, seconds, plain)
