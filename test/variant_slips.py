#!/usr/bin/env python3
"""Checks that lines of [same] which have nothing to do with a slip hardly slow its suggestions.

It runs in an empty folder. It compares processor times, so that the machine's speed doesn't matter.
"""
from helpers import CONSONANTS, pack_with_sample, rng, run, syllables
from word_variants import KINDS, doubled


def suggest(lines, slips):
    pack_with_sample(lines)
    return run("check", "--suggest", "dict", text="\n".join(slips), exit_code=1)


slips = ["മരത്തൽ"] * 2000
plain, _ = suggest([], slips)
seconds, advice = suggest([doubled() for _ in range(300)], slips)
assert advice.splitlines() == [f"stdin:{n}:1: മരത്തൽ: try മരത്തിൽ" for n in range(1, 2001)]
assert seconds < 6 * plain, (seconds, plain)


def slip():
    word = rng.choice(["മരത്തിൽ", "പുസ്തകങ്ങളിലും", "കുട്ടികളുടെ", "ഓടുന്നു", "അവന്റെ"])
    at = rng.randrange(len(word))
    return word[:at] + rng.choice(CONSONANTS) + word[at:]


# The slips differ, and some are longer than any word in the dictionary.
slips = [slip() for _ in range(1000)] + [syllables(rng.randint(1, 8)) for _ in range(1000)]
plain, plain_advice = suggest([], slips)
for kind in KINDS:
    seconds, advice = suggest([kind() for _ in range(1000)], slips)
    print(kind.__name__, seconds, plain)
    assert advice == plain_advice
    assert seconds < 6 * plain, (kind.__name__, seconds, plain)
