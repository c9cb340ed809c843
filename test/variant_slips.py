#!/usr/bin/env python3
"""Checks that lines of [same] which have nothing to do with a slip hardly slow its suggestions.

It runs in an empty folder. It compares processor times, so that the machine's speed doesn't matter.
"""
from variants import doubled, pack, run


def suggest(lines, slips):
    pack(lines)
    return run("check", "--suggest", "dict", text="\n".join(slips), exit_code=1)


slips = ["മരത്തൽ"] * 2000
plain, _ = suggest([], slips)
seconds, advice = suggest([doubled() for _ in range(300)], slips)
assert advice.splitlines() == [f"stdin:{n}:1: മരത്തൽ: try മരത്തിൽ" for n in range(1, 2001)]
assert seconds < 6 * plain, (seconds, plain)
