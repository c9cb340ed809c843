#!/usr/bin/env python3
"""Gives $PROGRAM tables of 4,000 lines, and allows each command seconds, not minutes.

It runs in an empty folder.
"""
from variants import doubled, pack, run

BAD_LINE = "ാം = ംാ"
UNSETTLED = "this line makes the [same] sequences overlap without end; simplify or remove it"


def expect(outcome, printed, max_seconds):
    seconds, found = outcome
    assert found == printed and seconds < max_seconds, outcome


def expect_quick(lines):
    expect(pack(lines), "", 10)
    expect(pack([*lines, BAD_LINE], exit_code=2), f"spellpack: more:{len(lines) + 2}: {UNSETTLED}\n", 20)
    expect(run("check", "dict", text="മരം"), "", 3)
    expect(run("check", "-s", "dict", text="മരത്തൽ", exit_code=1), "stdin:1:1: മരത്തൽ: try മരത്തിൽ\n", 3)
    reading = "same as മരത്തിൽ, stem മരം, class am-noun, ം becomes ത്ത, ending ിൽ (locative)"
    expect(run("explain", "dict", "മരത്തില്\u200d"), f"മരത്തില്\u200d: {reading}\n", 3)


for count in [1000, 4000]:
    expect_quick([doubled() for _ in range(count)])
