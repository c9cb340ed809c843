#!/usr/bin/env python3
"""Gives $PROGRAM tables of 4,000 lines, and allows each command seconds, not minutes.

It runs in an empty folder. Most refusals are tried with 1,000 lines, unless the argument is "all".
"""
import sys

from helpers import pack_with_sample, run, syllables
from word_variants import KINDS, doubled

BAD_LINE = "ാം = ംാ"
UNSETTLED = "this line makes the [same] sequences overlap without end; simplify or remove it"


def expect_within(max_seconds, seconds):
    assert seconds < max_seconds, (seconds, max_seconds)


def expect_answer(result, output):
    assert result.output == output, result
    expect_within(3, result.seconds)


def expect_refused(lines, at, max_seconds):
    refusal = f"spellpack: source:{at + 2}: {UNSETTLED}\n"
    table = [*lines[:at], BAD_LINE, *lines[at:]]
    expect_within(max_seconds, pack_with_sample(table, exit_code=2, errors=refusal))


def expect_quick(lines):
    expect_within(10, pack_with_sample(lines))
    expect_answer(run("check", "dict", text="മരം"), "")
    expect_answer(run("check", "-s", "dict", text="മരത്തൽ", exit_code=1), "stdin:1:1: മരത്തൽ: try മരത്തിൽ\n")
    reading = "same as മരത്തിൽ, stem മരം, class am-noun, ം becomes ത്ത, ending ിൽ (locative)"
    expect_answer(run("explain", "dict", "മരത്തില്\u200d"), f"മരത്തില്\u200d: {reading}\n")


expect_refused([doubled() for _ in range(4000)], 4000, 20)
count, max_seconds = (4000, 40) if sys.argv[1:] == ["all"] else (1000, 20)
for kind in KINDS:
    lines = [kind() for _ in range(4000)]
    expect_quick(lines)
    for at in [count, count * 3 // 4, 0]:
        expect_refused(lines[:count], at, 20 if kind is doubled else max_seconds)

# Nor may each stem or class go over the whole table, however the stems meet their joining changes.
rest = []
for number in range(100):
    for name, (drop, end) in enumerate([("ൻ", "ന്{ZWJ}"), ("്{ZWJ}", "ൻ"), ("്", "ക്"), ("ി", "ി")]):
        rest += [f"[class c{number}-{name}]", f"{drop} > - + ുക", "ം > ത്ത + ിൽ"]
        rest += [f"[stems c{number}-{name}]"] + [syllables(4) + end for _ in range(200)]
plain = pack_with_sample(rest)
expect_within(5 * plain, pack_with_sample([doubled() for _ in range(4000)] + rest))
expect_answer(run("check", "dict", text="മരം"), "")
