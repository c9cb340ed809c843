#!/usr/bin/env python3
"""Gives $PROGRAM the deepest and widest stacks that it allows, and some that it doesn't.

It runs in an empty folder. Each command is allowed seconds, not minutes.
"""
from helpers import pack, run

TIMEOUT = 30


def answer(*arguments, **options):
    return run(*arguments, timeout=TIMEOUT, **options).output


def pack_stack(stem, levels, last="+ -", **expected):
    source = ["[same]", "ൾ = ള്{ZWJ}", "ൽ = ല്{ZWJ}", "{ZWNJ} = -", "[stems c0]", stem]
    for depth, lines in enumerate(levels):
        source += [f"[class c{depth}]"] + [f"{line} then c{depth + 1}" for line in lines]
    pack([*source, f"[class c{len(levels)}]", last], timeout=TIMEOUT, **expected)


def expect_runaway(stem, levels):
    refusal = f"stem {stem} of class c0 makes more than 100,000 forms by two or more endings"
    pack_stack(stem, levels, exit_code=2, errors=f"spellpack: {refusal}\n")


# One run of 100,001 endings.
pack_stack("ആന", [["+ -"]] * 100_000, last="+ കൾ")
explanation = answer("explain", "dict", "ആനകൾ")
assert (explanation.count("; then "), explanation.count("\n")) == (100_000, 1)
assert answer("suggest", "dict", "ആനക", exit_code=1) == "ആനക: try ആനകൾ\n"
expect_runaway("ആന", [["+ -"]] * 100_001)

# One word that's made in 32,768 ways.
pack_stack("ആന", [["+ -", "ന > ന + -"]] * 15)
assert len(set(answer("explain", "dict", "ആന").splitlines())) == 2**15
found = answer("check", "-s", "dict", text="ആന\n" * 100_000 + "ആ", exit_code=1)
assert found == "stdin:100001:1: ആ: try ആന\n"

# As many words, each from a form of 1,000 characters.
stem = "ആ" * 985
pack_stack(stem, [["+ ക", "+ ട"]] * 15, last="+ ൾ")
assert answer("check", "dict", text=stem + "കടക" * 5 + "ൾ") == ""

# A long runaway stem with many spellings, however its forms meet OLD.
stem = "കൾ" * 450
for old in ["ൾ", "ള്{ZWJ}", "്{ZWJ}"]:
    lines = [f"{old} > - + കൾ", f"{old} > - + ടൾ"] + [f"{other} > - + ക" for other in "ൽംകടനി്"]
    expect_runaway(stem, [lines] * 20)
