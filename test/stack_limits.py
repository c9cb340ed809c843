#!/usr/bin/env python3
"""Gives $PROGRAM the deepest and widest stacks that it allows, and some that it doesn't.

It runs in an empty folder. Each command is allowed seconds, not minutes.
"""
import os
import subprocess


def run(*arguments, text=""):
    command = [os.environ["PROGRAM"], *arguments]
    result = subprocess.run(command, input=text, capture_output=True, encoding="utf-8", timeout=30)
    return result.returncode, result.stdout + result.stderr


def pack(stem, levels, last="+ -"):
    source = ["[same]", "ൾ = ള്{ZWJ}", "ൽ = ല്{ZWJ}", "{ZWNJ} = -", "[stems c0]", stem]
    for depth, lines in enumerate(levels):
        source += [f"[class c{depth}]"] + [f"{line} then c{depth + 1}" for line in lines]
    with open("source", "w", encoding="utf-8") as file:
        file.write("\n".join([*source, f"[class c{len(levels)}]", last]))
    return run("pack", "source", "-o", "dict")


# One run of 100,001 endings.
assert pack("ആന", [["+ -"]] * 100_000, last="+ കൾ") == (0, "")
code, explanation = run("explain", "dict", "ആനകൾ")
assert (code, explanation.count("; then "), explanation.count("\n")) == (0, 100_000, 1)
assert run("suggest", "dict", "ആനക") == (1, "ആനക: try ആനകൾ\n")
assert pack("ആന", [["+ -"]] * 100_001)[0] == 2

# One word that's made in 32,768 ways.
assert pack("ആന", [["+ -", "ന > ന + -"]] * 15) == (0, "")
assert len(set(run("explain", "dict", "ആന")[1].splitlines())) == 2**15
assert run("check", "-s", "dict", text="ആന\n" * 100_000 + "ആ") == (1, "stdin:100001:1: ആ: try ആന\n")

# As many words, each from a form of 1,000 characters.
stem = "ആ" * 985
assert pack(stem, [["+ ക", "+ ട"]] * 15, last="+ ൾ") == (0, "")
assert run("check", "dict", text=stem + "കടക" * 5 + "ൾ") == (0, "")

# A long runaway stem with many spellings, however its forms meet OLD.
stem = "കൾ" * 450
refusal = f"spellpack: stem {stem} of class c0 makes more than 100,000 forms by two or more endings\n"
for old in ["ൾ", "ള്{ZWJ}", "്{ZWJ}"]:
    lines = [f"{old} > - + കൾ", f"{old} > - + ടൾ"] + [f"{other} > - + ക" for other in "ൽംകടനി്"]
    assert pack(stem, [lines] * 20) == (2, refusal)
