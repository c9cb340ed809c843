"""What the scripts that add to the sample share."""
import os
import pathlib
import random
import resource
import subprocess

SAMPLE = (pathlib.Path(__file__).parent.parent / "sample/school.txt").read_text(encoding="utf-8")
CONSONANTS = "കഗങചജഞടഡണതദധനപബഭമയരലവശഷസഹളഴറ"
rng = random.Random(1)


def syllables(count):
    return "".join(rng.choice(CONSONANTS) + rng.choice("ാിീുൂെോ") for _ in range(count))


def doubled():
    """A line that gives a word with one consonant doubled and single."""
    start, letter, end = syllables(2), rng.choice(CONSONANTS), syllables(2)
    return f"{start}{letter}്{letter}{end} = {start}{letter}{end}"


def respelled():
    """The same, with sides that are equally long."""
    start, letter, end = syllables(2), rng.choice(CONSONANTS), syllables(2)
    return f"{start}{letter}്{letter}{end} = {start}{letter}്ഥ{end}"


def look_alike():
    """Words that all begin and end alike, so that each overlaps every other."""
    return " = ".join(f"കാര{word}ിക്കുക" for word in doubled().split(" = "))


def three_ways():
    """Words of several sizes, with three spellings each."""
    start, letter, end = syllables(rng.randint(2, 4)), rng.choice(CONSONANTS), syllables(3)
    return " = ".join(start + middle + end for middle in [f"{letter}്{letter}", letter, f"ർ{letter}"])


KINDS = [doubled, respelled, look_alike, three_ways]


def run(*arguments, text="", exit_code=0):
    """Returns the processor time that $PROGRAM took, and all that it printed."""
    before = resource.getrusage(resource.RUSAGE_CHILDREN).ru_utime
    command = [os.environ["PROGRAM"], *arguments]
    result = subprocess.run(command, input=text, capture_output=True, encoding="utf-8", timeout=60)
    assert result.returncode == exit_code, (arguments, result.stderr)
    seconds = resource.getrusage(resource.RUSAGE_CHILDREN).ru_utime - before
    return seconds, result.stdout + result.stderr


def pack(lines, exit_code=0):
    """Packs the sample with these lines after its table. The first is line 2 of the file `more`."""
    pathlib.Path("school").write_text(SAMPLE, encoding="utf-8")
    pathlib.Path("more").write_text("\n".join(["[same]", *lines]), encoding="utf-8")
    return run("pack", "school", "more", "-o", "dict", exit_code=exit_code)
