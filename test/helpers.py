"""What the scripts share: running and timing $PROGRAM, and making up Malayalam words."""
import os
import pathlib
import random
import resource
import subprocess
from typing import NamedTuple

SAMPLE = (pathlib.Path(__file__).parent.parent / "sample/school.txt").read_text(encoding="utf-8")
CONSONANTS = "കഗങചജഞടഡണതദധനപബഭമയരലവശഷസഹളഴറ"
VOWEL_SIGNS = "ാിീുൂെോ"
ANY_SIGN_OR_NONE = ["", "", *VOWEL_SIGNS, "്"]
CHILLUS = {new: f"{letter}്\u200d" for new, letter in zip("ൺൻർൽൾൿ", "ണനരലളക")}  # New to old.
rng = random.Random(1)


def syllables(count, signs=VOWEL_SIGNS):
    return "".join(rng.choice(CONSONANTS) + rng.choice(signs) for _ in range(count))


class Run(NamedTuple):
    seconds: float  # Of processor time, so that the scripts that run beside this one don't count.
    output: str


def processor_seconds():
    return resource.getrusage(resource.RUSAGE_CHILDREN).ru_utime


def run(*arguments, text="", exit_code=0, errors="", timeout=60):
    """Runs $PROGRAM on `text`, and checks its exit code and all that it prints on standard error."""
    before = processor_seconds()
    result = subprocess.run(
        [os.environ["PROGRAM"], *arguments],
        input=text,
        capture_output=True,
        encoding="utf-8",
        timeout=timeout,
    )
    found = (result.returncode, result.stderr)
    assert found == (exit_code, errors), (arguments, found)
    return Run(processor_seconds() - before, result.stdout)


def write(name, lines):
    pathlib.Path(name).write_text("\n".join(lines), encoding="utf-8")


def pack(lines, earlier_sources=(), **expected):
    """Writes the lines as `source`, and packs that as `dict`. Returns the seconds that it took."""
    write("source", lines)
    seconds, output = run("pack", *earlier_sources, "source", "-o", "dict", **expected)
    assert output == "", output
    return seconds


def pack_with_sample(lines, **expected):
    """The same, after the sample and under a [same] heading, so the first is line 2 of `source`."""
    write("school", [SAMPLE])
    return pack(["[same]", *lines], ["school"], **expected)
