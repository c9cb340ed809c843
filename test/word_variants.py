"""Makes up lines for a long [same] table. Each gives the spellings of one whole word."""
from helpers import CONSONANTS, rng, syllables


def doubled():
    """A line that gives a word with one consonant doubled and single."""
    start, letter, end = syllables(2), rng.choice(CONSONANTS), syllables(2)
    return f"{start}{letter}്{letter}{end} = {start}{letter}{end}"


def respelled():
    """The same, with sides that are equally long."""
    start, letter, end = syllables(2), rng.choice(CONSONANTS), syllables(2)
    return f"{start}{letter}്{letter}{end} = {start}{letter}്ഥ{end}"


def look_alike():
    """Words that all begin and end alike, so that each overlaps every other."""
    return " = ".join(f"കാര{word}ിക്കുക" for word in doubled().split(" = "))


def three_ways():
    """Words of several sizes, with three spellings each."""
    start, letter, end = syllables(rng.randint(2, 4)), rng.choice(CONSONANTS), syllables(3)
    return " = ".join(start + middle + end for middle in [f"{letter}്{letter}", letter, f"ർ{letter}"])


KINDS = [doubled, respelled, look_alike, three_ways]
