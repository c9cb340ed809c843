# Reviews

## 2027-01-08, at f321105
One bug, which is about speed. No wrong verdict, explanation or suggestion, no lost file and no panic was found.

### Bug: a `[same]` table of word variants makes `check --suggest` take minutes
Many Malayalam words are written with a consonant either doubled or single, and a teacher may give each such pair a line. This makes 300 of them, as variants.txt:

    import random
    r = random.Random(1); C = "കഗങചജഞടഡണതദധനപബഭമയരലവശഷസഹളഴറ"
    w = lambda: "".join(r.choice(C) + r.choice("ാിീുൂെോ") for _ in range(2))
    print("[same]")
    for _ in range(300): a, c, b = w(), r.choice(C), w(); print(f"{a}{c}്{c}{b} = {a}{c}{b}")

Then check 2,000 slips, as a pile of essays might have:

    spellpack pack sample/school.txt variants.txt -o v.dict
    yes മരത്തൽ | head -2000 | spellpack check --suggest v.dict

**Right answer:** 2,000 lines of "try മരത്തിൽ", within seconds. SPEC.md asks for a checker for old computers, README.md gives no limit on a table's size, the word is short, and none of the added sequences is in it.

**What it did:** it printed those lines, in 133 seconds on a fast machine.

| Lines added to the sample's table | Seconds |
|-|-|
| none | 0.5 |
| the first 30 | 10 |
| the first 100 | 48 |
| all 300 | 133 |
| all 300, without `--suggest` | 0.1 |
| 300 whose two sides are equally long (`{a}{c}്ഥ{b}` on the right) | 8.5 |

It's about as slow when the slips all differ, and for the one-letter word "x".

### For the owner to decide
- **`check -e` can hide a slip that's all in Malayalam.** This is the open question in NOTES.md, whose examples don't show this side of it. With `മ = m`, `ക = k` and `ര = r` in `[same]`, `check` reports മകര, but `check -e` prints nothing and exits with 0. The ticket says that such a word is checked as before. The sample's table doesn't do this, though it does pass over "science" with a ZWNJ. Under `ഞ = nj`, "enjoy" is still reported.
- **A UTF-16 text with no byte-order mark can pass `check -e`.** README.md asks for UTF-8, and a text with the mark is refused. Without it, Malayalam reads as ASCII, so `printf 'മരത്തൽ ചടി' | iconv -f utf8 -t utf16le | spellpack check -e school.dict` prints nothing and exits with 0. Plain `check` reports a stray "M".
- **A short table can be refused,** as the settled limit allows. The sample's is, once it also has `ൃ = ്ര` and either `{ZWJ} = -` or `ർ = ര്`. `pack` says so, and names a line.

### What was tried
- 2,000 generated sources against a model written for this review: stacking, escapes, odd class names and labels, two files, byte-order marks and mixed line ends. Verdicts, places, explanations, suggestions and exit codes agreed, with `-e` and without.
- 900 tables drawn from 40 plausible Malayalam lines, each with 25 OLDs and 28 stems. No stem was refused. About one table in ten was, among those with up to 16 added lines.
- 146 dictionaries from each of three earlier versions (1044b78, 42ef277 and d9dce31). `explain` and `suggest` answer as those versions did.
- The sample's dictionary cut short at every byte, with a bit changed in every byte, and joined to itself. All were refused.
- Links, pipes, closed and full outputs, a save that fails, several packs and checks at once, and a report that's appended to its own text.
- A line of 5 million words, a word of a million characters, a million repeats in a source, a stack and a loop of 100,000 classes, a runaway stem, and forms of 3,000 characters.
