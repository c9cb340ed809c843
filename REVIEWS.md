# Reviews
Both bugs below have since been mended, and so have the Malayalam digits, the size of a list from an older keyboard and the silent `then` after a label.

## 2027-01-08, at f321105
One bug, which is about speed. No wrong verdict, explanation or suggestion, no lost file and no panic was found.

### Bug: a `[same]` table of word variants makes `check --suggest` take minutes
Many Malayalam words are written with a consonant either doubled or single, and a teacher may give each such pair a line. This makes 300 of them, as variants.txt:

    import random
    r = random.Random(1); C = "കഗങചജഞടഡണതദധനപബഭമയരലവശഷസഹളഴറ"
    w = lambda: "".join(r.choice(C) + r.choice("ാിീുൂെോ") for _ in range(2))
    print("[same]")
    for _ in range(300): a, c, b = w(), r.choice(C), w(); print(f"{a}{c}്{c}{b} = {a}{c}{b}")

Then check 2,000 slips, as a pile of essays might have:

    spellpack pack sample/school.txt variants.txt -o v.dict
    yes മരത്തൽ | head -2000 | spellpack check --suggest v.dict

**Right answer:** 2,000 lines of "try മരത്തിൽ", within seconds. SPEC.md asks for a checker for old computers, README.md gives no limit on a table's size, the word is short, and none of the added sequences is in it.

**What it did:** it printed those lines, in 133 seconds on a fast machine.

| Lines added to the sample's table | Seconds |
|-|-|
| none | 0.5 |
| the first 30 | 10 |
| the first 100 | 48 |
| all 300 | 133 |
| all 300, without `--suggest` | 0.1 |
| 300 whose two sides are equally long (`{a}{c}്ഥ{b}` on the right) | 8.5 |

It's about as slow when the slips all differ, and for the one-letter word "x".

### For the owner to decide
- **`check -e` can hide a slip that's all in Malayalam.** This is the open question in NOTES.md, whose examples don't show this side of it. With `മ = m`, `ക = k` and `ര = r` in `[same]`, `check` reports മകര, but `check -e` prints nothing and exits with 0. The ticket says that such a word is checked as before. The sample's table doesn't do this, though it does pass over "science" with a ZWNJ. Under `ഞ = nj`, "enjoy" is still reported.
- **A UTF-16 text with no byte-order mark can pass `check -e`.** README.md asks for UTF-8, and a text with the mark is refused. Without it, Malayalam reads as ASCII, so `printf 'മരത്തൽ ചടി' | iconv -f utf8 -t utf16le | spellpack check -e school.dict` prints nothing and exits with 0. Plain `check` reports a stray "M".
- **A short table can be refused,** as the settled limit allows. The sample's is, once it also has `ൃ = ്ര` and either `{ZWJ} = -` or `ർ = ര്`. `pack` says so, and names a line.

### What was tried
- 2,000 generated sources against a model written for this review: stacking, escapes, odd class names and labels, two files, byte-order marks and mixed line ends. Verdicts, places, explanations, suggestions and exit codes agreed, with `-e` and without.
- 900 tables drawn from 40 plausible Malayalam lines, each with 25 OLDs and 28 stems. No stem was refused. About one table in ten was, among those with up to 16 added lines.
- 146 dictionaries from each of three earlier versions (1044b78, 42ef277 and d9dce31). `explain` and `suggest` answer as those versions did.
- The sample's dictionary cut short at every byte, with a bit changed in every byte, and joined to itself. All were refused.
- Links, pipes, closed and full outputs, a save that fails, several packs and checks at once, and a report that's appended to its own text.
- A line of 5 million words, a word of a million characters, a million repeats in a source, a stack and a loop of 100,000 classes, a runaway stem, and forms of 3,000 characters.

## 2027-01-08, at 6b129e9
A second look at the same code, where the review above didn't look. One more bug, also about speed. No wrong verdict or warning, no lost file and no panic was found.

### Bug: with a long `[same]` table, even checking one word takes up to a minute and a half
Unlike the bug above, this needs no `--suggest` and no slips, but it does need a longer table. Make variants.txt with the script above, but with 4,000 in place of 300. Then:

    spellpack pack sample/school.txt variants.txt -o v.dict
    echo മരം | spellpack check v.dict

**Right answer:** no output and exit code 0, at once. SPEC.md asks for checking straight from the file on old computers, README.md gives no limit on a table's size, and the file is only 182 KB.

**What it did:** it gave that answer after 94 seconds on a fast machine. Every run waits again, and `explain` and `pack` take about as long.

| Lines added to the sample's table | Seconds to check one word |
|-|-|
| 300 | 0.1 |
| 1,000 | 1.8 |
| 2,000 | 9 to 14 |
| 3,000 | 31 |
| 4,000 | 94 |

Refusing a table is slower still. With 1,000 lines, which pack in 2 seconds, add a third source that has `ാം = ംാ` under `[same]`. `pack` takes 37 to 54 seconds to name that line, which it does at once without the variants.

### For the owner to decide
- **A slip with a Malayalam digit can pass.** ൯, ൪ and ൦ look like ൻ, ർ and ം, but a digit ends a word, as NOTES.md says. So with the sample, `check` passes "ആന൦" and "കുട്ടി൯", and once അവ is listed it passes "അവ൯" and "അവ൪". A teacher can't declare `ൻ = ൯` either, since a source can't have a digit in a sequence.
- **Two plain lines can get an ordinary stem refused.** README.md says that this takes a tangled table, but a sign typed on the wrong side of ം is enough. Add `ും = ംു` and `ിം = ംി` to the sample's table, and a class with `ം > ത്ത + ിൽ` and `ൻ > ന + ിൽ` for the stem അധ്യാപകൻ. `pack` says "can't tell whether any spelling of അധ്യാപകൻ ends in ം", and writes nothing. `ാം = ംാ` alone gets the sample's table refused. Both are within the settled limits.
- **A word list from an older keyboard hardly packs.** With the sample's table, 500,000 made-up words (5,000 beginnings with 100 endings) pack into 68 KB. The same list with ൽ and ൾ typed with joiners, which half of its words have, packs into 12 MB. README.md doesn't mention this.
- **Stacked endings from an older keyboard slow suggestions down,** as README.md warns, and it adds up. With 80,000 words to a stem, `check --suggest` on 2,000 slips takes 113 seconds if the source has ള്{ZWJ}, and 3 if it has ൾ. With 10,000 words to a stem, it's 15 seconds against 3.
- **A `then` after the label is silently part of the label.** `+ കൾ : plural then case` packs with no warning, and none of the stacked words is accepted.
- **A text whose lines end in CR alone takes three times its size in memory:** 243 MB for 83 MB of text, against 1 MB with LF. README.md says that checking takes about as much as the packed file's size.

### What was tried
- All three kinds of warning, with their order and their examples, against a new model on 3,000 generated sources with stacking, under `ു് = ്`. They agreed.
- 6,000 copies of the sample with slips, moved lines and bad escapes, some cut short. Each was packed, or refused with a line number and the old dictionary intact.
- The time to pack and to suggest under 470 tables drawn from about 70 plausible Malayalam lines. The slowest packed in 13 seconds, against 0.6 with the sample's table. Also 2,000 classes, and 20,000 stems that are each in 40 classes.
- Outputs named with a trailing slash, with `..` after a missing or linked folder, by a dangling or looping link, by a hard link or a descriptor, and with a name of 254 bytes.
- File names that aren't UTF-8 or begin with a dash, joined and repeated options, empty words, a byte-order mark in a text, a slow pipe, closed input and error streams, other locales, a 256 KB stack, and 3,000 files with 20 descriptors.

The times for older keyboards and for the 470 tables, and the sizes, are from the `stet release` build. The bug shows in both builds.
