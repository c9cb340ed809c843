# spellpack

spellpack is a Malayalam spelling checker for schools with old computers. A teacher writes down words, stems and the endings that each class of stems takes, and says which sequences of characters count as the same spelling. spellpack packs all that into one small file. It then checks texts straight from that file, explains why a word is accepted, and suggests corrections.

## A first dictionary
Build the program with `stet release -o out/spellpack`, and put out/ on your PATH. Then save this source as first.txt:

    [words]                     # These are accepted as they are.
    ഒരു ഞാൻ

    [same]                      # These sequences count as the same spelling.
    ൽ = ല്{ZWJ}

    [class am-noun]             # This is a class of endings.
    + -                         # With no ending, the stem itself is a word.
    ം > ത്ത + ിൽ : locative     # ം becomes ത്ത, and then ിൽ is added.

    [stems am-noun]             # These stems take that class's endings.
    മരം പുസ്തകം

Pack it, and check a text against it. Each word that isn't accepted gets a line, with its place:

    $ spellpack pack first.txt -o first.dict
    $ echo 'ഞാൻ ഒരു മരത്തൽ' | spellpack check --suggest first.dict
    stdin:1:9: മരത്തൽ: try മരത്തിൽ

You can also ask about single words:

    $ spellpack explain first.dict മരത്തിൽ ഒരു
    മരത്തിൽ: stem മരം, class am-noun, ം becomes ത്ത, ending ിൽ (locative)
    ഒരു: listed
    $ spellpack suggest first.dict പുസ്ഥകം
    പുസ്ഥകം: try പുസ്തകം

For a real dictionary, start from [sample/school.txt](sample/school.txt), whose `[same]` table has the usual differences between keyboards.

## The commands
All text is UTF-8. The exit code is 1 if a word isn't accepted, and 2 if the work couldn't be done.

`pack` takes any number of sources, and a plain word list is a source too. It replaces an existing file only if that's empty or begins as a dictionary does, so a damaged dictionary can be packed again. It refuses to replace any other file, one that it can't read, or one of its sources.

`check` takes any number of text files after the dictionary, and reads standard input if there are none. A word with a Malayalam digit in it or at its end, such as അവ൯ for അവൻ, is reported whole. A number by itself is passed over.

English words are reported like any others, unless `check` has `-e` or `--skip-english`. Then a word that's made only of A to Z and a to z gets no line, and doesn't count toward the exit code. So "don't" and "e-mail" are passed over, while "schoolൽ", "café" and the ൽ of "bus-ൽ" are checked.

    $ echo 'ഒരു science project, മരo' | spellpack check --skip-english first.dict
    stdin:1:22: മരo

[NOTES.md](NOTES.md) has the finer rules, such as where a word ends and what counts as one edit.

## Writing a source
A line of a class has the form `OLD > NEW + ENDING : LABEL`. `OLD > NEW` is a joining change at the end of the stem, and a stem that doesn't end in OLD doesn't take that ending. The change and the label may be left out. A `[stems]` heading may name several classes.

A dash stands for nothing, so `{ZWNJ} = -` under `[same]` says that a non-joiner makes no difference. Write a character that can't be seen as `{ZWJ}`, `{ZWNJ}` or its code, such as `{0D4D}`. Words and stems stay as you typed them, whichever keyboard you used.

### Stacking endings
After its ending and before its label, a line may have `then` and one or more classes, from any source:

    [class am-noun]
    ം > ങ്ങ + ൾ then case : plural
    [class case]
    + - then clitic
    ൾ > ള + ിൽ then clitic : locative
    [class clitic]
    + -
    ൽ > ല + ും : and

Such a line passes its form on, and the form takes each named class's endings as a stem with that spelling would. Only a line without `then` finishes a word, so here മരം makes just മരങ്ങൾ, മരങ്ങളിൽ and മരങ്ങളിലും. Stacks may be of any depth, and a named class may have its own stems. `+ then` by itself is the ending "then". `explain` gives a line for each different way of making a word, with every step:

    മരങ്ങളിൽ: stem മരം, class am-noun, ം becomes ങ്ങ, ending ൾ (plural); then class case, ൾ becomes ള, ending ിൽ (locative); then class clitic, no ending

### Warnings
`pack` warns of three likely slips, and still writes the dictionary.

All that follows a colon is the label, so `+ കൾ : plural then case` stacks nothing:

    spellpack: warning: s.txt:2: "then case" is part of the label; put it before the colon

A stem or a passed-on form may fit none of its class's endings:

    spellpack: warning: no ending of case fits മരങ്ങൾ, made from മരം

If one spelling of OLD ends in another, write the longer one. Under `ു് = ്`, the change `ു് > -` makes തേട of both തേട് and തേടു്, but `് > -` leaves തേടു of the second:

    spellpack: warning: class verb drops only ് from തേടു്, though ു് counts as the same

## What's proved, and what's tested
These hold for every source that `pack` doesn't refuse, and every word:
- **Verdicts are exact.** A word is accepted just when it counts as the same as a listed word, or as one that a stem makes with its own class's endings and those that they name after `then`. No stem gets another class's endings.
- **Spellings that count as the same get the same verdict.** Two count as the same just when swapping declared sequences turns one into the other.
- **An ending fits a stem just when some spelling of the stem ends in OLD.** The change removes OLD as it's written if it can, or else the longest spelling of OLD that the stem ends in. Two spellings of a stem make the same words, unless dropping OLD can leave two different things.
- **Explanations are true and complete.** `explain` finds every way in which a word is listed or made, once each and with all of its steps, and it agrees with `check`.
- **`check` picks the right words to report.** They're those that aren't accepted and can be seen, and `--skip-english` takes away just the English ones. Both of those go by a word's *simplest spelling*, which is its shortest, and then the first in code point order.
- **Every suggestion is an accepted word,** spelled as it's listed or made, and one edit from what was typed in some spelling of each.
- **No suggestion is missed** that can be seen and is one edit from what was typed, from its simplest spelling, or from that with one sequence respelled. The exception is a very long word, as Limits says. A word with several spellings may be suggested in just one.
- **"Drops only" is given just when it's true** of some stem or passed-on form of the class, and it names one. No warning changes the dictionary.
- **Only `pack` changes a file.** It writes only the finished dictionary, after finding that the path isn't one of its sources, and that any ordinary file there is empty or begins as a dictionary does.
- **A command fails if its answers couldn't be written out.**

The proofs begin once the sources have been read, go through the packed file's bytes, and stop before an answer is put into words. They cover dictionaries that this version packed, and runs that don't crash. They don't cover a file that another program saves after `pack` has looked.

They also rely on two things that are checked on every call: that a table gives each word one simplest spelling, and that a stem which had to be respelled to end in OLD is still the same stem. Where that can't be made sure of, `pack` refuses the sources.

The rest is only tested:
- Sources are read correctly, and texts are split into the right words, also around digits, emoji and characters that can't be seen.
- Each command looks up every word, heeds its options, and prints the right lines in the right order, with the right exit code.
- Ordinary tables and stems aren't refused. Unknown classes, loops and runaway stems are.
- Stacking accepts the same words as listing each passed-on form as a stem.
- The right form is made when the stem itself has to be respelled to end in OLD.
- The other two warnings are right, each warning names the right example, and `pack` goes on to save after one.
- A pack that fails or loses power leaves the old dictionary, and spares a file that was put at its path while it worked.
- A damaged dictionary is refused, by its checksum. Those that earlier versions packed answer as they did.
- The file is small and the commands are quick, also with stacked endings, a long table or an older keyboard.

Verdicts, explanations, suggestions, stacking and "drops only" are also compared with plain models, on generated sources.

## Limits
`pack` refuses some sources. It then names the line or the stem, and writes nothing.
- **A class can't follow itself,** directly or through others, even if no stem reaches it. The first line that leads back to its own class is named.
- **A runaway stem is refused.** A passed-on form may have 1,000 characters, and one stem of one class may make 100,000 forms by two or more endings. Each way of making a form counts, finished or not.
- **A table may be refused,** if its sequences overlap so that `pack` finds no way to give each word one simplest spelling. A line or two can do that. The sample's table is refused with `ാം = ംാ`, or with both `ൃ = ്ര` and `{ZWJ} = -`. `ഐ = എെ = െഎ` beside `ൈ = െെ` is refused too, though without `െഎ` it's fine.
- **A stem may be refused,** if `pack` can't tell whether any spelling of it ends in OLD. That can happen under plain lines too. With `ും = ംു` and `ിം = ംി` added to the sample's table, അധ്യാപകൻ is refused in a class that has `ം > ത്ത + ിൽ`.

Checking has limits too.
- **Save texts as UTF-8.** A text in UTF-16 is refused if it has a byte-order mark. Without one it may be misread instead, and can pass `check -e` whatever slips it has.
- **A very long word may get only some of its suggestions.** A spelling isn't edited if it's over 200 characters longer than the dictionary's longest word, in its simplest spelling. The answer then ends with "(too long to search in full)", unless the word has too many letters for any suggestion. A word just under that limit can take several seconds. Verdicts have no such limit.
- **Update the program on each computer that gets a new dictionary.** Older dictionaries still open, but an older program may call a newer dictionary damaged.

### Time and memory
Packing takes far more memory than checking, so pack on a larger computer and copy the file to the old ones. These figures are for made-up words, on a fast machine.
- **Packing** 100,000 stems with 100 endings each took 4 seconds and 61 MB, and made a file of 1 MB. A plain list of 500,000 words took 300 MB.
- **Checking** 100,000 words took a twentieth of a second, and about as much memory as the packed file's size. But a text whose lines end in CR alone takes about three times its own size in memory.
- **An older keyboard** takes room only where it follows no pattern. 500,000 words packed into 81 KB from either keyboard, and into 700 KB with one picked at random for each word.
- **A long table** costs a little on every run. With 4,000 lines, packing or checking a word took a tenth of a second and 43 MB. Refusing one of those lines took from 1 to 24 seconds, and twice that on a slower machine.
- **Explaining a stacked word** makes all of its stem's forms again, and so does suggesting one that isn't written in its simplest spelling. That took under a millisecond for a stem of 435 words, and 20 ms for one of 100,000. With 3,000 characters in each of those, it took a second and 1.6 GB, and packing took 18 seconds and 2.8 GB.

## Finding your way in the code
src/main.stet is the command line. To pack, source.stet reads the sources into a lexicon (lexicon.stet), and compile.stet makes that into a graph with a note (notes.stet) at the end of each word. dictionary.stet looks words up in the file, under the keys that equivalence.stet gives them.

A module's tests are beside it, the tests of whole commands are in src/commands/, and the scripts in test/ try the built program's speed and limits. Run `stet prove --thorough` and `stet test --thorough --scripts` before a change lands, and the two longer scripts in slow/ by hand.
