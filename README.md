# spellpack

Packs a Malayalam word list and its ending rules into a small word graph, and checks spellings straight from that file. It also explains accepted words, and suggests corrections.

`stet release -o out/spellpack` builds it. With out/ on your PATH:

    $ spellpack pack sample/school.txt -o out/school.dict
    $ echo 'ഒരു കുട്ടി മരത്തൽ നിന്ന് ചാടി' | spellpack check --suggest out/school.dict
    stdin:1:12: മരത്തൽ: try മരത്തിൽ
    $ spellpack explain out/school.dict മരത്തിൽ സൌമ്യ
    മരത്തിൽ: stem മരം, class am-noun, ം becomes ത്ത, ending ിൽ (locative)
    സൌമ്യ: same as സൗമ്യ, listed
    $ spellpack suggest out/school.dict കാടി
    കാടി: try ചാടി, പാടി

`pack` takes any number of source files, and `check` any number of text files after the dictionary. All text is UTF-8. The exit code is 1 if a word isn't accepted, and 2 if the work couldn't be done.

A word with a Malayalam digit in it or at its end, such as അവ൯ for അവൻ, is reported whole. A number by itself is passed over.

With `-e` or `--skip-english`, `check` passes over each word that's made only of A to Z and a to z. Such a word gets no line, and doesn't count toward the exit code. Any dictionary will do, without packing again.

    $ echo 'ഒരു science project, മരo' | spellpack check --skip-english out/school.dict
    stdin:1:22: മരo

So "don't" and "e-mail" are passed over, while "schoolൽ", "café" and the ൽ of "bus-ൽ" are checked. Spellings that count as the same fare alike, since the simplest of them decides (see NOTES.md).

`pack` replaces an existing file only if it's empty or begins as a dictionary does, so a damaged dictionary can be packed again. It refuses to replace any other file, one that it can't read, or one of its sources.

On the machine it was written on, 100,000 made-up stems with 100 endings each packed in 4 seconds and 61 MB of memory, into a file of 1 MB. Checking 100,000 words against it took a twentieth of a second.

A list from an older keyboard packs about as small as from a newer one, and its words stay as they were typed. Which keyboard typed a word only takes room where it follows no pattern: 500,000 words packed into 81 KB from either keyboard, and into 700 KB with one picked at random for each word.

## Writing a dictionary
[sample/school.txt](sample/school.txt) is one to start from, and its `[same]` table has the usual keyboard differences. A plain word list is a source too.

    [words]                     # accepted as they are
    ഒരു ഞാൻ

    [same]                      # sequences that count as the same spelling
    ൽ = ല്{ZWJ}
    {ZWNJ} = -

    [class am-noun]             # a class of endings
    + -                         # no ending, so the stem itself is a word
    ം > ത്ത + ിൽ : locative     # OLD > NEW + ENDING : LABEL

    [stems am-noun]             # a heading may name several classes
    മരം പുസ്തകം

`OLD > NEW` is a joining change at the end of the stem, and a stem that doesn't end in OLD doesn't take that ending. The change and the label may be left out. A dash stands for nothing. Write a character that can't be seen as `{ZWJ}`, `{ZWNJ}` or its code, such as `{0D4D}`.

If one spelling of OLD ends in another, write the longer one. Under `ു് = ്`, the change `ു് > -` makes തേട of both തേട് and തേടു്, but `് > -` leaves തേടു of the second. `pack` warns of that, once for each class and OLD, and still writes the dictionary:

    spellpack: warning: class verb drops only ് from തേടു്, though ു് counts as the same

### Stacking endings
After its ending and before its label, a line may have `then` and one or more classes, from any source:

    [class am-noun]
    ം > ങ്ങ + ൾ then case : plural
    [class case]
    + - then clitic
    ൾ > ള + ിൽ then clitic : locative
    [class clitic]
    + -
    ൽ > ല + ും : and

Such a line passes its form on, and the form takes each named class's endings as a stem with that spelling would. Only a line without `then` finishes a word, so here മരം makes just മരങ്ങൾ, മരങ്ങളിൽ and മരങ്ങളിലും. Stacks may be of any depth, and a named class may have its own stems. `+ then` by itself is the ending "then". `explain` gives a line for each different way of making a word, with every step:

    മരങ്ങളിൽ: stem മരം, class am-noun, ം becomes ങ്ങ, ending ൾ (plural); then class case, ൾ becomes ള, ending ിൽ (locative); then class clitic, no ending

"Drops only" covers passed-on forms too. And if one fits none of a named class's endings, `pack` warns once for that line and class:

    spellpack: warning: no ending of case fits മരങ്ങൾ, made from മരം

All that follows the colon is the label, so `+ കൾ : plural then case` stacks nothing. `pack` warns of that too, and leaves the label as it is:

    spellpack: warning: s.txt:2: "then case" is part of the label; put it before the colon

## Limits
- **A class can't follow itself,** directly or through others, even if no stem reaches it. `pack` names the first line that leads back to its own class, and writes nothing.
- **A runaway stem is refused.** A passed-on form may have 1,000 characters, and one stem of one class may make 100,000 forms by two or more endings. Each way of making a form counts, finished or not. Past either limit, `pack` names the stem and writes nothing.
- **Explaining a stacked word makes all of its stem's forms again.** So does suggesting one that isn't written in its simplest spelling. That took under a millisecond for a stem of 435 words, and 20 ms for one of 100,000. With 3,000 characters in each of those, it took a second and 1.6 GB, and packing took 18 seconds and 2.8 GB. Verdicts need none of this.
- **Update the program on each computer that gets a new dictionary.** Older dictionaries still open, but an older program calls a newer dictionary damaged.
- **A table may be refused.** Some sequences overlap so that `pack` finds no way to give each word one simplest spelling, and then it names the line. `ഐ = എെ = െഎ` beside `ൈ = െെ` is refused, though without `െഎ` it's fine. `aba = bab` is refused too.
- **A long table costs a little on every run.** With 4,000 lines of word variants, packing or checking a word took a tenth of a second and 43 MB, and suggestions for 2,000 slips under half a second. Refusing a line after those took about a second, and one among them four. With longer words, that took up to 20.
- **A stem may be refused.** When `pack` can't tell whether any spelling of a stem ends in OLD, it names the stem and writes nothing. That has only been seen with tangled tables, such as `ab = ba`, `ac = ca` and `z = -` together.
- **A very long word may get only some of its suggestions.** A spelling isn't edited if it's over 200 characters longer than the dictionary's longest word, in its simplest spelling. The answer then ends with "(too long to search in full)", unless the word has too many letters for any suggestion. A word just under that limit can take several seconds. Verdicts have no such limit.
- **Packing a large plain list takes memory.** A list of 500,000 made-up words took 280 to 300 MB. With an ordinary table, checking takes about as much as the packed file's size, so pack on a larger computer and copy the file to the old ones.

## What's proved, and what's tested
The proofs begin once the sources have been read, go through the packed file's bytes, and stop before an answer is put into words. They cover runs that finish without a crash, on sources that `pack` doesn't refuse, and dictionaries that this version packed. That a command looks up every word that it's given, heeds its options and prints all that's found is only tested.

Below, a word's simplest spelling is the shortest one that counts as the same, with a tie going to the first in code point order.
- Two spellings count as the same exactly when swapping declared sequences turns one into the other. So a swap, anywhere in a word, never changes its verdict, and nothing else is merged.
- The packed file accepts a word exactly when it's the same as a listed word, or as one that a finished run of endings makes from a stem: the first from the stem's own class, and each later one from a class that the line before names. So no stem or form gets any other class's endings.
- A stem or a passed-on form takes an ending exactly when some spelling of it ends in OLD, and the change removes only a spelling of OLD. If the stem ends in OLD as written, the rest stays as written. If not, but it ends in other spellings of OLD, the longest of those is dropped.
- Two spellings of a stem take the same endings. Each ending makes the same word from both, unless dropping OLD can leave two different things, as dropping `്` can under `ു് = ്`.
- A class and OLD get the "drops only" warning exactly when one of the class's stems, or a form that's passed on to it, could be cut in two ways that leave different things: at OLD as written, and at a longer spelling of OLD. The warning names such a stem or form, and the longest such spelling.
- A warning never changes what's in the dictionary. That `pack` goes on to save it after a warning is only tested.
- `explain` finds every way in which a word is listed or made, each once, and no other. Each has all of its steps, in order. Its verdict is the one that `check` looks up.
- `check` picks a word to report exactly when it isn't accepted and its simplest spelling can be seen. Spellings that count as the same fare alike, with `--skip-english` or without.
- `--skip-english` adds no word to those, and hides just the ones whose simplest spelling has only A to Z and a to z. That goes by the table and not by what was typed, so under `ക = k` it hides ക too.
- Every suggestion is an accepted word, spelled as it's listed or made. One edit turns some spelling of what was typed into some spelling of it. So with the sample, ഞാന് gets ഞാൻ, since adding a joiner makes the older spelling of that word. A word that the sources spell in several ways may be suggested in just one of them.
- No word is left out that's one edit from what was typed, from its simplest spelling, or from that with one sequence respelled. There are two exceptions. A word that can't be seen isn't suggested. And if what was typed is over 200 characters longer than the longest word, the answer may say "too long to search in full".
- Only `pack` changes a file. It writes only the finished dictionary of the sources as they were read, after finding that the path is none of its sources, and that any ordinary file there is empty or begins as a dictionary does. That doesn't cover a file that another program saves there after `pack` has looked.
- A command fails if any of its answers couldn't be written out.

Checked on every call, which the proofs above rely on:
- That a table's overlaps are settled. If they can't be, `pack` refuses it.
- That what's left of a respelled stem, with OLD put back, is that stem. If `pack` can neither find OLD nor rule it out, it refuses the sources.

Only tested:
- Ordinary tables and stems aren't refused.
- Unknown classes, loops and runaway stems are refused, at just the limits above.
- Stacking accepts the same words as listing each passed-on form as a stem of the named classes.
- Stacked endings pack in under three times as long as their combinations written out, into a file that's about as small and as quick to check.
- A long table leaves every command quick, and older spellings leave a dictionary small.
- Which form is made when the stem itself has to be respelled to end in OLD.
- Reading the sources, splitting a text into words, and which characters can't be seen.
- A word with a Malayalam digit is always reported, and a number isn't.
- No emoji joins a word. Each of Unicode's emoji characters is tried, in each kind of sequence.
- What's printed, and the exit codes. Suggestions are in order, and none is repeated.
- With `--skip-english`, each line that's left reads as it would without it.
- Which stems and forms get "no ending", which labels get a warning, and that warnings are in order. There is one "drops only" for each class and OLD, and it names the first such stem, or else a form of the earliest stem that makes one.
- The graph has no more nodes than it needs.
- `pack` looks at its output again just before it saves, and spares a file that was put there meanwhile.
- A pack that fails or loses power while it saves leaves the old dictionary.
- Dictionaries that earlier versions packed still open, and answer as they did.
- A damaged dictionary is refused. Its checksum is checked each time it's opened.

Verdicts, explanations and suggestions are also compared with two plain models, starting from the text of a source. The "drops only" warnings are compared with a third, and stacking with a fourth.
