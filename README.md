# spellpack

Packs a Malayalam word list and its ending rules into a small word graph, and checks spellings straight from that file. It also explains accepted words, and suggests corrections.

`stet release -o out/spellpack` builds it. With out/ on your PATH:

    $ spellpack pack sample/school.txt -o out/school.dict
    $ echo 'ഒരു കുട്ടി മരത്തൽ നിന്ന് ചാടി' | spellpack check --suggest out/school.dict
    stdin:1:12: മരത്തൽ: try മരത്തിൽ
    $ spellpack explain out/school.dict മരത്തിൽ സൌമ്യ
    മരത്തിൽ: stem മരം, class am-noun, ം becomes ത്ത, ending ിൽ (locative)
    സൌമ്യ: same as സൗമ്യ, listed
    $ spellpack suggest out/school.dict കാടി
    കാടി: try ചാടി, പാടി

`pack` takes any number of source files, and `check` any number of text files after the dictionary. All text is UTF-8. The exit code is 1 if a word isn't accepted, and 2 if the work couldn't be done.

On the machine it was written on, 100,000 made-up stems with 100 endings each packed in 4 seconds and 61 MB of memory, into a file of 1 MB. Checking 100,000 words against it took a twentieth of a second.

## Writing a dictionary
[sample/school.txt](sample/school.txt) is one to start from, and its `[same]` table has the usual keyboard differences. A plain word list is a source too.

    [words]                     # accepted as they are
    ഒരു ഞാൻ

    [same]                      # sequences that count as the same spelling
    ൽ = ല്{ZWJ}
    {ZWNJ} = -

    [class am-noun]             # a class of endings
    + -                         # no ending, so the stem itself is a word
    ം > ത്ത + ിൽ : locative     # OLD > NEW + ENDING : LABEL

    [stems am-noun]             # a heading may name several classes
    മരം പുസ്തകം

`OLD > NEW` is a joining change at the end of the stem, and a stem that doesn't end in OLD doesn't take that ending. The change and the label may be left out. A dash stands for nothing. Write a character that can't be seen as `{ZWJ}`, `{ZWNJ}` or its code, such as `{0D4D}`.

## What's proved, and what's tested
Proved, for every run that finishes without a crash:
- Swapping one declared sequence for another, anywhere in a word, never changes the word's verdict, even where sequences overlap.
- Once the sources have been read, the packed file accepts a word exactly when it has the same simplest spelling as a listed word, or as a stem joined to an ending of its own class. This covers sharing nodes, writing the bytes and searching them, so no stem gets another class's endings.
- A joining change always applies to a stem that ends in OLD as written, and never removes anything but a spelling of OLD.

Only tested, the first four against a plain model:
- Spellings that the table doesn't make the same are kept apart.
- A joining change is found when the stem and OLD are spelled differently.
- Explanations are true and complete.
- Suggestions are the dictionary's words one edit away.
- Reading the sources, splitting a text into words, and what's printed.
- The graph has no more nodes than it needs.
- A pack that fails or loses power leaves the old dictionary.

A dictionary's checksum is checked each time it's opened.
