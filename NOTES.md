# Notes

## Open questions
- **Which form is meant when OLD cuts into a declared sequence?** By the sample's `ന്റ = ൻ്റ = ൻറ`, dropping `റ` can leave `ന്`, `ൻ്` or `ൻ`, which aren't the same. The stem as it's written decides, so there two spellings of a stem make different words. Making them all would accept misspellings, and endless ones with a line such as `ു് = ്`. Always taking the simplest would lose the form that the teacher wrote. The likeliest harm is with that line, `ു് = ്`, and the sample's verbs: the stem തേട് makes തേടുക, but തേടു് makes തേടുുക instead, with no warning. Dropping the longest spelling of OLD would mend that, but would break a class that was written for such stems, as `് > - + ക` is. README.md says how to write the change so that both work.
- **May a very long word get only some of its suggestions?** One edit can shorten a word by any amount, since the sample's `ൗ` absorbs every `െ` before it. A word of 200 such characters can take several seconds, and one of thousands would take many minutes. So past the limit below, rule 5 isn't kept in full, and the answer says so.
- **May a stem be refused?** No method can tell, for every table, whether a stem has a spelling that ends in OLD. When `pack` can't tell, it names the stem and refuses, rather than break rule 1. That has only been seen with tangled tables, such as `ab = ba`, `ac = ca` and `z = -` together.
- **Is a bare stem a word?** SPEC.md accepts what is listed, or made from a stem and an ending, and many verb stems can't stand alone. So a stem is a word only if its class has the empty ending, or it's listed too.
- **What is one edit?** Here it's adding, removing or replacing one Unicode character, or swapping two neighbours. A vowel sign or a virama is one character. Suggestions include forms made from stems, as well as listed words.
- **How direct is "directly from the file"?** The packed file is read once and searched as it is, with nothing unpacked. So checking takes about as much memory as the file's size. Packing takes more: 280 MB for a plain list of 500,000 made-up words.
- **May a table of equivalent sequences be refused?** Some overlap so that no finite set of replacements is found that gives each word one spelling. `aba = bab` is one, and so is `ഐ = എെ = െഎ` beside `ൈ = െെ` (without `െഎ` it's fine). `pack` refuses such a table and names the line, rather than break rule 2. Ranking the letters in another order would settle some of them, and isn't tried.
- **Is ℹ (U+2139) punctuation too?** It's the only emoji that Unicode calls a letter, so it would join the word beside it and break rule 8. So it's treated like the three marks that you named: `check` passes over it, and a source can't have it in a word.

## Rules that must always hold
1. A word is accepted exactly when I listed it, or it can be made from one of my stems and an ending of that stem's class.
2. Sequences that I declared the same get the same verdict, wherever they stand in a word.
3. Packing never gives a stem another class's endings.
4. An explanation names a stem and an ending that really make the word.
5. Every suggestion is a word of my dictionary, spelled as I wrote it, and none that is one edit away is left out.
6. A damaged dictionary is refused, and a failed pack leaves my old dictionary and my sources as they were.
7. `pack` never destroys what's in a file that isn't a dictionary.
8. An emoji beside a word never changes that word's verdict.
9. A warning never changes which words are accepted.

## Other rules
- A word is a run of letters and marks of any script, joiners and soft hyphens. Digits and punctuation end a word, and a source can't have them in one. So English words in a text are reported, unless they're listed.
- U+FE0E, U+FE0F, U+20E3 and ℹ, which belong to emoji, count as punctuation. A dictionary that was packed with one still opens.
- A line, in a source or a text, ends at LF, CR LF, CR, U+0085, U+2028 or U+2029.
- Nothing counts as the same unless it's declared: there is no case folding or Unicode normalization.
- `check` passes over a run of invisible characters, and stops at a line that isn't UTF-8. Its columns count Unicode characters from 1.
- A stem takes one ending. Endings don't stack.
- A joining change is tried on the stem as it's written. Only if that fails is it tried on other spellings of OLD, longest first, then on the stem with one sequence respelled, and then on any spelling of the stem. The first that fits makes the form.
- Suggestions are one edit from the word as typed, from its simplest spelling, or from that with one sequence respelled. They're in code point order, and an accepted word gets none.
- A spelling isn't edited if it's over 200 characters longer than the dictionary's longest word, in its simplest spelling. The answer then ends with "(too long to search in full)", unless the word has too many letters for any suggestion.
- A stem that fits none of its class's endings gets a warning, and the dictionary is still written.
- So does a stem that ends in OLD as written, and also in a longer run that counts as the same but would leave something that doesn't. There is one line for each class and OLD, with the first such stem and its longest such run. These lines come last, in the order in which the changes are first written.
- A word, stem, ending or sequence in a source has at most 1,000 characters, which keeps the packer's recursion within its stack.
