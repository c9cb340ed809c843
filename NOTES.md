# Notes

## Open questions
- **Is a Malayalam digit a number after a letter that `[same]` makes nothing?** Under `ഽ = -`, "ഽ൧" could be a word with a digit, or another spelling of the number ൧. I went by what was typed, so it's reported (rule 12). Only characters that can't be seen may stand before a number.

## Rules that must always hold
1. A word is accepted exactly when I listed it, or it's made from one of my stems by a finished run of endings: the first from the stem's class, and each later one from a class that the line before names.
2. Sequences that I declared the same get the same verdict, wherever they stand in a word.
3. Packing never gives a stem another class's endings.
4. An explanation's steps, taken in order, really make the word, and no way is left out.
5. Every suggestion is a word of my dictionary, spelled as I wrote it, and none that is one edit away is left out, unless the answer says that the word was too long to search in full.
6. A damaged dictionary is refused, and a failed pack leaves my old dictionary and my sources as they were.
7. `pack` never destroys what's in a file that isn't a dictionary.
8. An emoji beside a word never changes that word's verdict.
9. A warning never changes which words are accepted.
10. Stacking accepts just the words that I'd get by listing each passed-on form as a stem of the named classes.
11. `--skip-english` only takes lines away. Each line that's left reads just as it would without it.
12. A word with a Malayalam digit in it or at its end never passes `check`.

## Other rules
- A word is a run of letters and marks of any script, joiners and soft hyphens. Punctuation and digits end a word, except as the next line says, and a source can't have either in a word or a sequence. So English words in a text are reported, unless they're listed or `check` has `--skip-english`.
- In a text, a Malayalam digit (൦ to ൯) never begins a word, and doesn't end one. After nothing but invisible characters, it's a number, which is passed over.
- With `-e` or `--skip-english`, `check` passes over a word made only of A to Z and a to z. It gets no line and doesn't count toward the exit code, but it isn't accepted: `explain` and `suggest` still call it unknown.
- U+FE0E, U+FE0F and U+20E3, which belong to emoji, count as punctuation. A dictionary that was packed with one still opens.
- A line, in a source or a text, ends at LF, CR LF, CR, U+0085, U+2028 or U+2029.
- Nothing counts as the same unless it's declared: there is no case folding or Unicode normalization.
- `check` passes over a run of invisible characters, and stops at a line that isn't UTF-8. Its columns count Unicode characters from 1.
- A colon begins a line's label, so `then` can't name a class that has one in its name.
- Two ways of making a word are the same if their stem and their steps read the same, whichever other classes their lines name.
- A passed-on form's characters are counted as it's spelled. It may have none.
- A joining change is tried on the stem as it's written. Only if that fails is it tried on other spellings of OLD, longest first, then on the stem with one sequence respelled, and then on any spelling of the stem. The first that fits makes the form.
- Suggestions are one edit from the word as typed, from its simplest spelling, or from that with one sequence respelled. They're in code point order, and an accepted word gets none.
- A stem that fits none of its class's endings gets a warning, and the dictionary is still written.
- So does a stem that ends in OLD as written, and also in a longer run that counts as the same but would leave something that doesn't. There is one line for each class and OLD, with the first such stem and its longest such run. These lines come last, in the order in which the changes are first written.
- A passed-on form gets both warnings too. A line and a class that it names get "no ending" if any one of the line's forms fits nothing there. "Drops only" names a passed-on form only if no listed stem qualifies.
- A line whose label has the word `then`, and next the name of a class from any source, gets one warning, for its first such pair. Only spaces part a label's words, so `then case,` names no class. These warnings come first, in the sources' order.
- A source that's refused gets no warnings.
- A word, stem, ending or sequence in a source has at most 1,000 characters, which keeps the packer's recursion within its stack.

### Settled by the owner
- ℹ (U+2139) is punctuation, though Unicode calls it a letter.
- When OLD cuts into a declared sequence, the stem as it's written decides the form, so there two spellings of a stem make different words. By the sample's `ന്റ = ൻ്റ = ൻറ`, dropping `റ` can leave `ന്`, `ൻ്` or `ൻ`.
- A bare stem is a word only if its class has the empty ending, or it's listed too.
- One edit is adding, removing or replacing one Unicode character, or swapping two neighbours. A vowel sign or a virama is one character. Suggestions include forms made from stems, as well as listed words.
- "Directly from the file" means that the packed file is read once and searched as it is, with nothing unpacked.
- The limits in README.md stand: a table or a stem may be refused, a very long word may get only some of its suggestions, and packing takes more memory than checking.
- A line that's written twice counts twice toward a stem's 100,000 forms, though `explain` shows the two as one. A class that's named twice after one `then` counts once.
- Under a heading with several classes, the earliest stem is the one that's written first, whichever of those classes makes the form that a warning names.
- With `-e`, a word's simplest spelling decides whether it's English: the shortest, and then the first in code point order. So under the sample's `{ZWNJ} = -`, "science" with a stray ZWNJ is passed over too. Under `é = e` so is "café", and under `ക = k` so is ക, while under `ഞ = nj` "enjoy" is still checked.
