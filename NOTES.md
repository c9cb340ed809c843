# Notes

## Open questions
None.

## Rules that must always hold
1. A word is accepted exactly when it's listed, or it's made from a stem by a finished run of endings: the first from the stem's own class, and each later one from a class that the line before names. So no stem gets another class's endings, and stacking accepts just the words that listing each passed-on form as a stem of the named classes would.
2. Sequences that are declared the same get the same verdict, wherever they stand in a word. Nothing else counts as the same: there is no case folding or Unicode normalization.
3. An explanation's steps, taken in order, really make the word, and no way is left out. Two ways are one if their stem and their steps read the same, whichever other classes their lines name.
4. Every suggestion is a word of the dictionary, spelled as the teacher wrote it. None that is one edit away is left out, unless the answer says that the word was too long to search in full.
5. A damaged dictionary is refused.
6. `pack` never destroys what's in a file that isn't a dictionary, and if it fails, the old dictionary and the sources are as they were.
7. An emoji beside a word never changes that word's verdict. So U+FE0E, U+FE0F, U+20E3 and ℹ (U+2139) count as punctuation, though Unicode calls them marks or letters.
8. A word with a Malayalam digit (൦ to ൯) in it or at its end never passes `check`. A digit never begins a word: after nothing but invisible characters, it's a number, which is passed over. That goes by what was typed, so under `ഽ = -`, "ഽ൧" is reported.
9. `--skip-english` only takes lines away, and each line that's left reads just as it would without it. A word that it passes over isn't accepted, so `explain` and `suggest` still call it unknown. A word's simplest spelling decides whether it's English. So under `{ZWNJ} = -`, "science" with a stray ZWNJ is passed over, and so is "café" under `é = e` and ക under `ക = k`, while "enjoy" is still checked under `ഞ = nj`.
10. A warning never changes which words are accepted, and a source that's refused gets none. They come in this order:
    - A line whose label has the word `then`, and next the name of a class from any source, gets one warning, for its first such pair. Only spaces part a label's words, so `then case,` names no class. These follow the order of the sources.
    - "No ending" is for each stem that fits none of its class's endings. Then it's for each line and class that the line names, if any one of the line's forms fits nothing there.
    - "Drops only" is for a stem or a passed-on form that ends in OLD as written, and also in a longer run that counts as the same but would leave something that doesn't. There is one for each class and OLD, in the order in which the changes are first written. It names the first such stem and its longest such run, and a passed-on form only if no listed stem qualifies.
    - A warning about a passed-on form takes it from the stem that's written first, whichever class of that stem's heading makes the form.

## Other rules
- A word is a run of letters and marks of any script, joiners and soft hyphens. In a text, punctuation ends a word, and so does any digit but a Malayalam one. A source can't have punctuation or a digit in a word or a sequence.
- A line, in a source or a text, ends at LF, CR LF, CR, U+0085, U+2028 or U+2029.
- `check` passes over a run of invisible characters, and stops at a line that isn't UTF-8. Its columns count Unicode characters from 1.
- A colon begins a line's label, so `then` can't name a class that has one in its name.
- A bare stem is a word only if its class has the empty ending, or it's listed too.
- A joining change is tried on the stem as it's written. Only if that fails is it tried on other spellings of OLD, longest first, then on the stem with one sequence respelled, and then on any spelling of the stem. The first that fits makes the form. So when OLD cuts into a declared sequence, two spellings of a stem can make different words: under `ന്റ = ൻ്റ = ൻറ`, dropping `റ` can leave `ന്`, `ൻ്` or `ൻ`.
- One edit is adding, removing or replacing one Unicode character, or swapping two neighbours. A vowel sign or a virama is one character. Suggestions include forms made from stems, and are in code point order. An accepted word gets none.
- A word, stem, ending or sequence in a source has at most 1,000 characters, which keeps the packer's recursion within its stack.
- A passed-on form's characters are counted as it's spelled, and it may have none.
- A line that's written twice counts twice toward a stem's 100,000 forms. A class that's named twice after one `then` counts once.
- The packed file is read once and searched as it is, with nothing unpacked.
