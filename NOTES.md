# Notes

## Open questions
- **Is a bare stem a word?** SPEC.md accepts what is listed, or made from a stem and an ending, and many verb stems can't stand alone. So a stem is a word only if its class has the empty ending, or it's listed too.
- **What is one edit?** Here it's adding, removing or replacing one Unicode character, or swapping two neighbours. A vowel sign or a virama is one character. Suggestions include forms made from stems, as well as listed words.
- **How direct is "directly from the file"?** The packed file is read once and searched as it is, with nothing unpacked. So checking takes about as much memory as the file's size.

## Rules that must always hold
1. A word is accepted exactly when I listed it, or it can be made from one of my stems and an ending of that stem's class.
2. Sequences that I declared the same get the same verdict, wherever they stand in a word.
3. Packing never gives a stem another class's endings.
4. An explanation names a stem and an ending that really make the word.
5. Every suggestion is a word of my dictionary, spelled as I wrote it, and none that is one edit away is left out.
6. A damaged dictionary is refused, and a failed pack leaves my old dictionary and my sources as they were.
