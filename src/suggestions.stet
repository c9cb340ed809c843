// Finds the dictionary's words that are one edit from a misspelling.
//
// Each edit is made and then looked up, rather than matched along the graph's paths, because an
// edit can make or break a declared sequence, and so change the key on both sides of it.
import ./dictionary { Dictionary }
import ./words

// Returns them in code point order, each once, spelled as the teacher wrote it.
pub fn find(dictionary: Dictionary, word: [Char]) -> List<List<Char>> {
  var found = Set<List<Char>>()
  for spelling in spellings_to_edit(dictionary, word) {
    each_edit(spelling, dictionary.alphabet, edited => {
      if dictionary.readings(edited).first() is some(reading) { found.add(reading.spelling) }
    })
  }

  found.keys().filter(spelling => not words.is_invisible(spelling)).sorted()
}

// A slip may be one edit in one spelling of a word and two in another, so its others are tried too.
fn spellings_to_edit(dictionary: Dictionary, word: [Char]) -> Set<List<Char>> {
  // Without this bound, a long run of letters would take minutes. A swap can break two sequences.
  reach = dictionary.max_word_size + 1 + 2 * dictionary.same.max_sequence_size()
  key = dictionary.same.key(word)
  if key.size > reach { return Set() }

  var spellings = Set.of(dictionary.same.respellings(key))
  if word.size <= reach { spellings.add(word) }
  spellings
}

fn each_edit<E>(word: [Char], alphabet: [Char], visit: fn([Char]) fails E) {
  for at in 0..=word.size {
    (before, after) = (word[..at], word[at..])
    for letter in alphabet { visit(before + [letter] + after) }
    if after.size >= 1 {
      visit(before + after[1..])
      for letter in alphabet { visit(before + [letter] + after[1..]) }
    }

    if after.size >= 2 { visit(before + [after[1], after[0]] + after[2..]) }
  }
}
