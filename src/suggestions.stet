// Finds the dictionary's words that are one edit from a misspelling.
//
// Each edit is made and then looked up, rather than matched along the graph's paths, because an
// edit can make or break a declared sequence, and so change the key on both sides of it.
import ./counting
import ./dictionary { Dictionary }
import ./equivalence { Table }
import ./words

// A spelling isn't edited if it exceeds the dictionary's longest word by more than this. Time grows
// with the square of its size, so a run of thousands of joiners would take minutes.
const max_extra_size = 200

// `words` are in code point order, each once, spelled as the teacher wrote it. Some may be missing
// if the word was too long to search.
pub data Suggestions { words: List<List<Char>>, is_complete: Bool }

pub fn find(dictionary: Dictionary, word: [Char]) -> Suggestions {
  if is_out_of_reach(dictionary, word) { return Suggestions { words: [], is_complete: true } }

  max_size = dictionary.max_word_size + max_extra_size
  var found = Set<List<Char>>()
  for spelling in spellings_to_edit(dictionary.same, word, max_size) {
    each_edit(spelling, dictionary.alphabet, edited => {
      if dictionary.readings(edited).first() is some(reading) { found.add(reading.spelling) }
    })
  }

  Suggestions {
    words: found.keys().filter(spelling => not words.is_invisible(spelling)).sorted(),
    is_complete: word.size <= max_size,
  }
}

// Respelling a word doesn't change its count, and an edit lowers it by one at most.
fn is_out_of_reach(dictionary: Dictionary, word: [Char]) -> Bool {
  counting.count(word, counting.skipped_by(dictionary.same.groups)) > dictionary.max_word_size + 1
}

// A slip may be one edit in one spelling of a word and two in another, so its others are tried too.
fn spellings_to_edit(same: Table, word: [Char], max_size: Int) -> List<List<Char>> {
  key = same.key(word)
  if key.size > max_size { return [] }

  var spellings = Set.of(same.respellings(key))
  if word.size <= max_size { spellings.add(word) }
  spellings.keys()
}

fn each_edit<E>(word: [Char], alphabet: [Char], visit: fn([Char]) fails E) {
  for at in 0..=word.size {
    (before, after) = (word[..at], word[at..])
    for letter in alphabet { visit(before + [letter] + after) }
    if after.size >= 1 {
      visit(before + after[1..])
      for letter in alphabet { visit(before + [letter] + after[1..]) }
    }

    if after.size >= 2 { visit(before + [after[1], after[0]] + after[2..]) }
  }
}
