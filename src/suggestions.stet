// Finds the dictionary's words that are one edit from a misspelling.
//
// Each edit is made and then looked up, rather than matched along the graph's paths, because an
// edit can make or break a declared sequence, and so change the key on both sides of it.
part proofs/suggestions

import ./counting
import ./declared { tally }
import ./dictionary { Dictionary, header_covers }
import ./equivalence { Table }
import ./lexicon { Lexicon }
import ./words

// A spelling isn't edited if it exceeds the dictionary's longest word by more than this. Time grows
// with the square of its size, so a run of thousands of joiners would take minutes.
const max_extra_size = 200

// `words` are in code point order, each once, spelled as the teacher wrote it. Some may be missing
// if the word was too long to search.
pub data Suggestions { words: List<List<Char>>, is_complete: Bool }

// Choosing the characters to skip goes over the whole table, so it's done once for all the slips.
pub type Finder { pub readonly dictionary: read Dictionary, skipped: List<Char> }
  claim every group in @dictionary.same.groups { declared.is_even(group, @skipped) }

pub fn Finder.of(dictionary: Dictionary) -> Finder {
  claim result.dictionary == dictionary

  Finder { dictionary, skipped: counting.skipped_by(dictionary.same.groups) }
}

pub fn Finder.find(self, word: [Char]) -> Suggestions {
  // Each is accepted, is spelled as in the lexicon, and is one edit from a spelling of the word.
  claim every lexicon: Lexicon {
    if @dictionary.holds(lexicon) { succeeds and are_fair(result.words, lexicon, word) }
  }

  // None is left out, unless the result says so.
  claim every lexicon: Lexicon {
    every spelling: List<Char> {
      if succeeds
          and result.is_complete
          and @dictionary.holds(lexicon)
          and is_tried(lexicon.same, word, spelling) {
        has_neighbours(result.words, lexicon, spelling)
      }
    }
  }

  claim if succeeds and word.size <= @dictionary.max_word_size + 200 { result.is_complete }

  if @is_out_of_reach(word) { return Suggestions { words: [], is_complete: true } }

  max_size = @dictionary.max_word_size + max_extra_size
  spellings = spellings_to_edit(@dictionary.same, word, max_size)
  sites = sites_of(@dictionary.same, spellings)
  var all = List<List<Char>>()
  for done, site in sites {
    invariant every lexicon: Lexicon {
      if @dictionary.holds(lexicon) { are_fair(all, lexicon, word) }
    }

    invariant every lexicon: Lexicon {
      if @dictionary.holds(lexicon) {
        every i in 0..done { has_neighbours_at(all, lexicon, sites[i].word, sites[i].at) }
      }
    }

    all.append(neighbours_at(@dictionary, site.word, site.at))
  }

  prove every lexicon: Lexicon {
    every spelling in spellings {
      if @dictionary.holds(lexicon) { has_neighbours(all, lexicon, spelling) }
    }
  } by {
    sites_suffice(all, lexicon, sites, spelling)
  }

  Suggestions { words: tidied(all), is_complete: word.size <= max_size }
}

// Respelling a word doesn't change its count, and an edit lowers it by one at most.
fn Finder.is_out_of_reach(self, word: [Char]) -> Bool {
  claim every lexicon: Lexicon {
    every spelling: List<Char> {
      if result and @dictionary.holds(lexicon) and is_tried(lexicon.same, word, spelling) {
        has_neighbours([], lexicon, spelling)
      }
    }
  } by {
    long_word_has_no_neighbours(@dictionary, lexicon, @skipped, word, spelling)
  }

  counting.count(word, @skipped) > @dictionary.max_word_size + 1
}

// A slip may be one edit in one spelling of a word and two in another, so its others are tried too.
fn spellings_to_edit(same: Table, word: [Char], max_size: Int) -> List<List<Char>> {
  claim every spelling in result { same.key_of(spelling) == same.key_of(word) }
  claim every spelling: List<Char> {
    if word.size <= max_size and is_tried(same, word, spelling) { result.has(spelling) }
  }

  key = same.key(word)
  if key.size > max_size { return [] }

  proof equivalence.key_is_a_spelling(same, word)
  var spellings = Set.of(same.respellings(key))
  if word.size <= max_size { spellings.add(word) }
  spellings.keys()
}

// A place to edit. Spellings that differ only away from it share one site, so a long word with many
// spellings isn't searched from end to end for each.
data Site { word: List<Char>, at: Size } where at <= word.size

// An edit touches at most two characters, so what's around them can be in its simplest spelling.
fn Site.of(same: Table, word: [Char], at: Size) -> Site {
  require at <= word.size

  claim result.stands_for(same, word, at), same.key_of(result.word) == same.key_of(word)

  end = min(at + 2, word.size)
  before = same.key(word[..at])
  proof simpler_surroundings(same, word[..at], word[at..end], word[end..])
  Site { at: before.size, word: before + word[at..end] + same.key(word[end..]) }
}

fn sites_of(same: Table, spellings: [List<Char>]) -> List<Site> {
  claim every site in result {
    any spelling in spellings { same.key_of(site.word) == same.key_of(spelling) }
  }

  claim every spelling in spellings { has_sites(result, same, spelling, spelling.size + 1) }

  var sites = Set<Site>()
  for spelling in spellings {
    spec earlier = sites.keys()
    for at in 0..spelling.size + 1 {
      invariant earlier.is_prefix_of(sites.keys()) and has_sites(sites.keys(), same, spelling, at)

      sites.add(Site.of(same, spelling, at))
    }
  }

  sites.keys()
}

fn neighbours_at(dictionary: Dictionary, word: [Char], at: Size) -> List<List<Char>> {
  require at <= word.size

  claim every lexicon: Lexicon {
    if dictionary.holds(lexicon) { succeeds and are_fair(result, lexicon, word) }
  }

  claim every lexicon: Lexicon {
    if succeeds and dictionary.holds(lexicon) { has_neighbours_at(result, lexicon, word, at) }
  }

  edits = edits_at(word, at, dictionary.alphabet)
  var found = List<List<Char>>()
  for done, edited in edits {
    invariant every lexicon: Lexicon {
      if dictionary.holds(lexicon) {
        every i in 0..done { covers(found, lexicon, edits[i]) }
      }
    }

    if dictionary.spelling(edited) is some(spelling) { found.push(spelling) }
  }

  found
}

fn edits_at(word: [Char], at: Size, alphabet: [Char]) -> List<List<Char>> {
  require at <= word.size

  claim every edited in result { is_edit_at(word, edited, at) }
  claim every edited: List<Char> {
    if is_edit_at(word, edited, at) and declared.uses_only(edited, alphabet) { result.has(edited) }
  }

  (before, after) = (word[..at], word[at..])
  var edits = alphabet.map(letter => before + [letter] + after)
  if after.size >= 1 {
    edits.push(before + after[1..])
    edits.append(alphabet.map(letter => before + [letter] + after[1..]))
  }

  if after.size >= 2 { edits.push(before + [after[1], after[0]] + after[2..]) }
  edits
}

fn tidied(found: [List<Char>]) -> List<List<Char>> {
  claim every word: List<Char> {
    result.has(word) == (found.has(word) and not words.is_invisible(word))
  }

  Set.of(found).keys().filter(word => not words.is_invisible(word)).sorted()
}

// ## What's proved

// A character is added, removed or replaced at this place, or two are swapped.
spec fn is_edit_at(word: [Char], edited: [Char], at: Int) -> Bool {
  opaque

  if not (0 <= at <= min(word.size, edited.size) and word[..at] == edited[..at]) { return false }
  (a, b) = (word[at..], edited[at..])
  (b.size >= 1 and b[1..] == a)
    or (a.size >= 1 and b == a[1..])
    or (a.size >= 1 and b.size >= 1 and b[1..] == a[1..])
    or (a.size >= 2 and b.size >= 2 and b[0] == a[1] and b[1] == a[0] and b[2..] == a[2..])
}

// The word as typed, its simplest spelling, or that with one sequence respelled.
spec fn is_tried(same: Table, word: [Char], spelling: [Char]) -> Bool {
  spelling == word or declared.is_within_one_swap(same.groups, same.key_of(word), spelling)
}

// One edit turns a spelling of `word` into a spelling of `other`.
spec fn is_near(same: Table, word: [Char], other: [Char]) -> Bool {
  any a: List<Char> {
    any b: List<Char> {
      same.key_of(a) == same.key_of(word)
        and same.key_of(b) == same.key_of(other)
        and any at in 0..a.size + 1 { is_edit_at(a, b, at) }
    }
  }
}

spec fn are_fair(found: [List<Char>], lexicon: Lexicon, word: [Char]) -> Bool {
  every each in found {
    lexicon.has_key(lexicon.same.key_of(each))
      and lexicon.has_word(each)
      and is_near(lexicon.same, word, each)
  }
}

spec fn has_neighbours(found: [List<Char>], lexicon: Lexicon, word: [Char]) -> Bool {
  every edited: List<Char> {
    every at in 0..word.size + 1 {
      if is_edit_at(word, edited, at) { covers(found, lexicon, edited) }
    }
  }
}

spec fn has_neighbours_at(found: [List<Char>], lexicon: Lexicon, word: [Char], at: Int) -> Bool {
  every edited: List<Char> {
    if is_edit_at(word, edited, at) { covers(found, lexicon, edited) }
  }
}

spec fn Site.stands_for(self, same: Table, word: [Char], at: Int) -> Bool {
  end = min(at + 2, word.size)
  0 <= at <= word.size
    and @at == same.key_of(word[..at]).size
    and @word == same.key_of(word[..at]) + word[at..end] + same.key_of(word[end..])
}

spec fn has_sites(sites: [Site], same: Table, word: [Char], end: Int) -> Bool {
  every at in 0..end {
    any site in sites { site.stands_for(same, word, at) }
  }
}

// If the word is accepted, the teacher's spelling of it has been found, or else can't be seen.
spec fn covers(found: [List<Char>], lexicon: Lexicon, word: [Char]) -> Bool {
  key = lexicon.same.key_of(word)
  not lexicon.has_key(key) or any spelling: List<Char> {
    lexicon.has_word(spelling)
      and lexicon.same.key_of(spelling) == key
      and (found.has(spelling) or words.is_invisible(spelling))
  }
}
