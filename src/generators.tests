// What generated tests draw their inputs from, and plain ways to list what follows from those.

// Generated words have few letters, so that they often share beginnings and endings.
pub table Letter | char: Char {
  a              | 'a'
  b              | 'b'
  c              | 'c'
}

pub type Letters = List<Letter> where it.size <= 3

pub fn chars(letters: [Letter]) -> List<Char> { letters.map(letter => letter.char) }

// The lines of a generated table.
pub type Lines = List<(Letters, Letters)> where it.size <= 3

pub fn groups(lines: Lines) -> List<List<List<Char>>> {
  lines.map(((a, b)) => [chars(a), chars(b)])
}

pub fn words_up_to(size: Size) -> List<List<Char>> {
  var words: List<List<Char>> = [[]]
  if size == 0 { return words }
  for rest in words_up_to(size - 1) {
    for letter in Letter.all { words.push([letter.char] + rest) }
  }

  words
}

// Every spelling of a word, found by trying every swap, or none if there are too many to list.
pub fn all_spellings(lines: Lines, word: [Char]) -> Set<List<Char>>? {
  swaps = lines.map(((a, b)) => (chars(a), chars(b))) + lines.map(((a, b)) => (chars(b), chars(a)))
  var found = Set<List<Char>>(), done = 0
  found.add(word)
  while done < found.size {
    if found.size > 30 { return none }
    spelling = copy found.key_at(done)
    for (from, to) in swaps {
      for at in 0..=spelling.size {
        if spelling[at..].strip_prefix(from) is some(rest) { found.add(spelling[..at] + to + rest) }
      }
    }

    done += 1
  }

  found
}

// What one edit can make of a word.
pub fn edits(word: [Char], alphabet: [Char]) -> List<List<Char>> {
  var found = List<List<Char>>()
  for start in 0..=word.size {
    for end in start..=min(start + 1, word.size) {
      found.push(word[..start] + word[end..])
      for letter in alphabet { found.push(word[..start] + [letter] + word[end..]) }
    }

    if word.slice(start, start + 2) is some(pair) {
      found.push(word[..start] + pair.reversed() + word[start + 2..])
    }
  }

  found
}

// The ways in which Unicode says that a line may end.
pub table LineEnd     | text: Str {
  line_feed           | "\n"
  carriage_return     | "\r"
  windows             | "\r\n"
  next_line           | "\u{85}"
  line_separator      | "\u{2028}"
  paragraph_separator | "\u{2029}"
}
