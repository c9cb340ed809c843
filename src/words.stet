// What a word is made of. Sources and texts go by the same rule, so every word that can be listed
// can be found in a text, and no spelling of a word falls apart into two. In a text, a word also
// takes in Malayalam digits. No source has those, so such a word is never accepted.
import unicode

pub const zero_width_joiner = '\u{200d}'
pub const zero_width_non_joiner = '\u{200c}'
const soft_hyphen = '\u{ad}'

// Unicode calls these marks or letters, but they belong to emoji: the two that choose how one is
// drawn, the keycap, and the emoji for information.
const emoji_parts = ['\u{fe0e}', '\u{fe0f}', '\u{20e3}', '\u{2139}']

pub fn is_word_char(char: Char) -> Bool {
  if emoji_parts.has(char) { return false }
  unicode.is_letter(char)
    or unicode.category(char) is :nonspacing_mark | :spacing_mark | :enclosing_mark
    or [zero_width_joiner, zero_width_non_joiner, soft_hyphen].has(char)
}

// ൦, ൪ and ൯ get typed for ം, ർ and ൻ. But a digit that follows nothing that can be seen is a
// number.
fn is_digit_in_word(before: [Char], char: Char) -> Bool {
  char is '൦'..='൯' and not is_invisible(before)
}

// Calls `visit` with each word of a line and its column, which counts characters from 1.
pub fn each_word<E>(line: Str, visit: fn([Char], Int) fails E) {
  var word = List<Char>(), column = 1
  for char in line.chars {
    if is_word_char(char) or is_digit_in_word(word, char) {
      word.push(char)
    } else if not word.is_empty() {
      visit(word, column - word.size)
      word.clear()
    }

    column += 1
  }

  if not word.is_empty() { visit(word, column - word.size) }
}

// A stray joiner, as between the parts of an emoji, is nothing that a pupil could correct.
// This looks from the end, so that each digit of a long word doesn't go over its start again.
pub fn is_invisible(word: [Char]) -> Bool {
  word.find_last_where(char => not unicode.is_default_ignorable(char)) is none
}

pub fn is_english(word: [Char]) -> Bool {
  claim result == every char in word { 65 <= Int(char) <= 90 or 97 <= Int(char) <= 122 }

  word.all(char => char is 'A'..='Z' | 'a'..='z')
}
