// What a word is made of. Sources and texts go by the same rule, so every word that can be listed
// can be found in a text, and no spelling of a word falls apart into two.
import unicode

pub const zero_width_joiner = '\u{200d}'
pub const zero_width_non_joiner = '\u{200c}'
const soft_hyphen = '\u{ad}'

pub fn is_word_char(char: Char) -> Bool {
  unicode.is_letter(char)
    or unicode.category(char) is :nonspacing_mark | :spacing_mark | :enclosing_mark
    or [zero_width_joiner, zero_width_non_joiner, soft_hyphen].has(char)
}
