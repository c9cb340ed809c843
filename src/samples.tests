// Generated words have few letters, so that they often share beginnings and endings.
pub table Letter | char: Char {
  a              | 'a'
  b              | 'b'
  c              | 'c'
}

pub type Letters = List<Letter> where it.size <= 3

pub fn chars(letters: [Letter]) -> List<Char> { letters.map(letter => letter.char) }
