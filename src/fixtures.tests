// The sample, and the way from a source's text to what tests look at.
import ./compile
import ./lexicon { Lexicon }
import ./source

pub const school: [u8] = embed "../sample/school.txt"

pub fn lexicon_of(text: [u8]) -> Lexicon {
  source.parse([source.File { name: "in", bytes: text }]).lexicon
}

// The bytes of its dictionary.
pub fn file_of(text: [u8]) -> List<u8> { compile.to_file(lexicon_of(text)) }
