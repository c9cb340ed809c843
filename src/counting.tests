import ./source

const school: [u8] = embed "../sample/school.txt"

test "the sample's table skips five characters" {
  lexicon = source.parse([source.File { name: "in", bytes: school }])
  expect Text.from_chars(skipped_by(lexicon.same.groups).sorted())
    == "\u{d46}\u{d47}\u{d4d}\u{200c}\u{200d}"
}
