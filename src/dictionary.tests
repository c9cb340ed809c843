import crc
import ./dictionary_file { Header, checksum_size, magic }
import ./fixtures { file_of, school }

// The words of `candidates` that the source's dictionary accepts.
fn accepted(text: [u8], candidates: Str) -> Text {
  file = file_of(text)
  dictionary = Dictionary.open(file)
  candidates.words().filter(word => dictionary.accepts(word.char_list())).join(" ")
}

test "listed words, forms and their other spellings" {
  good = "ഒരു മരം മരത്തിൽ മരത്തില്\u{200d} ഓടുന്നു അവന്റെ അവൻ്റെ അവന്\u{200d}റെ സൌമ്യ"
  expect accepted(school, good) == good
}

test "no other class's ending, skipped joining change, bare stem or part of a word" {
  expect accepted(school, "മരംകൾ കുട്ടിത്തിൽ ആനങ്ങൾ ഓടയുടെ ഓട്ുക ഓട് മര മരത്തി ഒരുകൾ") == ""
}

test "stacked endings come in their order, and only where a line passes its form on" {
  good = "മരങ്ങൾ മരങ്ങളിൽ മരങ്ങളിലും കുട്ടികൾ കുട്ടികളുടെ"
  expect accepted(school, "{good} മരങ്ങളും മരത്തിലും മരങ്ങൾകൾ") == good
}

test "a fuller table of old and new spellings" {
  doubled = "കഗചജടണതദനപബമയവ".char_list().map(each => "ർ{each}\u{d4d}{each} = ർ{each}\n").join("")
  others = """
    ർ = ൎ
    \u{d48} = \u{d46}\u{d46}
    ഐ = എ\u{d46}
    ഓ = ഒ\u{d3e}
    ഔ = ഒ\u{d57}
    \u{d41}\u{d4d} = \u{d4d}
    ൽപ = ല്പ
    റ്റ = ററ
    മ്പ = ൻപ
    """

  text = concat([school, "വാർത്ത ഒമ്പത്\n[same]\n{doubled}{others}"])
  good = "വാർത വാൎത്ത വാര്\u{200d}ത്ത ഒൻപതു്"
  expect accepted(text, "{good} വാത്ത ഒമ്പതു") == good
}

test "an empty dictionary" { expect accepted("", "a") == "" }

test "stems that end alike keep to their own classes" {
  text = "[class n]\n+ s\n[class v]\n+ ed\n[stems n]\ncat\n[stems v]\npat\n[stems n v]\nbat"
  expect accepted(text, "cats cated pats pated bats bated") == "cats pated bats bated"
}

test "every spelling of a stem makes the same words" {
  text = "[same]\nac = d\naa = c\n[class n]\na > e + c\n[stems n]\n{each("aaa", "ca", "ac", "d")}"
  expect accepted(text, "aaec cec dec aec ec d") == "aaec cec"
}

test "where a change could leave two different things, the stem as written decides" {
  stem = each("a", "b")
  expect accepted("[same]\nac = bc\n[class n]\nc > - + s\n[stems n]\n{stem}c", "as bs") == "{stem}s"
}

test "another stem adds no copy of its class's endings" {
  with_stem = concat([school, "[stems am-noun]\nപഴം"])
  expect file_of(with_stem).size - file_of(school).size < 10
}

type Keyboard = List<Bool> where it.size <= 8

// Types each sequence that has a choice in one of its two ways, as the keyboard says.
fn typed(word: Str, keyboard: Keyboard) -> List<Char> {
  var spelling = ""
  for at, letter in word.char_list() {
    other = match letter {
      'x' => "ab"
      'y' => "cd"
      'e' => "ez"
      else => "{letter}"
    }

    spelling += if keyboard.get(at) == true { other } else { "{letter}" }
  }

  spelling.char_list()
}

// `explain` gives them in this order, and the first is the one that's suggested.
test "a word's spellings come back as they were typed, in the order that they always had" (
  keyboards: List<Keyboard>,
) {
  words = ["xyxe", "exyyx", "x"]
  written =
    words.flat_map(word => keyboards.map(keyboard => Text.from_chars(typed(word, keyboard))))
  file = file_of(
    "{written.join(" ")}\n[same]\nx = ab\ny = cd\nz = -\n[class n]\n+ s\n[stems n]\n{written.join(" ")}"
  )

  dictionary = Dictionary.open(file)
  for word in words {
    key = word.char_list()
    expected = Set.of(keyboards.map(keyboard => typed(word, keyboard)))
      .keys()
      .sorted_by(spelling => {
        SavedNote.listed(if spelling == key { none } else { spelling }).encode()
      })

    expect dictionary.readings(key).map(reading => reading.spelling) == expected
    expect dictionary.readings(key + ['s']).map(reading => reading.spelling)
      == expected.map(spelling => spelling + ['s'])
    expect dictionary.spelling(key) == expected.first()
  }
}

test "a file with any byte changed, or cut short anywhere, is refused" {
  file = file_of(school)
  for at in 0..file.size {
    var changed = copy file
    changed[at] ^= 0x10
    for damaged in [changed[..], file[..at]] {
      if at < magic.size {
        expect Dictionary.open(damaged) fails NotADictionary {}
      } else {
        expect Dictionary.open(damaged) fails Damaged {}
      }
    }
  }
}

test "a form whose stem is missing isn't explained as unknown" {
  var forged = graph.Graph()
  entry = forged.entry(
    ['a'],
    each(SavedNote.form(0, 0, 0, []), SavedNote.stacked(0, 0, [], true)).encode(),
  )
  root_id = forged.root(entry)
  (graph_bytes, root) = packed.pack(forged, root_id)
  (header, _) = dictionary_file.split(file_of("[class n]\n+ -"))
  file = dictionary_file.join(Header { ..header, root }, graph_bytes)
  expect Dictionary.open(file).readings(['a']) fails Damaged {}
}

test "damage that comes with a matching checksum causes no panic" {
  set_time_limit(120s)
  ending = each("c : d", "- then v\n[class v]\n+ c")
  file = file_of("za az\n[same]\nz = -\n[class n]\na > b + {ending}\n[stems n]\nca cza")
  for at in magic.size..file.size - checksum_size {
    for byte in [0, 0x7f, 0xff, file[at] +% 1, file[at] -% 1] {
      var changed = copy file[..file.size - checksum_size]
      changed[at] = byte
      changed.put_le32(crc.crc32(0, changed))
      dictionary = Dictionary.open(changed) catch Damaged(_) { continue }
      for word in ["a", "ca", "cbc"] {
        readings = dictionary.readings(word.char_list()) catch Damaged(_) { continue }
        expect readings.is_empty() == not dictionary.accepts(word.char_list())
      }
    }
  }
}
