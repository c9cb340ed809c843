import ./samples { Letters, Lines, chars }

const virama = "\u{d4d}"

fn joined(stem: Str, drop: Str, link: Str, suffix: Str) -> Text? {
  same = Table.of([["ൻ".char_list(), "ന്\u{200d}".char_list()], [['\u{200c}'], []]])
  ending = Ending {
    drop: drop.char_list(),
    link: link.char_list(),
    suffix: suffix.char_list(),
    label: "",
  }

  ending.attach(stem.char_list(), same).map(word => Text.from_chars(word))
}

test "a joining change replaces, drops or adds letters" {
  expect joined("കുട്ടി", "", "", "കൾ") == "കുട്ടികൾ"
  expect joined("മരം", "ം", "ത്ത", "ിൽ") == "മരത്തിൽ"
  expect joined("കണ്ണ്", virama, "", "ിൽ") == "കണ്ണിൽ"
  expect joined("ആന", "", "യ", "\u{0d41}ടെ") == "ആനയുടെ"
}

test "an ending doesn't fit a stem that lacks what it drops" {
  expect joined(each("ആന", "സംഖ്യ", ""), "ം", "ത്ത", "ിൽ") is none
}

test "the stem and the change may be spelled differently" {
  stem = each("മകൻ", "മകന്\u{200d}", "മകൻ\u{200c}")
  expect joined(stem, each("ൻ", "ന്\u{200d}"), "ന", "\u{0d4b}ട്") == "മകനോട്"
}

test "a change may drop part of a sequence" {
  expect joined(each("മകൻ", "മകന്\u{200d}"), "{virama}\u{200d}", "", "\u{0d4b}ട്") == "മകനോട്"
}

test "a respelled stem loses the longest spelling of what's dropped, too" {
  same = Table.of([[['u', 'v'], ['v']], [['x'], ['k', 'u', 'v']]])
  ending = Ending { drop: ['v'], link: [], suffix: [], label: "" }
  expect ending.attach(['a', 'x'], same) == "ak".char_list()
}

test "in any table, a change fits just the stems that can be spelled to end in it" (
  lines: Lines,
  drop: Letters,
) {
  set_time_limit(120s)
  same = Table.of(samples.groups(lines)) catch _ { return }
  ending = Ending { drop: chars(drop), link: [], suffix: [], label: "" }
  for stem in samples.words_up_to(3) {
    spellings = samples.all_spellings(lines, stem) else continue
    match ending.attach(stem, same) {
      some(base) => expect spellings.has(base + chars(drop))
      none => expect not spellings.any(spelling => spelling.ends_with(ending.drop))
    }
  }
}

test "in any table, a class makes just what its endings make one by one" (
  lines: Lines,
  drops: (Letters, Letters),
) {
  set_time_limit(120s)
  same = Table.of(samples.groups(lines)) catch _ { return }
  endings = [drops.0, drops.1, drops.0].map(drop => Ending {
    drop: chars(drop),
    link: [],
    suffix: ['s'],
    label: "",
  })

  grammar = Grammar.of(same, [Class { name: "n", endings }])
  for stem in samples.words_up_to(3) {
    expected = endings.map(ending => ending.attach(stem, same)) catch UnsureFit(_) { continue }
    var found: List<List<Char>?> = [none, none, none]
    for form in grammar.forms(stem, 0) { found[form.line.ending] = form.spelling }

    expect found == expected
  }
}
