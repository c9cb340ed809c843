import ./fixtures { lexicon_of }
import ./generators { Letters, Lines, chars }

const virama = "\u{d4d}"

fn joined(stem: Str, drop: Str, link: Str, suffix: Str) -> Text? {
  same = Table.of([["ൻ".char_list(), "ന്\u{200d}".char_list()], [['\u{200c}'], []]])
  ending = Ending {
    drop: drop.char_list(),
    link: link.char_list(),
    suffix: suffix.char_list(),
    label: "",
  }

  ending.attach(stem.char_list(), same).map(word => Text.from_chars(word))
}

test "a joining change replaces, drops or adds letters" {
  expect joined("കുട്ടി", "", "", "കൾ") == "കുട്ടികൾ"
  expect joined("മരം", "ം", "ത്ത", "ിൽ") == "മരത്തിൽ"
  expect joined("കണ്ണ്", virama, "", "ിൽ") == "കണ്ണിൽ"
  expect joined("ആന", "", "യ", "\u{0d41}ടെ") == "ആനയുടെ"
}

test "an ending doesn't fit a stem that lacks what it drops" {
  expect joined(each("ആന", "സംഖ്യ", ""), "ം", "ത്ത", "ിൽ") is none
}

test "the stem and the change may be spelled differently" {
  stem = each("മകൻ", "മകന്\u{200d}", "മകൻ\u{200c}")
  expect joined(stem, each("ൻ", "ന്\u{200d}"), "ന", "\u{0d4b}ട്") == "മകനോട്"
}

test "a change may drop part of a sequence" {
  expect joined(each("മകൻ", "മകന്\u{200d}"), "{virama}\u{200d}", "", "\u{0d4b}ട്") == "മകനോട്"
}

test "a respelled stem loses the longest spelling of what's dropped, too" {
  same = Table.of([[['u', 'v'], ['v']], [['x'], ['k', 'u', 'v']]])
  ending = Ending { drop: ['v'], link: [], suffix: [], label: "" }
  expect ending.attach(['a', 'x'], same) == "ak".char_list()
}

test "in any table, a change fits just the stems that can be spelled to end in it" (
  lines: Lines,
  drop: Letters,
) {
  set_time_limit(120s)
  same = Table.of(generators.groups(lines)) catch _ { return }
  ending = Ending { drop: chars(drop), link: [], suffix: [], label: "" }
  for stem in generators.words_up_to(3) {
    spellings = generators.all_spellings(lines, stem) else continue
    match ending.attach(stem, same) {
      some(base) => expect spellings.has(base + chars(drop))
      none => expect not spellings.any(spelling => spelling.ends_with(ending.drop))
    }
  }
}

// What's left by the first cut that fits, among all those of the stem and each of its respellings.
fn first_base(stem: [Char], drop: [Char], same: Table) -> List<Char>? {
  if stem.strip_suffix(drop) is some(base) { return base }
  for spelling in same.respellings(stem) {
    for cut in 0..=spelling.size {
      if same.key(spelling[cut..]) == same.key(drop) { return spelling[..cut] }
    }
  }

  none
}

test "in any table, searching the end of a stem finds what searching all of it would" (
  lines: Lines,
  start: Letters,
  drop: Letters,
) {
  set_time_limit(120s)
  same = Table.of(generators.groups(lines)) catch _ { return }
  ending = Ending { drop: chars(drop), link: [], suffix: [], label: "" }
  for end in generators.words_up_to(3) {
    stem = chars(start) + end
    base = first_base(stem, ending.drop, same) else continue
    expect ending.attach(stem, same) == base
  }
}

test "in any table, a class makes just what its endings make one by one" (
  lines: Lines,
  drops: (Letters, Letters),
) {
  set_time_limit(120s)
  same = Table.of(generators.groups(lines)) catch _ { return }
  endings = [drops.0, drops.1, drops.0].map(drop => Ending {
    drop: chars(drop),
    link: [],
    suffix: ['s'],
    label: "",
  })

  grammar = Grammar.of(same, [Class { name: "n", endings }])
  for stem in generators.words_up_to(3) {
    expected = endings.map(ending => ending.attach(stem, same)) catch UnsureFit(_) { continue }
    var found: List<List<Char>?> = [none, none, none]
    for form in grammar.forms(stem, [0]) { found[form.line.ending] = form.spelling }

    expect found == expected
  }
}

fn family_of(stem: Str, classes: Str) -> Family {
  lexicon = lexicon_of("{classes}\n[stems n]\n{stem}")
  lexicon.grammar().family(lexicon.stems[0].spelling, lexicon.stems[0].class)
}

test "a form takes the endings of each class that its line names" {
  family = family_of(
    "a",
    "[class n]\n+ b then x y\n+ c\n[class x]\nb > d + e then y\nc > - + f\n[class y]\n+ g",
  )
  runs = List.filled_by(family.forms.size, at => {
    family.run(at).map(form => Text.from_chars(form.spelling)).join(" ")
  })

  expect runs == ["ab", "ac", "ab ade", "ab abg", "ab ade adeg"]
}

test "a form may have 1,000 characters if it's passed on, and more if it isn't" {
  first = each("+ b then last", "+ - then middle")
  classes = "[class n]\n{first}\n[class middle]\n+ b then last\n[class last]\n+ c"
  expect family_of("ക".repeat(999), classes).forms.last()?.spelling.size == 1001
  expect family_of("ക".repeat(1000), classes) fails Runaway.too_long(_, "n")
}

test "a stem may make 100,000 forms by two or more endings, finished or not" {
  classes = "[class y]\n{"+ d\n".repeat(99)}[class x]\n{"+ c then y\n".repeat(100)}z > - + -\n"
    + "[class one]\n+ e then empty\n[class empty]\n[class n]\n+ -\n{"+ b then x\n".repeat(10)}"
  expect family_of("a", classes).forms.size == 11 + 100_000
  expect family_of("a", classes + "+ - then one") fails Runaway.too_many("a", "n")
}
