part of lexicon

spec fn has_letters(letters: Set<Char>, words: [List<Char>]) -> Bool {
  every word in words {
    every letter in word { letters.has(letter) }
  }
}

proof fn parts_spell_every_word(lexicon: Lexicon, alphabet: [Char]) {
  require every group in lexicon.same.groups {
    every sequence in group { uses_only(sequence, alphabet) }
  }

  require every word in lexicon.words { uses_only(word, alphabet) }
  require every stem in lexicon.stems { uses_only(stem.spelling, alphabet) }
  require every class in lexicon.classes {
    every ending in class.endings { uses_only(ending.link + ending.suffix, alphabet) }
  }

  claim lexicon.is_spelled_with(alphabet)

  same = lexicon.same
  prove every word: List<Char> {
    if lexicon.has_key(same.key_of(word)) { uses_only(word, alphabet) }
  } by {
    prove every listed in lexicon.words {
      if same.key_of(listed) == same.key_of(word) { uses_only(word, alphabet) }
    } by {
      key_keeps_alphabet(same, alphabet, listed, word)
    }

    prove every stem in lexicon.stems {
      if lexicon.makes_key(stem, same.key_of(word)) { uses_only(word, alphabet) }
    } by {
      prove every run: List<Form> {
        if lexicon.leads_to(run, stem, same.key_of(word)) { uses_only(word, alphabet) }
      } by {
        run_keeps_alphabet(lexicon, alphabet, stem, run, run.size - 1)
        key_keeps_alphabet(same, alphabet, run[run.size - 1].spelling, word)
      }
    }
  }
}

proof fn run_keeps_alphabet(
  lexicon: Lexicon,
  alphabet: [Char],
  stem: Stem,
  run: List<Form>,
  at: Int,
) {
  require every group in lexicon.same.groups {
    every sequence in group { uses_only(sequence, alphabet) }
  }

  require every class in lexicon.classes {
    every ending in class.endings { uses_only(ending.link + ending.suffix, alphabet) }
  }

  require uses_only(stem.spelling, alphabet), 0 <= at < run.size
  require is_run(run, stem.spelling, stem.class, lexicon.same, lexicon.classes)
  decreases at

  claim uses_only(run[at].spelling, alphabet)

  if at > 0 { run_keeps_alphabet(lexicon, alphabet, stem, run, at - 1) }
  before = if at > 0 { run[at - 1].spelling } else { stem.spelling }
  (line, made) = (run[at].line, run[at].spelling)
  ending = lexicon.classes[line.class].endings[line.ending]
  base = made[..made.size - ending.link.size - ending.suffix.size]
  key_keeps_alphabet(lexicon.same, alphabet, before, base + ending.drop)
}

proof fn key_keeps_alphabet(same: Table, alphabet: [Char], a: [Char], b: [Char]) {
  require every group in same.groups {
    every sequence in group { uses_only(sequence, alphabet) }
  }

  require same.key_of(a) == same.key_of(b), uses_only(a, alphabet)

  claim uses_only(b, alphabet)

  equivalence.keys_are_exact(same, a, b)
  declared.keeps_alphabet(same.groups, alphabet, a, b)
}
