part of lexicon

spec fn has_letters(letters: Set<Char>, words: [List<Char>]) -> Bool {
  every word in words {
    every letter in word { letters.has(letter) }
  }
}

proof fn parts_spell_every_word(lexicon: Lexicon, alphabet: [Char]) {
  require every group in lexicon.same.groups {
    every sequence in group { uses_only(sequence, alphabet) }
  }

  require every word in lexicon.words { uses_only(word, alphabet) }
  require every stem in lexicon.stems { uses_only(stem.spelling, alphabet) }
  require every class in lexicon.classes {
    every ending in class.endings { uses_only(ending.link + ending.suffix, alphabet) }
  }

  claim lexicon.is_spelled_with(alphabet)

  same = lexicon.same
  prove every word: List<Char> {
    if lexicon.has_key(same.key_of(word)) { uses_only(word, alphabet) }
  } by {
    prove every listed in lexicon.words {
      if same.key_of(listed) == same.key_of(word) { uses_only(word, alphabet) }
    } by {
      key_keeps_alphabet(same, alphabet, listed, word)
    }

    prove every stem in lexicon.stems {
      if lexicon.makes_key(stem, same.key_of(word)) { uses_only(word, alphabet) }
    } by {
      prove every ending in lexicon.classes[stem.class].endings {
        if ending.form_of(stem.spelling, same) is some(form)
            and same.key_of(form) == same.key_of(word) {
          uses_only(word, alphabet)
        }
      } by {
        if ending.form_of(stem.spelling, same) is some(made) {
          base = made[..made.size - ending.link.size - ending.suffix.size]
          key_keeps_alphabet(same, alphabet, stem.spelling, base + ending.drop)
          key_keeps_alphabet(same, alphabet, made, word)
        }
      }
    }
  }
}

proof fn key_keeps_alphabet(same: Table, alphabet: [Char], a: [Char], b: [Char]) {
  require every group in same.groups {
    every sequence in group { uses_only(sequence, alphabet) }
  }

  require same.key_of(a) == same.key_of(b), uses_only(a, alphabet)

  claim uses_only(b, alphabet)

  equivalence.keys_are_exact(same, a, b)
  declared.keeps_alphabet(same.groups, alphabet, a, b)
}
