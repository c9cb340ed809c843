import ./generators { Letters, Lines, chars }

test "a word's choices say only where it departs from the commonest way" {
  same = Table.of([[['x'], ['a', 'b']], [['z'], []]])
  words = ["abcab", "cab", "xcab", "abcx", "zabcabz", "z"].map(word => word.char_list())
  habits = learn(words, same)
  expect habits
    == [Habit { letter: 'x', ways: ["ab", "x", "zab", "abz"].map(way => way.char_list()) }]
  expect words.map(word => choices_for(habits, word, same.key(word), same))
    == [[], [], [0, 1], [1], [3, 2], none]
}

test "in any table, each word that's learned from has choices, unless its key is empty" (
  lines: Lines,
  drawn: List<(Letters, Letters)>,
) {
  set_time_limit(120s)
  same = Table.of(generators.groups(lines)) catch _ { return }
  words = drawn.map(((start, end)) => chars(start + [:a] + end))
  habits = learn(words, same)
  for word in words {
    key = same.key(word)
    expect (choices_for(habits, word, key, same) is none) == key.is_empty()
  }
}
