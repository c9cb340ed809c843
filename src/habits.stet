// How the teacher usually writes each letter of a key, such as ല്{ZWJ} for ൽ on an older keyboard.
//
// Words share an ending in the graph only if their notes are equal, so a note that had its word's
// spelling would keep it from sharing anything. In place of that, it says where the word departs
// from these habits, which for most words is nowhere.
import ./equivalence { Table }
import ./lexicon { Lexicon }

// The commonest way is first. A letter that's only ever written as itself has no habit.
pub data Habit { letter: Char, ways: List<List<Char>> }

// A position in `ways` for each letter that has a habit, from the word's last to its first. The
// zeros at the end of the list are left out, so that it says nothing of a beginning that keeps to
// habit.
pub type Choices = List<Size>

// The habits of the words and stems that aren't written as their keys.
pub fn of(lexicon: Lexicon) -> List<Habit> {
  same = lexicon.same
  words = lexicon.words.filter(word => same.key(word) != word)
  stems = lexicon.stems.map(stem => stem.spelling).filter(stem => same.key(stem) != stem)
  learn(words + stems, same)
}

fn learn(words: [List<Char>], same: Table) -> List<Habit> {
  var counts = Map<Char, Map<List<Char>, Int>>()
  for word in words {
    for (letter, way) in same.pieces(word) { counts.get_or_insert(letter, Map()).increment(way) }
  }

  counts
    .map((letter, by_way) => Habit { letter, ways: by_way.keys().sorted_by(way => -by_way[way]) })
    .filter(habit => habit.ways != [[habit.letter]])
}

// This is none if no choices give the word, as when its key has no letters.
pub fn choices_for(habits: [Habit], word: [Char], key: [Char], same: Table) -> Choices? {
  claim if result is some(choices) { spelled(habits, key, choices) == word }

  var choices = Choices()
  for (letter, way) in reverse same.pieces(word) {
    habit = habit_of(habits, letter) else continue
    choices.push(try habit.ways.find(way))
  }

  while choices.last() == 0 { _ = choices.pop() }
  if spell(habits, key, choices) == word { choices } else { none }
}

// This is none if a choice isn't one of its letter's ways.
pub fn spell(habits: [Habit], key: [Char], choices: [Size]) -> List<Char>? {
  claim result == spelled(habits, key, choices)

  var backward = List<Char>(), left = choices
  for at, letter in reverse key {
    invariant spelled(habits, key, choices)
      == if spelled(habits, key[..at], left) is some(start) {
        start + backward.reversed()
      } else {
        none
      }

    if habit_of(habits, letter) is some(habit) {
      backward.append((try habit.ways.get(left.first() else 0)).reversed())
      left = left[min(1, left.size)..]
    } else {
      backward.push(letter)
    }
  }

  backward.reversed()
}

fn habit_of(habits: [Habit], letter: Char) -> read Habit? {
  habits.first_where(habit => habit.letter == letter)
}

// ## What's proved

// The claims about a dictionary's notes need this to have a value for any key, however long.
pub spec fn spelled(habits: [Habit], key: [Char], choices: [Size]) -> [Char]? {
  letter = key.last() else return []
  start = key[..key.size - 1]
  habit = habits.first_where(each => each.letter == letter)
    else return (try spelled(habits, start, choices)) + [letter]
  way = try habit.ways.get(choices.first() else 0)
  (try spelled(habits, start, choices[min(1, choices.size)..])) + way
}
