// Compares each beginning or end of a word with a key. Reducing them one by one would take time
// that grows with the square of the word's size, so each is worked out from the one before.
part of rewriting

// For each letter of the word, whether what's before it reduces to `key`.
pub fn heads_like(rules: [Rule], word: [Char], key: [Char]) -> List<Bool> {
  var found = List<Bool>(), head = List<Char>()
  for letter in word {
    found.push(head == key)
    append_reducing(rules, edit head, [letter])
  }

  found
}

// For each letter of the word, whether the tail that it begins reduces to `key`.
pub fn tails_like(rules: [Rule], word: [Char], key: [Char]) -> List<Bool> {
  var found = List.filled(word.size, false), tail = List<Char>()
  tail.reserve(word.size)
  for cut in reverse 0..word.size {
    prepend_reducing(rules, edit tail, word[cut])
    found[cut] = tail == key
  }

  found
}

// This rewrites from the right, which comes to the same once the rules are settled.
fn prepend_reducing(rules: [Rule], edit done: List<Char>, letter: Char) {
  var pending: List<Char> = [letter]
  while pending.pop() is some(next) {
    done.insert(0, next)
    if rules.find_where(rule => rule.from.first() == next and done.starts_with(rule.from))
        is some(found) {
      done.remove_range(0, rules[found].from.size)
      pending.extend(rules[found].to)
    }
  }
}
