// Compares each beginning or end of a word with a key. Reducing them one by one would take time
// that grows with the square of the word's size, so each is worked out from the one before.
part of rewriting

// For each letter of the word, whether what's before it reduces to `key`.
pub fn heads_like(rules: Rules, word: [Char], key: [Char]) -> List<Bool> {
  proved require is_settled(rules.all)

  claim result.size == word.size
  claim every cut in 0..word.size { result[cut] == (normal(rules.all, word[..cut]) == key) }

  var found = List<Bool>(), head = List<Char>()
  for cut, letter in word {
    invariant found.size == cut and head == normal(rules.all, word[..cut])

    found.push(head == key)
    proof middle_first(rules.all, [], word[..cut], [letter])
    append_reducing(rules, edit head, [letter])
  }

  found
}

// For each letter of the word, whether the tail that it begins reduces to `key`.
pub fn tails_like(rules: Rules, word: [Char], key: [Char]) -> List<Bool> {
  proved require is_settled(rules.all)

  claim result.size == word.size
  claim every cut in 0..word.size { result[cut] == (normal(rules.all, word[cut..]) == key) }

  var found = List.filled(word.size, false), tail = List<Char>()
  tail.reserve(word.size)
  for cut in reverse 0..word.size {
    invariant found.size == word.size and tail == normal(rules.all, word[cut..])

    proof normal_is_reduced(rules.all, word[cut + 1..])
    proof middle_first(rules.all, [word[cut]], word[cut + 1..], [])
    prepend_reducing(rules, edit tail, word[cut])
    found[cut] = tail == key
  }

  found
}

// This rewrites from the right, which comes to the same once the rules are settled.
fn prepend_reducing(rules: Rules, edit done: List<Char>, letter: Char) {
  proved require is_settled(rules.all), is_reduced(rules.all, done)

  claim done == normal(rules.all, [letter] + old done)

  var pending: List<Char> = [letter]
  while pending.pop() is some(next) {
    invariant is_reduced(rules.all, done)  // So rules need only be tried at its start.
    invariant normal(rules.all, pending + done) == normal(rules.all, [letter] + old done)

    done.insert(0, next)
    proof only_a_match_at_start(rules.all, done)
    if rules.by_start.first_within(done) is some(found) {
      proof any_match_first(rules.all, pending, found, done[rules.all[found].from.size..])
      proof suffix_is_reduced(rules.all, done[1..], rules.all[found].from.size - 1)
      done.remove_range(0, rules.all[found].from.size)
      pending.extend(rules.all[found].to)
    }
  }
}

// ## What's proved

// A letter that's put before a reduced word can only set off a rule that begins with it.
proof fn only_a_match_at_start(rules: [Rule], word: [Char]) {
  require word.size > 0, is_reduced(rules, word[1..])

  claim is_reduced(rules, word)
    or any rule in rules { rule.from.first() == word[0] and word.starts_with(rule.from) }

  prove every rule in rules {
    every at in 1..word.size { not applies(rule, word, at) }
  }
}
