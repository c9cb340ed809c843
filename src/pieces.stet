// Tells which part of a word each letter of its key stands for, which is what habits.stet learns
// from. Nothing here needs a proof, since habits are used only for a word that they spell again.
part of rewriting

// Each letter of the word's reduced form, with its part of the word. The parts are in order, and
// make up the whole word unless it reduces to nothing.
pub fn pieces(rules: Rules, word: [Char]) -> List<(Char, [Char])> {
  // The part for head[i] runs from bounds[i] to bounds[i + 1].
  var head = List<Char>(), bounds: List<Size> = [0]
  for at, letter in word {
    append_reducing(rules, edit head, [letter])

    // A rule may have merged letters at the end of `head`, or removed them. So the bounds past its
    // last letter's start are dropped, and that letter takes all from there to here. If there's no
    // letter yet, the first bound stays, and what's been read goes to the first that comes.
    bounds.truncate(max(head.size, 1))
    if not head.is_empty() { bounds.push(at + 1) }
  }

  List.filled_by(head.size, at => (head[at], word[bounds[at]..bounds[at + 1]]))
}
