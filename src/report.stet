// The wording of answers.
import printf
import ./dictionary { Reading }
import ./half_drops { HalfDrop }
import ./lexicon { Ending }
import ./suggestions { Suggestions }

pub fn explanation(word: Str, reading: Reading) -> Text {
  spelling = Text.from_chars(reading.spelling)
  origin = match reading.origin {
    :listed => "listed"
    :made(stem, class, ending) => "stem {Text.from_chars(stem)}, class {class}, {describe(ending)}"
  }

  // Class names and labels are free text, from a file that someone else may have made.
  printf.replace_control_chars(
    if spelling == word { origin } else { "same as {spelling}, {origin}" }
  )
}

pub fn advice(found: Suggestions) -> Text {
  caveat = if found.is_complete { "" } else { " (too long to search in full)" }
  if found.words.is_empty() { return "no suggestions{caveat}" }
  "try {found.words.map(word => Text.from_chars(word)).join(", ")}{caveat}"
}

pub fn half_drop(class: Str, found: HalfDrop) -> Text {
  stem = Text.from_chars(found.stem.spelling)
  (drop, run) = (Text.from_chars(found.drop), Text.from_chars(found.run))
  "class {class} drops only {drop} from {stem}, though {run} counts as the same"
}

fn describe(ending: Ending) -> Text {
  change = match (Text.from_chars(ending.drop), Text.from_chars(ending.link)) {
    ("", "") => ""
    ("", link) => "{link} is added, "
    (drop, "") => "{drop} is dropped, "
    (drop, link) => "{drop} becomes {link}, "
  }

  suffix = if ending.suffix.is_empty() {
    "no ending"
  } else {
    "ending {Text.from_chars(ending.suffix)}"
  }

  label = if ending.label.is_empty() { "" } else { " ({ending.label})" }
  change + suffix + label
}
