// The wording of answers.
import printf
import ./dictionary { Reading, Step }
import ./lexicon { Class }
import ./source { LateThen }
import ./suggestions { Suggestions }
import ./warnings { Warnings }

pub fn explanation(word: Str, reading: Reading) -> Text {
  spelling = Text.from_chars(reading.spelling)
  origin = match reading.origin {
    :listed => "listed"
    :made(stem, steps) => "stem {Text.from_chars(stem)}, {steps.map(describe).join("; then ")}"
  }

  // Class names and labels are free text, from a file that someone else may have made.
  printf.replace_control_chars(
    if spelling == word { origin } else { "same as {spelling}, {origin}" }
  )
}

pub fn advice(found: Suggestions) -> Text {
  caveat = if found.is_complete { "" } else { " (too long to search in full)" }
  if found.words.is_empty() { return "no suggestions{caveat}" }
  "try {found.words.map(word => Text.from_chars(word)).join(", ")}{caveat}"
}

pub fn warning_lines(late_thens: [LateThen], found: Warnings, classes: [Class]) -> List<Text> {
  var lines = late_thens.map(late_then)
  lines.append(found.unused_stems.map(stem => no_ending(classes[stem.class], stem.spelling)))
  for each in found.dead_ends {
    lines.push(
      "{no_ending(classes[each.class], each.form)}, made from {Text.from_chars(each.stem)}"
    )
  }

  for each in found.half_drops {
    (class, stem) = (classes[each.class].name, Text.from_chars(each.stem))
    (drop, run) = (Text.from_chars(each.drop), Text.from_chars(each.run))
    lines.push("class {class} drops only {drop} from {stem}, though {run} counts as the same")
  }

  lines
}

fn late_then(found: LateThen) -> Text {
  "{found.place}: \"then {found.class}\" is part of the label; put it before the colon"
}

fn no_ending(class: Class, stem: [Char]) -> Text {
  "no ending of {class.name} fits {Text.from_chars(stem)}"
}

fn describe(step: Step) -> Text {
  change = match (Text.from_chars(step.drop), Text.from_chars(step.link)) {
    ("", "") => ""
    ("", link) => "{link} is added, "
    (drop, "") => "{drop} is dropped, "
    (drop, link) => "{drop} becomes {link}, "
  }

  suffix = if step.suffix.is_empty() {
    "no ending"
  } else {
    "ending {Text.from_chars(step.suffix)}"
  }

  label = if step.label.is_empty() { "" } else { " ({step.label})" }
  "class {step.class}, {change}{suffix}{label}"
}
