// Every command, on one dictionary from two sources that were typed in different editors.
import server/scenarios { run_command, write_file }
import /src/main { refused, reported, warned, with_machine }

fn with_two_sources(scene: fn()) {
  words = [
    "\u{feff}ഞാൻ ഓടി പാടി  # no heading is needed",
    "[stems verb]",
    "ഓട് ചാട് ആന",
    "[stems noun]",
    "ആന",
  ]

  rules = [
    "[same]",
    `ൻ = ന്{ZWJ}`,
    "ഽ = -",
    `{ZWNJ} = -`,
    "[class verb]",
    `{0D4D} > - + ി : past  # a comment`,
    "[class noun]",
    "+ -",
    "- > യ + \u{d41}ടെ : genitive",
  ]

  with_machine(() => {
    write_file("a.txt", words.join("\r\n") + "\r\n")
    write_file("b.txt", rules.join("\r") + "\r")
    expect run_command("pack a.txt b.txt -o dict") == warned(["no ending of verb fits ആന"])
    scene()
  })
}

test "a word that's both listed and made is explained as listed first" with scenarios {
  with_two_sources(() => {
    expect run_command("explain dict ഓടി ആനയുടെ ഞാന്\u{200d} ചാട്") == reported([
      "ഓടി: listed",
      "ഓടി: stem ഓട്, class verb, \u{d4d} is dropped, ending ി (past)",
      "ആനയുടെ: stem ആന, class noun, യ is added, ending \u{d41}ടെ (genitive)",
      "ഞാന്\u{200d}: same as ഞാൻ, listed",
      "ചാട്: unknown",
    ])
  })
}

test "listed words and forms are suggested together" with scenarios {
  padded = "ആ{"\u{200c}".repeat(300)}"
  with_two_sources(() => {
    expect run_command("suggest dict കാടി നആ ആനന ഞാന് പുസ്തകം {padded}") == reported([
      "കാടി: try ചാടി, പാടി",
      "നആ: try ആന",
      "ആനന: try ആന",
      "ഞാന്: try ഞാൻ",
      "പുസ്തകം: no suggestions",
      "{padded}: try ആന (too long to search in full)",
    ])
  })
}

test "a soft hyphen is part of a word, and so is a digit after a letter that counts for nothing"
    with scenarios {
  essay = "ഞാൻ ഓട്\rആന \u{200d} ചാട്\r\n൧ ഽ൧ ആഽന\u{2028}ഓടി ആ\u{ad}ന\u{85}ആനകൾ"
  with_two_sources(() => {
    expect run_command("check dict", input: essay) == reported([
      "stdin:1:5: ഓട്",
      "stdin:2:6: ചാട്",
      "stdin:3:3: ഽ൧",
      "stdin:4:5: ആ\u{ad}ന",
      "stdin:5:1: ആനകൾ",
    ])
  })
}

test "a source isn't taken for a dictionary, to write or to read" with scenarios {
  with_two_sources(() => {
    expect run_command("pack a.txt b.txt -o ./b.txt")
      == refused("the dictionary would replace its source, b.txt")
    expect run_command("check a.txt", input: "ആന\n")
      == refused("the first file isn't a dictionary; make one with spellpack pack")
  })
}
