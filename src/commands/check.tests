// How `check` finds the words of a text, and what it says of them.
import server/scenarios { CommandResult, read_file_bytes, run_command, write_file }
import /src/fixtures { school }
import /src/generators { LineEnd }
import /src/main { pack_text, refused, reported, with_packed }

test "check gives the place of each unknown word" with scenarios {
  with_packed(school, () => {
    expect run_command("check dict", input: "ഈ കുട്ടി, ഓടുന്നു!") == CommandResult {}
    expect run_command("check dict", input: "\u{feff}മരംകൾ ഈ\r\n\n“ആ” 3 cats")
      == reported(["stdin:1:1: മരംകൾ", "stdin:3:7: cats"])
    expect run_command("check dict essay flowers") == reported(["essay:1:5: പൂവ്", "flowers:1:1: പൂവ്"])
  })
}

test "a joiner belongs to its word, and isn't one by itself" with scenarios {
  with_packed(school, () => {
    expect run_command("check dict", input: "അവന്\u{200d}റെ \u{200c} \u{1f469}\u{200d}\u{1f3eb}")
      == CommandResult {}
  })
}

test "a word after an emoji is checked by itself" with scenarios {
  (heart, tick, keycap) = ("❤\u{fe0f}", "✔\u{fe0e}", "\u{fe0f}\u{20e3}")
  essay = "{heart}കേരളം{heart}\n1{keycap}മരം {tick}ഒരു ഓടി\n2{keycap}മരo\n{heart}ിമരം\n"
  with_packed(school, () => {
    expect run_command("check dict", input: essay)
      == reported(["stdin:3:4: മരo", "stdin:4:3: ിമരം"])
  })
}

test "a Malayalam digit in a word is a slip, and a number by itself isn't" with scenarios {
  option = each("", "-e")
  with_packed(school, () => {
    expect run_command("check {option} dict", input: "ആന൦ \u{200c}൧൦")
      == reported(["stdin:1:1: ആന൦"])

    text = "[same]\nൻ = ന്\{ZWJ}\nർ = ര്\{ZWJ}\n[words]\nഅവ അവൻ അവര്\{ZWJ} മരം\n"
    expect pack_text(text) == CommandResult {}
    expect run_command("check -s {option} dict", input: "അവ൯ മര൦ മ൪രം\n൧൦ അവ5 ൪അവ അവർ ൧൦ൽ\n")
      == reported([
        "stdin:1:1: അവ൯: try അവ, അവര്\u{200d}, അവൻ",
        "stdin:1:5: മര൦: try മരം",
        "stdin:1:9: മ൪രം: try മരം",
        "stdin:2:18: ൽ: no suggestions",
      ])
    expect run_command("suggest dict അവ൯") == reported(["അവ൯: try അവ, അവര്\u{200d}, അവൻ"])
  })
}

table Keystroke | text: Str  | is_seen: Bool | is_malayalam_digit: Bool {
  listed        | "ഈ"        | true          | false
  sign          | "ം"        | true          | false
  english       | "a"        | true          | false
  joiner        | "\u{200d}" | false         | false
  non_joiner    | "\u{200c}" | false         | false
  soft_hyphen   | "\u{ad}"   | false         | false
  zero          | "൦"        | false         | true
  four          | "൪"        | false         | true
  nine          | "൯"        | false         | true
}

table Gap     | text: Str {
  space       | " "
  digit       | "5"
  tamil_digit | "௯"
  ten         | "൰"
  emoji       | "❤\u{fe0f}"
}

test "a run with a Malayalam digit after a letter is reported to its end, and no number is" (
  runs: List<(List<Keystroke>, Gap)>,
  skips_english: Bool,
) with scenarios {
  var essay = "", expected = List<Text>()
  for (run, gap) in runs {
    // Whatever comes before the first letter, up to its last digit, is a number.
    first_letter = run.find_where(key => key.is_seen) else run.size
    start = (run[..first_letter].find_last_where(key => key.is_malayalam_digit) else -1) + 1
    if run[start..].any(key => key.is_malayalam_digit) {
      word = run[start..].map(key => key.text).join("")
      expected.push("stdin:1:{essay.char_count() + start + 1}: {word}")
    }

    essay += run.map(key => key.text).join("") + gap.text
  }

  with_packed(school, () => {
    found = run_command(if skips_english { "check -e dict" } else { "check dict" }, input: essay)
    with_digits =
      found.stdout.lines().filter(line => line.char_list().any(char => char is '൦'..='൯'))
    expect with_digits.join("\n") == expected.join("\n")
    expect found.exit_code == Int(not found.stdout.is_empty())
  })
}

test "files whose lines end in a carriage return" with scenarios {
  text = "# Flowers\rപൂവ്\r"
  with_packed(text, () => {
    expect run_command("check dict", input: "പൂവ്\rഒരു\r") == reported(["stdin:2:1: ഒരു"])
  })
}

test "a word has the same place, however lines end" with scenarios {
  end = each(LineEnd.all).text
  with_packed(school, () => {
    expect run_command("check dict", input: "a{end}{end}ഈ b{end}c")
      == reported(["stdin:1:1: a", "stdin:3:3: b", "stdin:4:1: c"])
  })
}

test "what can't be checked" with scenarios {
  with_packed(school, () => {
    write_file("cut", (read_file_bytes("dict") else panic("it was packed"))[..100])
    expect run_command("check cut essay")
      == refused("the dictionary is damaged; copy it or pack it again")
    expect run_command("check school essay")
      == refused("the first file isn't a dictionary; make one with spellpack pack")
    expect run_command("check dict", input: ['\n', 0xff])
      == refused("stdin:2: this line isn't UTF-8")
  })
}
