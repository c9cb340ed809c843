// `check --skip-english`.
import server/scenarios { CommandResult, run_command, write_file }
import /src/fixtures { school }
import /src/main { refused, reported, with_machine, with_packed }

test "check can pass over English words" with scenarios {
  option = each("-e", "--skip-english")
  essay = "ഒരു science Project മരത്തൽ\nഞാൻ TV മരത്തില്\u{200d}\n"
  text = """
    [same]
    ൽ = ല്\{ZWJ}
    [class am-noun]
    + -
    ം > ത്ത + ിൽ
    [stems am-noun]
    മരം
    [words]
    ഒരു ഞാൻ Kerala
    """
  with_packed(text, () => {
    expect run_command("check dict", input: essay) == reported([
      "stdin:1:5: science",
      "stdin:1:13: Project",
      "stdin:1:21: മരത്തൽ",
      "stdin:2:5: TV",
    ])
    expect run_command("check {option} dict", input: essay) == reported(["stdin:1:21: മരത്തൽ"])
    expect run_command("check {option} dict", input: "I don't e-mail Kerala, AZaz.\nഒരു 2nd മരം\n")
      == CommandResult {}
    expect run_command("check {option} dict", input: "മരo schoolൽ café\nbus-ൽ मैं\n") == reported([
      "stdin:1:1: മരo", "stdin:1:5: schoolൽ", "stdin:1:13: café", "stdin:2:5: ൽ", "stdin:2:7: मैं",
    ])

    write_file("a.txt", "Keralo മരo\n")
    write_file("b.txt", "only English\nKeralá\n")
    expect run_command("check -s {option} dict a.txt b.txt")
      == reported(["a.txt:1:8: മരo: try മരം", "b.txt:2:1: Keralá: try Kerala"])

    expect run_command("explain dict Kerala science")
      == reported(["Kerala: listed", "science: unknown"])
    expect run_command("suggest dict Keralo") == reported(["Keralo: try Kerala"])
  })
}

test "only check takes the option to pass over English, and its help shows it" with scenarios {
  (command, option) = (each("explain", "suggest"), each("-e", "--skip-english"))
  with_machine(() => {
    expect run_command("{command} {option} dict Keralo")
      == refused("unknown option {option} (see --help)")
    expect run_command("check --help").stdout.contains("-e, --skip-english")
  })
}

test "spellings that count as the same are passed over together, or not at all" with scenarios {
  essay = "science science\u{200c} science\u{200d}\ncafe café\nenjoy eഞoy"
  with_machine(() => {
    write_file("s.txt", "[same]\né = e\nഞ = nj")
    expect run_command("pack school s.txt -o dict") == CommandResult {}
    expect run_command("check -e dict", input: essay)
      == reported(["stdin:1:18: science\u{200d}", "stdin:3:1: enjoy", "stdin:3:7: eഞoy"])
  })
}

table Scrap | text: Str {
  capital   | "Z"
  small     | "a"
  accented  | "é"
  listed    | "ഈ"
  unlisted  | "ൽ"
  joiner    | "\u{200d}"
  space     | " "
  hyphen    | "-"
  digit     | "2"
  emoji     | "❤\u{fe0f}"
  line_end  | "\n"
}

test "passing over English takes away just the lines of English words" (
  scraps: List<Scrap>,
  suggests: Bool,
) with scenarios {
  essay = scraps.map(scrap => scrap.text).join("")
  command = if suggests { "check -s" } else { "check" }
  with_packed(school, () => {
    all = run_command("{command} dict", input: essay).stdout
    left = all.lines().filter(line => {
      word = line.split_text(": ").get(1) else panic("each line names a word")
      not word.bytes.all(byte => byte.is_letter())
    })

    expect run_command("{command} -e dict", input: essay)
      == if left.is_empty() { CommandResult {} } else { reported(left) }
  })
}

// README.md gives this as a limit.
test "a text in UTF-16 is refused only if it has a byte-order mark" with scenarios {
  var text = List<u8>()
  for char in "മരത്തൽ ചടി".chars { text.put_le16(u16(Int(char))) }

  with_packed(school, () => {
    expect run_command("check -e dict", input: text) == CommandResult {}
    expect run_command("check -e dict", input: [0xff, 0xfe] + text)
      == refused("stdin:1: this line isn't UTF-8")
  })
}
