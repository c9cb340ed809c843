// These tests run the real main on a simulated machine.
import codec
import file_details
import server/scenarios {
  CommandResult, check_all_or_nothing, check_concurrent, read_file, read_file_bytes, run_command,
  write_file,
}
import ./equivalence { Table }
import ./fixtures { lexicon_of, school }
import ./generators { Letters, LineEnd, Lines, chars }

const virama = "\u{d4d}"
const half_u = "\u{d41}\u{d4d}"
const infinitive = "\u{d41}ക"

// Runs a test's commands on a machine that has the sample as `school`, a list of one word that
// the sample lacks as `flowers`, and a text with that word as `essay`.
fn with_machine(scene: fn()) {
  files = [("school", school), ("flowers", "പൂവ്".bytes), ("essay", "ഒരു പൂവ്\n".bytes)]
  scenarios.run(main, autostart: false, files: files, scene: scene)
}

// The same, once this source has been packed as `dict`, with no warning.
fn with_packed(text: [u8], scene: fn()) {
  with_machine(() => {
    expect pack_text(text) == CommandResult {}
    scene()
  })
}

// Writes the source as s.txt, and packs it as `dict`.
fn pack_text(text: [u8]) -> CommandResult {
  write_file("s.txt", text)
  run_command("pack s.txt -o dict")
}

fn printed(lines: [Str]) -> CommandResult {
  CommandResult { stdout: lines.map(line => "{line}\n").join("") }
}

// Some word wasn't accepted.
fn reported(lines: [Str]) -> CommandResult { CommandResult { ..printed(lines), exit_code: 1 } }

fn warned(warnings: [Str]) -> CommandResult {
  CommandResult { stderr: warnings.map(warning => "spellpack: warning: {warning}\n").join("") }
}

fn refused(message: Str) -> CommandResult {
  CommandResult { exit_code: 2, stderr: "spellpack: {message}\n" }
}

fn spared(name: Str) -> CommandResult {
  refused("{name} isn't a dictionary, so it wasn't replaced; remove it or choose another name")
}

test "check gives the place of each unknown word" with scenarios {
  with_packed(school, () => {
    expect run_command("check dict", input: "ഈ കുട്ടി, ഓടുന്നു!") == CommandResult {}
    expect run_command("check dict", input: "\u{feff}മരംകൾ ഈ\r\n\n“ആ” 3 cats")
      == reported(["stdin:1:1: മരംകൾ", "stdin:3:7: cats"])
    expect run_command("check dict essay flowers") == reported(["essay:1:5: പൂവ്", "flowers:1:1: പൂവ്"])
  })
}

test "a joiner belongs to its word, and isn't one by itself" with scenarios {
  with_packed(school, () => {
    expect run_command("check dict", input: "അവന്\u{200d}റെ \u{200c} \u{1f469}\u{200d}\u{1f3eb}")
      == CommandResult {}
  })
}

test "a word after an emoji is checked by itself" with scenarios {
  (heart, tick, keycap) = ("❤\u{fe0f}", "✔\u{fe0e}", "\u{fe0f}\u{20e3}")
  essay = "{heart}കേരളം{heart}\n1{keycap}മരം {tick}ഒരു ഓടി\n2{keycap}മരo\n{heart}ിമരം\n"
  with_packed(school, () => {
    expect run_command("check dict", input: essay)
      == reported(["stdin:3:4: മരo", "stdin:4:3: ിമരം"])
  })
}

test "a Malayalam digit in a word is a slip, and a number by itself isn't" with scenarios {
  option = each("", "-e")
  with_packed(school, () => {
    expect run_command("check {option} dict", input: "ആന൦ \u{200c}൧൦")
      == reported(["stdin:1:1: ആന൦"])

    text = "[same]\nൻ = ന്\{ZWJ}\nർ = ര്\{ZWJ}\n[words]\nഅവ അവൻ അവര്\{ZWJ} മരം\n"
    expect pack_text(text) == CommandResult {}
    expect run_command("check -s {option} dict", input: "അവ൯ മര൦ മ൪രം\n൧൦ അവ5 ൪അവ അവർ ൧൦ൽ\n")
      == reported([
        "stdin:1:1: അവ൯: try അവ, അവര്\u{200d}, അവൻ",
        "stdin:1:5: മര൦: try മരം",
        "stdin:1:9: മ൪രം: try മരം",
        "stdin:2:18: ൽ: no suggestions",
      ])
    expect run_command("suggest dict അവ൯") == reported(["അവ൯: try അവ, അവര്\u{200d}, അവൻ"])
  })
}

test "check can pass over English words" with scenarios {
  option = each("-e", "--skip-english")
  essay = "ഒരു science Project മരത്തൽ\nഞാൻ TV മരത്തില്\u{200d}\n"
  text = """
    [same]
    ൽ = ല്\{ZWJ}
    [class am-noun]
    + -
    ം > ത്ത + ിൽ
    [stems am-noun]
    മരം
    [words]
    ഒരു ഞാൻ Kerala
    """
  with_packed(text, () => {
    expect run_command("check dict", input: essay) == reported([
      "stdin:1:5: science",
      "stdin:1:13: Project",
      "stdin:1:21: മരത്തൽ",
      "stdin:2:5: TV",
    ])
    expect run_command("check {option} dict", input: essay) == reported(["stdin:1:21: മരത്തൽ"])
    expect run_command("check {option} dict", input: "I don't e-mail Kerala, AZaz.\nഒരു 2nd മരം\n")
      == CommandResult {}
    expect run_command("check {option} dict", input: "മരo schoolൽ café\nbus-ൽ मैं\n") == reported([
      "stdin:1:1: മരo", "stdin:1:5: schoolൽ", "stdin:1:13: café", "stdin:2:5: ൽ", "stdin:2:7: मैं",
    ])

    write_file("a.txt", "Keralo മരo\n")
    write_file("b.txt", "only English\nKeralá\n")
    expect run_command("check -s {option} dict a.txt b.txt")
      == reported(["a.txt:1:8: മരo: try മരം", "b.txt:2:1: Keralá: try Kerala"])

    expect run_command("explain dict Kerala science")
      == reported(["Kerala: listed", "science: unknown"])
    expect run_command("suggest dict Keralo") == reported(["Keralo: try Kerala"])
  })
}

test "only check takes the option to pass over English, and its help shows it" with scenarios {
  (command, option) = (each("explain", "suggest"), each("-e", "--skip-english"))
  with_machine(() => {
    expect run_command("{command} {option} dict Keralo")
      == refused("unknown option {option} (see --help)")
    expect run_command("check --help").stdout.contains("-e, --skip-english")
  })
}

test "spellings that count as the same are passed over together, or not at all" with scenarios {
  essay = "science science\u{200c} science\u{200d}\ncafe café\nenjoy eഞoy"
  with_machine(() => {
    write_file("s.txt", "[same]\né = e\nഞ = nj")
    expect run_command("pack school s.txt -o dict") == CommandResult {}
    expect run_command("check -e dict", input: essay)
      == reported(["stdin:1:18: science\u{200d}", "stdin:3:1: enjoy", "stdin:3:7: eഞoy"])
  })
}

table Scrap | text: Str {
  capital   | "Z"
  small     | "a"
  accented  | "é"
  listed    | "ഈ"
  unlisted  | "ൽ"
  joiner    | "\u{200d}"
  space     | " "
  hyphen    | "-"
  digit     | "2"
  emoji     | "❤\u{fe0f}"
  line_end  | "\n"
}

test "passing over English takes away just the lines of English words" (
  scraps: List<Scrap>,
  suggests: Bool,
) with scenarios {
  essay = scraps.map(scrap => scrap.text).join("")
  command = if suggests { "check -s" } else { "check" }
  with_packed(school, () => {
    all = run_command("{command} dict", input: essay).stdout
    left = all.lines().filter(line => {
      word = line.split_text(": ").get(1) else panic("each line names a word")
      not word.bytes.all(byte => byte.is_letter())
    })

    expect run_command("{command} -e dict", input: essay)
      == if left.is_empty() { CommandResult {} } else { reported(left) }
  })
}

table Keystroke | text: Str  | is_seen: Bool | is_malayalam_digit: Bool {
  listed        | "ഈ"        | true          | false
  sign          | "ം"        | true          | false
  english       | "a"        | true          | false
  joiner        | "\u{200d}" | false         | false
  non_joiner    | "\u{200c}" | false         | false
  soft_hyphen   | "\u{ad}"   | false         | false
  zero          | "൦"        | false         | true
  four          | "൪"        | false         | true
  nine          | "൯"        | false         | true
}

table Gap     | text: Str {
  space       | " "
  digit       | "5"
  tamil_digit | "௯"
  ten         | "൰"
  emoji       | "❤\u{fe0f}"
}

test "a run with a Malayalam digit after a letter is reported to its end, and no number is" (
  runs: List<(List<Keystroke>, Gap)>,
  skips_english: Bool,
) with scenarios {
  var essay = "", expected = List<Text>()
  for (run, gap) in runs {
    // Whatever comes before the first letter, up to its last digit, is a number.
    first_letter = run.find_where(key => key.is_seen) else run.size
    start = (run[..first_letter].find_last_where(key => key.is_malayalam_digit) else -1) + 1
    if run[start..].any(key => key.is_malayalam_digit) {
      word = run[start..].map(key => key.text).join("")
      expected.push("stdin:1:{essay.char_count() + start + 1}: {word}")
    }

    essay += run.map(key => key.text).join("") + gap.text
  }

  with_packed(school, () => {
    found = run_command(if skips_english { "check -e dict" } else { "check dict" }, input: essay)
    with_digits =
      found.stdout.lines().filter(line => line.char_list().any(char => char is '൦'..='൯'))
    expect with_digits.join("\n") == expected.join("\n")
    expect found.exit_code == Int(not found.stdout.is_empty())
  })
}

test "a dictionary from when sources could have an emoji's marks still opens" with scenarios {
  // It lists മരം and ഈ{20E3}, under {FE0F} = -.
  packed = "c3BlbGxwYWNrIDEKI4UWKLguBmSK1h7y6QYCDQgNLg0wDeMgD/"
    + "4RYWLpAQ/+QGADAQUEwSPB4ALjWwcCAgsCMAMECAouAwZ+UYw="
  with_machine(() => {
    write_file("dict", codec.from_base64(packed) else panic("it's base64"))
    expect run_command("check dict", input: "❤\u{fe0f}മരം ആ") == reported(["stdin:1:7: ആ"])
  })
}

test "a dictionary from before endings stacked answers as it did" with scenarios {
  packed = "c3BlbGxwYWNrIDEKb4UWKLguBmSK1h7y6Q9lAGgAbgB0AAINEg0kDS4NMA0yDT8NQQ1NDX0NDSAYV2Fi6QF9"
    + "DekDMg1NDQ0goQLfMJNeQW6jBLILKSTCrGrhQEBAQOkDJA1NDSQN6QECDekCPw19DUJpbkBARHRoZW5ABwEF"
    + "BMEjweABCwrEH4cAAQXpAQINAQgHxB+HAAIEQALuGgoC5RoEAugaBAJ9IwI/AwIkAwJNAwMOBcLcvwDgB8Qf"
    + "hwAAAED0GhAEAhMkFgJBTgIwAwIwCwQSBi4DOavoxQ=="
  with_machine(() => {
    write_file("dict", codec.from_base64(packed) else panic("it's base64"))
    expect run_command("explain dict ഒരു മരം മരത്തില്\u{200d} മരംthen") == printed([
      "ഒരു: listed",
      "മരം: stem മരം, class n, no ending",
      "മരത്തില്\u{200d}: same as മരത്തിൽ, stem മരം, class n, ം becomes ത്ത, ending ിൽ (in)",
      "മരംthen: stem മരം, class n, ending then",
    ])
    expect run_command("check -s dict", input: "മരം മരത്തൽ")
      == reported(["stdin:1:5: മരത്തൽ: try മരത്തിൽ"])
    expect run_command("check -e dict", input: "tree മരത്തൽ") == reported(["stdin:1:6: മരത്തൽ"])
    expect run_command("pack school -o dict") == CommandResult {}
  })
}

test "a dictionary from when every other spelling was kept whole answers as it did" with scenarios {
  packed =
    "c3BlbGxwYWNrIDEKdIUWKLguBmSK1h7y6QoVDR8NKg0yDT4NPw1NDX0Nfg0NIBhaYWLpAX0N6QMyDU0NDSCiAt8w"
      + "k15BbqIFsgtUDCkkwqxq4ekBMg1A6QF9DekCPw19DUBAQQFA6QIVDX4NQEFjoQWyC1QMKSTCrGrhQEBAQEAFAQsK"
      + "xB+HAAAD6QF9DQEIB8Sy/AACQAACfgoDERDC3L8A6QUVDR8NMg1NDQ0gFQMCfS8CPwMEMgN9GwEVBMEjweAPwSPB"
      + "6QUqDT4NMg1NDQ0gAh8cAn0aAj4DBBUJKgMDzVpa"
  with_machine(() => {
    write_file("dict", codec.from_base64(packed) else panic("it's base64"))
    expect run_command("explain dict പാൽ കടലിൽ") == printed([
      "പാൽ: listed",
      "പാൽ: same as പാല്\u{200d}, listed",
      "കടലിൽ: stem കടല്\u{200d}, class n, ൽ becomes ല, ending ിൽ",
    ])
    expect run_command("suggest dict പൽ കടൽകള")
      == reported(["പൽ: try പാൽ", "കടൽകള: try കടല്\u{200d}കൾ"])
  })
}

test "explain names the stem, the change and the ending" with scenarios {
  with_packed(school, () => {
    expect run_command("explain dict ഒരു മരം മരത്തിൽ ആനയുടെ ഓടി സൌമ്യ എന്റെ അവൻ്റെ ഓട്") == reported([
      "ഒരു: listed",
      "മരം: stem മരം, class am-noun, no ending (singular)",
      "മരത്തിൽ: stem മരം, class am-noun, ം becomes ത്ത, ending ിൽ (locative)",
      "ആനയുടെ: stem ആന, class vowel-noun, യ is added, ending \u{d41}ടെ (genitive)",
      "ഓടി: stem ഓട്, class verb, \u{d4d} is dropped, ending ി (past)",
      "സൌമ്യ: same as സൗമ്യ, listed",
      "എന്റെ: listed",
      "അവൻ്റെ: same as അവൻറെ, stem അവൻ, class an-noun, ending റെ (genitive)",
      "ഓട്: unknown",
    ])
  })
}

test "explain gives every reading, each once" with scenarios {
  text = "ab ab\n[class n]\n+ b\n[class v]\n+ b\n[stems n v]\na a"
  with_packed(text, () => {
    result = run_command("explain dict ab")
    expect result.exit_code == 0
    expect result.stdout.lines().sorted()
      == ["ab: listed", "ab: stem a, class n, ending b", "ab: stem a, class v, ending b"]
  })
}

test "an ending that's written twice is explained once" with scenarios {
  text = "[class n]\n+ b\n+ c\n- > - + b\n[stems n]\na"
  with_packed(text, () => {
    expect run_command("explain dict ab") == printed(["ab: stem a, class n, ending b"])
  })
}

test "stacked words are checked, explained and suggested" with scenarios {
  text = """
    [same]
    ൽ = ല്\{ZWJ}
    ൾ = ള്\{ZWJ}
    [class am-noun]
    ം > ങ്ങ + ൾ then case : plural
    [class case]
    + - then clitic
    ൾ > ള + ിൽ then clitic : locative
    ള്\{ZWJ} > ള + \u{d41}ടെ : genitive
    [class vowel-noun]
    + കൾ then case clitic : plural
    [stems am-noun]
    മരം
    [stems vowel-noun]
    കുട്ടി
    [stems case]
    അവൾ
    """
  locative = "stem മരം, class am-noun, ം becomes ങ്ങ, ending ൾ (plural); "
    + "then class case, ൾ becomes ള, ending ിൽ (locative); then class clitic"
  genitive = "class case, ള്\u{200d} becomes ള, ending \u{d41}ടെ (genitive)"
  with_machine(() => {
    write_file("s.txt", text)
    write_file("clitics.txt", "[class clitic]\n+ -\nൽ > ല + \u{d41}ം : and\n")
    expect run_command("pack s.txt clitics.txt -o dict") == CommandResult {}

    essay = "മരങ്ങൾ മരങ്ങളില്\u{200d} മരങ്ങളിലും കുട്ടികളുടെ അവളിലും\nമരം\nമരങ്ങളും\nഅവൾകൾ\nമരങ്ങളലും\n"
    expect run_command("check -s dict", input: essay) == reported([
      "stdin:2:1: മരം: no suggestions",
      "stdin:3:1: മരങ്ങളും: no suggestions",
      "stdin:4:1: അവൾകൾ: no suggestions",
      "stdin:5:1: മരങ്ങളലും: try മരങ്ങളിലും",
    ])

    expect run_command("explain dict മരങ്ങളിലും മരങ്ങളില്\u{200d} കുട്ടികളുടെ അവളുടെ മരം") == reported([
      "മരങ്ങളിലും: {locative}, ൽ becomes ല, ending \u{d41}ം (and)",
      "മരങ്ങളില്\u{200d}: same as മരങ്ങളിൽ, {locative}, no ending",
      "കുട്ടികളുടെ: stem കുട്ടി, class vowel-noun, ending കൾ (plural); then {genitive}",
      "അവളുടെ: stem അവൾ, {genitive}",
      "മരം: unknown",
    ])

    expect run_command("pack s.txt -o dict") == refused("s.txt:7: there is no class clitic")
    expect run_command("suggest dict കുട്ടികളിലും കുട്ടികളുടേ")
      == reported(["കുട്ടികളിലും: accepted", "കുട്ടികളുടേ: try കുട്ടികളുടെ"])
  })
}

test "ways that read the same are explained once, whichever other classes their lines name"
    with scenarios {
  text = "[class n]\n+ bc\n+ b then x\n+ b then y x\n[class x]\n+ c\n[class y]\n+ c\n[stems n]\na"
  with_packed(text, () => {
    expect run_command("explain dict abc") == printed([
      "abc: stem a, class n, ending bc",
      "abc: stem a, class n, ending b; then class x, ending c",
      "abc: stem a, class n, ending b; then class y, ending c",
    ])
  })
}

test "explain keeps a joiner, but lets no label control the terminal" with scenarios {
  text = "[class n]\n+ b : \u{1b}[2J\n[stems n]\na\u{200d}\u{200c}"
  with_packed(text, () => {
    expect run_command("explain dict a\u{200d}\u{200c}b")
      == printed(["a\u{200d}\u{200c}b: stem a\u{200d}\u{200c}, class n, ending b (\u{fffd}[2J)"])
  })
}

test "suggest mends each kind of slip, in the teacher's spelling" with scenarios {
  with_packed(school, () => {
    expect run_command("suggest dict മരത്തൽ കുട്ടിി പുസ്ഥകം രമം കാടി എന്റ മരത്തില് മരം xyz") == reported([
      "മരത്തൽ: try മരത്തിൽ",
      "കുട്ടിി: try കുട്ടി",
      "പുസ്ഥകം: try പുസ്തകം",
      "രമം: try മരം",
      "കാടി: try ചാടി, പാടി",
      "എന്റ: try എന്റെ",
      "മരത്തില്: try മരത്തിൽ",  // This lacks only the joiner of an old chillu.
      "മരം: accepted",
      "xyz: no suggestions",
    ])
    expect run_command("check -s dict", input: "ഈ എന്രെ") == reported(["stdin:1:3: എന്രെ: try എന്റെ"])
  })
}

test "suggest says when it may have missed some" with scenarios {
  with_packed(school, () => {
    (padded, stuck) = ("രമം{"\u{200c}".repeat(300)}", "\u{d46}".repeat(300))
    expect run_command("suggest dict {padded} {stuck}") == reported([
      "{padded}: try മരം (too long to search in full)",
      "{stuck}: no suggestions (too long to search in full)",
    ])
  })
}

test "files whose lines end in a carriage return" with scenarios {
  text = "# Flowers\rപൂവ്\r"
  with_packed(text, () => {
    expect run_command("check dict", input: "പൂവ്\rഒരു\r") == reported(["stdin:2:1: ഒരു"])
  })
}

test "a word has the same place, however lines end" with scenarios {
  end = each(LineEnd.all).text
  with_packed(school, () => {
    expect run_command("check dict", input: "a{end}{end}ഈ b{end}c")
      == reported(["stdin:1:1: a", "stdin:3:3: b", "stdin:4:1: c"])
  })
}

test "several sources make one dictionary" with scenarios {
  with_packed(school, () => {
    expect run_command("pack school flowers -o dict") == CommandResult {}
    expect run_command("check dict essay") == CommandResult {}
  })
}

test "a stem that no ending fits gets a warning" with scenarios {
  with_machine(() => {
    write_file("s.txt", "[stems verb]\nആന")
    expect run_command("pack school s.txt -o dict") == warned(["no ending of verb fits ആന"])
  })
}

test "a half-dropped sequence gets a warning, and the forms stay as they are" with scenarios {
  warning = "class verb drops only {virama} from തേട{half_u}, though {half_u} counts as the same"
  text = """
    [same]
    {half_u} = {virama}
    [class verb]
    {virama} > - + {infinitive}
    {virama} > - + ി
    [stems verb]
    പാട് തേട{half_u} ഓട{half_u}
    """
  with_machine(() => {
    expect pack_text(text) == warned([warning])
    expect run_command("check dict", input: "പാടുക\nതേടുക\nതേടു{infinitive}\n")
      == reported(["stdin:2:1: തേടുക"])
  })
}

test "a change that drops the whole sequence gets no warning" with scenarios {
  ending = "{half_u} > {each("-", "\u{d41}")} + ക"
  text = "[same]\n{half_u} = {virama}\n[class v]\n{ending}\n[stems v]\nതേട{half_u}"
  with_machine(() => { expect pack_text(text) == CommandResult {} })
}

test "a stem that doesn't end in OLD as written loses its longest spelling" with scenarios {
  text = """
    [same]
    {half_u} = {virama}
    \{ZWNJ} = -
    [class verb]
    {half_u} > - + {infinitive}
    [stems verb]
    തേട{half_u}\{ZWNJ} പാട് ഓട{half_u}
    """
  with_packed(text, () => {
    expect run_command("check dict", input: "പാടുക\nതേടുക\nതേടു{infinitive}\nഓടുക\n")
      == reported(["stdin:3:1: തേടു{infinitive}"])
  })
}

test "half drops follow the other warnings, each with its longest run" with scenarios {
  with_machine(() => {
    write_file("stems", "[stems n]\nsua x\n[stems v]\nta tuua tub tua")
    write_file("rules", "[same]\nua = a\nub = b\n[class v]\nb > - + k\na > - + k")
    write_file("nouns", "[class n]\na > - + k")
    expect run_command("pack stems rules nouns -o dict") == warned([
      "no ending of n fits x",
      "class v drops only b from tub, though ub counts as the same",
      "class v drops only a from tuua, though uua counts as the same",
      "class n drops only a from sua, though ua counts as the same",
    ])
  })
}

test "passed-on forms get both warnings" with scenarios {
  text = """
    [same]
    {half_u} = {virama}
    [class am-noun]
    ം > ങ്ങ + ൾ then case
    ം > ത്ത + ിന{half_u} then clitic
    [class case]
    ർ > ര + ിൽ
    [class clitic]
    {virama} > - + \u{d41}ം
    [stems am-noun]
    മരം പാഠം
    """
  with_machine(() => {
    expect pack_text(text) == warned([
      "no ending of case fits മരങ്ങൾ, made from മരം",
      "class clitic drops only {virama} from മരത്തിന{half_u}, "
        + "though {half_u} counts as the same",
    ])
  })
}

test "warnings follow the lines, and name a listed stem or else the earliest stem's form"
    with scenarios {
  text = """
    [same]
    ua = a
    ub = b
    [class n]
    a > a + - then middle
    [class v]
    + - then middle
    [class x]
    b > - + k
    a > - + k
    [class empty]
    [class middle]
    + c then empty x
    + ua then x
    + ub then x
    + c then x
    [stems n v]
    s ta
    [stems x]
    lub
    """
  with_machine(() => {
    expect pack_text(text) == warned([
      "no ending of n fits s",
      "no ending of empty fits sc, made from s",
      "no ending of x fits sc, made from s",
      "no ending of x fits sc, made from s",
      "class x drops only b from lub, though ub counts as the same",
      "class x drops only a from sua, though ua counts as the same",
    ])
  })
}

fn late_then(place: Str, class: Str) -> Text {
  "{place}: \"then {class}\" is part of the label; put it before the colon"
}

test "a then after the label gets a warning, and stays in the label" with scenarios {
  text = """
    [class noun]
    + കൾ : plural then case
    + - : now and then
    [class case]
    + -
    ൾ > ള + ിൽ
    [stems noun]
    ആന
    """
  with_machine(() => {
    expect pack_text(text) == warned([late_then("s.txt:2", "case")])
    expect run_command("explain dict ആനകൾ ആനകളിൽ")
      == reported(["ആനകൾ: stem ആന, class noun, ending കൾ (plural then case)", "ആനകളിൽ: unknown"])
  })
}

table LabelWord | text: Str | is_class: Bool {
  then          | "then"    | false
  early         | "early"   | true
  late          | "late"    | true
  plural        | "plural"  | false
  capital       | "Then"    | false
  longer        | "athen"   | false
  with_comma    | "late,"   | false
}

data DrawnLabel { is_in_second_file: Bool, stacks: Bool, is_tabbed: Bool, words: List<LabelWord> }

test "each label that names a class after then gets one warning, in order and before the others" (
  labels: List<DrawnLabel>,
) with scenarios {
  with_machine(() => {
    var expected = List<Text>()
    for (file, class, is_second) in [("z", "early", false), ("a", "late", true)] {
      var text = "[class {class}]\n"
      for at, label in labels.filter(label => label.is_in_second_file == is_second) {
        written = label.words.map(word => word.text).join(if label.is_tabbed { "\t " } else { " " })
        text += "+ s {if label.stacks { "then end" } else { "" }}:{written} # then late\n"
        for next in 1..label.words.size {
          if label.words[next - 1] is not :then or not label.words[next].is_class { continue }
          expected.push(late_then("{file}:{at + 2}", label.words[next].text))
          break
        }
      }

      write_file(file, text)
    }

    write_file("end", "[class end]\n[stems end]\nx")
    expect run_command("pack z a end -o dict") == warned(expected + ["no ending of end fits x"])

    // A source that's refused gets no warnings, even if that's found after it has been read.
    write_file("long", "[class n]\n+ {"ക".repeat(1000)} then end\n[stems n]\nആ")
    expect run_command("pack z a end long -o dict")
      == refused("stem ആ of class n passes on a form of more than 1,000 characters")
  })
}

data DrawnClass { drops: List<Letters>, stems: List<(Letters, Letters)> }
  where drops.size <= 3, stems.size <= 3

// Every short OLD and stem follows the drawn ones, so that most tables give several warnings.
fn DrawnClass.all_drops(self) -> List<List<Char>> { @drops.map(chars) + generators.words_up_to(1) }

fn DrawnClass.all_stems(self) -> List<List<Char>> {
  (@stems.map(((a, b)) => chars(a + b)) + generators.words_up_to(3)).filter(stem => stem.size > 0)
}

fn written(sequence: [Char]) -> Text {
  if sequence.is_empty() { "-" } else { Text.from_chars(sequence) }
}

// The plain model, which tries every way to cut every stem in two.
fn DrawnClass.warning(self, name: Str, drop: [Char], same: Table) -> Text? {
  for stem in @all_stems() {
    base = stem.strip_suffix(drop) else continue
    for cut in 0..base.size {
      if same.key(stem[cut..]) == same.key(drop) and same.key(stem[..cut]) != same.key(base) {
        return "class {name} drops only {written(drop)} from {written(stem)}, "
          + "though {written(stem[cut..])} counts as the same"
      }
    }
  }

  none
}

test "in any table, pack gives just the model's warnings, and the same dictionary" (
  lines: Lines,
  verb: DrawnClass,
  noun: DrawnClass,
) with scenarios {
  set_time_limit(120s)
  classes = [("verb", verb), ("noun", noun)]
  var text = "[same]\n"
  for (a, b) in lines { text += "{written(chars(a))} = {written(chars(b))}\n" }
  for (name, class) in classes {
    text = "[stems {name}]\n{class.all_stems().map(written).join(" ")}\n{text}[class {name}]\n"
    for drop in class.all_drops() { text += "{written(drop)} > - + s\n" }
  }

  // Some tables are too tangled to pack, with or without warnings.
  lexicon = lexicon_of(text) catch source.Mistake { problem: :unsettled, .. } { return }

  unwarned = compile.to_file(lexicon) catch _ { return }

  var expected = List<Text>()
  for (name, class) in classes {
    for drop in class.all_drops() {
      if class.warning(name, drop, lexicon.same) is some(line) { expected.push_unique(line) }
    }
  }

  with_machine(() => {
    expect pack_text(text) == warned(expected)
    expect read_file_bytes("dict") == unwarned
  })
}

test "a pack that's refused changes no file" with scenarios {
  with_packed(school, () => {
    before = read_file_bytes("dict")
    write_file("typo", "\n[stems noun]")
    write_file("knot", "[same]\naba = bab")
    expect run_command("pack typo -o dict") == refused("typo:2: there is no class noun")
    expect run_command("pack knot -o dict") == refused(
      "knot:2: this line makes the [same] sequences overlap without end; simplify or remove it"
    )
    tangle = "[same]\nab = ba\nac = ca\nz = -\n"
    write_file("maze", "{tangle}[class n]\na > - + s\n[stems n]\nbcbcbcbcbcbc")
    expect run_command("pack maze -o dict") == refused(
      "can't tell whether any spelling of bcbcbcbcbcbc ends in a; simplify the [same] sequences"
    )
    expect run_command("pack gone -o dict") == refused(`"gone": no such file or folder`)
    expect run_command("pack flowers school -o ./school")
      == refused("the dictionary would replace its source, school")
    expect read_file_bytes("dict") == before and read_file_bytes("school") == school
  })
}

test "a class that can follow itself is refused, though no stem reaches it" with scenarios {
  text = """
    [class noun]
    + കൾ then case
    [class case]
    ൾ > ള + ിൽ then clitic
    [class clitic]
    + -
    ൽ > ല + \u{d41}ം then case
    """
  with_machine(() => {
    expect pack_text(text) == refused("s.txt:4: class case can follow itself")
    expect read_file_bytes("dict") is none
  })
}

test "a runaway stem is refused by name" with scenarios {
  doubling = List.filled_by(40, n => "[class c{n}]\n+ ക then c{n + 1}\n+ ട then c{n + 1}\n")
  with_machine(() => {
    write_file("many", "{doubling.join("")}[class c40]\n+ -\n[stems c0]\nആന")
    write_file("long", "[class n]\n+ {"ക".repeat(999)} then end\n[class end]\n[stems n]\nആ ആന")
    expect run_command("pack many -o dict")
      == refused("stem ആന of class c0 makes more than 100,000 forms by two or more endings")
    expect run_command("pack long -o dict")
      == refused("stem ആന of class n passes on a form of more than 1,000 characters")
    expect read_file_bytes("dict") is none
  })
}

test "pack -o *.txt spares the first word list" with scenarios {
  with_machine(() => {
    write_file("nouns.txt", "കേരളം മരം ഒരു\n")
    write_file("verbs.txt", "ഓടി\n")
    expect run_command("pack -o nouns.txt verbs.txt") == spared("nouns.txt")
    expect read_file("nouns.txt") == "കേരളം മരം ഒരു\n"
  })
}

test "a file that only resembles a dictionary is spared" with scenarios {
  text = each("s", "\n", "spellpack 1", "spellpack 1\r\n", "spellpack 2\n", " spellpack 1\n")
  with_machine(() => {
    write_file("dict", text)
    expect run_command("pack flowers -o ./dict") == spared("./dict")
    expect read_file("dict") == text
  })
}

test "an empty file or a damaged dictionary is replaced" with scenarios {
  text = each("", "spellpack 1\n", "spellpack 1\ncut short")
  with_machine(() => {
    write_file("dict", text)
    expect run_command("pack school flowers -o dict") == CommandResult {}
    expect run_command("check dict essay") == CommandResult {}
  })
}

test "a file that can be written but not read is spared" with scenarios {
  text = each("", "ഒരു", "spellpack 1\n")
  with_machine(() => {
    write_file("dict", text)
    file_details.chmod("dict", 0o200)
    expect run_command("pack flowers -o dict") == refused(`"dict": access is denied`)
    expect read_file("dict") == text
  })
}

test "what can't be checked" with scenarios {
  with_packed(school, () => {
    write_file("cut", (read_file_bytes("dict") else panic("it was packed"))[..100])
    expect run_command("check cut essay")
      == refused("the dictionary is damaged; copy it or pack it again")
    expect run_command("check school essay")
      == refused("the first file isn't a dictionary; make one with spellpack pack")
    expect run_command("check dict", input: ['\n', 0xff])
      == refused("stdin:2: this line isn't UTF-8")
  })
}

test "whatever fails, the dictionary is the old one or the new one" with scenarios {
  with_packed(school, () => {
    check_all_or_nothing("pack flowers -o dict", reads: ["check dict essay"])
  })
}

table Concurrent | arguments: Str {
  pack_school    | "pack school -o dict"
  pack_flowers   | "pack flowers -o dict"
  check          | "check dict essay"
}

test "two commands at once act as if one ran after the other" (
  first: Concurrent,
  second: Concurrent,
) with scenarios {
  with_packed(school, () => check_concurrent(first.arguments, second.arguments))
}
