// What `explain` says.
import server/scenarios { CommandResult, run_command, write_file }
import /src/fixtures { school }
import /src/main { printed, refused, reported, with_machine, with_packed }

test "explain names the stem, the change and the ending" with scenarios {
  with_packed(school, () => {
    expect run_command("explain dict ഒരു മരം മരത്തിൽ ആനയുടെ ഓടി സൌമ്യ എന്റെ അവൻ്റെ ഓട്") == reported([
      "ഒരു: listed",
      "മരം: stem മരം, class am-noun, no ending (singular)",
      "മരത്തിൽ: stem മരം, class am-noun, ം becomes ത്ത, ending ിൽ (locative)",
      "ആനയുടെ: stem ആന, class vowel-noun, യ is added, ending \u{d41}ടെ (genitive)",
      "ഓടി: stem ഓട്, class verb, \u{d4d} is dropped, ending ി (past)",
      "സൌമ്യ: same as സൗമ്യ, listed",
      "എന്റെ: listed",
      "അവൻ്റെ: same as അവൻറെ, stem അവൻ, class an-noun, ending റെ (genitive)",
      "ഓട്: unknown",
    ])
  })
}

test "explain gives every reading, each once" with scenarios {
  text = "ab ab\n[class n]\n+ b\n[class v]\n+ b\n[stems n v]\na a"
  with_packed(text, () => {
    result = run_command("explain dict ab")
    expect result.exit_code == 0
    expect result.stdout.lines().sorted()
      == ["ab: listed", "ab: stem a, class n, ending b", "ab: stem a, class v, ending b"]
  })
}

test "an ending that's written twice is explained once" with scenarios {
  text = "[class n]\n+ b\n+ c\n- > - + b\n[stems n]\na"
  with_packed(text, () => {
    expect run_command("explain dict ab") == printed(["ab: stem a, class n, ending b"])
  })
}

test "stacked words are checked, explained and suggested" with scenarios {
  text = """
    [same]
    ൽ = ല്\{ZWJ}
    ൾ = ള്\{ZWJ}
    [class am-noun]
    ം > ങ്ങ + ൾ then case : plural
    [class case]
    + - then clitic
    ൾ > ള + ിൽ then clitic : locative
    ള്\{ZWJ} > ള + \u{d41}ടെ : genitive
    [class vowel-noun]
    + കൾ then case clitic : plural
    [stems am-noun]
    മരം
    [stems vowel-noun]
    കുട്ടി
    [stems case]
    അവൾ
    """
  locative = "stem മരം, class am-noun, ം becomes ങ്ങ, ending ൾ (plural); "
    + "then class case, ൾ becomes ള, ending ിൽ (locative); then class clitic"
  genitive = "class case, ള്\u{200d} becomes ള, ending \u{d41}ടെ (genitive)"
  with_machine(() => {
    write_file("s.txt", text)
    write_file("clitics.txt", "[class clitic]\n+ -\nൽ > ല + \u{d41}ം : and\n")
    expect run_command("pack s.txt clitics.txt -o dict") == CommandResult {}

    essay = "മരങ്ങൾ മരങ്ങളില്\u{200d} മരങ്ങളിലും കുട്ടികളുടെ അവളിലും\nമരം\nമരങ്ങളും\nഅവൾകൾ\nമരങ്ങളലും\n"
    expect run_command("check -s dict", input: essay) == reported([
      "stdin:2:1: മരം: no suggestions",
      "stdin:3:1: മരങ്ങളും: no suggestions",
      "stdin:4:1: അവൾകൾ: no suggestions",
      "stdin:5:1: മരങ്ങളലും: try മരങ്ങളിലും",
    ])

    expect run_command("explain dict മരങ്ങളിലും മരങ്ങളില്\u{200d} കുട്ടികളുടെ അവളുടെ മരം") == reported([
      "മരങ്ങളിലും: {locative}, ൽ becomes ല, ending \u{d41}ം (and)",
      "മരങ്ങളില്\u{200d}: same as മരങ്ങളിൽ, {locative}, no ending",
      "കുട്ടികളുടെ: stem കുട്ടി, class vowel-noun, ending കൾ (plural); then {genitive}",
      "അവളുടെ: stem അവൾ, {genitive}",
      "മരം: unknown",
    ])

    expect run_command("pack s.txt -o dict") == refused("s.txt:7: there is no class clitic")
    expect run_command("suggest dict കുട്ടികളിലും കുട്ടികളുടേ")
      == reported(["കുട്ടികളിലും: accepted", "കുട്ടികളുടേ: try കുട്ടികളുടെ"])
  })
}

test "ways that read the same are explained once, whichever other classes their lines name"
    with scenarios {
  text = "[class n]\n+ bc\n+ b then x\n+ b then y x\n[class x]\n+ c\n[class y]\n+ c\n[stems n]\na"
  with_packed(text, () => {
    expect run_command("explain dict abc") == printed([
      "abc: stem a, class n, ending bc",
      "abc: stem a, class n, ending b; then class x, ending c",
      "abc: stem a, class n, ending b; then class y, ending c",
    ])
  })
}

test "explain keeps a joiner, but lets no label control the terminal" with scenarios {
  text = "[class n]\n+ b : \u{1b}[2J\n[stems n]\na\u{200d}\u{200c}"
  with_packed(text, () => {
    expect run_command("explain dict a\u{200d}\u{200c}b")
      == printed(["a\u{200d}\u{200c}b: stem a\u{200d}\u{200c}, class n, ending b (\u{fffd}[2J)"])
  })
}

test "a dictionary that's cut short explains nothing" with scenarios {
  with_machine(() => {
    write_file("dict", "spellpack 1\ncut short")
    expect run_command("explain dict മരം")
      == refused("the dictionary is damaged; copy it or pack it again")
  })
}
