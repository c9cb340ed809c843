// Dictionaries that earlier versions packed.
import codec
import server/scenarios { CommandResult, run_command, write_file }
import /src/main { printed, reported, with_machine }

test "a dictionary from when sources could have an emoji's marks still opens" with scenarios {
  // It lists മരം and ഈ{20E3}, under {FE0F} = -.
  packed = "c3BlbGxwYWNrIDEKI4UWKLguBmSK1h7y6QYCDQgNLg0wDeMgD/"
    + "4RYWLpAQ/+QGADAQUEwSPB4ALjWwcCAgsCMAMECAouAwZ+UYw="
  with_machine(() => {
    write_file("dict", codec.from_base64(packed) else panic("it's base64"))
    expect run_command("check dict", input: "❤\u{fe0f}മരം ആ") == reported(["stdin:1:7: ആ"])
  })
}

test "a dictionary from before endings stacked answers as it did" with scenarios {
  packed = "c3BlbGxwYWNrIDEKb4UWKLguBmSK1h7y6Q9lAGgAbgB0AAINEg0kDS4NMA0yDT8NQQ1NDX0NDSAYV2Fi6QF9"
    + "DekDMg1NDQ0goQLfMJNeQW6jBLILKSTCrGrhQEBAQOkDJA1NDSQN6QECDekCPw19DUJpbkBARHRoZW5ABwEF"
    + "BMEjweABCwrEH4cAAQXpAQINAQgHxB+HAAIEQALuGgoC5RoEAugaBAJ9IwI/AwIkAwJNAwMOBcLcvwDgB8Qf"
    + "hwAAAED0GhAEAhMkFgJBTgIwAwIwCwQSBi4DOavoxQ=="
  with_machine(() => {
    write_file("dict", codec.from_base64(packed) else panic("it's base64"))
    expect run_command("explain dict ഒരു മരം മരത്തില്\u{200d} മരംthen") == printed([
      "ഒരു: listed",
      "മരം: stem മരം, class n, no ending",
      "മരത്തില്\u{200d}: same as മരത്തിൽ, stem മരം, class n, ം becomes ത്ത, ending ിൽ (in)",
      "മരംthen: stem മരം, class n, ending then",
    ])
    expect run_command("check -s dict", input: "മരം മരത്തൽ")
      == reported(["stdin:1:5: മരത്തൽ: try മരത്തിൽ"])
    expect run_command("check -e dict", input: "tree മരത്തൽ") == reported(["stdin:1:6: മരത്തൽ"])
    expect run_command("pack school -o dict") == CommandResult {}
  })
}

test "a dictionary from when every other spelling was kept whole answers as it did" with scenarios {
  packed =
    "c3BlbGxwYWNrIDEKdIUWKLguBmSK1h7y6QoVDR8NKg0yDT4NPw1NDX0Nfg0NIBhaYWLpAX0N6QMyDU0NDSCiAt8w"
      + "k15BbqIFsgtUDCkkwqxq4ekBMg1A6QF9DekCPw19DUBAQQFA6QIVDX4NQEFjoQWyC1QMKSTCrGrhQEBAQEAFAQsK"
      + "xB+HAAAD6QF9DQEIB8Sy/AACQAACfgoDERDC3L8A6QUVDR8NMg1NDQ0gFQMCfS8CPwMEMgN9GwEVBMEjweAPwSPB"
      + "6QUqDT4NMg1NDQ0gAh8cAn0aAj4DBBUJKgMDzVpa"
  with_machine(() => {
    write_file("dict", codec.from_base64(packed) else panic("it's base64"))
    expect run_command("explain dict പാൽ കടലിൽ") == printed([
      "പാൽ: listed",
      "പാൽ: same as പാല്\u{200d}, listed",
      "കടലിൽ: stem കടല്\u{200d}, class n, ൽ becomes ല, ending ിൽ",
    ])
    expect run_command("suggest dict പൽ കടൽകള")
      == reported(["പൽ: try പാൽ", "കടൽകള: try കടല്\u{200d}കൾ"])
  })
}
