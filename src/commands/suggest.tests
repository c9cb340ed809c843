// What `suggest` says.
import server/scenarios { run_command }
import /src/fixtures { school }
import /src/main { reported, with_packed }

test "suggest mends each kind of slip, in the teacher's spelling" with scenarios {
  with_packed(school, () => {
    expect run_command("suggest dict മരത്തൽ കുട്ടിി പുസ്ഥകം രമം കാടി എന്റ മരത്തില് മരം xyz") == reported([
      "മരത്തൽ: try മരത്തിൽ",
      "കുട്ടിി: try കുട്ടി",
      "പുസ്ഥകം: try പുസ്തകം",
      "രമം: try മരം",
      "കാടി: try ചാടി, പാടി",
      "എന്റ: try എന്റെ",
      "മരത്തില്: try മരത്തിൽ",  // This lacks only the joiner of an old chillu.
      "മരം: accepted",
      "xyz: no suggestions",
    ])
    expect run_command("check -s dict", input: "ഈ എന്രെ") == reported(["stdin:1:3: എന്രെ: try എന്റെ"])
  })
}

test "suggest says when it may have missed some" with scenarios {
  with_packed(school, () => {
    (padded, stuck) = ("രമം{"\u{200c}".repeat(300)}", "\u{d46}".repeat(300))
    expect run_command("suggest dict {padded} {stuck}") == reported([
      "{padded}: try മരം (too long to search in full)",
      "{stuck}: no suggestions (too long to search in full)",
    ])
  })
}
