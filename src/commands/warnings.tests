// What `pack` warns of, and in which order.
import server/scenarios { CommandResult, run_command, write_file }
import /src/main { pack_text, refused, reported, warned, with_machine, with_packed }

const virama = "\u{d4d}"
const half_u = "\u{d41}\u{d4d}"
const infinitive = "\u{d41}ക"

test "a stem that no ending fits gets a warning" with scenarios {
  with_machine(() => {
    write_file("s.txt", "[stems verb]\nആന")
    expect run_command("pack school s.txt -o dict") == warned(["no ending of verb fits ആന"])
  })
}

test "a half-dropped sequence gets a warning, and the forms stay as they are" with scenarios {
  warning = "class verb drops only {virama} from തേട{half_u}, though {half_u} counts as the same"
  text = """
    [same]
    {half_u} = {virama}
    [class verb]
    {virama} > - + {infinitive}
    {virama} > - + ി
    [stems verb]
    പാട് തേട{half_u} ഓട{half_u}
    """
  with_machine(() => {
    expect pack_text(text) == warned([warning])
    expect run_command("check dict", input: "പാടുക\nതേടുക\nതേടു{infinitive}\n")
      == reported(["stdin:2:1: തേടുക"])
  })
}

test "a change that drops the whole sequence gets no warning" with scenarios {
  ending = "{half_u} > {each("-", "\u{d41}")} + ക"
  text = "[same]\n{half_u} = {virama}\n[class v]\n{ending}\n[stems v]\nതേട{half_u}"
  with_machine(() => { expect pack_text(text) == CommandResult {} })
}

test "a stem that doesn't end in OLD as written loses its longest spelling" with scenarios {
  text = """
    [same]
    {half_u} = {virama}
    \{ZWNJ} = -
    [class verb]
    {half_u} > - + {infinitive}
    [stems verb]
    തേട{half_u}\{ZWNJ} പാട് ഓട{half_u}
    """
  with_packed(text, () => {
    expect run_command("check dict", input: "പാടുക\nതേടുക\nതേടു{infinitive}\nഓടുക\n")
      == reported(["stdin:3:1: തേടു{infinitive}"])
  })
}

test "half drops follow the other warnings, each with its longest run" with scenarios {
  with_machine(() => {
    write_file("stems", "[stems n]\nsua x\n[stems v]\nta tuua tub tua")
    write_file("rules", "[same]\nua = a\nub = b\n[class v]\nb > - + k\na > - + k")
    write_file("nouns", "[class n]\na > - + k")
    expect run_command("pack stems rules nouns -o dict") == warned([
      "no ending of n fits x",
      "class v drops only b from tub, though ub counts as the same",
      "class v drops only a from tuua, though uua counts as the same",
      "class n drops only a from sua, though ua counts as the same",
    ])
  })
}

test "passed-on forms get both warnings" with scenarios {
  text = """
    [same]
    {half_u} = {virama}
    [class am-noun]
    ം > ങ്ങ + ൾ then case
    ം > ത്ത + ിന{half_u} then clitic
    [class case]
    ർ > ര + ിൽ
    [class clitic]
    {virama} > - + \u{d41}ം
    [stems am-noun]
    മരം പാഠം
    """
  with_machine(() => {
    expect pack_text(text) == warned([
      "no ending of case fits മരങ്ങൾ, made from മരം",
      "class clitic drops only {virama} from മരത്തിന{half_u}, "
        + "though {half_u} counts as the same",
    ])
  })
}

test "warnings follow the lines, and name a listed stem or else the earliest stem's form"
    with scenarios {
  text = """
    [same]
    ua = a
    ub = b
    [class n]
    a > a + - then middle
    [class v]
    + - then middle
    [class x]
    b > - + k
    a > - + k
    [class empty]
    [class middle]
    + c then empty x
    + ua then x
    + ub then x
    + c then x
    [stems n v]
    s ta
    [stems x]
    lub
    """
  with_machine(() => {
    expect pack_text(text) == warned([
      "no ending of n fits s",
      "no ending of empty fits sc, made from s",
      "no ending of x fits sc, made from s",
      "no ending of x fits sc, made from s",
      "class x drops only b from lub, though ub counts as the same",
      "class x drops only a from sua, though ua counts as the same",
    ])
  })
}

fn late_then(place: Str, class: Str) -> Text {
  "{place}: \"then {class}\" is part of the label; put it before the colon"
}

test "a then after the label gets a warning, and stays in the label" with scenarios {
  text = """
    [class noun]
    + കൾ : plural then case
    + - : now and then
    [class case]
    + -
    ൾ > ള + ിൽ
    [stems noun]
    ആന
    """
  with_machine(() => {
    expect pack_text(text) == warned([late_then("s.txt:2", "case")])
    expect run_command("explain dict ആനകൾ ആനകളിൽ")
      == reported(["ആനകൾ: stem ആന, class noun, ending കൾ (plural then case)", "ആനകളിൽ: unknown"])
  })
}

table LabelWord | text: Str | is_class: Bool {
  then          | "then"    | false
  early         | "early"   | true
  late          | "late"    | true
  plural        | "plural"  | false
  capital       | "Then"    | false
  longer        | "athen"   | false
  with_comma    | "late,"   | false
}

data DrawnLabel { is_in_second_file: Bool, stacks: Bool, is_tabbed: Bool, words: List<LabelWord> }

test "each label that names a class after then gets one warning, in order and before the others" (
  labels: List<DrawnLabel>,
) with scenarios {
  with_machine(() => {
    var expected = List<Text>()
    for (file, class, is_second) in [("z", "early", false), ("a", "late", true)] {
      var text = "[class {class}]\n"
      for at, label in labels.filter(label => label.is_in_second_file == is_second) {
        written = label.words.map(word => word.text).join(if label.is_tabbed { "\t " } else { " " })
        text += "+ s {if label.stacks { "then end" } else { "" }}:{written} # then late\n"
        for next in 1..label.words.size {
          if label.words[next - 1] is not :then or not label.words[next].is_class { continue }
          expected.push(late_then("{file}:{at + 2}", label.words[next].text))
          break
        }
      }

      write_file(file, text)
    }

    write_file("end", "[class end]\n[stems end]\nx")
    expect run_command("pack z a end -o dict") == warned(expected + ["no ending of end fits x"])

    // A source that's refused gets no warnings, even if that's found after it has been read.
    write_file("long", "[class n]\n+ {"ക".repeat(1000)} then end\n[stems n]\nആ")
    expect run_command("pack z a end long -o dict")
      == refused("stem ആ of class n passes on a form of more than 1,000 characters")
  })
}
