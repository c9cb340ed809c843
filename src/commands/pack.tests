// What `pack` writes, what it refuses, and which files it spares.
import file_details
import server/scenarios {
  CommandResult, check_all_or_nothing, check_concurrent, read_file, read_file_bytes, run_command,
  write_file,
}
import /src/fixtures { school }
import /src/main { pack_text, refused, with_machine, with_packed }

fn spared(name: Str) -> CommandResult {
  refused("{name} isn't a dictionary, so it wasn't replaced; remove it or choose another name")
}

test "several sources make one dictionary" with scenarios {
  with_packed(school, () => {
    expect run_command("pack school flowers -o dict") == CommandResult {}
    expect run_command("check dict essay") == CommandResult {}
  })
}

test "a pack that's refused changes no file" with scenarios {
  with_packed(school, () => {
    before = read_file_bytes("dict")
    write_file("typo", "\n[stems noun]")
    write_file("knot", "[same]\naba = bab")
    expect run_command("pack typo -o dict") == refused("typo:2: there is no class noun")
    expect run_command("pack knot -o dict") == refused(
      "knot:2: this line makes the [same] sequences overlap without end; simplify or remove it"
    )
    tangle = "[same]\nab = ba\nac = ca\nz = -\n"
    write_file("maze", "{tangle}[class n]\na > - + s\n[stems n]\nbcbcbcbcbcbc")
    expect run_command("pack maze -o dict") == refused(
      "can't tell whether any spelling of bcbcbcbcbcbc ends in a; simplify the [same] sequences"
    )
    expect run_command("pack gone -o dict") == refused(`"gone": no such file or folder`)
    expect run_command("pack flowers school -o ./school")
      == refused("the dictionary would replace its source, school")
    expect read_file_bytes("dict") == before and read_file_bytes("school") == school
  })
}

test "a few plain lines can get a stem or the sample's table refused" with scenarios {
  text = """
    [same]
    \u{d41}ം = ം\u{d41}
    ിം = ംി
    [class person]
    ം > ത്ത + ിൽ
    ൻ > ന + ിൽ
    [stems person]
    അധ്യാപകൻ
    """
  unsettled = "this line makes the [same] sequences overlap without end; simplify or remove it"
  with_machine(() => {
    write_file("stem", text)
    write_file("one", "[same]\nാം = ംാ")
    write_file("two", "[same]\n\u{d43} = \u{d4d}ര\n\{ZWJ} = -")
    expect run_command("pack school stem -o dict") == refused(
      "can't tell whether any spelling of അധ്യാപകൻ ends in ം; simplify the [same] sequences"
    )
    expect run_command("pack school one -o dict") == refused("one:2: {unsettled}")
    expect run_command("pack school two -o dict") == refused("two:3: {unsettled}")
  })
}

test "a class that can follow itself is refused, though no stem reaches it" with scenarios {
  text = """
    [class noun]
    + കൾ then case
    [class case]
    ൾ > ള + ിൽ then clitic
    [class clitic]
    + -
    ൽ > ല + \u{d41}ം then case
    """
  with_machine(() => {
    expect pack_text(text) == refused("s.txt:4: class case can follow itself")
    expect read_file_bytes("dict") is none
  })
}

test "a runaway stem is refused by name" with scenarios {
  doubling = List.filled_by(40, n => "[class c{n}]\n+ ക then c{n + 1}\n+ ട then c{n + 1}\n")
  with_machine(() => {
    write_file("many", "{doubling.join("")}[class c40]\n+ -\n[stems c0]\nആന")
    write_file("long", "[class n]\n+ {"ക".repeat(999)} then end\n[class end]\n[stems n]\nആ ആന")
    expect run_command("pack many -o dict")
      == refused("stem ആന of class c0 makes more than 100,000 forms by two or more endings")
    expect run_command("pack long -o dict")
      == refused("stem ആന of class n passes on a form of more than 1,000 characters")
    expect read_file_bytes("dict") is none
  })
}

test "pack -o *.txt spares the first word list" with scenarios {
  with_machine(() => {
    write_file("nouns.txt", "കേരളം മരം ഒരു\n")
    write_file("verbs.txt", "ഓടി\n")
    expect run_command("pack -o nouns.txt verbs.txt") == spared("nouns.txt")
    expect read_file("nouns.txt") == "കേരളം മരം ഒരു\n"
  })
}

test "a file that only resembles a dictionary is spared" with scenarios {
  text = each("s", "\n", "spellpack 1", "spellpack 1\r\n", "spellpack 2\n", " spellpack 1\n")
  with_machine(() => {
    write_file("dict", text)
    expect run_command("pack flowers -o ./dict") == spared("./dict")
    expect read_file("dict") == text
  })
}

test "an empty file or a damaged dictionary is replaced" with scenarios {
  text = each("", "spellpack 1\n", "spellpack 1\ncut short")
  with_machine(() => {
    write_file("dict", text)
    expect run_command("pack school flowers -o dict") == CommandResult {}
    expect run_command("check dict essay") == CommandResult {}
  })
}

test "a file that can be written but not read is spared" with scenarios {
  text = each("", "ഒരു", "spellpack 1\n")
  with_machine(() => {
    write_file("dict", text)
    file_details.chmod("dict", 0o200)
    expect run_command("pack flowers -o dict") == refused(`"dict": access is denied`)
    expect read_file("dict") == text
  })
}

test "whatever fails, the dictionary is the old one or the new one" with scenarios {
  with_packed(school, () => {
    check_all_or_nothing("pack flowers -o dict", reads: ["check dict essay"])
  })
}

table Concurrent | arguments: Str {
  pack_school    | "pack school -o dict"
  pack_flowers   | "pack flowers -o dict"
  check          | "check dict essay"
}

test "two commands at once act as if one ran after the other" (
  first: Concurrent,
  second: Concurrent,
) with scenarios {
  with_packed(school, () => check_concurrent(first.arguments, second.arguments))
}
