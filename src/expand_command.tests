import server/scenarios { CommandResult, run_command, write_file }
import ./main { refusal, with_tool }

const plural_aff = "SET UTF-8\nFLAG num\n\nSFX 1 N 1\nSFX 1 0 s .\n"

test "expand prints each spelling once, in order" with scenarios {
  with_tool(() => {
    write_file("a.aff", plural_aff)
    write_file("a.dic", "3\ndog/1\ncat/1\ncats\n")
    expect run_command("expand a.aff a.dic") == CommandResult { stdout: "cat\ncats\ndog\ndogs\n" }
  })
}

test "expand reads prefix groups, and prints the combined forms" with scenarios {
  aff = """
    SET UTF-8
    FLAG num

    PFX 1 Y 1
    PFX 1 0 un .

    SFX 2 Y 1
    SFX 2 0 s .

    SFX 3 N 1
    SFX 3 0 ed .

    PFX 4 N 1
    PFX 4 0 re .

    PFX 5 Y 2
    PFX 5 b bh b[aá]
    PFX 5 c g c

    """

  with_tool(() => {
    write_file("x.aff", aff)
    write_file("x.dic", "4\nbád/5\nbó/5\nc/2,5\nlock/1,2,3,4\n")
    expect run_command("expand x.aff x.dic") == CommandResult {
      stdout: "bhád\nbád\nbó\nc\ncs\ngs\nlock\nlocked\nlocks\nrelock\nunlock\nunlocks\n",
    }
  })
}

test "expand reads letters, and tells A from a" with scenarios {
  var aff = "SET UTF-8\n"
  for at, letter in "ABCDEFGHIJKLMNOPQRSTUVWXYZ".char_list() {
    aff.add("\nSFX {letter} N 1\nSFX {letter} 0 -{at + 1} .\n")
  }

  aff.add("\nSFX a Y 1\nSFX a 0 s .\n\nPFX b Y 1\nPFX b 0 un .\n")
  with_tool(() => {
    write_file("x.aff", aff)
    write_file("x.dic", "4\nand\\/or\ncat/a\nkm\\/h/A\nlock/Zab\n")
    expect run_command("expand x.aff x.dic") == CommandResult {
      stdout: "and/or\ncat\ncats\nkm/h\nkm/h-1\nlock\nlock-26\nlocks\nunlock\nunlocks\n",
    }
  })
}

test "expand says which file is wrong, and where" with scenarios {
  with_tool(() => {
    write_file("a.aff", plural_aff)
    write_file("a.dic", "1\ndog/2\n")
    write_file("latin1.dic", [u8(0xe9)])
    expect run_command("expand a.aff a.dic")
      == refusal(1, "a.dic:2: the entry names a group that the rules don't have")
    expect run_command("expand a.dic a.aff") == refusal(1, "a.dic:1: expected SET UTF-8")
    expect run_command("expand a.aff latin1.dic").exit_code == 1
    expect run_command("expand a.aff b.dic") == refusal(2, "b.dic: no such file or folder")
  })
}

test "expand reports a rule of the wrong kind, with its line" with scenarios {
  with_tool(() => {
    write_file("x.aff", "SET UTF-8\nFLAG num\n\nPFX 1 Y 1\nSFX 1 0 s .\n")
    write_file("x.dic", "1\ncat/1\n")
    expect run_command("expand x.aff x.dic")
      == refusal(1, "x.aff:5: {hunspell_reader.Problem.bad_rule.message}")
  })
}

test "expand reports a letter that no group has, with its line" with scenarios {
  with_tool(() => {
    write_file("x.aff", "SET UTF-8\n\nSFX A N 1\nSFX A 0 s .\n")
    write_file("x.dic", "2\ncat/A\ndog/a\n")
    expect run_command("expand x.aff x.dic")
      == refusal(1, "x.dic:3: the entry names a group that the rules don't have")
  })
}

test "expand reports a group that's named the other way, with its line" with scenarios {
  (heading, name, line) = each(("SET UTF-8", "1", 3), ("SET UTF-8\nFLAG num", "A", 4))
  with_tool(() => {
    write_file("x.aff", "{heading}\n\nSFX {name} N 1\nSFX {name} 0 s .\n")
    write_file("x.dic", "1\ncat/{name}\n")
    expect run_command("expand x.aff x.dic")
      == refusal(1, "x.aff:{line}: {hunspell_reader.Problem.bad_group.message}")
  })
}
