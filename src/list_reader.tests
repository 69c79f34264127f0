// Which lists build accepts, and how it refuses the others.
import server/scenarios { CommandResult, read_file, run_command, write_file }
import ./main { build_list, refusal, saved_pair, with_tool }

test "build writes every approved spelling, and no base word that isn't one" with scenarios {
  with_tool(() => {
    _ = build_list("\u{feff}go\twent\r\n\r\nÉire\r\ngo\tgo\nw-\twent\nkm/h", "--name en")
    expect read_file("out/en.aff") == "SET UTF-8\nFLAG num\n"
    expect read_file("out/en.dic") == "4\ngo\nkm\\/h\nwent\nÉire\n"
  })
}

test "a byte-order mark, CR LF, padded labels and blank or repeated lines change nothing"
    with scenarios {
  list = "\u{feff}dog\tdogs\t N;PL \r\ncat\tcat\tN;SG\r\n\r\ncat\tcats\tN;PL\r\ndog\tdog\tN;SG\r\n"
    + "cat\tcats\tN;PL\r\nkm/h\r\nParis\r\n"
  stdout = """
    Approved spellings          6
    Entries                     4
      stems with groups         2
      kept whole                2
    Entries saved               2
    Groups                      1
      allowed              65,000
    Rules                       1
    Unapproved base words       0
    Labels lost                 2

    Lost label  Spellings  Example
    N;PL                2  cats
    N;SG                2  cat

    """

  with_tool(() => {
    expect build_list(list, "--name en") == CommandResult { stdout }
    expect read_file("out/en.dic") == "4\nParis\ncat/1\ndog/1\nkm\\/h\n"
    expect run_command("expand out/en.aff out/en.dic")
      == CommandResult { stdout: "Paris\ncat\ncats\ndog\ndogs\nkm/h\n" }
  })
}

test "build names the first bad line alone, counting blank ones" with scenarios {
  with_tool(() => {
    write_file("list.tsv", "cat\tcat\tN;SG\n\ncat\tcats\tN\tPL\n\tdog\n")
    expect run_command("build list.tsv -o out")
      == refusal(1, "list.tsv:3: {word_list.Problem.too_many_fields.message}")
  })
}

test "build refuses a bad list or bad options, and writes nothing" with scenarios {
  with_tool(() => {
    write_file("bad", "a\n\nb\t\n")
    write_file("empty", "\n")
    write_file("good", "a\n")
    expect run_command("build bad -o out") == refusal(1, "bad:3: a base word or a form is empty")
    expect run_command("build empty -o out") == refusal(1, "empty: the list has no words")
    expect run_command("build x -o out") == refusal(2, "x: no such file or folder")
    for option in ["--max-groups=-1", "--max-groups=65001", "--name=../a"] {
      expect run_command("build good -o out {option}").exit_code == 2
    }

    expect saved_pair() == (none, none)
  })
}

test "a byte-order mark that's left where two lists were joined isn't part of a word"
    with scenarios {
  with_tool(() => {
    write_file("list", "\u{feff}Rome\n" + "\u{feff}Paris\n")
    expect run_command("build list -o out")
      == refusal(1, "list:2: a word begins or ends with a space or a byte-order mark")
  })
}

test "build refuses a word that begins or ends with a direction mark" with scenarios {
  (list, line) = each(("ספר\tספר\nספר\tספרים\u{200f}\n", 2), ("\u{202b}cat\tcat\n", 1))
  with_tool(() => {
    write_file("list.tsv", list)
    expect run_command("build list.tsv -o out")
      == refusal(1, "list.tsv:{line}: a word begins or ends with an invisible direction mark")
    expect saved_pair() == (none, none)
  })
}
