// Which lists build accepts, and how it refuses the others.
import server/scenarios { read_file, run_command, write_file }
import ./main { build_list, refusal, saved_pair, with_tool }

test "build writes every approved spelling, and no base word that isn't one" with scenarios {
  with_tool(() => {
    _ = build_list("\u{feff}go\twent\r\n\r\nÉire\r\ngo\tgo\nw-\twent\nkm/h", "--name en")
    expect read_file("out/en.aff") == "SET UTF-8\nFLAG num\n"
    expect read_file("out/en.dic") == "4\ngo\nkm\\/h\nwent\nÉire\n"
  })
}

test "build refuses a bad list or bad options, and writes nothing" with scenarios {
  with_tool(() => {
    write_file("bad", "a\n\nb\t\n")
    write_file("empty", "\n")
    write_file("good", "a\n")
    expect run_command("build bad -o out") == refusal(1, "bad:3: a base word or a form is empty")
    expect run_command("build empty -o out") == refusal(1, "empty: the list has no words")
    expect run_command("build x -o out") == refusal(2, "x: no such file or folder")
    for option in ["--max-groups=-1", "--max-groups=65001", "--name=../a"] {
      expect run_command("build good -o out {option}").exit_code == 2
    }

    expect saved_pair() == (none, none)
  })
}

test "a byte-order mark that's left where two lists were joined isn't part of a word"
    with scenarios {
  with_tool(() => {
    write_file("list", "\u{feff}Rome\n" + "\u{feff}Paris\n")
    expect run_command("build list -o out")
      == refusal(1, "list:2: a word begins or ends with a space or a byte-order mark")
  })
}

test "build refuses a word that begins or ends with a direction mark" with scenarios {
  (list, line) = each(("ספר\tספר\nספר\tספרים\u{200f}\n", 2), ("\u{202b}cat\tcat\n", 1))
  with_tool(() => {
    write_file("list.tsv", list)
    expect run_command("build list.tsv -o out")
      == refusal(1, "list.tsv:{line}: a word begins or ends with an invisible direction mark")
    expect saved_pair() == (none, none)
  })
}
