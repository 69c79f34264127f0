// What build's options do: --max-groups, --prefixes and --letters, in that order.
import server/scenarios { CommandResult, read_file, run_command, write_file }
import ./main { build_list, built_pair, expand_saved, figures, saved_pair, spellings_in, with_tool }
import ./samples { language_with_prefixes, text_from, text_of }

// Checks that the saved files expand to just the list's forms, and returns the report's figures.
fn figures_if_exact(paradigms: Str, options: Str) -> Text {
  list = text_of(paradigms)
  built = build_list(list, options)
  expect expand_saved().stdout == spellings_in(list)
  figures(built)
}

test "under a limit of one group, conditions tell even new words apart" with scenarios {
  list = text_of("cat cats; dog dogs; day days; city cities; fly flies")
  with_tool(() => {
    expect figures(build_list(list, "--max-groups 1")) == "10 5 5 0 5 1 1 3 0 0"

    write_file("mine.dic", "5\nbat/1\nboy/1\nduty/1\npen/1\nplay/1\n")
    expect run_command("expand out/words.aff mine.dic")
      == CommandResult { stdout: "bat\nbats\nboy\nduties\nduty\npen\nplay\nplays\n" }
  })
}

const czech = "dělat dělám děláš nedělat nedělám neděláš; volat volám voláš nevolat nevolám nevoláš"

test "with prefixes, a word and all of its combined forms take one entry" with scenarios {
  stdout = """
    Approved spellings         12
    Entries                     2
      stems with groups         2
      kept whole                0
    Entries saved              10
    Groups                      2
      of prefixes               1
      allowed              65,000
    Rules                       3
    Unapproved base words       0
    Labels lost                 0

    """

  with_tool(() => {
    expect build_list(text_of(czech), "--prefixes") == CommandResult { stdout }
    expect saved_pair()
      == (
        "SET UTF-8\nFLAG num\n\nSFX 1 Y 2\nSFX 1 at ám at\nSFX 1 at áš at\n\nPFX 2 Y 1\nPFX 2 0 ne .\n",
        "2\ndělat/1,2\nvolat/1,2\n",
      )
  })
}

test "under a tight limit, a word with a gap gives up its prefix for its endings" with scenarios {
  with_gap = "{czech}; udělat udělám uděláš neudělat neuděláš"
  with_tool(() => {
    expect figures_if_exact(with_gap, "--prefixes --max-groups 2") == "17 5 3 2 12 2 1 2 3 0 0"
    expect read_file("out/words.dic") == "5\ndělat/1,2\nneudělat\nneuděláš\nudělat/1\nvolat/1,2\n"
  })
}

const adjectives = "mladý mladá mladší nemladý nemladá; starý stará starší nestarý nestará"

test "a prefix may go with only some of the endings" with scenarios {
  with_tool(() => {
    expect figures_if_exact(adjectives, "--prefixes") == "10 2 2 0 8 3 1 65,000 3 0 0"
  })
}

test "a prefix that never acts alone, or that one word has, makes no rule" with scenarios {
  german = "machen macht gemacht; sagen sagt gesagt; gut ungut"
  with_tool(() => {
    expect figures_if_exact(german, "--prefixes") == "8 6 2 4 2 1 0 65,000 1 0 0"
  })
}

test "a prefix takes the only group if it saves more than an ending" with scenarios {
  mixed = "bád bhád; bó bhó; bean bhean; cat cats; dog dogs"
  with_tool(() => {
    expect figures_if_exact(mixed, "--prefixes --max-groups 1") == "10 7 3 4 3 1 1 1 1 0 0"
  })
}

test "without the option, prefixed forms stay whole" with scenarios {
  with_tool(() => {
    expect not build_list(text_of("bád bhád; bó bhó")).stdout.contains("prefixes")
    expect saved_pair() == ("SET UTF-8\nFLAG num\n", "4\nbhád\nbhó\nbád\nbó\n")
  })
}

test "with letters, build writes rules that serve another dictionary too" with scenarios {
  stdout = """
    Approved spellings      6
    Entries                 4
      stems with groups     2
      kept whole            2
    Entries saved           2
    Groups                  1
      allowed              26
    Rules                   1
    Unapproved base words   0
    Labels lost             0

    """

  list = text_of("cat cats; dog dogs; mouse mice")
  with_tool(() => {
    write_file("mine.dic", "2\nbird/A\nfish\n")
    expect build_list(list, "--letters --max-groups 26") == CommandResult { stdout }
    expect saved_pair()
      == ("SET UTF-8\n\nSFX A N 1\nSFX A 0 s .\n", "4\ncat/A\ndog/A\nmice\nmouse\n")
    expect run_command("expand out/words.aff mine.dic")
      == CommandResult { stdout: "bird\nbirds\nfish\n" }
  })
}

test "prefix groups have letters too" with scenarios {
  with_tool(() => {
    expect figures_if_exact(adjectives, "--prefixes --letters --max-groups 26")
      == "10 2 2 0 8 3 1 26 3 0 0"
    expect read_file("out/words.dic") == "2\nmladý/ABC\nstarý/ABC\n"
  })
}

// Each class has two words and an ending of its own. They all end alike, so no group can be shared.
fn classes_ending_alike(count: Size) -> Text {
  List
    .filled_by(count, class => "a{class}oo a{class}oox{class}; b{class}oo b{class}oox{class}")
    .join("; ")
}

test "when the letters run out, the forms that are left stay whole" with scenarios {
  count = each(51, 52, 53, 60)
  (option, allowed) =
    each(("", 52), ("--max-groups 53", 52), ("--max-groups 52", 52), ("--max-groups 51", 51))
  groups = min(count, allowed)
  (stems, whole) = (2 * groups, 4 * (count - groups))
  with_tool(() => {
    expect figures_if_exact(classes_ending_alike(count), "--prefixes --letters {option}")
      == "{4 * count} {stems + whole} {stems} {whole} {stems} {groups} 0 {allowed} {groups} 0 0"
  })
}

// Renames the groups of two files by hand.
fn with_letters(aff: Str, dic: Str) -> (Text?, Text?) {
  var rules = "SET UTF-8\n", entries = ""
  for line in aff.lines()[2..] {
    var fields = line.split(' ').map(field => "{field}")
    if fields.size > 1 { fields[1] = letter_for(fields[1]) }
    rules.add("{fields.join(" ")}\n")
  }

  for line in dic.lines() {
    hidden = line.replace("\\/", "\t")
    (word, numbers) = hidden.cut('/')
    entries.add(word.replace("\t", "\\/"))
    if numbers is some(listed) { entries.add("/{listed.split(',').map(letter_for).join("")}") }
    entries.add("\n")
  }

  (rules, entries)
}

fn letter_for(digits: Str) -> Text {
  number = digits.to_int() else panic("a group has a number")
  "{Char(u8(if number <= 26 { Int('A') + number - 1 } else { Int('a') + number - 27 }))}"
}

type AnyLimit = Int where 0 <= it <= 70

test "letters change only the names, under a limit of 52 at most" (seed: u32, limit: AnyLimit)
    with scenarios {
  option = each("", "--prefixes")
  list = text_from(language_with_prefixes(seed)) + text_of(classes_ending_alike(1 + Int(seed) % 60))
  with_tool(() => {
    numbered = build_list(list, "--max-groups {min(limit, 52)} {option}")
    expanded = expand_saved()
    expect expanded.exit_code == 0

    (aff, dic) = built_pair()
    expect build_list(list, "--letters --max-groups {limit} {option}") == numbered
    expect saved_pair() == with_letters(aff, dic)
    expect expand_saved() == expanded
  })
}
