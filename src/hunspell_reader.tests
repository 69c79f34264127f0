const aff = "SET UTF-8\nFLAG num\n\nSFX 1 N 2\nSFX 1 0 s .\nSFX 1 y ies [rt]y\n"
const dic = "2\nkm\\/h\ntry/1\n"

fn problem_in(rules: Str, words: Str) -> (File, Int, Problem)? {
  _ = read(Files { aff: rules, dic: words }) catch e { return (e.file, e.line_number, e.problem) }
  none
}

test "reads rules, conditions and escaped slashes" {
  rules: List<Rule> = [
    Rule { strip: "", add: "s" },
    Rule { strip: "y", add: "ies", condition: Condition { letters: "rt", text: "y" } },
  ]

  expect read(Files { aff, dic }) == Dictionary {
    groups: [Group(rules)],
    entries: [Entry { word: "km/h" }, Entry { word: "try", groups: [0] }],
  }
}

test "rules that we wouldn't write are refused, and not skipped" {
  expect problem_in("SET ISO8859-1\nFLAG num\n", dic) == (:aff, 1, :bad_heading)
  expect problem_in(aff + each("REP 2 N 0\n", "PFX 1 N 0\n", "SFX 1 N 0\n", "SFX 2 y 0\n"), dic)
    == (:aff, 7, :bad_group)
  expect problem_in(aff + "SFX 2 N 1\n", dic) == (:aff, 7, :missing_rules)
}

test "a rule that we wouldn't write is refused" {
  rule = each(
    "2 0 s .",
    "1 0 s/1 .",
    "1 0 s [^y]",
    "1 0 s a.",
    "1 0 s [a",
    "1 0 s []a",
    "1 0 s a[b]",
    "1 0 s",
    "1  s .",
  )
  expect problem_in(aff.replace("1 0 s .", rule), dic) == (:aff, 5, :bad_rule)
}

const prefix_aff = "SET UTF-8\nFLAG num\n\nPFX 1 N 2\nPFX 1 0 un .\nPFX 1 b bh b[aá]\n"

test "reads prefix rules, whose brackets come last" {
  rules: List<Rule> = [
    Rule { strip: "", add: "un" },
    Rule { strip: "b", add: "bh", condition: Condition { letters: "aá", text: "b" } },
  ]

  expect read(Files { aff: prefix_aff, dic }).groups == [Group(rules, Kind { side: :prefix })]
  expect problem_in(prefix_aff.replace("b[aá]", each("[b]a", "b[a]d", "b[a][d]", "b[]")), dic)
    == (:aff, 6, :bad_rule)
}

test "a rule of the wrong kind for its group is refused" {
  expect problem_in(aff.replace("SFX 1 y ies [rt]y", "PFX 1 y ies y"), dic) == (:aff, 6, :bad_rule)
  expect problem_in(prefix_aff.replace("PFX 1 0", "SFX 1 0"), dic) == (:aff, 5, :bad_rule)
}

test "a dictionary that's cut short, or isn't for these rules, is refused" {
  expect problem_in(aff, each("", "2\ntry/1\n", "try/1\n")) == (:dic, 1, :bad_count)
  expect problem_in(aff, each("1\na/2\n", "1\na/0\n", "1\na/\n", "1\na/1,S\n"))
    == (:dic, 2, :unknown_group)
  expect problem_in(aff, each("1\n\n", "1\na po:noun\n", "1\na/b/1\n")) == (:dic, 2, :bad_word)
}

const lettered_aff = "SET UTF-8\n\nSFX A N 1\nSFX A 0 s .\n\nPFX B Y 1\nPFX B 0 un .\n"
const lettered_dic = "2\nkm\\/h\ntie/AB\n"

test "without FLAG num, the groups have letters" {
  expect read(Files { aff: lettered_aff, dic: lettered_dic }) == Dictionary {
    groups: [
      Group([Rule { strip: "", add: "s" }]),
      Group([Rule { strip: "", add: "un" }], Kind { side: :prefix, combines: true }),
    ],
    entries: [Entry { word: "km/h" }, Entry { word: "tie", groups: [0, 1] }],
  }

  expect read(Files { aff: "SET UTF-8\n", dic: "1\na\n" })
    == Dictionary { groups: [], entries: [Entry { word: "a" }] }
}

test "a group or a rule with any name but the next is refused" {
  name = each("2", "A", "C", "b", "BB", "É")
  expect problem_in(lettered_aff.replace("B Y", "{name} Y"), lettered_dic) == (:aff, 6, :bad_group)
  expect problem_in(lettered_aff.replace("B 0", "{name} 0"), lettered_dic) == (:aff, 7, :bad_rule)
  expect problem_in(aff.replace("1 0", "A 0"), dic) == (:aff, 5, :bad_rule)
}

test "any other FLAG line is refused, as is one in another place" {
  expect problem_in(each("SET UTF-8\nFLAG long\n", "SET UTF-8\nFLAG UTF-8\n"), "0\n")
    == (:aff, 2, :bad_group)
  expect problem_in("SET UTF-8\n\nFLAG num\n", "0\n") == (:aff, 3, :bad_group)
  expect problem_in(each("", "FLAG num\nSET UTF-8\n"), "0\n") == (:aff, 1, :bad_heading)
}

test "z is the last group" {
  var rules = "SET UTF-8\n"
  for first in ['A', 'a'] {
    for at in 0..26 { rules.add("SFX {Char(u8(Int(first) + at))} N 0\n") }
  }

  expect read(Files { aff: rules, dic: "1\nx/AZaz\n" }).entries[0].groups == [0, 25, 26, 51]
  expect problem_in(rules + "SFX {each("\{", "A", "53", "AA")} N 0\n", "0\n")
    == (:aff, 54, :out_of_letters)
}

test "an entry has only its groups' letters after its slash" {
  flags = each("C", "a", "AC", "1", "A,B", "A B", "Á", "")
  expect problem_in(lettered_aff, "2\ncat/A\ndog/{flags}\n") == (:dic, 3, :unknown_group)
  expect problem_in(aff, "1\ncat/A\n") == (:dic, 2, :unknown_group)
}

table Awkward | text: Str {
  letter      | "é"
  slash       | "/"
  backslash   | "\\"
  digit       | "1"
  comma       | ","
  space       | " "
  colon       | ":"
}

test "any word that can be listed reads back the same" (pieces: List<Awkward>, wants_group: Bool) {
  word = pieces.map(piece => piece.text).join("")
  if not hunspell.can_list(word) { return }

  groups: List<Size> = if wants_group and hunspell.can_carry_groups(word) { [0] } else { [] }
  dictionary = Dictionary { groups: [Group([])], entries: [Entry { word, groups }] }
  expect read(hunspell.write(dictionary, each(Naming.all))) == dictionary
}

// Our reader judges a word by `can_list` too, so reading it back can't show this.
test "no line that's written has what Hunspell takes for a note" {
  pieces = [each(Awkward.all), each(Awkward.all), each(Awkward.all)]
  word = "a " + pieces.map(piece => piece.text).join("") + "b"
  if not hunspell.can_list(word) { return }

  line = hunspell.write(Dictionary { groups: [], entries: [Entry { word }] }).dic.lines()[1]
  for at in 0..line.size - 3 { expect line[at] != ' ' or line[at + 3] != ':' }
}

test "damaged files are read or refused, with no panic" (
  position: u16,
  new_byte: u8?,
  in_rules: Bool,
) {
  (rules, words) = each((aff, dic), (prefix_aff, dic), (lettered_aff, lettered_dic))
  var bytes = copy (if in_rules { rules } else { words }).bytes
  at = Int(position) % bytes.size
  if new_byte is some(byte) { bytes[at] = byte } else { bytes.truncate(at) }

  damaged = bytes.utf8_lossy()
  files = if in_rules {
    Files { aff: damaged, dic: words }
  } else {
    Files { aff: rules, dic: damaged }
  }

  _ = read(files).expand() catch Unreadable(_) { return }
}
