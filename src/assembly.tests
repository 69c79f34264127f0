import ./affixes { Rule, combining_endings }

fn adding(endings: [Text]) -> Group { Group(endings.map(add => Rule { strip: "", add })) }

fn approved_words() -> Set<Text> {
  Set.of<Text>(["walk", "walks", "walked", "go", "goes", "run", "runs", "ran"])
}

fn plan_for(word: Str) -> Plan {
  Plan { groups: [adding(["s"]), adding(["s", "ed"])], requests: [Entry { word, groups: [0, 1] }] }
}

fn words_of(dictionary: Dictionary) -> Text {
  dictionary.entries
    .map(entry => if entry.groups.is_empty() { entry.word } else { "{entry.word}{entry.groups}" })
    .join(" ")
}

test "forms that a group makes leave the dictionary, and the rest stay whole" {
  expect words_of(assemble(approved_words(), plan_for("walk"), 2))
    == "go goes ran run runs walk[0, 1]"
}

test "a group is refused if even one of its forms isn't approved" {
  expect words_of(assemble(approved_words(), plan_for("run"), 2))
    == "go goes ran run[0] walk walked walks"
}

test "a stem that isn't approved gets no entry, even if all of its forms are" {
  plan = Plan { groups: [adding(["s"])], requests: [Entry { word: "goe", groups: [0] }] }
  expect words_of(assemble(approved_words(), plan, 1)) == "go goes ran run runs walk walked walks"
}

test "groups past the limit are dropped, and their forms stay whole" {
  dictionary = assemble(approved_words(), plan_for("walk"), 1)
  expect dictionary.groups == [adding(["s"])]
  expect words_of(dictionary) == "go goes ran run runs walk[0] walked"
}

test "a prefix group is refused if even one of its combined forms isn't approved" {
  plan = Plan {
    groups: [
      Group([Rule { strip: "", add: "s" }], combining_endings),
      Group([Rule { strip: "", add: "re" }], combining_prefixes),
      Group([Rule { strip: "", add: "un" }], combining_prefixes),
    ],
    requests: [Entry { word: "tie", groups: [0, 1, 2] }],
  }

  approved = Set.of<Text>(["tie", "ties", "retie", "untie", "unties"])
  expect words_of(assemble(approved, plan, 3)) == "retie tie[0, 2]"
}
