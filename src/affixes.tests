fn y_to_ies() -> Rule {
  Rule { strip: "y", add: "ies", condition: Condition { letters: "lrt", text: "y" } }
}

test "a rule removes one ending and adds another" {
  expect Rule { strip: "ar", add: "é" }.apply("cantar", :ending) == "canté"
  expect Rule { strip: "", add: "s" }.apply("cat", :ending) == "cats"
  expect Rule { strip: "r", add: "" }.apply("cantar", :ending) == "canta"
  expect Rule { strip: "ar", add: "é" }.apply("comer", :ending) is none
}

test "a rule never strips a whole word" {
  expect Rule { strip: "ir", add: "o" }.apply("ir", :ending) is none
}

test "a condition looks at the letter before its ending" {
  expect y_to_ies().apply("city", :ending) == "cities"
  expect y_to_ies().apply("day", :ending) is none
  expect y_to_ies().apply("ciTy", :ending) is none
  expect not y_to_ies().condition.matches_ending("y")
  expect Condition { letters: "éñ" }.matches_ending("café")
  expect not Condition { letters: "éñ" }.matches_ending("cafe")
  expect not Condition { letters: "éñ" }.matches_ending("caf©")  // é and © end in the same byte.
}

test "a prefix rule removes one beginning and adds another, but never strips a whole word" {
  expect Rule { strip: "", add: "ne" }.apply("dělat", :prefix) == "nedělat"
  expect Rule { strip: "b", add: "bh" }.apply("bád", :prefix) == "bhád"
  expect Rule { strip: "é", add: "" }.apply("état", :prefix) == "tat"
  expect Rule { strip: "b", add: "bh" }.apply(each("b", "cab", "Bád"), :prefix) is none
}

test "a prefix rule's condition looks at the letter after its beginning" {
  rule = Rule { strip: "b", add: "bh", condition: Condition { letters: "aá", text: "b" } }
  expect Group([rule], Kind { side: :prefix }).forms("bád") == ["bhád"]
  expect rule.apply(each("bó", "bb", "abá"), :prefix) is none  // á and ó begin with the same byte.
}

test "a dictionary spells its words, and what their own groups make of them" {
  dictionary = Dictionary {
    groups: [Group([y_to_ies()]), Group([Rule { strip: "", add: "ing" }])],
    entries: [
      Entry { word: "try", groups: [0, 1] },
      Entry { word: "say", groups: [0] },
      Entry { word: "July" },
    ],
  }

  expect dictionary.expand().keys() == ["try", "tries", "trying", "say", "July"]
}

fn group_of(kind: Kind, strip: Str, add: Str) -> Group { Group([Rule { strip, add }], kind) }

fn spelled(word: Str, groups: [Group]) -> List<Text> {
  Entry { word, groups: List.filled_by(groups.size, at => at) }.spellings(groups).sorted()
}

test "a prefix and an ending combine only if both groups do" {
  (prefix_combines, ending_combines) = (each(true, false), each(true, false))
  spellings = spelled("lock", [
    group_of(Kind { side: :prefix, combines: prefix_combines }, "", "un"),
    group_of(Kind { side: :ending, combines: ending_combines }, "", "s"),
  ])

  expect spellings[..3] == ["lock", "locks", "unlock"]
  expect spellings[3..].join(" ")
    == if prefix_combines and ending_combines { "unlocks" } else { "" }
}

test "two prefixes never combine, and nor do two endings" {
  expect spelled("do", ["re", "un"].map(add => group_of(combining_prefixes, "", add)))
    == ["do", "redo", "undo"]
  expect spelled("do", ["er", "s"].map(add => group_of(combining_endings, "", add)))
    == ["do", "doer", "dos"]
}

test "the prefix rule meets what the ending rule has made" {
  ending = group_of(combining_endings, "b", "c")
  expect spelled("abb", [group_of(combining_prefixes, "abc", "x"), ending]) == ["abb", "abc"]
  expect spelled("ab", [group_of(combining_prefixes, "a", "x"), ending]) == ["ab", "ac", "xb", "xc"]

  rule = Rule { strip: "", add: "x", condition: Condition { letters: "c", text: "a" } }
  expect spelled("ab", [Group([rule], combining_prefixes), ending]) == ["ab", "ac", "xac"]
}
