fn y_to_ies() -> Rule {
  Rule { strip: "y", add: "ies", condition: Condition { letters: "lrt", ending: "y" } }
}

test "a rule removes one ending and adds another" {
  expect Rule { strip: "ar", add: "é" }.apply("cantar") == "canté"
  expect Rule { strip: "", add: "s" }.apply("cat") == "cats"
  expect Rule { strip: "r", add: "" }.apply("cantar") == "canta"
  expect Rule { strip: "ar", add: "é" }.apply("comer") is none
}

test "a rule never strips a whole word" {
  expect Rule { strip: "ir", add: "o" }.apply("ir") is none
}

test "a condition looks at the letter before its ending" {
  expect y_to_ies().apply("city") == "cities"
  expect y_to_ies().apply("day") is none
  expect y_to_ies().apply("ciTy") is none
  expect not y_to_ies().condition.matches("y")
  expect Condition { letters: "éñ" }.matches("café")
  expect not Condition { letters: "éñ" }.matches("cafe")
  expect not Condition { letters: "éñ" }.matches("caf©")  // é and © end in the same byte.
}

test "a dictionary spells its words, and what their own groups make of them" {
  dictionary = Dictionary {
    groups: [Group([y_to_ies()]), Group([Rule { strip: "", add: "ing" }])],
    entries: [
      Entry { word: "try", groups: [0, 1] },
      Entry { word: "say", groups: [0] },
      Entry { word: "July" },
    ],
  }

  expect dictionary.expand().keys() == ["try", "tries", "trying", "say", "July"]
}
