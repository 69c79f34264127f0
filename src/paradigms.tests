import ./samples { list_of }

fn described(language: Language, inflections: Inflections) -> Text {
  prefixes = inflections.prefixes.map(each => "{language.prefixes[each.change].add}-")
  endings = inflections.endings.map(each => "-{language.endings[each.change].add}")
  (prefixes.sorted() + endings.sorted()).join(" ")
}

// Describes what a word adds, and then what it combines, as in "un- -ed -s (un- -s)".
fn paradigm_in(paradigms: Str, word: Str) -> Text {
  language = derive(list_of(paradigms))
  paradigm = language.paradigms.first_where(each => each.word == word) else panic("it's a stem")
  alone = described(language, paradigm.alone)
  combination = paradigm.combination else return alone
  "{alone} ({described(language, combination.parts)})"
}

// The first word makes each of these changes regular.
fn tie_with(combined: Str) -> Text {
  paradigm_in(
    "do dos dod dor undo redo predo; tie ties tied tier untie retie pretie {combined}",
    "tie",
  )
    .trim_prefix("pre- re- un- -d -r -s")
    .trim()
}

test "prefixes combine with all of the endings, some or none" {
  expect tie_with("unties untied untier") == "(un- -d -r -s)"
  expect tie_with("unties reties preties") == "(pre- re- un- -s)"
  expect tie_with("") == ""
}

test "where prefixes go with different endings, the largest combination is chosen" {
  expect tie_with("unties untied untier reties") == "(un- -d -r -s)"
  expect tie_with("unties untied untier reties retied") == "(re- un- -d -s)"
  expect tie_with("unties untied untier reties preties retied pretied") == "(pre- re- un- -d -s)"
  expect tie_with("unties retied pretied") == "(pre- re- -d)"
}

test "a combined form needs both of its changes to be approved alone" {
  expect paradigm_in("machen macht gemacht; sagen sagt gesagt", "machen") == "-t"
  expect paradigm_in("do undo undos; tie untie unties", "tie") == "un-"
}

test "a prefix doesn't combine with an ending that leaves it nothing but what it strips" {
  expect paradigm_in("ba b bha bh; bea be bhea bhe; boa bo bhoa bho", "ba") == "bh- -"
  expect paradigm_in("ba b bha bh; bea be bhea bhe; boa bo bhoa bho", "bea") == "bh- - (bh- -)"
}

test "a form that can be made in several ways goes by the one that the most stems have" {
  boats = "bád báda bhád bháda; cád cáda chád cháda"
  others = "bó bóa bhó bhóa; bun buna bhun bhuna"
  expect paradigm_in("{boats}; {others}", "bád") == "bh- -a -háda (bh- -a)"
  expect paradigm_in("{boats}; {others}", "cád") == "-a -hád -háda"
}
