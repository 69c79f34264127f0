import ./samples { list_of }

// Describes each stem, as in "try y>ies".
fn derived(paradigms: Str) -> List<Text> {
  derivation = derive(list_of(paradigms))
  derivation.stems.map(stem => {
    changes = stem.inflections.map(each => derivation.changes[each.change])
    stem.word + changes.map(change => " {change.strip}>{change.add}").join("")
  })
}

test "a change keeps all that the two words begin with, in whole characters" {
  expect change_between("cantar", "canto") == Change { strip: "ar", add: "o" }
  expect change_between("cantar", "canta") == Change { strip: "r", add: "" }
  expect change_between("cedé", "cedè") == Change { strip: "é", add: "è" }
}

test "some forms have no change" {
  expect change_between("go", each("go", "went", "Goes", "go0", "go up")) is none
}

test "a change that only one stem has is dropped, however often it's listed" {
  expect derived("try tries tried; fly flies flew flew; ox oxen; ox oxen")
    == ["fly y>ies", "try y>ies"]
}

test "the shortest form stands in for a base word that isn't approved" {
  expect derived("lup- lupus lupo lupi; serv- servi servo servus")
    == ["lupi i>o i>us", "servi i>o i>us"]

  // It's shortest in letters, and not in bytes.
  expect derived("lup- lupéé lupabc; serv- servéé servabc") == ["lupéé éé>abc", "servéé éé>abc"]
}

test "an irregular form doesn't stand in, however short it is" {
  expect derived("lup- lupo lupi ax; serv- servi servo") == ["lupi i>o", "servi i>o"]
}

test "words with one stem are pooled" {
  expect derived("ab abs; x- ab abed; cd cds cded") == ["ab >ed >s", "cd >ed >s"]
}

test "a word that can't carry groups is no stem" { expect derived("a\\ a\\s; b\\ b\\s") == [] }
