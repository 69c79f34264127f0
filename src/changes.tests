import ./model
import ./samples { language, list_from, list_of }

// Describes each stem, as in "try y>ies".
fn derived(paradigms: Str, side: Side = :ending) -> List<Text> {
  list = list_of(paradigms)
  derivation = derive_side(list, listed_stems(list), side)
  derivation.stems.map(stem => {
    changes = stem.inflections.map(each => derivation.changes[each.change])
    stem.word + changes.map(change => " {change.strip}>{change.add}").join("")
  })
}

test "a change keeps all that the two words begin with, in whole characters" {
  expect change_between("cantar", "canto", :ending) == Change { strip: "ar", add: "o" }
  expect change_between("cantar", "canta", :ending) == Change { strip: "r", add: "" }
  expect change_between("cedé", "cedè", :ending) == Change { strip: "é", add: "è" }
}

test "some forms have no change" {
  expect change_between("go", each("go", "went", "Goes", "go0", "go up"), :ending) is none
}

test "a change that only one stem has is dropped, however often it's listed" {
  expect derived("try tries tried; fly flies flew flew; ox oxen; ox oxen")
    == ["fly y>ies", "try y>ies"]
}

test "the shortest form stands in for a base word that isn't approved" {
  expect derived("lup- lupus lupo lupi; serv- servi servo servus")
    == ["lupi i>o i>us", "servi i>o i>us"]

  // It's shortest in letters, and not in bytes.
  expect derived("lup- lupéé lupabc; serv- servéé servabc") == ["lupéé éé>abc", "servéé éé>abc"]
}

test "an irregular form doesn't stand in, however short it is" {
  expect derived("lup- lupo lupi ax; serv- servi servo") == ["lupi i>o", "servi i>o"]
}

test "words with one stem are pooled" {
  expect derived("ab abs; x- ab abed; cd cds cded") == ["ab >ed >s", "cd >ed >s"]
}

test "a word that can't carry groups is no stem" { expect derived("a\\ a\\s; b\\ b\\s") == [] }

test "the stems and their regular forms are the model's" (seed: u32) {
  lines = language(seed)
  list = list_from(lines)
  found = Map.of(
    derive_endings(list).stems,
    stem => (stem.word, Set.of(stem.inflections.map(each => "{list.spelling(each.form)}"))),
  )

  expect found == Map.of(model.paradigms(lines), each => (each.stem, Set.of(each.forms.values())))
}

test "a change of beginning keeps all that the two words end with, in whole characters" {
  expect change_between("nosit", "nenosit", :prefix) == Change { strip: "", add: "ne" }
  expect change_between("bád", "bhád", :prefix) == Change { strip: "b", add: "bh" }
  expect change_between("état", "tat", :prefix) == Change { strip: "é", add: "" }
  expect change_between("éa", "©a", :prefix) == Change { strip: "é", add: "©" }
}

test "what bars an ending bars a beginning" {
  expect change_between("go", each("go", "went", "0go", "to go", "a/go"), :prefix) is none
  expect change_between(each("0go", ".go", "[go", "a go"), "xgo", :prefix) is none
}

test "a change of beginning that only one stem has is dropped" {
  expect derived("tie untie retie tied; lock unlock; gut ungut ungut; able disable", :prefix)
    == ["gut >un", "lock >un", "tie >un"]
}
