import ./affixes { Dictionary }

fn SharedGroup.add_words(edit self, strip: Str, add: Str, words: Str, side: Side = :ending) {
  @add([Change { strip, add }], words.words().map(word => tail_of(word, strip, side)))
}

fn SharedGroup.rule_lines(self, side: Side = :ending) -> List<Text> {
  aff = hunspell.write(Dictionary { groups: [@finish(Kind { side })], entries: [] }).aff
  aff.lines()[4..].map(line => "{line.trim_prefix("{hunspell.keyword(side)} 1 ")}")
}

test "a tail is the ending and two letters, if a condition can name them" {
  expect tail_of("soñar", "ar", :ending) == "oñar"
  expect tail_of("dar", "ar", :ending) == "dar"
  expect tail_of("a.b", "", :ending) == "b"
  expect tail_of("etc.", "", :ending) == ""
}

test "there's no room for a tail that ends another, or ends with one" {
  var group = SharedGroup.new()
  group.add_words("", "s", "day")
  expect not group.has_room_for(each("", "y", "ay", "lay"))
  expect group.has_room_for(each("ty", "a", "ya"))
}

test "bundles with different endings need no more than those" {
  var group = SharedGroup.new()
  group.add_words("ar", "o", "amar cantar")
  group.add_words("er", "o", "comer beber")
  expect group.rule_lines() == ["ar o ar", "er o er"]
}

test "conditions look only as far back as they have to" {
  var group = SharedGroup.new()
  group.add_words("", "s", "cat dog day boy month x-")
  group.add_words("y", "ies", "city fly")
  group.add_words("", "es", "box church wish")
  expect group.rule_lines()
    == ["0 s [gt-]", "0 s th", "0 s [ao]y", "y ies [lt]y", "0 es [cs]h", "0 es x"]
}

test "the conditions of prefixes look only as far forward as they have to" {
  var group = SharedGroup.new()
  group.add_words("b", "bh", "bád bean", :prefix)
  group.add_words("", "un", "lock tie born", :prefix)
  group.add_words("ch", "g", "chat", :prefix)
  expect group.rule_lines(:prefix) == ["b bh b[eá]", "0 un [lt]", "0 un bo", "ch g ch"]
}
