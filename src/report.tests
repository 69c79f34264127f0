import ./word_list { Listing }

test "each label is reported once, with the different spellings that had it" {
  var list = WordList.new()
  list.add(Listing { base: "leave", form: "leaves", label: "V;3" })
  list.add(Listing { base: "leaf", form: "leaves", label: "N;PL" })
  list.add(Listing { base: "leave", form: "leaves", label: "N;PL" })
  list.add(Listing { base: "cat", form: "cats", label: "N;PL" })
  list.add(Listing { base: "cat", form: "cat" })

  expect lost_labels(list) == [
    LostLabel { label: "N;PL", spelling_count: 2, example: "cats" },
    LostLabel { label: "V;3", spelling_count: 1, example: "leaves" },
  ]
}
