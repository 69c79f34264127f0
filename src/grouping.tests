fn bundle_adding(add: Str, users: [(Text, Int)]) -> Bundle {
  Bundle {
    changes: [Change { strip: "", add }],
    users: users.map(((word, forms)) => User { word, forms }),
  }
}

test "a bundle that fits in no one group goes first to the one where it saves the most" {
  planner = place_by_bundle(
    [
      bundle_adding("s", [("zoo", 20), ("cat", 20)]),
      bundle_adding("ed", [("moo", 10), ("ban", 10), ("bet", 10)]),
      bundle_adding("er", [("eat", 5), ("pan", 1), ("jet", 1), ("big", 1)]),
    ],
    2,
  )

  // Either group has room for "big". The first takes more of the words, but saves less on them.
  expect ["eat", "pan", "jet", "big"].map(word => planner.groups_by_word[word])
    == [[1], [0], [0], [1]]
}
