import ./affixes { combining_endings, combining_prefixes }
import ./changes { Change }

// A bundle that saves an entry on each word, and as many again for each of its partners.
fn bundle_adding(kind: Kind, add: Str, words: Str, partners: Int = 0) -> Bundle {
  Bundle {
    kind,
    changes: [Change { strip: "", add }],
    users: words.words().map(word => User { word, forms: 1, partners }),
  }
}

fn added(bundles: [Bundle], max_groups: Size) -> List<Text> {
  ration(bundles, max_groups).plan.groups
    .map(group => Set.of(group.rules.map(rule => rule.add)).keys().join(" "))
}

const prefixes = Kind { side: :prefix }

test "the kinds compete by what they save" {
  endings = bundle_adding(Kind {}, "s", "cat dog hen")
  expect added([endings, bundle_adding(prefixes, "un", "do tie")], 1) == ["s"]
  expect added([endings, bundle_adding(prefixes, "un", "do tie zip pin")], 1) == ["un"]
  expect added([endings, bundle_adding(prefixes, "un", "do tie")], 0) == []
}

test "a prefix counts all of its words, even if one begins with another" {
  endings = bundle_adding(Kind {}, "s", "cat dog hen")
  expect added([endings, bundle_adding(prefixes, "un", "b ba c ca")], 1) == ["un"]
}

test "bundles share a group to leave one for another kind, but not if there are enough" {
  bundles = [
    bundle_adding(Kind {}, "s", "cat dog hen"),
    bundle_adding(Kind {}, "es", "box bus ash"),
    bundle_adding(prefixes, "un", "do tie"),
  ]

  expect added(bundles, 2) == ["s es", "un"]
  expect added(bundles, 3) == ["s", "es", "un"]
}

test "groups that combine are kept together" {
  // These all begin and end alike, so no group can be shared.
  (many, fewer) = ("aa1oo aa2oo aa3oo aa4oo", "aa5oo aa6oo aa7oo")
  bundles = [
    bundle_adding(combining_endings, "s", many, 1),
    bundle_adding(combining_endings, "n", fewer, 1),
    bundle_adding(Kind {}, "er", "{many} aa8oo"),
    bundle_adding(combining_prefixes, "un", many, 1),
    bundle_adding(combining_prefixes, "re", fewer, 1),
  ]

  expect added(bundles, 2) == ["s", "un"]
  expect added(bundles, 4) == ["s", "n", "un", "re"]
}
