import ./samples { list_of }

// Describes each bundle, as in "Y -s: tie=2 do=2".
fn gathered(listed: Str) -> List<Text> {
  gather(paradigms.derive(list_of(listed)), Set()).map(bundle => {
    adds = bundle.changes.map(change => if bundle.kind.side is :prefix {
      "{change.add}-"
    } else {
      "-{change.add}"
    })

    users = bundle.users.map(user => "{user.word}={user.saving()}").sorted()
    "{if bundle.kind.combines { "Y" } else { "N" }} {adds.join(" ")}: {users.join(" ")}"
  })
}

const verbs = "do dos dod undo undos undod; tie ties tied untie unties untied"

test "each side of a combination counts the combined forms" {
  expect gathered(verbs) == ["Y -d -s: do=4 tie=4", "Y un-: do=3 tie=3"]
}

test "an ending that the prefix doesn't go with is in an N bundle" {
  expect gathered("do dos dod undo undos; tie ties tied untie unties")
    == ["Y -s: do=2 tie=2", "N -d: do=1 tie=1", "Y un-: do=2 tie=2"]
}

test "a word with changes at one side shares the Y bundles" {
  expect gathered("{verbs}; age ages aged; fair unfair")
    == ["Y -d -s: age=2 do=4 tie=4", "Y un-: do=3 fair=1 tie=3"]
}

test "a word that combines nothing has Y bundles at one side only" {
  expect gathered("{verbs}; age ages aged unage")
    == ["Y -d -s: age=2 do=4 tie=4", "Y un-: do=3 tie=3", "N un-: age=1"]
  expect gathered("{verbs}; fair fairer unfair; kind kinder unkind")
    == ["Y -d -s: do=4 tie=4", "N -er: fair=1 kind=1", "Y un-: do=3 fair=1 kind=1 tie=3"]
}

test "an ending is still combined if its plain form is a stem" {
  expect gathered("{verbs}; ties tiesx; ox oxx")
    == ["Y -d -s: do=4 tie=4", "N -x: ox=1 ties=1", "Y un-: do=3 tie=3"]
}
