import ./samples { list_of }

// Describes each bundle, as in ">s y>ies: try=2 fly=2".
fn gathered(paradigms: Str) -> List<Text> {
  gather(Grid.of_endings(changes.derive_endings(list_of(paradigms)))).map(bundle => {
    rules = bundle.changes.map(change => "{change.strip}>{change.add}")
    users = bundle.users.map(user => "{user.word}={user.saving()}")
    "{rules.join(" ")}: {users.join(" ")}"
  })
}

const verbs = "walk walks walked walking; jump jumps jumped jumping"

test "changes that occur together make one bundle" {
  expect gathered(verbs) == [">ed >ing >s: jump=3 walk=3"]
}

test "a verb that lacks one form is left out of that form's bundle" {
  expect gathered("{verbs}; sing sings sang singing; ring rings rang ringing")
    == [">ing >s: jump=2 ring=2 sing=2 walk=2", "ing>ang: ring=1 sing=1", ">ed: jump=1 walk=1"]
}

test "a wide bundle comes before a common change if it saves more, and after it if not" {
  expect gathered("{verbs}; a as; b bs") == [">ed >ing >s: jump=3 walk=3", ">s: a=1 b=1"]
  expect gathered("{verbs}; a as; b bs; c cs; d ds; e es")
    == [">s: a=1 b=1 c=1 d=1 e=1 jump=1 walk=1", ">ed >ing: jump=2 walk=2"]
}

test "a regular form isn't left whole for being the last with its change" {
  expect gathered("{verbs}; cat cats") == [">ed >ing >s: jump=3 walk=3", ">s: cat=1"]
}

test "a form that's a stem itself saves nothing, and doesn't keep its verb out" {
  expect gathered("{verbs}; paint paints painted painting; painting paintings; cat cats")
    == [">ed >ing >s: jump=3 paint=2 walk=3", ">s: cat=1 painting=1"]
}

test "a spelling that two words share is saved once" {
  expect gathered("ax axes; box boxes; fox foxes; axe axes; cat cats; dog dogs")
    == [">es: ax=1 box=1 fox=1", ">s: cat=1 dog=1"]
}

test "there are no bundles where nothing is shared" {
  expect gathered(each("", "a", "go went goes; ox oxen")) == []
}
