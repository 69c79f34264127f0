// Chooses which bundles become the checker's groups.
import ./affixes { Condition, Entry, Group, Rule }
import ./assembly { Plan }
import ./bundles { Bundle }

// All of a bundle's users end in each thing that it strips, and so in the longest of them.
fn ending_of(bundle: Bundle) -> Text {
  longest = bundle.changes.max_by(change => change.strip.size) else panic("a bundle has a change")
  longest.strip
}

// The bundles come with the best first, and each becomes a group until there's no room.
pub fn plan(bundles: [Bundle], max_groups: Size) -> Plan {
  var groups = List<Group>(), groups_by_word = Map<Text, List<Size>>()
  for at, bundle in bundles.first_items(max_groups) {
    condition = Condition { ending: ending_of(bundle) }
    groups.push(Group {
      rules: bundle.changes.map(change => Rule { strip: change.strip, add: change.add, condition }),
    })

    for user in bundle.users { groups_by_word.get_or_insert(user.word, []).push(at) }
  }

  Plan { groups, requests: groups_by_word.map((word, wanted) => Entry { word, groups: wanted }) }
}
