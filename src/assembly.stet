// Turns a plan into a dictionary. This is what makes the dictionary exact, whatever the plan says,
// so the search that makes the plan needs no proof: a bad plan only saves fewer entries.
import ./affixes { Dictionary, Entry, Group, combining_endings, combining_prefixes }

// The groups, best first, the words that ask for them, and the entries that this should save.
pub data Plan { groups: List<Group> = [], requests: List<Entry> = [], saving: Int = 0 }

spec fn is_safe(entry: Entry, groups: [Group], approved: Set<Text>) -> Bool {
  every spelling: Text {
    if entry.spells(groups, spelling) { approved.has(spelling) }
  }
}

// A word receives a group only if every form that the group makes of it is approved.
fn may_receive(word: Str, group: Group, approved: Set<Text>) -> Bool {
  claim result == every form: Text {
    if group.makes(word, form) { approved.has(form) }
  }

  group.forms(word).all(form => approved.has(form))
}

// Takes away each prefix group that would make an unapproved form together with an ending group.
fn without_unsafe_prefixes(take entry: Entry, groups: [Group], approved: Set<Text>) -> Entry {
  claim result.word == (old entry).word
  claim every at in result.groups { (old entry).groups.has(at) }
  claim every form: Text {
    if result.makes_combined(groups, form) { approved.has(form) }
  }

  if not entry.groups.any(at => groups[at].kind == combining_prefixes) { return entry }

  inflected = entry.forms(groups, combining_endings, entry.word)
  kept = entry.groups.filter(
    at => groups[at].kind != combining_prefixes
      or inflected.all(form => may_receive(form, groups[at], approved))
  )
  Entry { word: entry.word, groups: kept }
}

// Returns an entry with the groups that the word may have, or none if it may have none.
fn grant(request: Entry, groups: [Group], approved: Set<Text>) -> Entry? {
  claim if result is some(entry) { is_safe(entry, groups, approved) }

  if not approved.has(request.word) { return none }

  granted = request.groups.filter(
    at => at < groups.size and may_receive(request.word, groups[at], approved)
  )
  entry = without_unsafe_prefixes(Entry { word: request.word, groups: granted }, groups, approved)
  if entry.groups.is_empty() { none } else { entry }
}

pub fn assemble(approved: Set<Text>, plan: Plan, max_groups: Size) -> Dictionary {
  // No unapproved form is admitted.
  claim every spelling: Text {
    if result.spells(spelling) { approved.has(spelling) }
  }

  // No approved form is lost.
  claim every spelling in approved { result.spells(spelling) }
  claim result.groups.size <= max_groups

  groups = copy plan.groups.first_items(max_groups)
  entries = plan.requests.filter_map(request => grant(request, groups, approved))
  var dictionary = Dictionary { groups, entries }

  spelled = dictionary.expand()
  for spelling in approved {
    invariant every entry in dictionary.entries { is_safe(entry, dictionary.groups, approved) }

    if not spelled.has(spelling) { dictionary.entries.push(Entry { word: spelling }) }
  }

  dictionary.entries.sort_by(entry => entry.word[..])
  dictionary
}
