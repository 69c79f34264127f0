// The whole job, from the list to the dictionary.
import ./affixes { Dictionary }
import ./assembly { Plan }
import ./bundles
import ./changes
import ./grid { Grid }
import ./grouping
import ./prefixing
import ./word_list { WordList }

fn search(list: WordList, max_groups: Size) -> Plan {
  full = changes.derive_endings(list)
  lean = full.without_needless_stems()
  has_needless_stems = lean.stems.size < full.stems.size
  gathered = bundles.gather(Grid.of_endings(lean))
  plan = grouping.plan(gathered, max_groups)
  if plan.saving == bundles.possible_saving(gathered) or not has_needless_stems { return plan }

  // With too few groups, a stem that was left out may be the cheaper way to its forms.
  rival = grouping.plan(bundles.gather(Grid.of_endings(full)), max_groups)
  if rival.saving > plan.saving { rival } else { plan }
}

pub fn remodel(list: WordList, max_groups: Size) -> Dictionary {
  claim every spelling: Text { result.spells(spelling) == list.approved.has(spelling) }
  claim result.groups.size <= max_groups

  assembly.assemble(list.approved, search(list, max_groups), max_groups)
}

pub fn remodel_with_prefixes(list: WordList, max_groups: Size) -> Dictionary {
  claim every spelling: Text { result.spells(spelling) == list.approved.has(spelling) }
  claim result.groups.size <= max_groups

  // Prefixes either save entries, or change nothing.
  claim result.entries.size < remodel(list, max_groups).entries.size
    or result == remodel(list, max_groups)

  var best = remodel(list, max_groups)
  for plan in prefixing.plans(list, max_groups) {
    rival = assembly.assemble(list.approved, plan, max_groups)
    if rival.entries.size < best.entries.size { best = rival }
  }

  best
}
