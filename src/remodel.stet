// The whole job, from the list to the dictionary.
import ./affixes { Dictionary }
import ./assembly { Plan }
import ./bundles
import ./changes
import ./grouping
import ./word_list { WordList }

fn search(list: WordList, max_groups: Size) -> Plan {
  full = changes.derive(list)
  lean = full.without_needless_stems()
  gathered = bundles.gather(lean)
  plan = grouping.plan(gathered, max_groups)
  if plan.saving == bundles.possible_saving(gathered) or lean.stems.size == full.stems.size {
    return plan
  }

  // With too few groups, a stem that was left out may be the cheaper way to its forms.
  rival = grouping.plan(bundles.gather(full), max_groups)
  if rival.saving > plan.saving { rival } else { plan }
}

pub fn remodel(list: WordList, max_groups: Size) -> Dictionary {
  claim every spelling: Text { result.spells(spelling) == list.approved.has(spelling) }
  claim result.groups.size <= max_groups

  assembly.assemble(list.approved, search(list, max_groups), max_groups)
}
