// The whole job, from the list to the dictionary.
import ./affixes { Dictionary }
import ./assembly
import ./bundles
import ./changes
import ./grouping
import ./word_list { WordList }

pub fn remodel(list: WordList, max_groups: Size) -> Dictionary {
  claim every spelling: Text { result.spells(spelling) == list.approved.has(spelling) }
  claim result.groups.size <= max_groups

  gathered = bundles.gather(changes.derive(list))
  assembly.assemble(list.approved, grouping.plan(gathered, max_groups), max_groups)
}
