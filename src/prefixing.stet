// The search for a plan with prefixes.
import ./assembly { Plan }
import ./changes
import ./kinds
import ./paradigms { Language, Paradigm }
import ./rationing { Ration }
import ./word_list { SpellingId, WordList }

fn spellings_of(paradigm: Paradigm) -> List<SpellingId> {
  var spellings = paradigm.alone.forms() + [paradigm.spelling]
  if paradigm.combination is some(combination) { spellings.extend(combination.forms) }
  Set.of(spellings).into_list()
}

fn needless_stems(language: Language) -> Set<SpellingId> {
  stems = language.paradigms
  needless =
    changes.find_needless(stems.size, language.spelling_count, id => spellings_of(stems[id]))
  Set.of(needless.map(id => stems[id].spelling))
}

fn has_combination(paradigm: Paradigm) -> Bool { paradigm.combination is not none }

fn without_combinations(take language: Language, is_dropped: fn(Paradigm) -> Bool) -> Language {
  for edit paradigm in language.paradigms {
    if is_dropped(paradigm) { paradigm.combination = none }
  }

  language
}

// Whether the stem has a combination that was searched for, but that a plan had no use for.
fn combines_in_vain(paradigm: Paradigm, combined: Set<Text>, left_out: Set<SpellingId>) -> Bool {
  has_combination(paradigm)
    and not combined.has(paradigm.word)
    and not left_out.has(paradigm.spelling)
}

fn search(language: Language, left_out: Set<SpellingId>, max_groups: Size) -> Ration {
  rationing.ration(kinds.gather(language, left_out), max_groups)
}

// Returns the plans that are worth trying, in the order that settles a tie. Only assembling them
// shows just what they save. They come from three versions of the language, each with fewer
// combinations than the last: `full`, `pruned` and `uncombined`.
pub fn plans(list: WordList, max_groups: Size) -> List<Plan> {
  full = paradigms.derive(list)
  if full.paradigms.all(each => each.alone.prefixes.is_empty() and not has_combination(each)) {
    return []
  }

  needless = needless_stems(full)
  Ration { plan, combined, saves_all } = take search(full, needless, max_groups)
  var found: List<Plan> = [plan]
  if saves_all { return found }

  // With too few groups, a combination that gets none only keeps its word out of other groups.
  can_prune = full.paradigms.any(each => combines_in_vain(each, combined, needless))
  pruned = without_combinations(full, each => combines_in_vain(each, combined, needless))
  if can_prune {
    found.push(search(pruned, needless_stems(pruned), max_groups).plan)
  }

  // A stem that was left out may be the cheaper way to its forms.
  if not needless.is_empty() { found.push(search(pruned, Set(), max_groups).plan) }

  // It may even be best to combine nothing, since then no word needs both Y and N endings.
  if pruned.paradigms.any(has_combination) {
    uncombined = without_combinations(pruned, _ => true)
    found.push(search(uncombined, needless_stems(uncombined), max_groups).plan)
  }

  found
}
