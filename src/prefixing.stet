// The search for a plan with prefixes.
import ./assembly { Plan }
import ./bundles
import ./changes
import ./kinds
import ./paradigms { Language, Paradigm }
import ./rationing
import ./word_list { SpellingId, WordList }

fn spellings_of(paradigm: Paradigm) -> List<SpellingId> {
  var spellings = paradigm.alone.forms() + [paradigm.spelling]
  if paradigm.combination is some(combination) { spellings.extend(combination.forms) }
  Set.of(spellings).into_list()
}

fn needless_stems(language: Language) -> Set<SpellingId> {
  stems = language.paradigms
  needless =
    changes.find_needless(stems.size, language.spelling_count, id => spellings_of(stems[id]))
  Set.of(needless.map(id => stems[id].spelling))
}

// Takes away the combinations that `is_dropped` picks, and returns whether there were any.
fn drop_combinations(edit language: Language, is_dropped: fn(Paradigm) -> Bool) -> Bool {
  var has_dropped = false
  for edit paradigm in language.paradigms {
    if paradigm.combination is not none and is_dropped(paradigm) {
      (paradigm.combination, has_dropped) = (none, true)
    }
  }

  has_dropped
}

fn plan(language: Language, left_out: Set<SpellingId>, max_groups: Size) -> Plan {
  rationing.ration(kinds.gather(language, left_out), max_groups).plan
}

// Returns the plans that are worth trying. Only assembling them shows just what they save.
pub fn plans(list: WordList, max_groups: Size) -> List<Plan> {
  var language = paradigms.derive(list)
  if language.paradigms.all(each => each.alone.prefixes.is_empty() and each.combination is none) {
    return []
  }

  needless = needless_stems(language)
  gathered = kinds.gather(language, needless)
  first = rationing.ration(gathered, max_groups)
  var found: List<Plan> = [first.plan]
  if first.plan.saving == bundles.possible_saving(gathered) { return found }

  // With too few groups, a combination that gets none only keeps its word out of other groups.
  has_dropped = drop_combinations(
    edit language,
    each => not first.combined.has(each.word) and not needless.has(each.spelling),
  )
  if has_dropped {
    found.push(plan(language, needless_stems(language), max_groups))
  }

  // A stem that was left out may be the cheaper way to its forms.
  if not needless.is_empty() { found.push(plan(language, Set(), max_groups)) }

  // It may even be best to combine nothing, since then no word needs both Y and N endings.
  if drop_combinations(edit language, _ => true) {
    found.push(plan(language, needless_stems(language), max_groups))
  }

  found
}
