// The search for a plan with prefixes.
import ./assembly { Plan }
import ./changes
import ./kinds
import ./paradigms { Language, Paradigm }
import ./rationing
import ./word_list { SpellingId, WordList }

fn spellings_of(paradigm: Paradigm) -> List<SpellingId> {
  var spellings = paradigm.alone.forms() + [paradigm.spelling]
  if paradigm.combination is some(combination) { spellings.extend(combination.forms) }
  Set.of(spellings).into_list()
}

fn needless_stems(language: Language) -> Set<SpellingId> {
  stems = language.paradigms
  needless =
    changes.find_needless(stems.size, language.spelling_count, id => spellings_of(stems[id]))
  Set.of(needless.map(id => stems[id].spelling))
}

// Returns the plans that are worth trying. Only assembling them shows just what they save.
pub fn plans(list: WordList, max_groups: Size) -> List<Plan> {
  language = paradigms.derive(list)
  if language.paradigms.all(each => each.alone.prefixes.is_empty() and each.combination is none) {
    return []
  }

  [rationing.plan(kinds.gather(language, needless_stems(language)), max_groups)]
}
