// Derives, for each form, the change of ending or of beginning that makes it from its stem.
import ./affixes { Side }
import ./hunspell
import ./word_list { SpellingId, WordList }

// A change that fewer stems have is irregular, and never becomes a rule.
const min_stems = 2

pub data Change { strip: Text, add: Text }

// Positions in a Derivation's lists.
pub type ChangeId = Size
pub type StemId = Size

// A change, and the approved form that it makes of one stem.
pub data Inflection { change: ChangeId, form: SpellingId }

// The inflections are in order of their changes.
pub data Stem { word: Text, spelling: SpellingId, inflections: List<Inflection> }

// The stems are in order, and the changes are numbered from that, so that the order of the list's
// lines makes no difference to the output.
pub data Derivation { changes: List<Change>, stems: List<Stem>, spelling_count: Size }

// Returns the smallest change that makes `form` of `stem`, if a rule could say it.
fn change_between(stem: Str, form: Str, side: Side) -> Change? {
  kept = if side is :prefix { stem.common_suffix(form).size } else { stem.common_prefix(form).size }
  (strip, add) = match side {
    :prefix => (stem[..stem.size - kept], form[..form.size - kept])
    :ending => (stem[kept..], form[kept..])
  }

  if kept == 0 or stem == form or not hunspell.can_write_change(strip, add) { return none }

  Change { strip, add }
}

fn distance(base: Str, form: Str) -> (Int, Int, Text) {
  (-base.common_prefix(form).size, form.char_count(), form)
}

// An entry is itself a spelling, so a base word that isn't approved can't be one. The form that
// begins most like it stands in, which passes over the irregular ones. Of several, the shortest
// does.
fn choose_stem(list: WordList, base: Str, forms: [SpellingId]) -> SpellingId {
  list.approved.position(base)
    else forms.min_by(form => distance(base, list.spelling(form)))
    else panic("a base word is listed with a form")
}

// A stem and all the forms that the list gives it, regular or not, in order.
pub data ListedStem { spelling: SpellingId, forms: List<SpellingId> }

// Words whose stems are spelled alike share an entry, so their forms are pooled.
pub fn listed_stems(list: WordList) -> List<ListedStem> {
  var pooled = Map<SpellingId, List<SpellingId>>()
  for base, forms in list.forms_by_base {
    pooled.get_or_insert(choose_stem(list, base, forms), []).extend(forms)
  }

  for _, edit forms in pooled {
    forms.sort_by(form => list.spelling(form))
    forms.dedup()
  }

  var stems = List<ListedStem>()
  for spelling, forms in take pooled { stems.push(ListedStem { spelling, forms }) }
  stems.retain(stem => hunspell.can_carry_groups(list.spelling(stem.spelling)))
  stems.sort_by(stem => list.spelling(stem.spelling))
  stems
}

pub fn derive_endings(list: WordList) -> Derivation {
  derive_side(list, listed_stems(list), :ending)
}

pub fn derive_side(list: WordList, listed: [ListedStem], side: Side) -> Derivation {
  var stem_counts = Map<Change, Int>(), stems = List<Stem>()
  for each in listed {
    var stem = Stem { word: list.spelling(each.spelling), spelling: each.spelling, inflections: [] }
    for form in each.forms {
      change = change_between(stem.word, list.spelling(form), side) else continue
      id = stem_counts.position_or_insert(change, 0)
      stem_counts.value_at(id) += 1
      stem.inflections.push(Inflection { change: id, form })
    }

    stems.push(stem)
  }

  for edit stem in stems {
    stem.inflections.retain(each => stem_counts.value_at(each.change) >= min_stems)
    stem.inflections.sort_by(each => each.change)
  }

  stems.retain(stem => not stem.inflections.is_empty())
  Derivation { changes: stem_counts.keys(), stems, spelling_count: list.approved.size }
}

fn Stem.spellings(self) -> List<SpellingId> { @inflections.map(each => each.form) + [@spelling] }

// Finds each stem that the others can spell along with all of its forms, as a verb can a participle
// that's also listed as a base word. Those with the fewest forms go first.
pub fn find_needless(
  stem_count: Size,
  spelling_count: Size,
  spellings_of: fn(StemId) -> List<SpellingId>,
) -> Set<StemId> {
  var sources = List.filled(spelling_count, 0)  // How many stems give each spelling.
  var sizes = List<Size>()
  for id in 0..stem_count {
    spellings = spellings_of(id)
    sizes.push(spellings.size)
    for spelling in spellings { sources[spelling] += 1 }
  }

  var needless = Set<StemId>()
  for id in List.filled_by(stem_count, id => id).sorted_by(id => sizes[id]) {
    spellings = spellings_of(id)
    if spellings.all(spelling => sources[spelling] > 1) {
      needless.add(id)
      for spelling in spellings { sources[spelling] -= 1 }
    }
  }

  needless
}

pub fn Derivation.without_needless_stems(self) -> Derivation {
  needless = find_needless(@stems.size, @spelling_count, id => @stems[id].spellings())
  var stems = List<Stem>()
  for id, stem in @stems {
    if not needless.has(id) { stems.push(stem) }
  }

  Derivation { changes: @changes, stems, spelling_count: @spelling_count }
}
