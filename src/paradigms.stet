// Finds how each stem makes its forms when there are prefixes: by an ending, a prefix, or both.
import ./affixes { Side }
import ./changes { Change, Derivation, Inflection, ListedStem }
import ./word_list { SpellingId, WordList }

pub data Inflections { prefixes: List<Inflection> = [], endings: List<Inflection> = [] }

pub fn Inflections.at(self, side: Side) -> [Inflection] {
  if side is :prefix { @prefixes } else { @endings }
}

pub fn Inflections.forms(self) -> List<SpellingId> { (@prefixes + @endings).map(each => each.form) }

// Each of these prefixes goes with each of these endings, and together they make `forms`.
pub data Combination { parts: Inflections, forms: List<SpellingId> }

// `alone` has each form that one regular change makes. An entry can have only one combination.
pub data Paradigm {
  word: Text,
  spelling: SpellingId,
  alone: Inflections,
  combination: Combination?,
}

pub data Language {
  prefixes: List<Change>,
  endings: List<Change>,
  paradigms: List<Paradigm>,
  spelling_count: Size,
}

// The regular changes at one side: each stem's, and how many stems have each.
data Regular {
  changes: List<Change>,
  by_stem: Map<SpellingId, List<Inflection>>,
  counts: List<Int>,
}

fn Regular.new(take derivation: Derivation) -> Regular {
  Derivation { changes: found, stems, .. } = take derivation
  var counts = List.filled(found.size, 0), by_stem = Map<SpellingId, List<Inflection>>()
  for stem in take stems {
    for each in stem.inflections { counts[each.change] += 1 }
    by_stem[stem.spelling] = stem.inflections
  }

  Regular { changes: found, by_stem, counts }
}

fn Regular.take_inflections(edit self, stem: SpellingId) -> List<Inflection> {
  @by_stem.swap_remove(stem) else []
}

// A prefix and an ending, by their positions among a stem's, and the form that they make together.
data Pair { prefix: Size, ending: Size, form: SpellingId }

// This works back from the forms, since a stem may have many changes that don't go together.
fn find_pairs(
  list: WordList,
  forms: [SpellingId],
  own: Inflections,
  prefixes: [Change],
) -> List<Pair> {
  var pairs = List<Pair>()
  if own.prefixes.is_empty() or own.endings.is_empty() { return pairs }

  var by_add = Map<Text, List<Size>>(), by_form = Map<Text, Size>()
  for at, each in own.prefixes { by_add.get_or_insert(prefixes[each.change].add, []).push(at) }
  for at, each in own.endings { by_form[list.spelling(each.form)] = at }

  add_sizes = Set.of(by_add.map((add, _) => add.size))
  for form in forms {
    spelling = list.spelling(form)
    for size in add_sizes {
      if size >= spelling.size or not spelling.is_boundary(size) { continue }

      for prefix in by_add.get(spelling[..size]) else continue {
        inflected = prefixes[own.prefixes[prefix].change].strip + spelling[size..]
        if by_form.get(inflected) is some(ending) { pairs.push(Pair { prefix, ending, form }) }
      }
    }
  }

  pairs
}

// Takes the endings that each prefix goes with, and what each such pair is worth. Returns the
// endings to combine. Starting from the best prefixes, it adds the others and drops the endings
// that they lack, and keeps the best choice on that path.
fn choose_endings(worth_by_prefix: [Map<Size, Int>]) -> List<Size> {
  var alike = Map<List<Size>, Map<Size, Int>>()  // Prefixes with the same endings count as one.
  for worth in worth_by_prefix {
    edit total = alike.get_or_insert(worth.keys().sorted(), Map())
    for ending, amount in worth { total.get_or_insert(ending, 0) += amount }
  }

  ranked = alike.values().sorted_by(worth => -worth.values().sum())
  var chosen = copy (ranked.first() else return []), best = List<Size>(), best_worth = 0
  for at, worth in ranked {
    if not worth.any((ending, _) => chosen.has(ending)) { continue }

    chosen.retain((ending, _) => worth.has(ending))
    if at > 0 {
      for ending, edit amount in chosen { amount += worth[ending] }
    }

    total = chosen.values().sum()
    if total > best_worth { (best, best_worth) = (chosen.keys().sorted(), total) }
  }

  best
}

fn combine(own: Inflections, pairs: [Pair], worth_of: fn(Pair) -> Int) -> Combination? {
  var worth_by_prefix = List.filled(own.prefixes.size, Map<Size, Int>())
  for pair in pairs { worth_by_prefix[pair.prefix][pair.ending] = worth_of(pair) }

  endings = Set.of(choose_endings(worth_by_prefix))
  if endings.is_empty() { return none }

  fits = worth_by_prefix.map(worth => endings.all(ending => worth.has(ending)))
  var parts = Inflections { endings: endings.map(at => own.endings[at]) }
  for at, each in own.prefixes {
    if fits[at] { parts.prefixes.push(each) }
  }

  made = pairs.filter(pair => fits[pair.prefix] and endings.has(pair.ending))
  Combination { parts, forms: made.map(pair => pair.form) }
}

// A form can often be made in several ways. If "cád" has "chád", then "bhád" comes from "bád" by
// ád to hád as well as by b to bh. We go by the way that the most stems have.
fn paradigm_of(
  list: WordList,
  stem: ListedStem,
  own: Inflections,
  prefixes: Regular,
  endings: Regular,
) -> Paradigm {
  var ways = Map<SpellingId, (Side, Int)>()
  for each in own.endings { ways[each.form] = (:ending, endings.counts[each.change]) }
  for each in own.prefixes {
    count = prefixes.counts[each.change]
    if ways.get(each.form).map(way => count > way.1) else true {
      ways[each.form] = (:prefix, count)
    }
  }

  alone = Inflections {
    prefixes: own.prefixes.filter(each => ways[each.form].0 is :prefix),
    endings: own.endings.filter(each => ways[each.form].0 is :ending),
  }

  pairs = find_pairs(list, stem.forms, own, prefixes.changes)
  combination = combine(own, pairs, pair => {
    if pair.form == stem.spelling { return 0 }

    // A form that can't be made in any other way outweighs all those that can.
    (_, rival) = ways.get(pair.form) else return pairs.size
    count = min(
      prefixes.counts[own.prefixes[pair.prefix].change],
      endings.counts[own.endings[pair.ending].change],
    )
    Int(count > rival)
  })

  Paradigm { word: list.spelling(stem.spelling), spelling: stem.spelling, alone, combination }
}

pub fn derive(list: WordList) -> Language {
  stems = changes.listed_stems(list)
  var prefixes = Regular(changes.derive_side(list, stems, :prefix))
  var endings = Regular(changes.derive_side(list, stems, :ending))
  var paradigms = List<Paradigm>()
  for stem in stems {
    own = Inflections {
      prefixes: prefixes.take_inflections(stem.spelling),
      endings: endings.take_inflections(stem.spelling),
    }

    if own != Inflections {} {
      paradigms.push(paradigm_of(list, stem, own, prefixes, endings))
    }
  }

  Language {
    prefixes: prefixes.changes,
    endings: endings.changes,
    paradigms,
    spelling_count: list.approved.size,
  }
}
