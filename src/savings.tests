// How good the choice of groups is. These tests count the entries in the finished dictionary, and
// compare them with answers that owe nothing to the search.
import random
import ./model { Change, Paradigm }
import ./remodel { remodel }
import ./samples { language, list_from }
import ./scores { Score, expect_no_worse, score }

fn saved(lines: [(Text, Text)], limit: Size) -> Int {
  Set.of(lines.map(line => line.1)).size - remodel(list_from(lines), limit).entries.size
}

// Returns the entries that each worthwhile group with no conditions would save. Such a group has
// all the changes that some stems have in common, since with fewer it could only save less.
fn possible_groups(paradigms: [Paradigm]) -> List<Set<Text>> {
  var in_common = Set<List<Change>>()
  for paradigm in paradigms {
    for changes in in_common.keys() {
      in_common.add(changes.filter(change => paradigm.forms.has(change)))
    }

    in_common.add(paradigm.forms.keys().sorted())
  }

  in_common.map(changes => {
    users = paradigms.filter(paradigm => changes.all(change => paradigm.forms.has(change)))
    forms = users.flat_map(user => changes.map(change => user.forms[change]))
    Set.of(forms.filter(form => not model.is_stem(paradigms, form)))
  })
}

// Tries every way to add `limit` more groups to those that have saved `so_far`.
fn most_saved(groups: [Set<Text>], limit: Int, so_far: Set<Text>) -> Int {
  var most = so_far.size
  if limit == 0 { return most }

  for at, group in groups {
    most = max(most, most_saved(groups[at + 1..], limit - 1, so_far.union(group)))
  }

  most
}

fn best_without_conditions(lines: [(Text, Text)], limit: Size) -> Int {
  most_saved(possible_groups(model.paradigms(lines)), limit, Set())
}

// Words that all end alike, so that no condition can tell them apart. They fall into classes that
// have some endings in common, and some forms are missing.
fn overlapping_classes(seed: u32) -> List<(Text, Text)> {
  var rng = random.new(seed), lines = List<(Text, Text)>()
  for class in 0..2 + rng.below(3) {
    var endings = List<Text>()
    for ending in "abcdefgh".chars {
      if rng.chance(0.5) { endings.push("{ending}") }
    }

    for word in 0..1 + rng.below(5) {
      stem = "{class}-{word}oo"
      lines.push((stem, stem))
      for ending in endings {
        if rng.chance(0.9) { lines.push((stem, stem + ending)) }
      }
    }
  }

  lines
}

test "where groups can't be shared, the choice is close to the best of all choices" {
  (limit, record) = each(
    (1, Score { saved: 15041, rival: 15328, worst_percent: 57 }),
    (2, Score { saved: 22881, rival: 23522, worst_percent: 75 }),
    (3, Score { saved: 27249, rival: 28064, worst_percent: 78 }),
  )

  now = score(1000, seed => {
    lines = overlapping_classes(seed)
    (ours, best) = (saved(lines, limit), best_without_conditions(lines, limit))
    expect ours <= best
    (ours, best)
  })

  expect_no_worse(now, record)
}

test "where words collide, sharing saves more in all than the best choice without it" {
  (limit, record) = each(
    (1, Score { saved: 12149, rival: 7642, worst_percent: 100 }),
    (2, Score { saved: 14050, rival: 11184, worst_percent: 87 }),
    (3, Score { saved: 14376, rival: 12901, worst_percent: 88 }),
  )

  now = score(1000, seed => {
    lines = language(seed)
    (saved(lines, limit), best_without_conditions(lines, limit))
  })

  expect_no_worse(now, record)
}

// The words of one class that end alike, and the entries that a group would save on them.
data Batch { ending: Text, saving: Int }

// Classes that have no change in common. Each one's words have up to `most_endings` endings, which
// conditions can tell apart. Some of the changes are long.
fn separate_classes(seed: u32, most_endings: Int) -> (List<(Text, Text)>, List<Batch>) {
  var rng = random.new(seed), lines = List<(Text, Text)>(), batches = List<Batch>()
  var endings: List<Text> = ["at", "ét", "et", "an"]
  for class in 0..1 + rng.below(9) {
    strip = if rng.chance(0.2) { "rrrrrrrr" } else { "" }
    padding = "ó".repeat(rng.below(12))
    adds = List.filled_by(1 + rng.below(6), form => "_{class}_{form}{padding}")

    rng.shuffle(edit endings)
    for at, ending in endings.first_items(1 + rng.below(most_endings)) {
      word_count = (if at == 0 { 2 } else { 1 }) + rng.below(4)  // One word alone is irregular.
      batches.push(Batch { ending: ending + strip, saving: word_count * adds.size })
      for word in 0..word_count {
        root = "{class}-{word}{ending}"
        lines.push((root + strip, root + strip))
        for add in adds { lines.push((root + strip, root + add)) }
      }
    }
  }

  (lines, batches)
}

// A group can serve one batch of each ending, so the best choice is each ending's largest batches.
fn best_of_batches(batches: [Batch], limit: Size) -> Int {
  var most = 0
  for _, alike in batches.group_by(batch => batch.ending) {
    most += alike.map(batch => batch.saving).sorted().last_items(limit).sum()
  }

  most
}

type TightLimit = Int where 0 <= it <= 4

test "where classes have no change in common, the choice is the best there is" (
  seed: u32,
  limit: TightLimit,
) {
  (lines, batches) = separate_classes(seed, each(1, 4))
  expect saved(lines, limit) == best_of_batches(batches, limit)
}
