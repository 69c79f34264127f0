// How good the choice of groups is when there are prefixes, compared with the best of all choices.
import random
import ./remodel { remodel_with_prefixes }
import ./samples { list_from }
import ./scores { Score, expect_no_worse, score }

// The first of each is for the forms that have none.
const prefixes: List<Text> = ["", "x", "y"]
const endings: List<Text> = ["", "b", "c", "d", "e"]

// A set of a word's forms, with a bit for each prefix and ending.
type Forms = u32

fn form_bit(prefix: Int, ending: Int) -> Forms { u32(1) << (prefix * endings.size + ending) }

// Words fall into classes, each with some prefixes, and some endings that these go with or don't.
// A few forms are missing.
fn drawn_words(seed: u32) -> List<Forms> {
  var rng = random.new(seed), words = List<Forms>()
  for _ in 0..1 + rng.below(3) {
    has_prefix = List.filled_by(prefixes.size, at => at == 0 or rng.chance(0.5))
    has_ending = List.filled_by(endings.size, at => at == 0 or rng.chance(0.5))
    share = [0.0, 0.5, 1.0, 1.0][rng.below(4)]
    combines = List.filled_by(endings.size, at => at == 0 or rng.chance(share))
    for _ in 0..2 + rng.below(4) {
      var forms = form_bit(0, 0)
      for prefix in 0..prefixes.size {
        for ending in 0..endings.size {
          is_usual = has_prefix[prefix] and has_ending[ending] and (prefix == 0 or combines[ending])
          if is_usual and rng.chance(0.95) { forms |= form_bit(prefix, ending) }
        }
      }

      words.push(forms)
    }
  }

  words
}

// The words all begin and end alike, so that no condition can tell them apart.
fn saved(words: [Forms], limit: Size) -> Int {
  var lines = List<(Text, Text)>()
  for at, forms in words {
    stem = "aa{at}oo"
    for prefix, beginning in prefixes {
      for ending, end in endings {
        if (forms & form_bit(prefix, ending)) != 0 { lines.push((stem, beginning + stem + end)) }
      }
    }
  }

  lines.size - remodel_with_prefixes(list_from(lines), limit).entries.size
}

// Some groups that a word could be given: all that they make alone, and what the Y groups make.
data Choice { alone: Forms = 0, y_prefixes: Forms = 0, y_endings: Forms = 0 }

fn Choice.plus(self, other: Choice) -> Choice {
  Choice {
    alone: @alone | other.alone,
    y_prefixes: @y_prefixes | other.y_prefixes,
    y_endings: @y_endings | other.y_endings,
  }
}

// Multiplying shifts the endings' bits to each prefix's place.
fn Choice.forms(self) -> Forms { @alone | (@y_prefixes * @y_endings) }

fn possible_groups(words: [Forms]) -> List<Choice> {
  var groups = List<Choice>()
  for is_prefix in [true, false] {
    var sets: List<Forms> = [0]
    for at in 1..if is_prefix { prefixes.size } else { endings.size } {
      change = if is_prefix { form_bit(at, 0) } else { form_bit(0, at) }
      is_regular = words.count(forms => (forms & change) != 0) >= 2
      if is_regular { sets.append(sets.map(others => others | change)) }
    }

    for alone in sets[1..] {
      groups.push(Choice { alone })
      groups.push(
        if is_prefix {
          Choice { alone, y_prefixes: alone }
        } else {
          Choice { alone, y_endings: alone }
        }
      )
    }
  }

  groups
}

// Tries every way to add `limit` more groups, and gives each word the best choice that it may have.
fn most_saved(words: [Forms], groups: [Choice], limit: Int, choices: [Choice]) -> Int {
  var most = 0
  if limit == 0 or groups.is_empty() {
    for approved in words {
      var best = 0
      for choice in choices {
        if (choice.forms() & ~approved) == 0 { best = max(best, Int(choice.forms().count_ones())) }
      }

      most += best
    }

    return most
  }

  for at, group in groups {
    wider = choices + choices.map(choice => choice.plus(group))
    most = max(most, most_saved(words, groups[at + 1..], limit - 1, wider))
  }

  most
}

test "where groups can't be shared, the choice is close to the best of all choices" {
  set_time_limit(120s)
  (limit, record) = each(
    (1, Score { saved: 4811, rival: 4813, worst_percent: 83 }),
    (2, Score { saved: 9241, rival: 9321, worst_percent: 80 }),
    (3, Score { saved: 11203, rival: 11441, worst_percent: 80 }),
  )

  now = score(500, seed => {
    words = drawn_words(seed)
    ours = saved(words, limit)
    best = most_saved(words, possible_groups(words), limit, [Choice {}])
    expect ours <= best
    (ours, best)
  })

  expect_no_worse(now, record)
}
