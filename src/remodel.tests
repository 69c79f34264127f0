import random
import ./hunspell { Files }
import ./hunspell_reader
import ./model
import ./model_checker
import ./samples { language, language_with_participles, language_with_prefixes, list_from, list_of }

fn files_for(paradigms: Str, max_groups: Size) -> Files {
  hunspell.write(remodel(list_of(paradigms), max_groups))
}

const heading = "SET UTF-8\nFLAG num\n"

test "regular forms become rules, and irregular ones stay whole" {
  expect files_for("amar amo amé; cantar canto canté; dar doy di; ir voy", 9) == Files {
    aff: heading + "\nSFX 1 N 2\nSFX 1 ar o ar\nSFX 1 ar é ar\n",
    dic: "7\namar/1\ncantar/1\ndar\ndi\ndoy\nir\nvoy\n",
  }
}

const verbs = "amar amo amado amada; cantar canto cantado cantada"
const participles = "amado amada; cantado cantada"

test "a participle needs no entry of its own, even if it's also listed as a base word" {
  expect files_for("{verbs}; {participles}", 9).dic == "2\namar/1\ncantar/1\n"
}

test "such a word is still a stem if the limit leaves no group for its verb" {
  // These all end alike, so no group can be shared.
  derived = "moo mooloo mooloos; boo booloo booloos; mooloo mooloos; booloo booloos"
  paradigms = "{derived}; coo coos; goo goos; loo loos; woo woos; zoo zoos"
  expect files_for(paradigms, 2).dic == "7\nboo/2\ncoo/1\ngoo/1\nloo/1\nmoo/2\nwoo/1\nzoo/1\n"
  expect files_for(paradigms, 1).dic
    == "9\nboo\nbooloo/1\ncoo/1\ngoo/1\nloo/1\nmoo\nmooloo/1\nwoo/1\nzoo/1\n"
}

test "the limit keeps the groups that save the most" {
  // These all end alike, so no group can be shared.
  paradigms = "ban bans; can cans; pan pans; man maned maning; wan waned waning"
  expect files_for(paradigms, 2).dic == "5\nban/2\ncan/2\nman/1\npan/2\nwan/1\n"
  expect files_for(paradigms, 1).dic == "8\nban\nbans\ncan\ncans\nman/1\npan\npans\nwan/1\n"
  expect files_for(paradigms, 0).aff == heading
}

test "bundles share a group only if the limit calls for it" {
  paradigms = "cat cats; dog dogs; day days; city cities; fly flies"
  expect files_for(paradigms, 2).aff
    == heading + "\nSFX 1 N 1\nSFX 1 0 s .\n\nSFX 2 N 1\nSFX 2 y ies y\n"
  expect files_for(paradigms, 1) == Files {
    aff: heading + "\nSFX 1 N 3\nSFX 1 0 s [gt]\nSFX 1 0 s ay\nSFX 1 y ies [lt]y\n",
    dic: "5\ncat/1\ncity/1\nday/1\ndog/1\nfly/1\n",
  }
}

test "a word that no condition can tell from the others stays whole, and the rest still share" {
  nouns = "cat cats; dog dogs; pen pens; photo photos"
  expect files_for("{nouns}; box boxes; bus buses; potato potatoes", 1).dic
    == "8\nbox/1\nbus/1\ncat/1\ndog/1\npen/1\nphoto/1\npotato\npotatoes\n"
}

test "the best bundle gives up an ending on which another saves more" {
  nouns = "bat bats; cat cats; ban bans; can cans; bet bets; jet jets"
  expect files_for("{nouns}; eat eater eating; heat heater heating", 1).dic
    == "10\nban/1\nbat\nbats\nbet/1\ncan/1\ncat\ncats\neat/1\nheat/1\njet/1\n"
}

type SmallLimit = Int where 0 <= it <= 12

// A list of each kind that's drawn. A test that calls this is run on all three.
fn each_language(seed: u32) -> List<(Text, Text)> {
  each(language(seed), language_with_participles(seed), language_with_prefixes(seed))
}

fn dictionary_for(lines: [(Text, Text)], limit: Size, with_prefixes: Bool) -> Dictionary {
  list = list_from(lines)
  if with_prefixes { remodel_with_prefixes(list, limit) } else { remodel(list, limit) }
}

test "the files expand to exactly the listed forms" (seed: u32, limit: SmallLimit) {
  lines = each_language(seed)
  dictionary = dictionary_for(lines, limit, each(false, true))
  files = hunspell.write(dictionary)

  expect model_checker.expand(files.aff, files.dic) == Set.of(lines.map(((_, form)) => form))
  expect files.aff.count(" N ") + files.aff.count(" Y ") <= limit
  expect hunspell_reader.read(files) == dictionary
}

test "the order of the lines and repeated lines make no difference" (seed: u32, limit: SmallLimit) {
  (lines, with_prefixes) = each(
    (language(seed), false),
    (language_with_participles(seed), false),
    (language_with_prefixes(seed), true),
  )

  var rng = random.new(seed), jumbled = List<(Text, Text)>()
  for line in lines { jumbled.grow_by(1 + rng.below(3), line) }
  rng.shuffle(edit jumbled)
  expect dictionary_for(jumbled, limit, with_prefixes)
    == dictionary_for(lines, limit, with_prefixes)
}

test "only regular forms are saved, and only by regular changes" (seed: u32, limit: SmallLimit) {
  lines = language(seed)
  paradigms = model.paradigms(lines)
  dictionary = remodel(list_from(lines), limit)

  for (_, form) in lines {
    expect dictionary.entries.any(entry => entry.word == form) or model.is_regular(paradigms, form)
  }

  for group in dictionary.groups {
    for rule in group.rules {
      expect paradigms.any(paradigm => paradigm.forms.has((rule.strip, rule.add)))
    }
  }
}

test "with groups to spare, every regular form is saved unless it's a stem" (seed: u32) {
  lines = language(seed)
  paradigms = model.paradigms(lines)
  for entry in remodel(list_from(lines), hunspell.max_groups).entries {
    expect not model.is_regular(paradigms, entry.word) or model.is_stem(paradigms, entry.word)
  }
}

test "with groups to spare, there's no entry that the others could do without" (seed: u32) {
  lines = language_with_participles(seed)
  paradigms = model.paradigms(lines)
  words = remodel(list_from(lines), hunspell.max_groups).entries.map(entry => entry.word)
  needless = words.filter(word => {
    spellings = model.reach(paradigms, words.filter(other => other != word))
    lines.all(((_, form)) => spellings.has(form))
  })

  expect needless == []
}

// Assembly would hide a bad plan, by refusing its requests.
test "the search asks only for what it may have, and saves what it counted" (
  seed: u32,
  limit: SmallLimit,
) {
  list = list_from(each(language(seed), language_with_participles(seed)))
  gathered = bundles.gather(Grid.of_endings(changes.derive_endings(list)))
  plan = search(list, limit)
  dictionary = remodel(list, limit)

  for request in plan.requests { expect dictionary.entries.has(request) }
  expect list.approved.size - dictionary.entries.size >= plan.saving

  counted = gathered.first_items(limit).sum(bundle => bundles.total_saving(bundle.users))
  expect list.approved.size - dictionary.entries.size >= counted
}

test "with prefixes, the files are shorter or the same" (seed: u32, limit: SmallLimit) {
  list = list_from(each_language(seed))
  files = hunspell.write(remodel_with_prefixes(list, limit))
  without = hunspell.write(remodel(list, limit))
  expect files.dic.lines().size < without.dic.lines().size or files == without
}

test "with prefixes, every rule is a regular change" (seed: u32, limit: SmallLimit) {
  lines = language_with_prefixes(seed)
  (prefixes, endings) = (model.prefix_paradigms(lines), model.paradigms(lines))
  for group in remodel_with_prefixes(list_from(lines), limit).groups {
    for rule in group.rules {
      regular = if group.kind.side is :prefix { prefixes } else { endings }
      expect regular.any(paradigm => paradigm.forms.has((rule.strip, rule.add)))
    }
  }
}

test "with groups to spare, a word whose prefixes go with the same endings takes one entry" (
  seed: u32,
) {
  lines = language_with_prefixes(seed)
  words = model.words(lines)
  entries = remodel_with_prefixes(list_from(lines), hunspell.max_groups).entries
  for word in words {
    // Whatever its prefixes go with, the forms that take just one change are saved.
    var saved = word.prefixes.values() + word.endings.values()
    if Set.of(word.combined.map((_, forms) => forms.keys().sorted())).size == 1 {
      for _, forms in word.combined { saved.extend(forms.values()) }
    }

    for form in saved {
      expect words.any(other => other.stem == form) or not entries.any(entry => entry.word == form)
    }
  }
}

test "with groups to spare, the search for prefixes asks only for what it may have" (seed: u32) {
  list = list_from(language_with_prefixes(seed))
  for plan in prefixing.plans(list, hunspell.max_groups) {
    entries = assembly.assemble(list.approved, plan, hunspell.max_groups).entries
    for request in plan.requests { expect entries.has(request) }
  }
}

test "a prefixed word needs no entry of its own, even if it's also listed as a base word" {
  list = list_of("do dos undo undos; tie ties untie unties; undo undos; untie unties")
  expect hunspell.write(remodel_with_prefixes(list, 9)).dic == "2\ndo/1,2\ntie/1,2\n"
}

test "with prefixes too, a participle is still a stem if the limit leaves no group for its verb" {
  derived = "moo mooloo mooloos; boo booloo booloos; mooloo mooloos; booloo booloos"
  others = ["coo", "goo", "loo", "woo", "zoo"].map(word => "{word} {word}s un{word}").join("; ")
  expect hunspell.write(remodel_with_prefixes(list_of("{derived}; {others}"), 2)).dic
    == "9\nboo\nbooloo/1\ncoo/1,2\ngoo/1,2\nloo/1,2\nmoo\nmooloo/1\nwoo/1,2\nzoo/1,2\n"
}

test "a gap in one word's forms costs no other word an entry" {
  complete = "do dos dod undo undos undod; tie ties tied untie unties untied"
  gap = each("age ages aged unage unages", "age ages aged unage", "age aged unage unaged")
  entries = remodel_with_prefixes(list_of("{complete}; {gap}"), 9).entries
  expect entries.map(entry => entry.word) == ["age", "do", "tie"]
}
