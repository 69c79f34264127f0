// Helpers for the tests of several modules.
import random
import ./word_list { Listing, WordList }

// Reads paradigms such as "go goes went; cat cats", and returns each line's base word and form. The
// first word of each is its base, and is approved unless it ends in a dash.
pub fn lines_of(paradigms: Str) -> List<(Text, Text)> {
  var lines = List<(Text, Text)>()
  for paradigm in paradigms.split(';') {
    base = paradigm.words().first() else continue
    for form in paradigm.words() {
      if not form.ends_with("-") { lines.push((base, form)) }
    }
  }

  lines
}

pub fn list_from(lines: [(Text, Text)]) -> WordList {
  var list = WordList.new()
  for (base, form) in lines { list.add(Listing { base, form }) }
  list
}

// Writes the lines as a list's file has them.
pub fn text_from(lines: [(Text, Text)]) -> Text {
  lines.map(((base, form)) => "{base}\t{form}\n").join("")
}

pub fn list_of(paradigms: Str) -> WordList { list_from(lines_of(paradigms)) }
pub fn text_of(paradigms: Str) -> Text { text_from(lines_of(paradigms)) }

const plain_letters: List<Text> = ["a", "b", "é", "è", "A", "e\u{301}"]
const awkward_letters: List<Text> = ["a", "é", "0", ".", "/", "\\", "[", "]", "^", "-", " a", "#"]

pub fn any_word(edit rng: random.Rng, letters: [Text], least: Int, most: Int) -> Text {
  var word = ""
  for _ in 0..least + rng.below(most - least + 1) { word.add(letters[rng.below(letters.size)]) }
  word
}

// A small language with few letters, so that its words often collide. Some forms are missing.
pub fn language(seed: u32) -> List<(Text, Text)> {
  var rng = random.new(seed), lines = List<(Text, Text)>()
  letters = if rng.chance(0.6) { plain_letters } else { awkward_letters }
  for _ in 0..1 + rng.below(5) {
    var endings = List<Text>()
    for _ in 0..2 + rng.below(4) { endings.push(any_word(edit rng, letters, 0, 2)) }
    for _ in 0..1 + rng.below(8) {
      root = any_word(edit rng, letters, 1, 3)
      for ending in endings {
        if rng.chance(0.9) { lines.push((root.trim() + endings[0], root.trim() + ending)) }
      }
    }
  }

  lines
}

// A language in which some forms are also listed as base words, with some of their word's forms.
pub fn language_with_participles(seed: u32) -> List<(Text, Text)> {
  var rng = random.new(seed), lines = language(seed)
  for (base, participle) in language(seed) {
    if not rng.chance(0.2) { continue }

    for (other, form) in language(seed) {
      if other == base and rng.chance(0.7) { lines.push((participle, form)) }
    }
  }

  lines
}

// The same kind of language, whose classes also have prefixes. These go with all of the endings,
// with some or with none. In half of the languages, some forms are missing.
pub fn language_with_prefixes(seed: u32) -> List<(Text, Text)> {
  var rng = random.new(seed), lines = List<(Text, Text)>()
  letters = if rng.chance(0.7) { plain_letters } else { awkward_letters }
  share_listed = if rng.chance(0.5) { 1.0 } else { 0.9 }
  for _ in 0..1 + rng.below(4) {
    beginnings = List.filled_by(1 + rng.below(4), _ => "{any_word(edit rng, letters, 0, 2).trim()}")
    endings = List.filled_by(1 + rng.below(5), _ => any_word(edit rng, letters, 0, 2))
    combining = 1 + rng.below(endings.size)
    for _ in 0..1 + rng.below(6) {
      root = any_word(edit rng, letters, 1, 3)
      for at, beginning in beginnings {
        for ending in if at == 0 { endings[..] } else { endings[..combining] } {
          if not rng.chance(share_listed) { continue }

          lines.push((beginnings[0] + root.trim() + endings[0], beginning + root.trim() + ending))
        }
      }
    }
  }

  lines
}
