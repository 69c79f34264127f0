// A slow, plain account of which forms are regular, written from NOTES.md. It calls nothing of the
// program's, so that one slip can't change both.

// What's stripped, and what's added.
pub type Change = (Text, Text)

// A stem, and its regular forms.
pub data Paradigm { stem: Text, forms: Map<Change, Text> }

fn shared_start(a: Str, b: Str) -> Text {
  var start = ""
  for letter in a.chars {
    if not b.starts_with("{start}{letter}") { break }
    start.push_char(letter)
  }

  start
}

fn stem_of(lines: [(Text, Text)], base: Str) -> Text {
  if lines.any(line => line.1 == base) { return base }

  var forms = lines.filter(line => line.0 == base).map(line => line.1).sorted()
  forms.sort_by(form => (-shared_start(base, form).size, form.char_count()))
  forms[0]
}

fn change_of(stem: Str, form: Str) -> Change? {
  root = shared_start(stem, form)
  if root == "" or stem == form or stem.ends_with("\\") { return none }

  (strip, add) = (stem[root.size..], form[root.size..])
  if [strip, add].any(ending => ending == "0" or ending.has(' ') or ending.has('/')) { return none }
  if strip.chars.any(letter => letter is '[' | ']' | '.' | '^' | '\\') { return none }

  (strip, add)
}

// Each line is a base word and a form. A change is regular if two stems have it.
pub fn paradigms(lines: [(Text, Text)]) -> List<Paradigm> {
  var by_stem = Map<Text, Map<Change, Text>>()
  for (base, form) in lines {
    stem = stem_of(lines, base)
    if change_of(stem, form) is some(change) { by_stem.get_or_insert(stem, Map())[change] = form }
  }

  var found = List<Paradigm>()
  for stem, forms in by_stem {
    var regular = copy forms
    regular.retain((change, _) => by_stem.any((other, its) => other != stem and its.has(change)))
    if not regular.is_empty() { found.push(Paradigm { stem, forms: regular }) }
  }

  found
}

// Every spelling that these words could give, if they were the entries and had any groups.
pub fn reach(paradigms: [Paradigm], words: [Text]) -> Set<Text> {
  var spellings = Set.of(words)
  for paradigm in paradigms {
    if words.has(paradigm.stem) { spellings.extend(paradigm.forms.values()) }
  }

  spellings
}

pub fn is_stem(paradigms: [Paradigm], word: Str) -> Bool {
  paradigms.any(paradigm => paradigm.stem == word)
}

pub fn is_regular(paradigms: [Paradigm], word: Str) -> Bool {
  paradigms.any(paradigm => paradigm.forms.any((_, form) => form == word))
}
