// A slow, plain account of which forms are regular, written from NOTES.md. It calls nothing of the
// program's, so that one slip can't change both.

// What's stripped, and what's added.
pub type Change = (Text, Text)

// A stem, and its regular forms.
pub data Paradigm { stem: Text, forms: Map<Change, Text> }

fn shared_start(a: Str, b: Str) -> Text {
  var start = ""
  for letter in a.chars {
    if not b.starts_with("{start}{letter}") { break }
    start.push_char(letter)
  }

  start
}

fn stem_of(lines: [(Text, Text)], base: Str) -> Text {
  if lines.any(line => line.1 == base) { return base }

  var forms = lines.filter(line => line.0 == base).map(line => line.1).sorted()
  forms.sort_by(form => (-shared_start(base, form).size, form.char_count()))
  forms[0]
}

fn change_of(stem: Str, form: Str) -> Change? {
  root = shared_start(stem, form)
  if root == "" or stem == form or stem.ends_with("\\") { return none }

  if_writable(stem[root.size..], form[root.size..])
}

fn prefix_change_of(stem: Str, form: Str) -> Change? {
  if stem == form or stem.ends_with("\\") { return none }

  // The smallest change is the one that strips least.
  for cut in 0..stem.size {
    if stem.is_boundary(cut) and form.strip_suffix(stem[cut..]) is some(add) {
      return if_writable(stem[..cut], add)
    }
  }

  none
}

fn if_writable(strip: Str, add: Str) -> Change? {
  if [strip, add].any(ending => ending == "0" or ending.has(' ') or ending.has('/')) { return none }
  if strip.chars.any(letter => letter is '[' | ']' | '.' | '^' | '\\') { return none }

  (strip, add)
}

// Each line is a base word and a form. A change is regular if two stems have it.
fn regular_by(lines: [(Text, Text)], find_change: fn(Str, Str) -> Change?) -> List<Paradigm> {
  var by_stem = Map<Text, Map<Change, Text>>()
  for (base, form) in lines {
    stem = stem_of(lines, base)
    if find_change(stem, form) is some(change) { by_stem.get_or_insert(stem, Map())[change] = form }
  }

  var found = List<Paradigm>()
  for stem, forms in by_stem {
    var regular = copy forms
    regular.retain((change, _) => by_stem.any((other, its) => other != stem and its.has(change)))
    if not regular.is_empty() { found.push(Paradigm { stem, forms: regular }) }
  }

  found
}

pub fn paradigms(lines: [(Text, Text)]) -> List<Paradigm> { regular_by(lines, change_of) }

pub fn prefix_paradigms(lines: [(Text, Text)]) -> List<Paradigm> {
  regular_by(lines, prefix_change_of)
}

// A stem and its regular forms. `combined` has, for each prefix, the form that it makes with each
// ending that it goes with.
pub data Word {
  stem: Text,
  prefixes: Map<Change, Text> = Map(),
  endings: Map<Change, Text> = Map(),
  combined: Map<Change, Map<Change, Text>> = Map(),
}

pub fn words(lines: [(Text, Text)]) -> List<Word> {
  var found = Map<Text, Word>()
  for each in paradigms(lines) {
    found[each.stem] = Word { stem: each.stem, endings: each.forms }
  }

  for each in prefix_paradigms(lines) {
    edit word = found.get_or_insert(each.stem, Word { stem: each.stem })
    word.prefixes = each.forms
    for prefix, _ in each.forms {
      var forms = Map<Change, Text>()
      for ending, inflected in word.endings {
        root = inflected.strip_prefix(prefix.0) else continue
        form = prefix.1 + root
        if root != ""
            and lines.any(line => line.1 == form and stem_of(lines, line.0) == each.stem) {
          forms[ending] = form
        }
      }

      word.combined[prefix] = forms
    }
  }

  found.values()
}

// Every spelling that these words could give, if they were the entries and had any groups.
pub fn reach(paradigms: [Paradigm], words: [Text]) -> Set<Text> {
  var spellings = Set.of(words)
  for paradigm in paradigms {
    if words.has(paradigm.stem) { spellings.extend(paradigm.forms.values()) }
  }

  spellings
}

pub fn is_stem(paradigms: [Paradigm], word: Str) -> Bool {
  paradigms.any(paradigm => paradigm.stem == word)
}

pub fn is_regular(paradigms: [Paradigm], word: Str) -> Bool {
  paradigms.any(paradigm => paradigm.forms.any((_, form) => form == word))
}
