// Helpers for the tests of several modules.
import ./word_list { Listing, WordList }

// Reads paradigms such as "go goes went; cat cats". The first word of each is its base, and is
// approved unless it ends in a dash.
pub fn list_of(paradigms: Str) -> WordList {
  var list = WordList.new()
  for paradigm in paradigms.split(';') {
    base = paradigm.words().first() else continue
    for form in paradigm.words() {
      if not form.ends_with("-") { list.add(Listing { base, form }) }
    }
  }

  list
}
