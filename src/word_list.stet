// The academy's list: which spellings are approved, and the word and label that each is a form of.
import ./hunspell

pub table Problem | message: Str {
  not_utf8        | "the line isn't UTF-8"
  too_many_fields | "expected a base word, a form and a label at most, with tabs between them"
  empty_word      | "a base word or a form is empty"
  stray_space     | "a word begins or ends with a space or a byte-order mark"
  stray_mark      | "a word begins or ends with an invisible direction mark"
  unwritable      | "a word has a control character, or looks to Hunspell like a note, as in \"a po:b\""
  garbled_label   | "the label has a control character"
}

// One line of the list. The label is empty if there's none.
pub data Listing { base: Str, form: Str, label: Str = "" }

pub spec fn Listing.gives(self, label: Text, spelling: Text) -> Bool {
  label != "" and label == @label and spelling == @form
}

// These can't be seen at a word's end, where they'd make it another word. The joiners U+200C and
// U+200D aren't among them, since some scripts end words with those.
fn is_stray(letter: Char) -> Bool {
  letter.is_space() or letter is '\u{200b}' | '\u{2060}' | '\u{feff}'
}

// Nor can these, which come with text that's pasted from Hebrew or Arabic.
fn is_direction_mark(letter: Char) -> Bool {
  letter is '\u{61c}' | '\u{200e}' | '\u{200f}' | '\u{202a}'..='\u{202e}' | '\u{2066}'..='\u{2069}'
}

fn check_word(word: Str) {
  (some(first), some(last)) = (word.chars.first(), word.chars.last()) else fail Problem.empty_word
  if word.has_controls() { fail Problem.unwritable }  // So a stray CR isn't called a space.
  if is_direction_mark(first) or is_direction_mark(last) { fail Problem.stray_mark }
  if is_stray(first) or is_stray(last) { fail Problem.stray_space }
  if not hunspell.can_list(word) { fail Problem.unwritable }
}

// What a line means: its form is its second field, or its only one, byte for byte.
pub spec fn line_approves(line: [u8], spelling: Text) -> Bool {
  fields = line.parts('\t')
  line.utf8() is some(text)
    and not text.is_blank()
    and fields.get(min(fields.size - 1, 1)) == spelling.bytes
}

// Its label is its third field, without the spaces around it.
pub spec fn line_gives(line: [u8], label: Text, spelling: Text) -> Bool {
  line_approves(line, spelling)
    and label != ""
    and line.parts('\t') is [_, _, third]
    and third.trim() == label.bytes
}

// Returns none for a blank line. A word that's alone on its line is its own base.
pub fn parse_line(line: [u8]) -> Listing? {
  claim if succeeds {
    every spelling: Text {
      line_approves(line, spelling) == (result is some(listing) and listing.form == spelling)
    }
  }

  claim if succeeds {
    every label: Text {
      every spelling: Text {
        line_gives(line, label, spelling)
          == (result is some(listing) and listing.gives(label, spelling))
      }
    }
  }

  text = line.utf8() else fail Problem.not_utf8
  if text.is_blank() { return none }

  listing = match text.split('\t').list() {
    [word] => Listing { base: word, form: word }
    [base, form] => Listing { base, form }
    [base, form, label] => Listing { base, form, label: label.trim() }
    else => fail Problem.too_many_fields
  }

  check_word(listing.base)
  check_word(listing.form)

  // The report couldn't show such a label, and a stray CR in it may hide the words that follow.
  if listing.label.has_controls() { fail Problem.garbled_label }

  listing
}

// A spelling's position in `WordList.approved`.
pub type SpellingId = Size

pub type WordList {
  pub readonly approved: Set<Text> = Set(),
  pub readonly forms_by_base: Map<Text, List<SpellingId>> = Map(),   // These may have repeats.
  pub readonly forms_by_label: Map<Text, List<SpellingId>> = Map(),  // So may these.
}
  claim every _, forms in @forms_by_label {
    not forms.is_empty() and every form in forms { form < @approved.size }
  }

// Whether the list gives this label to this spelling.
pub spec fn WordList.gives(self, label: Text, spelling: Text) -> Bool {
  @forms_by_label.get(label) is some(forms)
    and @approved.position(spelling) is some(form)
    and forms.has(form)
}

pub spec fn WordList.has_label(self, label: Text) -> Bool {
  any spelling: Text { @gives(label, spelling) }
}

pub fn WordList.new() -> WordList {
  claim result.approved.is_empty() and result.forms_by_label.is_empty()

  WordList {}
}

pub fn WordList.add(edit self, listing: Listing) {
  // A line approves its form, and nothing else, not even its base word.
  claim every spelling: Text {
    @approved.has(spelling) == ((old @approved).has(spelling) or spelling == listing.form)
  }

  // Its label, if it has one, is kept for that form, and no other label comes or goes.
  claim every label: Text {
    every spelling: Text {
      @gives(label, spelling)
        == ((old self).gives(label, spelling) or listing.gives(label, spelling))
    }
  }

  @approved.add(listing.form)
  id = @approved.position(listing.form) else panic("the form was just added")
  @forms_by_base.get_or_insert(listing.base, []).push(id)
  if not listing.label.is_empty() { @forms_by_label.get_or_insert(listing.label, []).push(id) }
}

pub fn WordList.spelling(self, id: SpellingId) -> Str { @approved.key_at(id) }

pub fn WordList.unapproved_base_count(self) -> Size {
  @forms_by_base.count((base, _) => not @approved.has(base))
}
