// Signs that the files of a build that succeeded may not be fit to ship.
import ./affixes { Dictionary }
import ./report { entries_saved }
import ./word_list { WordList }

// Vim misreads a line of this many bytes or more, not counting its newline.
const vim_line_limit = 500

pub spec fn fits_vim(text: Str) -> Bool {
  every line in text.lines() { line.size <= 499 }
}

pub fn long_line(file: Path, text: Str) -> Text? {
  claim (result is none) == fits_vim(text)

  at = try text.lines().find_where(line => line.size >= vim_line_limit)
  "{file.display()}:{at + 1}: Vim would misread this line, which has {vim_line_limit} bytes or more"
}

pub spec fn approves_enough_bases(list: WordList) -> Bool {
  4 * list.forms_by_base.count((base, _) => not list.approved.has(base)) <= list.forms_by_base.size
}

pub fn wrong_columns(list: WordList) -> Text? {
  claim (result is none) == approves_enough_bases(list)

  (unapproved, bases) = (list.unapproved_base_count(), list.forms_by_base.size)
  if 4 * unapproved <= bases { return none }

  "{unapproved.with_commas()} of {bases.with_commas()} base words are unapproved: "
    + "the columns should be the base word, then the form, then any label"
}

pub fn cut_short(file: Str, line_number: Int) -> Text {
  "{file}:{line_number}: the last line has no newline, so the list may be cut short"
}

pub spec fn rules_pay_off(list: WordList, dictionary: Dictionary) -> Bool {
  dictionary.entries.size + dictionary.groups.sum(group => group.rules.size) <= list.approved.size
}

pub fn many_rules(list: WordList, dictionary: Dictionary) -> Text? {
  claim (result is none) == rules_pay_off(list, dictionary)

  (rules, saved) = (dictionary.rule_count(), entries_saved(list, dictionary))
  if rules <= saved { return none }

  "it took {rules.with_noun("rule")} to save {saved.with_noun("entry", "entries")}: "
    + "more groups may need fewer rules"
}
