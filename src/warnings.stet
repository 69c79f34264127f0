// Signs that the files of a build that succeeded may not be fit to ship.
import ./affixes { Dictionary }
import ./hunspell { Files }
import ./list_reader { ListFile }
import ./report { entries_saved }
import ./saving { Destination }
import ./word_list { WordList }

pub spec fn count_amiss(source: ListFile, dictionary: Dictionary, files: Files) -> Int {
  [
    fits_vim(files.aff),
    fits_vim(files.dic),
    approves_enough_bases(source.list),
    source.cut_line is none,
    rules_pay_off(source.list, dictionary),
  ].count(is_fine => not is_fine)
}

// Returns every warning that applies, in the order that they're given.
pub fn for_build(
  source: ListFile,
  dictionary: Dictionary,
  files: Files,
  destination: Destination,
) -> List<Text> {
  claim result.size == count_amiss(source, dictionary, files)

  [
    long_line(destination.aff, files.aff),
    long_line(destination.dic, files.dic),
    wrong_columns(source.list),
    cut_short(source),
    many_rules(source.list, dictionary),
  ].filter_map(warning => warning)
}

// Vim misreads a line of this many bytes or more, not counting its newline.
const vim_line_limit = 500

spec fn fits_vim(text: Str) -> Bool {
  every line in text.lines() { line.size <= 499 }
}

fn long_line(file: Path, text: Str) -> Text? {
  claim (result is none) == fits_vim(text)

  at = try text.lines().find_where(line => line.size >= vim_line_limit)
  "{file.display()}:{at + 1}: Vim would misread this line, which has {vim_line_limit} bytes or more"
}

spec fn approves_enough_bases(list: WordList) -> Bool {
  4 * list.forms_by_base.count((base, _) => not list.approved.has(base)) <= list.forms_by_base.size
}

fn wrong_columns(list: WordList) -> Text? {
  claim (result is none) == approves_enough_bases(list)

  (unapproved, bases) = (list.unapproved_base_count(), list.forms_by_base.size)
  if 4 * unapproved <= bases { return none }

  "{unapproved.with_commas()} of {bases.with_commas()} base words are unapproved: "
    + "the columns should be the base word, then the form, then any label"
}

fn cut_short(source: ListFile) -> Text? {
  claim (result is none) == (source.cut_line is none)

  line_number = try source.cut_line
  "{source.name}:{line_number}: the last line has no newline, so the list may be cut short"
}

spec fn rules_pay_off(list: WordList, dictionary: Dictionary) -> Bool {
  dictionary.entries.size + dictionary.groups.sum(group => group.rules.size) <= list.approved.size
}

fn many_rules(list: WordList, dictionary: Dictionary) -> Text? {
  claim (result is none) == rules_pay_off(list, dictionary)

  (rules, saved) = (dictionary.rule_count(), entries_saved(list, dictionary))
  if rules <= saved { return none }

  "it took {rules.with_noun("rule")} to save {saved.with_noun("entry", "entries")}: "
    + "more groups may need fewer rules"
}
