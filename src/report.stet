// Tells the user what was saved, and which grammatical labels were lost.
import unicode
import ./affixes { Dictionary }
import ./word_list { WordList }

// The dictionary has no place for labels, so every label in the list is lost.
pub data LostLabel { label: Text, spelling_count: Int, example: Text }

fn lost_label(list: WordList, label: Str) -> LostLabel {
  forms = Set.of(list.forms_by_label[label]).into_list()
  first = forms.min_by(form => list.spelling(form)) else panic("a label is listed with a form")
  LostLabel { label, spelling_count: forms.size, example: list.spelling(first) }
}

pub fn lost_labels(list: WordList) -> List<LostLabel> {
  // Every label of the list is reported, and no other, each with a spelling that had it.
  claim every label: Text {
    if list.has_label(label) { result.any(lost => lost.label == label) }
  }

  claim every lost in result { list.gives(lost.label, lost.example) }

  list.forms_by_label.keys().sorted().map(label => lost_label(list, label))
}

fn label_rows(list: WordList) -> List<List<Text>> {
  // Below the heading, every label of the list has a row, and no other does.
  claim result.size >= 1 and every row in result { row.size == 3 }
  claim every label: Text {
    if list.has_label(label) { result[1..].any(row => row[0] == label) }
  }

  claim every row in result[1..] { list.gives(row[0], row[2]) }

  var rows: List<List<Text>> = [["Lost label", "Spellings", "Example"]]
  for lost in lost_labels(list) {
    rows.push([lost.label, lost.spelling_count.with_commas(), lost.example])
  }

  rows
}

const label_columns: List<unicode.Align> = [:left, :right, :left]

pub fn entries_saved(list: WordList, dictionary: Dictionary) -> Int {
  list.approved.size - dictionary.entries.size
}

pub fn report(
  list: WordList,
  dictionary: Dictionary,
  max_groups: Int,
  with_prefixes: Bool,
) -> Text {
  // If the list has any label, the report ends with the whole table of them.
  claim if (any label: Text { list.has_label(label) }) {
    result.ends_with(unicode.format_table(label_rows(list), label_columns))
  }

  entries = dictionary.entries
  whole = entries.count(entry => entry.groups.is_empty())
  labels = list.forms_by_label
  var figures: List<(Text, Int)> = [
    ("Approved spellings", list.approved.size),
    ("Entries", entries.size),
    ("  stems with groups", entries.size - whole),
    ("  kept whole", whole),
    ("Entries saved", entries_saved(list, dictionary)),
    ("Groups", dictionary.groups.size),
  ]

  if with_prefixes {
    figures.push(("  of prefixes", dictionary.groups.count(group => group.kind.side is :prefix)))
  }

  figures += [
    ("  allowed", max_groups),
    ("Rules", dictionary.rule_count()),
    ("Unapproved base words", list.unapproved_base_count()),
    ("Labels lost", labels.size),
  ]

  rows: List<List<Text>> = figures.map(((name, figure)) => [name, figure.with_commas()])
  summary = unicode.format_table(rows, [:left, :right])
  if labels.is_empty() { return summary }

  "{summary}\n{unicode.format_table(label_rows(list), label_columns)}"
}
