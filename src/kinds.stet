// Gathers a language's changes into bundles of four kinds: prefixes and endings, Y and N.
//
// A change in a stem's combination needs a Y group, and saves the combined forms too. The stem's
// other changes need N groups. A stem with no combination can use either, so it shares the groups
// of whichever stems it's like, so long as it doesn't get a Y group at both sides.
import ./affixes { Kind, Side }
import ./bundles { Bundle }
import ./changes { ChangeId, Derivation, Inflection, Stem }
import ./paradigms { Language, Paradigm }
import ./word_list { SpellingId }

// The search's table for one side. A stem has a row for each kind, and a change that some stem
// combines has a second column, for the Y rows.
type Table { derivation: Derivation, worth: List<u32>, y_columns: Map<ChangeId, ChangeId> = Map() }

fn Table.add_row(edit self, paradigm: Paradigm, kind: Kind, take inflections: List<Inflection>) {
  if inflections.is_empty() { return }

  inflections.sort_by(each => each.change)
  @derivation.stems.push(Stem {
    word: paradigm.word,
    spelling: paradigm.spelling,
    kind,
    inflections,
  })
}

// Returns the cell for a change that's combined with `partners` others. It's given a form of its
// own, since the combined forms are still to be made even if its plain form has been.
fn Table.combined_cell(edit self, change: ChangeId, partners: Int) -> Inflection {
  if not @y_columns.has(change) {
    @y_columns[change] = @derivation.changes.size
    @derivation.changes.push(@derivation.changes[change])
  }

  @worth.push(u32(1 + partners))
  Inflection { change: @y_columns[change], form: @worth.size - 1 }
}

fn gather_side(
  language: Language,
  left_out: Set<SpellingId>,
  side: Side,
  only_n: Set<Text>,
) -> List<Bundle> {
  var table = Table {
    derivation: Derivation {
      changes: if side is :prefix { language.prefixes } else { language.endings },
      stems: [],
      spelling_count: language.spelling_count,
    },
    worth: List.filled(language.spelling_count, u32(1)),
  }

  for paradigm in language.paradigms {
    if left_out.has(paradigm.spelling) { continue }

    table.worth[paradigm.spelling] = 0
    table.add_row(paradigm, Kind { side }, paradigm.alone.at(side))
    combination = paradigm.combination else continue
    for form in combination.parts.forms() + combination.forms { table.worth[form] = 0 }

    parts = combination.parts.at(side)
    partners = combination.forms.size / parts.size
    cells = parts.map(each => table.combined_cell(each.change, partners))
    table.add_row(paradigm, Kind { side, combines: true }, cells)
  }

  for paradigm in language.paradigms {
    if left_out.has(paradigm.spelling) or only_n.has(paradigm.word) { continue }
    if paradigm.combination is not none { continue }

    cells = paradigm.alone.at(side).filter_map(each => Inflection {
      change: try table.y_columns.get(each.change),
      form: each.form,
    })

    table.add_row(paradigm, Kind { side, combines: true }, cells)
  }

  bundles.gather_by_worth(table.derivation, table.worth)
}

// The stems in `left_out` get no bundles.
pub fn gather(language: Language, left_out: Set<SpellingId>) -> List<Bundle> {
  endings = gather_side(language, left_out, :ending, Set())
  var with_y_endings = Set<Text>()
  for bundle in endings {
    if bundle.kind.combines { with_y_endings.extend(bundle.users.map(user => user.word)) }
  }

  endings + gather_side(language, left_out, :prefix, with_y_endings)
}
