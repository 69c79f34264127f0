// Gathers a language's changes into bundles of four kinds: prefixes and endings, Y and N.
//
// A change in a stem's combination needs a Y group, and saves the combined forms too. The stem's
// other changes need N groups. A stem with no combination can use either, so it shares the groups
// of whichever stems it's like, so long as it doesn't get a Y group at both sides.
import ./affixes { Kind, Side }
import ./bundles { Bundle }
import ./changes { ChangeId }
import ./grid { Cell, ColumnId, Grid, Row, cell_for }
import ./paradigms { Combination, Language, Paradigm }
import ./word_list { SpellingId }

// The grid for one side. A stem may have an N row and a Y row, and no bundle may mix the kinds. So
// N rows use each change's first column, and a change that some stem combines has a second for Y.
type SideGrid { side: Side, grid: Grid, y_columns: Map<ChangeId, ColumnId> = Map() }

fn SideGrid.add_n_row(edit self, paradigm: Paradigm) {
  @grid.close_spelling(paradigm.spelling)  // It needs its entry for its own groups.
  cells = paradigm.alone.at(@side).map(cell_for)
  @grid.add_row(Row { word: paradigm.word, kind: Kind { side: @side }, cells })
}

// Each cell gets a goal of its own, in place of its form's. The form may be a stem, or be made by
// another word, and the change is still needed for the combined forms.
fn SideGrid.add_combined_row(edit self, word: Str, combination: Combination) {
  for form in combination.parts.forms() + combination.forms { @grid.close_spelling(form) }

  parts = combination.parts.at(@side)
  var cells = List<Cell>()
  for part in parts {
    if not @y_columns.has(part.change) {
      @y_columns[part.change] = @grid.add_second_column(part.change)
    }

    cells.push(Cell { column: @y_columns[part.change], goal: @grid.add_goal() })
  }

  partners = combination.forms.size / parts.size
  @grid.add_row(Row { word, kind: Kind { side: @side, combines: true }, cells, partners })
}

// Lets a stem with no combination use the Y columns that others have opened. These cells have the
// same goals as those of its N row, so each form is saved by one or the other.
fn SideGrid.add_sharing_row(edit self, paradigm: Paradigm) {
  cells = paradigm.alone.at(@side)
    .filter_map(each => Cell { ..cell_for(each), column: try @y_columns.get(each.change) })

  @grid.add_row(Row { word: paradigm.word, kind: Kind { side: @side, combines: true }, cells })
}

// A word in `only_n` shares no Y bundles, though it still has those of its own combination.
fn gather_side(
  language: Language,
  left_out: Set<SpellingId>,
  side: Side,
  only_n: Set<Text>,
) -> List<Bundle> {
  columns = if side is :prefix { language.prefixes } else { language.endings }
  var found = SideGrid { side, grid: Grid(columns, language.spelling_count) }
  for paradigm in language.paradigms {
    if left_out.has(paradigm.spelling) { continue }

    found.add_n_row(paradigm)
    if paradigm.combination is some(combination) {
      found.add_combined_row(paradigm.word, combination)
    }
  }

  // This takes a second pass, since the Y columns aren't known until every combination is in.
  for paradigm in language.paradigms {
    if left_out.has(paradigm.spelling) or only_n.has(paradigm.word) { continue }

    if paradigm.combination is none { found.add_sharing_row(paradigm) }
  }

  bundles.gather(found.grid)
}

// The stems in `left_out` get no bundles.
pub fn gather(language: Language, left_out: Set<SpellingId>) -> List<Bundle> {
  endings = gather_side(language, left_out, :ending, Set())
  var with_y_endings = Set<Text>()
  for bundle in endings {
    if bundle.kind.combines { with_y_endings.extend(bundle.users.map(user => user.word)) }
  }

  endings + gather_side(language, left_out, :prefix, with_y_endings)
}
