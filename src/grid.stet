// What the search for bundles works on: a row for each stem, and a column for each change.
//
// A row has a cell for each change that its stem has, and each cell has a *goal*, which is what a
// rule would make there. Two cells may have one goal, as ax and axe have "axes". So a goal is open
// until one of them is used, and only an open goal saves anything.
import ./affixes { Kind }
import ./changes { Change, ChangeId, Derivation, Inflection }
import ./word_list { SpellingId }

// Positions in a Grid's lists.
pub type RowId = Size
pub type ColumnId = Size
pub type GoalId = Size

pub data Cell { column: ColumnId, goal: GoalId }

// Some changes of one stem, for groups of this kind to make. If they're its combination, each goes
// with `partners` changes at the other side of the word.
pub data Row { word: Text, kind: Kind = Kind {}, cells: List<Cell>, partners: Int = 0 }

// The entries that an open cell saves: one for its own form, and one with each partner.
pub fn Row.cell_saving(self) -> Int { 1 + @partners }

pub type Grid {
  pub readonly columns: List<Change>,
  pub readonly rows: List<Row> = [],  // Each one's cells are in order of their columns.
  pub readonly is_open: List<Bool>,   // For each goal.
}

// It begins with a column for each change and a goal for each spelling, at the same positions.
pub fn Grid.new(take columns: List<Change>, spelling_count: Size) -> Grid {
  Grid { columns, is_open: List.filled(spelling_count, true) }
}

pub fn cell_for(inflection: Inflection) -> Cell {
  Cell { column: inflection.change, goal: inflection.form }
}

pub fn Grid.add_second_column(edit self, change: ChangeId) -> ColumnId {
  @columns.push(@columns[change])
  @columns.size - 1
}

// Adds an open goal that's no spelling's.
pub fn Grid.add_goal(edit self) -> GoalId {
  @is_open.push(true)
  @is_open.size - 1
}

pub fn Grid.add_row(edit self, take row: Row) {
  if row.cells.is_empty() { return }

  row.cells.sort_by(cell => cell.column)
  @rows.push(row)
}

pub fn Grid.close(edit self, goal: GoalId) { @is_open[goal] = false }

// From now on, no cell saves anything by making this spelling.
pub fn Grid.close_spelling(edit self, spelling: SpellingId) { @close(spelling) }

// Returns none if the row has no cell in this column.
pub fn Grid.goal_at(self, row: RowId, column: ColumnId) -> GoalId? {
  cells = @rows[row].cells
  found = try cells.get(cells.partition_point(cell => cell.column < column))
  if found.column == column { found.goal } else { none }
}

pub fn Grid.is_open_at(self, row: RowId, column: ColumnId) -> Bool {
  @goal_at(row, column) is some(goal) and @is_open[goal]
}

// The grid for a search with no prefixes. kinds.stet makes the others.
pub fn Grid.of_endings(take derivation: Derivation) -> Grid {
  Derivation { changes: endings, stems, spelling_count } = take derivation
  var grid = Grid(endings, spelling_count)
  for stem in take stems {
    grid.close_spelling(stem.spelling)  // It needs its entry for its own groups.
    grid.add_row(Row { word: stem.word, cells: stem.inflections.map(cell_for) })
  }

  grid
}
