// Gathers changes that occur together into bundles.
//
// A bundle is a block of the grid that has no gaps, and it saves entries by the goals that no
// earlier bundle has met. To find the best blocks is NP-hard, so we're greedy: grow a block from
// each column, take the best, and repeat.
import ./affixes { Kind }
import ./changes { Change }
import ./grid { ColumnId, Grid, RowId }

// A stem that has all of a bundle's changes, and how many of the forms that they make no earlier
// bundle does. If they're part of its combination, each goes with `partners` at the other side.
pub data User { word: Text, forms: Int, partners: Int = 0 }

// The entries that the bundle saves on this stem, if the other side gets its groups too.
pub fn User.saving(self) -> Int { @forms * (1 + @partners) }

pub data Bundle { kind: Kind = Kind {}, changes: List<Change>, users: List<User> }

pub fn total_saving(users: [User]) -> Int { users.sum(user => user.saving()) }

pub fn possible_saving(bundles: [Bundle]) -> Int {
  bundles.sum(bundle => total_saving(bundle.users))
}

data Block { columns: List<ColumnId>, rows: List<RowId>, saving: Int }

// Of the rows in a growing block, how many have a cell in some column, and what those would save.
data Tally { rows: Int = 0, saving: Int = 0 }

type Search {
  grid: Grid,
  rows_by_column: List<List<RowId>>,
  tallies: List<Tally>,  // For each column. They're all zero between calls of `grow`.
}

fn Search.new(take grid: Grid) -> Search {
  var rows_by_column = List.filled(grid.columns.size, List<RowId>())
  for id, row in grid.rows {
    for cell in row.cells { rows_by_column[cell.column].push(id) }
  }

  tallies = List.filled(grid.columns.size, Tally {})
  Search { grid, rows_by_column, tallies }
}

// Adds the row to the tallies if `step` is 1, and takes it out if that's -1.
fn Search.tally(edit self, row: RowId, step: Int) {
  saving = step * @grid.rows[row].cell_saving()
  for cell in @grid.rows[row].cells {
    edit tally = @tallies[cell.column]
    tally.rows += step
    tally.saving += saving * Int(@grid.is_open[cell.goal])
  }
}

// Starts with the rows on which `seed` would save an entry, and adds one column at a time, dropping
// the rows that lack it. Returns the best block on that path, if there's anything to save.
fn Search.grow(edit self, seed: ColumnId) -> Block? {
  var members = @rows_by_column[seed].filter(row => @grid.is_open_at(row, seed))
  if members.is_empty() { return none }

  var options = List<ColumnId>()
  for row in members {
    for cell in @grid.rows[row].cells {
      if @tallies[cell.column].rows == 0 { options.push(cell.column) }
    }

    @tally(row, 1)
  }

  var path = List<ColumnId>(), best_size = 0, best_saving = 0
  loop {
    // The columns that every member has cost nothing, so they're all added in one step.
    options.retain(column => @tallies[column].saving > 0)
    path.extend(options.filter(column => @tallies[column].rows == members.size))
    options.retain(column => @tallies[column].rows < members.size)

    saving = path.sum(column => @tallies[column].saving)
    if saving > best_saving { (best_size, best_saving) = (path.size, saving) }
    if saving + options.sum(column => @tallies[column].saving) <= best_saving { break }

    // This estimates the next block's saving, as if the rows that it drops were average ones.
    next = options.max_by(
      column => saving * @tallies[column].rows / members.size + @tallies[column].saving
    ) else panic("there's more to save, so there's an option")
    members = @narrow(members, next)
  }

  for row in members { @tally(row, -1) }

  // Other rows may have all of these columns too, and something to save by the later ones.
  path.truncate(best_size)
  rows =
    @rows_by_column[seed].filter(row => path.all(column => @grid.goal_at(row, column) is not none))
  Block { columns: path, rows, saving: best_saving }
}

// Returns the members that have a cell in `column`, and takes the others out of the tallies.
fn Search.narrow(edit self, members: [RowId], column: ColumnId) -> List<RowId> {
  var kept = List<RowId>()
  for row in members {
    if @grid.goal_at(row, column) is none { @tally(row, -1) } else { kept.push(row) }
  }

  kept
}

// Closes the block's goals, and leaves out the columns and rows that had none open.
fn Search.take_block(edit self, block: Block) -> Bundle {
  var users = block.rows.map(row => User {
    word: @grid.rows[row].word,
    forms: 0,
    partners: @grid.rows[row].partners,
  })

  var kept = List<Change>()
  for column in block.columns {
    if not block.rows.any(row => @grid.is_open_at(row, column)) { continue }

    kept.push(@grid.columns[column])
    for at, row in block.rows {
      goal = @grid.goal_at(row, column) else panic("a block has no gaps")
      if @grid.is_open[goal] { users[at].forms += 1 }
      @grid.close(goal)
    }
  }

  users.retain(user => user.forms > 0)
  kept.sort_by(change => (change.strip[..], change.add[..]))
  Bundle { kind: @grid.rows[block.rows[0]].kind, changes: kept, users }
}

// A column to grow a block from, and the most that we still expect that block to save.
data Seed { column: ColumnId, hope: Int }

fn is_more_hopeful(a: Seed, b: Seed) -> Bool { (-a.hope, a.column) < (-b.hope, b.column) }

// No block can save more than the whole of every row that has its seed. That counts closed cells
// too, which is safe, since a hope that's too high only gets its seed tried sooner. Leaving them
// out would change the order of the seeds, and so which bundles are found.
fn first_seeds(grid: Grid) -> Heap<Seed> {
  var seeds = List.filled_by(grid.columns.size, column => Seed { column, hope: 0 })
  for row in grid.rows {
    most = row.cells.size * row.cell_saving()
    for cell in row.cells { seeds[cell.column].hope += most }
  }

  Heap.of(seeds, is_more_hopeful)
}

// Returns the bundles, with those that save the most first. No two count the same goal.
pub fn gather(take grid: Grid) -> List<Bundle> {
  var seeds = first_seeds(grid), bundles = List<Bundle>()
  var search = Search.new(grid)

  // What the latest block with each column saved. Changes that occur together tend to grow the same
  // block, so once one of them has grown it, the others wait for that block's turn.
  var latest_savings = Map<ColumnId, Int>()
  while seeds.pop(is_more_hopeful) is some(seed) {
    if latest_savings.get(seed.column) is some(saving) and saving < seed.hope {
      seeds.push(Seed { column: seed.column, hope: saving }, is_more_hopeful)
      continue
    }

    block = search.grow(seed.column) else continue
    for column in block.columns { latest_savings[column] = block.saving }

    // A block that's within 3% of the next hope is taken, which spares much regrowing.
    if seeds.peek().map(rival => block.saving >= rival.hope - rival.hope / 32) else true {
      bundles.push(search.take_block(block))
    }

    seeds.push(Seed { column: seed.column, hope: block.saving }, is_more_hopeful)
  }

  bundles.sort_by(bundle => -total_saving(bundle.users))
  bundles
}
