// Gathers changes that occur together into bundles.
//
// Picture a table with a row for each stem and a column for each change. A bundle is a block of it
// that has no gaps, and it saves an entry for each of its forms that no earlier bundle makes. To
// find the best blocks is NP-hard, so we're greedy: grow a block from each change, take the best,
// and repeat.
import ./affixes { Kind }
import ./changes { Change, ChangeId, Derivation, Stem, StemId }

// A stem that has all of a bundle's changes, and the entries that the bundle saves on it.
// `combining` of the changes are there for the stem's combination, and count its forms too.
pub data User { word: Text, saving: Int, combining: Int = 0 }

// What the bundle saves if the stem gets no group at its other side.
pub fn User.saving_alone(self) -> Int {
  if @combining > 0 { @combining } else { @saving }
}

pub data Bundle { kind: Kind = Kind {}, changes: List<Change>, users: List<User> }

pub fn total_saving(users: [User]) -> Int { users.sum(user => user.saving) }

pub fn possible_saving(bundles: [Bundle]) -> Int {
  bundles.sum(bundle => total_saving(bundle.users))
}

data Block { changes: List<ChangeId>, stems: List<StemId>, saving: Int }

// Of the stems in a growing block, how many have some change, and what it would save on them.
data Tally { stems: Int = 0, saving: Int = 0 }

type Search {
  derivation: read Derivation,
  stems_by_change: List<List<StemId>>,
  worth: List<u32>,      // For each form, the entries that a rule would still save by making it.
  tallies: List<Tally>,  // For each change. They're all zero between calls of `grow`.
}

fn Search.new(derivation: Derivation, take worth: List<u32>) -> Search {
  var stems_by_change = List.filled(derivation.changes.size, List<StemId>())
  for id, stem in derivation.stems {
    for each in stem.inflections { stems_by_change[each.change].push(id) }
  }

  Search {
    derivation,
    stems_by_change,
    worth,
    tallies: List.filled(derivation.changes.size, Tally {}),
  }
}

fn Search.saves(self, stem: StemId, change: ChangeId) -> Bool {
  @derivation.stems[stem].form_by(change) is some(form) and @worth[form] > 0
}

// Adds the stem to the tallies if `step` is 1, and takes it out if that's -1.
fn Search.tally(edit self, stem: StemId, step: Int) {
  for each in @derivation.stems[stem].inflections {
    edit tally = @tallies[each.change]
    tally.stems += step
    tally.saving += step * @worth[each.form]
  }
}

// Starts with the stems on which `seed` would save an entry, and adds one change at a time,
// dropping the stems that lack it. Returns the best block on that path, if there's anything to
// save.
fn Search.grow(edit self, seed: ChangeId) -> Block? {
  var members = @stems_by_change[seed].filter(stem => @saves(stem, seed))
  if members.is_empty() { return none }

  var options = List<ChangeId>()
  for stem in members {
    for each in @derivation.stems[stem].inflections {
      if @tallies[each.change].stems == 0 { options.push(each.change) }
    }

    @tally(stem, 1)
  }

  var path = List<ChangeId>(), best_size = 0, best_saving = 0
  loop {
    // The changes that every member has cost nothing, so they're all added in one step.
    options.retain(change => @tallies[change].saving > 0)
    path.extend(options.filter(change => @tallies[change].stems == members.size))
    options.retain(change => @tallies[change].stems < members.size)

    saving = path.sum(change => @tallies[change].saving)
    if saving > best_saving { (best_size, best_saving) = (path.size, saving) }
    if saving + options.sum(change => @tallies[change].saving) <= best_saving { break }

    // This estimates the next block's saving, as if the stems that it drops were average ones.
    next = options.max_by(
      change => saving * @tallies[change].stems / members.size + @tallies[change].saving
    ) else panic("there's more to save, so there's an option")
    members = @narrow(members, next)
  }

  for stem in members { @tally(stem, -1) }

  // Other stems may have all of these changes too, and something to save by the later ones.
  path.truncate(best_size)
  stems = @stems_by_change[seed].filter(
    stem => path.all(change => @derivation.stems[stem].form_by(change) is not none)
  )
  Block { changes: path, stems, saving: best_saving }
}

// Returns the members that have `change`, and takes the others out of the tallies.
fn Search.narrow(edit self, members: [StemId], change: ChangeId) -> List<StemId> {
  var kept = List<StemId>()
  for stem in members {
    if @derivation.stems[stem].form_by(change) is none { @tally(stem, -1) } else { kept.push(stem) }
  }

  kept
}

// Marks the block's forms as made, and leaves out the changes and stems that save nothing.
fn Search.take_block(edit self, block: Block) -> Bundle {
  var users = block.stems.map(stem => User { word: @derivation.stems[stem].word, saving: 0 })
  var kept = List<Change>()
  for change in block.changes {
    if not block.stems.any(stem => @saves(stem, change)) { continue }

    kept.push(@derivation.changes[change])
    for at, stem in block.stems {
      form = @derivation.stems[stem].form_by(change) else panic("a block has no gaps")
      worth = replace(edit @worth[form], 0)
      users[at].saving += worth
      users[at].combining += Int(worth > 1)
    }
  }

  users.retain(user => user.saving > 0)
  kept.sort_by(change => (change.strip[..], change.add[..]))
  Bundle { kind: @derivation.stems[block.stems[0]].kind, changes: kept, users }
}

// A change to grow a block from, and the most that we still expect that block to save.
data Seed { change: ChangeId, hope: Int }

fn is_more_hopeful(a: Seed, b: Seed) -> Bool { (-a.hope, a.change) < (-b.hope, b.change) }

fn first_seeds(derivation: Derivation, worth: [u32]) -> Heap<Seed> {
  var seeds = List.filled_by(derivation.changes.size, change => Seed { change, hope: 0 })
  for stem in derivation.stems {
    most = stem.inflections.sum(each => max(Int(worth[each.form]), 1))
    for each in stem.inflections { seeds[each.change].hope += most }
  }

  Heap.of(seeds, is_more_hopeful)
}

// Returns the bundles, with those that save the most first. No two count the same saved entry.
pub fn gather(derivation: Derivation) -> List<Bundle> {
  var worth = List.filled(derivation.spelling_count, u32(1))

  // It needs its entry for its own groups.
  for stem in derivation.stems { worth[stem.spelling] = 0 }
  gather_by_worth(derivation, worth)
}

// Does the same, given the entries that it would save to make each form.
pub fn gather_by_worth(derivation: Derivation, take worth: List<u32>) -> List<Bundle> {
  var seeds = first_seeds(derivation, worth), bundles = List<Bundle>()
  var search = Search.new(derivation, worth)

  // What the latest block with each change saved. Changes that occur together tend to grow the same
  // block, so once one of them has grown it, the others wait for that block's turn.
  var latest_savings = Map<ChangeId, Int>()
  while seeds.pop(is_more_hopeful) is some(seed) {
    if latest_savings.get(seed.change) is some(saving) and saving < seed.hope {
      seeds.push(Seed { change: seed.change, hope: saving }, is_more_hopeful)
      continue
    }

    block = search.grow(seed.change) else continue
    for change in block.changes { latest_savings[change] = block.saving }

    // A block that's within 3% of the next hope is taken, which spares much regrowing.
    if seeds.peek().map(rival => block.saving >= rival.hope - rival.hope / 32) else true {
      bundles.push(search.take_block(block))
    }

    seeds.push(Seed { change: seed.change, hope: block.saving }, is_more_hopeful)
  }

  bundles.sort_by(bundle => -total_saving(bundle.users))
  bundles
}
