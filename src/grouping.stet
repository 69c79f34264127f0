// Fits the bundles into the checker's limited number of groups.
import ./affixes { Entry }
import ./assembly { Plan }
import ./bundles { Bundle, User, possible_saving, total_saving }
import ./changes { Change }
import ./sharing { HasRoom, SharedGroup, Tails }

// The users of a bundle that have one tail. No condition can part them.
data Cluster { tail: Text, users: List<User>, saving: Int }

fn as_clusters(by_tail: Map<Text, List<User>>) -> List<Cluster> {
  by_tail.map((tail, users) => Cluster { tail, users, saving: total_saving(users) })
}

fn clusters_of(bundle: Bundle) -> List<Cluster> {
  strip = sharing.longest_strip(bundle.changes)
  var by_tail = Map<Text, List<User>>()
  for user in bundle.users {
    by_tail.get_or_insert(sharing.tail_of(user.word, strip, bundle.kind.side), []).push(user)
  }

  as_clusters(by_tail)
}

// Joins each cluster to the one whose tail it ends with. Otherwise they'd be booked in two groups,
// though a bundle that's placed whole needs only one.
fn joined_clusters_of(bundle: Bundle) -> List<Cluster> {
  clusters = clusters_of(bundle)
  tails = Set.of(clusters.map(cluster => cluster.tail))
  var by_tail = Map<Text, List<User>>()
  for cluster in clusters {
    shortest = sharing.suffixes(cluster.tail).first_where(suffix => tails.has(suffix))
      else panic("a tail ends with itself")
    by_tail.get_or_insert(shortest, []).extend(cluster.users)
  }

  as_clusters(by_tail)
}

fn saving_in(group: SharedGroup, clusters: [Cluster]) -> Int {
  clusters.sum(cluster => if group.has_room_for(cluster.tail) { cluster.saving } else { 0 })
}

// Looks for room in one list of groups. A group never regains room, so the search for a tail goes
// on from where it last stopped.
type RoomFinder { full_before: Map<Text, Size> = Map() }

// Returns the first group with room for this tail, or the number of groups if there's none.
fn RoomFinder.first<G: HasRoom>(edit self, groups: [G], tail: Str) -> Size {
  edit at = @full_before.get_or_insert(tail, 0)
  while at < groups.size and not groups[at].has_room_for(tail) { at += 1 }
  at
}

type Planner {
  groups: List<SharedGroup> = [],
  groups_by_word: Map<Text, List<Size>> = Map(),
  saving: Int = 0,
  finder: RoomFinder = RoomFinder {},
}

fn Planner.first_with_room_for_all(edit self, clusters: [Cluster]) -> Size? {
  var start = 0
  for cluster in clusters { start = max(start, @finder.first(@groups, cluster.tail)) }
  for at in start..@groups.size {
    if clusters.all(cluster => @groups[at].has_room_for(cluster.tail)) { return at }
  }

  none
}

fn Planner.place(edit self, at: Size, changes: [Change], clusters: [Cluster]) {
  @groups[at].add(changes, clusters.map(cluster => cluster.tail))
  for cluster in clusters {
    @saving += cluster.saving
    for user in cluster.users { @groups_by_word.get_or_insert(user.word, []).push(at) }
  }
}

// Places as much of a bundle as possible, a part at a time, in groups that are already in use.
fn Planner.scatter(edit self, changes: [Change], take clusters: List<Cluster>) {
  clusters.retain(cluster => @finder.first(@groups, cluster.tail) < @groups.size)
  while not clusters.is_empty() {
    best = @groups.find_max_by(group => saving_in(group, clusters))
      else panic("some group has room for each of these")
    fitting = clusters.filter(cluster => @groups[best].has_room_for(cluster.tail))
    clusters.retain(cluster => not @groups[best].has_room_for(cluster.tail))
    @place(best, changes, fitting)
  }
}

// The bundles come with the best first. Each opens one group at most, so the best `max_groups` of
// them are always placed whole. Groups are shared only while there are too few to go around.
fn place_by_bundle(bundles: [Bundle], max_groups: Size) -> Planner {
  var planner = Planner {}
  for done, bundle in bundles {
    clusters = clusters_of(bundle)
    unused = max_groups - planner.groups.size
    if unused < bundles.size - done and planner.first_with_room_for_all(clusters) is some(at) {
      planner.place(at, bundle.changes, clusters)
    } else if unused > 0 {
      planner.groups.push(SharedGroup.new())
      planner.place(planner.groups.size - 1, bundle.changes, clusters)
    } else {
      planner.scatter(bundle.changes, clusters)
    }
  }

  planner
}

// Gives each cluster the first group with room, and the best go first, whatever their bundles.
// Returns the clusters by their group's position and their bundle's.
fn book(
  bundles: [Bundle],
  max_groups: Size,
  split: fn(Bundle) -> List<Cluster>,
) -> Map<(Size, Size), List<Cluster>> {
  var waiting = List<(Size, Cluster)>()
  for id, bundle in bundles {
    for cluster in split(bundle) { waiting.push((id, cluster)) }
  }

  waiting.sort_by(((_, cluster)) => -cluster.saving)

  var groups = List<Tails>(), finder = RoomFinder {}
  var booked = Map<(Size, Size), List<Cluster>>()
  for (id, cluster) in take waiting {
    at = finder.first(groups, cluster.tail)
    if at == max_groups { continue }

    if at == groups.size { groups.push(Tails.new()) }
    groups[at].add(id, [cluster.tail])
    booked.get_or_insert((at, id), []).push(cluster)
  }

  booked
}

// A bundle's clusters have to enter a group together to share their rules, so the room is booked
// first.
fn place_by_cluster(bundles: [Bundle], max_groups: Size) -> Planner {
  var planner = Planner {}
  for (at, id), clusters in book(bundles, max_groups, clusters_of) {
    if at == planner.groups.size { planner.groups.push(SharedGroup.new()) }
    planner.place(at, bundles[id].changes, clusters)
  }

  planner
}

// Estimates which users each group would serve, if these bundles were packed as tightly as can be.
pub fn draft(bundles: [Bundle], max_groups: Size) -> List<List<User>> {
  var groups = List<List<User>>()
  for (at, _), clusters in book(bundles, max_groups, joined_clusters_of) {
    if at == groups.size { groups.push([]) }
    for cluster in clusters { groups[at].extend(cluster.users) }
  }

  groups
}

// The bundles are all of one kind. Splitting them takes more rules, so it's only done if that saves
// more entries.
pub fn plan(bundles: [Bundle], max_groups: Size) -> Plan {
  var planner = place_by_bundle(bundles, max_groups)
  if planner.saving < possible_saving(bundles) {
    rival = place_by_cluster(bundles, max_groups)
    if rival.saving > planner.saving { planner = rival }
  }

  Plan {
    groups: planner.groups.map(group => group.finish(bundles[0].kind)),
    requests: planner.groups_by_word.map((word, groups) => Entry { word, groups: groups.sorted() }),
    saving: planner.saving,
  }
}
