// Fits the bundles into the checker's limited number of groups.
import ./affixes { Entry }
import ./assembly { Plan }
import ./bundles { Bundle, User, total_saving }
import ./changes { Change }
import ./sharing { SharedGroup }

// The users of a bundle that have one tail. No condition can part them.
data Cluster { tail: Text, users: List<User>, saving: Int }

fn clusters_of(bundle: Bundle) -> List<Cluster> {
  ending = sharing.ending_of(bundle.changes)
  var by_tail = Map<Text, List<User>>()
  for user in bundle.users {
    by_tail.get_or_insert(sharing.tail_of(user.word, ending), []).push(user)
  }

  by_tail.map((tail, users) => Cluster { tail, users, saving: total_saving(users) })
}

fn saving_in(group: SharedGroup, clusters: [Cluster]) -> Int {
  clusters.sum(cluster => if group.has_room_for(cluster.tail) { cluster.saving } else { 0 })
}

type Planner {
  groups: List<SharedGroup> = [],
  groups_by_word: Map<Text, List<Size>> = Map(),
  saving: Int = 0,
}

fn Planner.place(edit self, at: Size, changes: [Change], clusters: [Cluster]) {
  @groups[at].add(changes, clusters.map(cluster => cluster.tail))
  for cluster in clusters {
    @saving += cluster.saving
    for user in cluster.users { @groups_by_word.get_or_insert(user.word, []).push(at) }
  }
}

// Places as much of a bundle as possible, a part at a time, in groups that are already in use.
fn Planner.scatter(edit self, changes: [Change], take clusters: List<Cluster>) {
  while not clusters.is_empty() {
    savings = @groups.map(group => saving_in(group, clusters))
    best = savings.find_max_by(saving => saving) else return
    if savings[best] == 0 { return }

    fitting = clusters.filter(cluster => @groups[best].has_room_for(cluster.tail))
    clusters.retain(cluster => not @groups[best].has_room_for(cluster.tail))
    @place(best, changes, fitting)
  }
}

// The bundles come with the best first. Each opens one group at most, so the best `max_groups` of
// them are always placed whole. Groups are shared only while there are too few to go around.
pub fn plan(bundles: [Bundle], max_groups: Size) -> Plan {
  var planner = Planner {}
  for done, bundle in bundles {
    clusters = clusters_of(bundle)
    unused = max_groups - planner.groups.size
    if unused < bundles.size - done
        and planner.groups.find_where(
          group => clusters.all(cluster => group.has_room_for(cluster.tail))
        ) is some(at) {
      planner.place(at, bundle.changes, clusters)
    } else if unused > 0 {
      planner.groups.push(SharedGroup.new())
      planner.place(planner.groups.size - 1, bundle.changes, clusters)
    } else {
      planner.scatter(bundle.changes, clusters)
    }
  }

  Plan {
    groups: planner.groups.map(group => group.finish()),
    requests: planner.groups_by_word.map((word, groups) => Entry { word, groups: groups.sorted() }),
    saving: planner.saving,
  }
}
