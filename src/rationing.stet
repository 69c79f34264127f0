// Divides the limited groups among the kinds, by the entries that they save.
//
// A combined form is saved only if both of its groups are kept. So we draft all the groups that
// each kind could use, and then drop the one that would be missed least, until few enough are left.
import ./affixes { Entry, Group, Kind, Side }
import ./assembly { Plan }
import ./bundles { Bundle, User, possible_saving }
import ./grouping

// A group that a kind could have.
data Draft { kind: Kind, users: List<User> }

// For each word, the drafts that have parts of its combination at this side, and how many forms
// each makes alone.
fn parts_by_word(drafts: [Draft], side: Side) -> Map<Text, List<(Size, Int)>> {
  var parts = Map<Text, List<(Size, Int)>>()
  for at, draft in drafts {
    if draft.kind.side != side { continue }

    for user in draft.users {
      if user.partners > 0 { parts.get_or_insert(user.word, []).push((at, user.forms)) }
    }
  }

  parts
}

// For each draft, the entries that it saves only together with each other one.
fn joint_savings(drafts: [Draft]) -> List<Map<Size, Int>> {
  var joint = List.filled(drafts.size, Map<Size, Int>())
  ending_parts = parts_by_word(drafts, :ending)
  for word, prefix_parts in parts_by_word(drafts, :prefix) {
    for (ending, ending_count) in ending_parts.get(word) else continue {
      for (prefix, prefix_count) in prefix_parts {
        joint[prefix].get_or_insert(ending, 0) += prefix_count * ending_count
        joint[ending].get_or_insert(prefix, 0) += prefix_count * ending_count
      }
    }
  }

  joint
}

// A draft, and the entries that it would cost to drop it: one for each form that it makes alone,
// and one for each that it makes with a draft that's still kept.
data Loss { draft: Size, entries: Int }

fn is_smaller(a: Loss, b: Loss) -> Bool { (a.entries, -a.draft) < (b.entries, -b.draft) }

fn keep_best(drafts: [Draft], max_groups: Size) -> List<Draft> {
  joint = joint_savings(drafts)
  var losses = List.filled_by(drafts.size, draft => Loss {
    draft,
    entries: drafts[draft].users.sum(user => user.forms) + joint[draft].values().sum(),
  })

  // A loss only ever falls, so a draft's latest comes out of the heap before its stale ones.
  var waiting = Heap.of(losses, is_smaller), dropped = Set<Size>()
  while drafts.size - dropped.size > max_groups {
    least = waiting.pop(is_smaller) else panic("each draft that's left is waiting")
    if not dropped.add(least.draft) { continue }

    for partner, entries in joint[least.draft] {
      losses[partner].entries -= entries
      waiting.push(losses[partner], is_smaller)
    }
  }

  losses.filter(loss => not dropped.has(loss.draft)).map(loss => drafts[loss.draft])
}

// Each kind gets a group for each draft that's kept. Any that are over go to bundles that would
// otherwise have to share.
fn limits(by_kind: Map<Kind, List<Bundle>>, kept: [Draft], max_groups: Size) -> Map<Kind, Size> {
  var found = Map<Kind, Size>()
  for kind, alike in by_kind {
    found[kind] = min(kept.count(draft => draft.kind == kind), alike.size)
  }

  for kind, alike in by_kind {
    spare = max_groups - found.values().sum()
    found[kind] = min(found[kind] + spare, alike.size)
  }

  found
}

pub data Ration {
  plan: Plan,           // Like the bundles, it counts a combined form once at each side.
  combined: Set<Text>,  // The words whose combinations are expected to save something in it.
  saves_all: Bool,      // Whether it saves all that the bundles could.
}

pub fn ration(bundles: [Bundle], max_groups: Size) -> Ration {
  by_kind = bundles.group_by(bundle => bundle.kind)
  var drafts = List<Draft>()
  for kind, alike in by_kind {
    has_enough = bundles.size <= max_groups
    served = if has_enough {
      alike.map(bundle => bundle.users)
    } else {
      grouping.draft(alike, max_groups)
    }

    drafts.append(served.map(users => Draft { kind, users }))
  }

  kept = keep_best(drafts, max_groups)
  var groups = List<Group>(), groups_by_word = Map<Text, List<Size>>(), saving = 0
  for kind, limit in limits(by_kind, kept, max_groups) {
    part = grouping.plan(by_kind[kind], limit)
    for request in part.requests {
      groups_by_word.get_or_insert(request.word, [])
        .extend(request.groups.map(at => groups.size + at))
    }

    groups.extend(part.groups)
    saving += part.saving
  }

  requests = groups_by_word.map((word, asked) => Entry { word, groups: asked })
  with_endings = parts_by_word(kept, :ending)
  combined = parts_by_word(kept, :prefix).keys().filter(word => with_endings.has(word))
  Ration {
    plan: Plan { groups, requests, saving },
    combined: Set.of(combined),
    saves_all: saving == possible_saving(bundles),
  }
}
