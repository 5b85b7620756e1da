// Finds each change's supports: the other files, links and folders that make it safe. `apply` stops
// before a change if one of its supports has been edited.
import ./catalog { IconId }
import ./plan { Plan }
import ./survey { Survey }
import ./pathname

// By the path of each icon that changes, the paths of its supports. No earlier change touches them.
pub type Supports = Map<Text, List<Text>>

pub fn find(survey: Survey, plan: Plan) -> Supports {
  staying = survey.ids().filter(id => plan.fates[id] is not :removed(_))
  staying_by_picture = Map.of(staying, id => (survey.pictures[id], id))
  for_lookups = find_for_lookups(survey, plan.removals)
  Map.of(plan.steps(), id => {
    // So that the picture isn't lost, a copy that stays is a support too, if the plan leaves one.
    staying_copy = match plan.fates[id] {
      :removed(stand_in) => stand_in else staying_by_picture.get(survey.pictures[id])
      :linked(_, target) => some(target)
      :stays(_, _) | :kept(_) => panic("a step changes its icon")
    }

    var icons = copy for_lookups[id]
    if staying_copy is some(other) { icons.push(other) }
    icons.push(id)  // The links on the way to the icon itself are supports as well.
    paths = Set.of(icons.flat_map(icon => way_to(survey, icon))).keys()
    (copy survey.path(id), paths.filter(path => path != survey.path(id)))
  })
}

// Returns, for each icon that's removed, the icons that keep its removal from changing a lookup.
//
// A lookup answers with the first icon of its search that's still there. So for each search that
// has the removed icon, one support is enough, whatever else has been edited:
// - If an earlier icon is still there, the removal can't show for as long as that one is unedited.
// - Otherwise the icon is the answer, and the next that's still there takes over. The plan has made
//   sure that there's such an icon, and that it has the same picture.
//
// One pass along a search finds both kinds. It keeps `longest_lasting`, the last to be removed of
// the icons so far. An icon that goes before that one is of the first kind, with it as its support.
// The first to go after it is the one that takes over from it.
fn find_for_lookups(survey: Survey, removals: [IconId]) -> List<List<IconId>> {
  icon_count = survey.catalog.icons.size
  var removed_at = List.filled(icon_count, removals.size)  // Those that stay come after every step.
  for step, id in removals { removed_at[id] = step }

  // Each support costs a look at the disk. So if an icon's latest support of the first kind comes
  // before it in this search too, it gets no other.
  var earlier_support: List<IconId?> = List.filled(icon_count, none)
  var last_seen_in = List.filled(icon_count, -1)

  var supports = List.filled(icon_count, Set<IconId>())
  for index, search in survey.catalog.searches {
    var longest_lasting = search.first() else continue
    for id in search {
      last_seen_in[id] = index
      if removed_at[id] > removed_at[longest_lasting] {
        supports[longest_lasting].add(id)
        longest_lasting = id
      } else if removed_at[id] < removed_at[longest_lasting] {
        if earlier_support[id] is some(known) and last_seen_in[known] == index { continue }
        supports[id].add(longest_lasting)
        earlier_support[id] = longest_lasting
      }
    }
  }

  supports.map(ids => ids.keys())
}

// Returns all that a lookup may pass to open the icon, apart from the folders that hold the rest.
fn way_to(survey: Survey, id: IconId) -> List<Text> {
  passed = ([copy survey.path(id)] + survey.catalog.linked_folders_of(id)).flat_map(path => {
    (survey.tree.follow(path) catch _ { panic("the catalog has refused any bad link") }).visited
  })

  parents = Set.of(passed.map(path => pathname.parent(path)))
  passed.filter(path => not parents.has(path))
}
