// Finds what each change relies on, so that `apply` can stop if any of that has been edited.
import ./catalog { IconId }
import ./plan { Plan }
import ./survey { Survey }
import ./tree

// By the path of each icon that changes, the files, links and folders that make the change safe.
// None of them is touched by an earlier change.
pub type Supports = Map<Text, List<Text>>

pub fn find(survey: Survey, plan: Plan) -> Supports {
  staying = survey.ids().filter(id => plan.fates[id] is not :removed(_))
  by_picture = Map.of(staying, id => (survey.pictures[id], id))
  covers = find_covers(survey, plan.removals)
  Map.of(plan.steps(), id => {
    // The copy that has its picture in the end. There's none if the picture is to be lost.
    spare = match plan.fates[id] {
      :removed(stand_in) => stand_in else by_picture.get(survey.pictures[id])
      :linked(_, target) => some(target)
      :stays(_, _) | :kept(_) => panic("a step changes its icon")
    }

    var icons = copy covers[id]
    if spare is some(other) { icons.push(other) }
    icons.push(id)
    paths = Set.of(icons.flat_map(icon => way_to(survey, icon))).keys()
    (copy survey.path(id), paths.filter(path => path != survey.path(id)))
  })
}

// Returns, for each icon that's removed, the icons that cover for it at that moment. Each lookup
// that tries it has one among them, which either comes before it or answers in its place.
fn find_covers(survey: Survey, removals: [IconId]) -> List<List<IconId>> {
  var turns = List.filled(survey.catalog.icons.size, removals.size)  // Those that stay come last.
  for turn, id in removals { turns[id] = turn }

  var covers = List.filled(turns.size, Set<IconId>())
  var hiders: List<IconId?> = List.filled(turns.size, none)
  var last_seen_in = List.filled(turns.size, -1)
  for index, search in survey.catalog.searches {
    var last_to_go = search.first() else continue
    for id in search {
      last_seen_in[id] = index
      if turns[id] > turns[last_to_go] {
        covers[last_to_go].add(id)
        last_to_go = id
      } else if turns[id] < turns[last_to_go] {
        // Each cover is checked on the disk, so one that hides it from several lookups is reused.
        if hiders[id] is some(hider) and last_seen_in[hider] == index { continue }
        covers[id].add(last_to_go)
        hiders[id] = last_to_go
      }
    }
  }

  covers.map(ids => ids.keys())
}

// Returns all that a lookup may pass to open the icon, apart from the folders that hold the rest.
fn way_to(survey: Survey, id: IconId) -> List<Text> {
  passed = ([copy survey.path(id)] + survey.catalog.linked_folders_of(id)).flat_map(path => {
    (survey.tree.follow(path) catch _ { panic("the catalog has refused any bad link") }).visited
  })

  parents = Set.of(passed.map(path => tree.parent(path)))
  passed.filter(path => not parents.has(path))
}
