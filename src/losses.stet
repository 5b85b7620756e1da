// Finds the pictures that a plan leaves no copy of, anywhere in the icon folder.
import ./plan { Plan }
import ./pruning { Picture }
import ./survey { Survey }

// A survey only reads the files that lookups try, but any other file may be a copy too. So
// `picture_in` is asked about those of the right size, and returns none if it may not read one.
pub fn find<E>(
  survey: Survey,
  plan: Plan,
  picture_in: fn(Str) -> Picture? fails E,
) -> Set<Picture> {
  removed = survey.ids().filter(id => plan.fates[id] is :removed(_) and not survey.is_link(id))
  staying = survey.ids().filter(id => plan.fates[id] is not :removed(_))
  pictures_left = Set.of(staying.map(id => survey.pictures[id]))
  at_risk = removed.filter(id => not pictures_left.has(survey.pictures[id]))
  if at_risk.is_empty() { return Set() }

  sizes = Set.of(at_risk.map(id => survey.size(id)))
  tried = Set.of(survey.ids().map(id => survey.path(id)))
  var lost = Set.of(at_risk.map(id => survey.pictures[id]))
  for path, node in survey.tree.nodes {
    if node is :file(size) and sizes.has(size) and not tried.has(path) {
      if picture_in(path) is some(picture) { _ = lost.swap_remove(picture) }
    }
  }

  lost
}
