// Finds the pictures that a plan leaves no copy of, anywhere in the icon folder.
import ./plan { Plan }
import ./pruning { Picture }
import ./survey { Survey }

// A survey only reads the files that lookups try, but any other file may be a copy too. So those of
// the right size are compared here. `contents_of` returns none for a file that it may not read.
pub fn find<E>(
  survey: Survey,
  plan: Plan,
  contents_of: fn(Str) -> List<u8>? fails E,
) -> Set<Picture> {
  staying = survey.ids().filter(id => plan.fates[id] is not :removed(_))
  pictures_left = Set.of(staying.map(id => survey.pictures[id]))
  at_risk = plan.removals.filter(
    id => not survey.is_link(id) and not pictures_left.has(survey.pictures[id])
  )
  if at_risk.is_empty() { return Set() }

  var lost = Set.of(at_risk.map(id => survey.pictures[id])), by_contents = Map<List<u8>, Picture>()
  for id in at_risk {
    if contents_of(survey.path(id)) is some(contents) {
      by_contents[contents] = survey.pictures[id]
    }
  }

  sizes = Set.of(at_risk.map(id => survey.size(id)))
  tried = Set.of(survey.ids().map(id => survey.path(id)))
  for (path, node) in survey.tree.entries() {
    if node is :file(size) and sizes.has(size) and not tried.has(path) {
      contents = contents_of(path) else continue
      if by_contents.get(contents) is some(picture) { _ = lost.swap_remove(picture) }
    }
  }

  lost
}
