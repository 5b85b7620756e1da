// Checks a finished plan without trusting how it was made: it makes the changes to a copy of the
// tree, follows every link, and repeats every lookup.
import ./catalog { Lookup }
import ./plan { Change }
import ./survey { Survey }
import ./tree { Tree }

// Only this module can make one, so whatever takes it can't be given an unchecked plan.
pub type Approved { pub readonly changes: List<Change> }

pub data ChangedAnswer { lookup: Lookup }

// Fails with `catalog.Unusable` if the changes leave a bad link.
pub fn approve(before: Survey, take changes: List<Change>) -> Approved {
  pictures = Map.of(before.ids(), id => (before.catalog.icons[id].file, before.pictures[id]))

  // Picture numbers are never negative, so a file that wasn't an icon matches none of them.
  after = survey.take_survey(before.config, rehearse(before.tree, changes), path => {
    pictures.get(path) else -1
  })

  compare(before, after)
  Approved { changes }
}

pub fn rehearse(take tree: Tree, changes: [Change]) -> Tree {
  var after = tree
  for change in changes {
    match change {
      :remove(path) => _ = after.nodes.swap_remove(path)
      :link(path, target) => after.nodes[path] = :link(target)
    }
  }

  after
}

// The surveys have to share a configuration and a numbering of pictures.
pub fn compare(before: Survey, after: Survey) {
  require before.catalog.searches.size == after.catalog.searches.size
  claim succeeds == every search in 0..before.catalog.searches.size {
    before.answer(search) == after.answer(search)
  }

  for search in 0..before.catalog.searches.size {
    if before.answer(search) != after.answer(search) {
      fail ChangedAnswer { lookup: before.catalog.lookup(search) }
    }
  }
}
