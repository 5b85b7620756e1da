// Checks a finished plan without trusting how it was made: it makes the changes to a copy of the
// tree, follows every link, and repeats every lookup.
import ./answers
import ./catalog
import ./plan { Change }
import ./snapshot { Snapshot }
import ./survey { Survey }
import ./tree { Tree }

// Only this module can make one, so whatever takes it can't be given an unchecked plan.
pub type Approved { pub readonly changes: List<Change> }

// Fails with `catalog.Unusable` if the changes leave a bad link.
pub fn approve(before: Survey, take changes: List<Change>) -> Approved {
  after = rehearse(before.tree, changes)
  catalog.check_usable(before.config, after)
  pictures = before.pictures_by_file()
  answers.compare(
    before.config,
    Snapshot.new(before.config, before.tree, pictures),
    Snapshot.new(before.config, after, pictures),
  )
  Approved { changes }
}

pub fn rehearse(take tree: Tree, changes: [Change]) -> Tree {
  var after = tree
  for change in changes {
    match change {
      :remove(path) => _ = after.nodes.swap_remove(path)
      :link(path, target) => after.nodes[path] = :link(target)
    }
  }

  after
}

// The surveys have to share a configuration and a numbering of pictures.
pub fn compare(before: Survey, after: Survey) {
  (old_pictures, new_pictures) = (before.pictures_by_file(), after.pictures_by_file())
  answers.compare(
    before.config,
    Snapshot.new(before.config, before.tree, old_pictures),
    Snapshot.new(before.config, after.tree, new_pictures),
  )
}
