// Checks a finished plan without trusting how it was made: it makes the changes to a copy of the
// tree, follows every link, and repeats every lookup.
import ./answers
import ./catalog { IconId }
import ./config { Config }
import ./flat { Flat, Sources }
import ./plan { Change }
import ./pruning { Picture }
import ./snapshot { Snapshot }
import ./survey { Survey }
import ./tree { Tree }
import ./pathname

// Only this module can make one, so whatever takes it can't be given an unchecked plan.
pub type Approved { pub readonly changes: List<Change> }

// Fails with `catalog.Unusable` if the changes leave a bad link, or if an icon can't be opened
// before or after them.
pub fn approve(before: Survey, take changes: List<Change>) -> Approved {
  claim if succeeds { result.changes == old changes }

  check_icons_open(before, before.tree)
  after = rehearse(before.tree, changes)
  catalog.check_usable(before.config, after)
  pictures = before.pictures_by_file()
  answers.compare(
    before.config,
    Snapshot.new(before.config, before.tree, pictures),
    Snapshot.new(before.config, after, pictures),
  )
  check_icons_open(before, after)
  for change in changes {
    if change is :link(path, _) and not is_sound_link(before.config, after, pictures, path) {
      fail catalog.Unusable {
        problems: ["the new link {path} doesn't lead straight to a copy that's always installed"],
      }
    }
  }

  Approved { changes }
}

// An icon's links and its folder's may each be sound, and still be too many for one path.
fn check_icons_open(survey: Survey, version: Tree) {
  var problems = List<Text>()
  for id in survey.ids() {
    for folder in survey.catalog.linked_folders_of(id) {
      path = pathname.join(folder, pathname.last_part(survey.path(id)))
      if version.has(survey.path(id)) and version.destination(path) is none {
        problems.push("{path} can't be opened, since its path has too many links")
      }
    }
  }

  if not problems.is_empty() { fail catalog.Unusable { problems } }
}

// A new link is held to more than an old one: its text has to lead, through nothing but folders, to
// a file that has the bytes of the one that it replaces, and isn't in any optional theme.
fn is_sound_link(config: Config, after: Tree, pictures: Map<Text, Picture>, link: Str) -> Bool {
  trail = after.follow(link) catch _ { return false }
  after.node(trail.end) is some(:file(_))
    and trail.visited.filter(path => not after.is_folder(path)) == [copy link, trail.end]
    and pictures.get(link) is some(picture)
    and pictures.get(trail.end) == picture
    and not config.is_optional(pathname.top_folder(trail.end))
}

pub fn rehearse(take tree: Tree, changes: [Change]) -> Tree {
  var after = tree
  for change in changes {
    match change {
      :remove(path) => after.remove(path)
      :link(path, target) => after.put(path, :link(target))
    }
  }

  after
}

// What to write in a pack, and the picture that each icon among the sources has to have. Like
// `Approved`, it can only be made here.
pub type ApprovedPack {
  pub readonly sources: Sources,
  pub readonly source_pictures: Map<Text, Picture>,
}

// The pack is compared with the real folder, links and all, so a slip in replacing those shows too.
pub fn approve_pack(original: Tree, whole: Flat, left_out: [IconId]) -> ApprovedPack {
  // It has all that isn't left out, and nothing else.
  claim if succeeds {
    every path: Text {
      is_left_out = left_out.any(id => whole.survey.path(id) == path)
      result.sources.get(path) == if is_left_out { none } else { whole.sources.get(path) }
    }
  }

  config = whole.survey.config
  gone = Set.of(left_out.map(id => whole.survey.path(id)))
  var sources = copy whole.sources, packed_pictures = Map<Text, Picture>()
  sources.retain((path, _) => not gone.has(path))
  for path, source in sources {
    if whole.source_pictures.get(source) is some(picture) { packed_pictures[path] = picture }
  }

  after = flat.copied(original, sources)
  answers.compare(
    config,
    Snapshot.new(config, original, whole.source_pictures),
    Snapshot.new(config, after, packed_pictures),
  )
  ApprovedPack { sources, source_pictures: whole.source_pictures }
}

// `pictures` has the files of `after` that lookups try, numbered as the survey's are.
pub fn compare(before: Survey, after: Tree, pictures: Map<Text, Picture>) {
  old_pictures = before.pictures_by_file()
  answers.compare(
    before.config,
    Snapshot.new(before.config, before.tree, old_pictures),
    Snapshot.new(before.config, after, pictures),
  )
}
