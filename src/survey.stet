// All that's known about an icon folder at one moment.
import ./catalog { Catalog, Icon, IconId }
import ./config { Config }
import ./keeping { Kept }
import ./pruning { Picture }
import ./tree { Tree }
import ./pathname

// `pictures` and `dependents` have an entry for each of the catalog's icons.
pub data Survey {
  config: Config,
  tree: Tree,
  catalog: Catalog,
  pictures: List<Picture>,
  dependents: List<List<Dependent>>,
  behind_links: Map<Text, IconId>,  // for each path that an icon's link needs, one such icon
  kept: Kept,
} where pictures.size == catalog.icons.size and dependents.size == catalog.icons.size

// A link that leads to an icon or through it. It has an id if it's an icon itself.
pub data Dependent { path: Text, id: IconId? }

// Numbers pictures by their whole contents, so that no hash has to be trusted.
pub type Gallery { numbers: Map<List<u8>, Picture> = Map() }
  claim every at, entry in @numbers.entry_list() { entry.value == at }

pub fn Gallery.new() -> Gallery { Gallery {} }

pub fn Gallery.number(edit self, take contents: List<u8>) -> Picture {
  // These bytes have this number from now on, and no others do.
  claim every other: List<u8> { (@numbers.get(other) == result) == (other == old contents) }
  claim every known, picture in old @numbers { @numbers.get(known) == picture }

  next = @numbers.size
  @numbers.get_or_insert(contents, next)
}

// Returns the number that these bytes were given, if they have been seen.
pub fn Gallery.find(self, contents: [u8]) -> Picture? { @numbers.get(contents) }

pub fn take_survey<E>(
  config: Config,
  take tree: Tree,
  picture_in: fn(Str) -> Picture fails E,
) -> Survey {
  catalog = catalog.listed(config, tree)
  kept = keeping.find(tree, config.keep)
  pictures = catalog.icons.map(icon => picture_in(icon.file))
  dependents = find_dependents(tree, catalog.icons)
  behind_links = find_behind_links(tree, catalog.icons)
  Survey { config, tree, catalog, pictures, dependents, behind_links, kept }
}

fn find_behind_links(tree: Tree, icons: [Icon]) -> Map<Text, IconId> {
  var behind = Map<Text, IconId>()
  for id, icon in icons {
    if icon.file == icon.path { continue }
    trail = tree.follow(icon.path) catch _ { panic("the catalog has refused any bad link") }
    for path in trail.visited {
      if path != icon.path and not behind.has(path) { behind[path] = u32(id) }
    }
  }

  behind
}

fn find_dependents(tree: Tree, icons: [Icon]) -> List<List<Dependent>> {
  var ids = Map<Text, IconId>(), dependents = List.filled(icons.size, List<Dependent>())
  for id, icon in icons { ids[icon.path] = u32(id) }
  for link in tree.links() {
    trail = tree.follow(link) catch _ { panic("the catalog has refused any bad link") }
    for path in trail.visited {
      if path != link and ids.get(path) is some(id) {
        dependents[id].push(Dependent { path: link, id: ids.get(link) })
      }
    }
  }

  dependents
}

// The keys are the paths of regular files.
pub fn Survey.pictures_by_file(self) -> Map<Text, Picture> {
  Map.of(@ids(), id => (@catalog.icons[id].file, @pictures[id]))
}

pub fn Survey.ids(self) -> List<IconId> { List.filled_by(@catalog.icons.size, id => u32(id)) }

pub fn Survey.path(self, id: IconId) -> Str { @catalog.icons[id].path }

pub fn Survey.is_link(self, id: IconId) -> Bool { @catalog.icons[id].file != @path(id) }

pub fn Survey.is_kept(self, id: IconId) -> Bool { @kept.has(@path(id)) }

pub fn Survey.is_optional(self, id: IconId) -> Bool {
  @config.is_optional(pathname.top_folder(@path(id)))
}

// The bytes that the icon itself takes up, which for a link is the length of its target.
pub fn Survey.size(self, id: IconId) -> Size {
  match @tree.node(@path(id)) {
    some(:file(size)) => size
    some(:link(target)) => pathname.link_size(target)
    else => panic("an icon is a file or a link")
  }
}
