// The icon folder as a plain value, and where its links lead. Paths are relative to the folder,
// which is itself "".
import ./config { Config }
import ./pathname

// Linux gives up on a path, and reports a loop, when it needs more links than this.
const max_links_followed = 40

// What's `special` is never read: a pipe, a socket or a device.
pub type Node = folder | file(size: Size) | link(target: Text) | special

// The paths in `nodes` are real ones, with no link on the way to their last part.
//
// What's named .git is git's own, so `node`, `entries`, `listing` and `files_in` never give it, and
// their callers needn't skip it. It's in `nodes` only because a path can still lead to it or
// through it, so `follow`, `is_folder` and `links` see it as the system does.
pub type Tree { nodes: Map<Text, Node> }

// By the path of each folder that isn't empty, the paths of what's directly in it.
pub type Listing = Map<Text, List<Str>>

pub table LinkFault | description: Str {
  dangles           | "dangles"
  loops             | "loops"
  leaves            | "leads out of the icon folder"
  enters_optional   | "points into an optional theme"
}

// `visited` has every file, folder and link that the path depends on, in order.
pub data Trail { end: Text, visited: List<Text> }

pub data BadLink { path: Text, fault: LinkFault }

// A link named .git may well lead to a repository elsewhere, so that's dropped and not called bad.
// One that leads to something in the tree stays, so that no change leaves it dangling.
pub fn Tree.new(take nodes: Map<Text, Node>) -> Tree {
  var tree = Tree { nodes }
  elsewhere = tree.links().filter(link => is_git(link) and tree.destination(link) is none)
  for link in elsewhere { tree.remove(link) }
  tree
}

pub fn Tree.put(edit self, path: Str, take node: Node) { @nodes[path] = node }

pub fn Tree.remove(edit self, path: Str) { _ = @nodes.swap_remove(path) }

pub fn Tree.node(self, path: Str) -> read Node? {
  from self

  node = try @nodes.get(path)
  if is_git(path) { none } else { node }
}

pub fn Tree.has(self, path: Str) -> Bool { @node(path) is not none }

pub fn Tree.entries(self) -> List<(Str, read Node)> {
  claim every (path, _) in result { not is_git(path) }

  var entries = List<(Str, read Node)>()
  for path, node in @nodes {
    if not is_git(path) { entries.push((path, node)) }
  }

  entries
}

// Resolves a path as the system would. Fails with the reason if it leads nowhere in the tree.
pub fn Tree.follow(self, path: Str) -> Trail {
  var here = "", visited = List<Text>(), links_followed = 0
  var parts_left = parts_reversed(path)
  while parts_left.pop() is some(part) {
    if not @is_folder(here) { fail LinkFault.dangles }
    if part == "" or part == "." { continue }
    if part == ".." {
      if here == "" { fail LinkFault.leaves }
      here = copy pathname.parent(here)
      continue
    }

    next = pathname.join(here, part)
    node = @nodes.get(next) else fail LinkFault.dangles
    visited.push(next)
    if node is :link(target) {
      links_followed += 1
      if links_followed > max_links_followed { fail LinkFault.loops }
      if target.starts_with("/") { fail LinkFault.leaves }
      parts_left.append(parts_reversed(target))
    } else {
      here = next
    }
  }

  Trail { end: here, visited }
}

// Returns the real path that a path leads to, if it leads anywhere in the tree.
pub fn Tree.destination(self, path: Str) -> Text? {
  trail = @follow(path) catch _ { return none }
  take trail.end
}

// Returns a real path as it is, or what it leads to if it's a link.
pub fn Tree.resolve(self, entry: Str) -> Text {
  if @nodes.get(entry) is not some(:link(_)) { return entry }
  @destination(entry) else panic("every link has been checked")
}

pub fn Tree.listing(self) -> Listing {
  claim every _, paths in result {
    every path in paths { not is_git(path) }
  }

  var listing = Map<Text, List<Str>>()
  for (path, _) in @entries() { listing.get_or_insert(pathname.parent(path), []).push(path) }
  listing
}

// Returns the real paths of the files among these paths, and of all those below the folders among
// them. Links to folders are followed, and a link counts as a file if it leads to one.
pub fn Tree.files_in(self, listing: Listing, take paths: List<Text>) -> List<Text> {
  var waiting = paths, files = List<Text>(), entered = Set<Text>()
  while waiting.pop() is some(path) {
    real = @resolve(path)
    if not @is_folder(real) {
      if @has(real) { files.push(path) }
    } else if not entered.has(real) and listing.get(real) is some(entries) {
      entered.add(real)  // A link may lead back to a folder above it.
      for entry in entries { waiting.push(entry) }
    }
  }

  files
}

fn parts_reversed(path: Str) -> List<Text> { path.split('/').map(part => "{part}").reversed() }

pub fn Tree.is_folder(self, path: Str) -> Bool { path == "" or @nodes.get(path) is some(:folder) }

// Returns every link that has to keep working, even one named .git.
pub fn Tree.links(self) -> List<Text> {
  @nodes.filter_map((path, node) => if node is :link(_) { some(copy path) } else { none })
}

pub fn Tree.bad_links(self, config: Config) -> List<BadLink> {
  @links().filter_map(path => @link_fault(config, path).map(fault => BadLink { path, fault }))
}

// A link may pass through no optional theme but the one that it's installed with.
pub fn Tree.link_fault(self, config: Config, link: Str) -> LinkFault? {
  trail = @follow(link) catch fault { return fault }
  enters_optional = trail.visited.any(path => {
    pathname.top_folder(path) != pathname.top_folder(link)
      and config.is_optional(pathname.top_folder(path))
  })

  if enters_optional { :enters_optional } else { none }
}

// Whatever has this name is git's own: a folder, a worktree's or a submodule's file, or a link.
pub fn is_git(path: Str) -> Bool { path == ".git" or path.ends_with("/.git") }
