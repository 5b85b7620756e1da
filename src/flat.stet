// The icon folder as it would be if every link were replaced by a copy of what it leads to.
import ./catalog
import ./config { Config }
import ./pruning { Picture }
import ./survey { Survey }
import ./tree { Node, Tree, is_git }
import ./pathname

// For each path in a copy, the real file or folder that it's copied from. A folder comes before
// what's in it.
pub type Sources = Map<Text, Text>

// `survey` is of the copy, and `source_pictures` has the real files that were read for it.
pub data Flat { sources: Sources, source_pictures: Map<Text, Picture>, survey: Survey }

// Fails with `catalog.Unusable` if a plan would, or if something can't be copied.
pub fn take_survey<E>(config: Config, tree: Tree, picture_in: fn(Str) -> Picture fails E) -> Flat {
  claim if succeeds {
    every path, _ in result.sources { not is_git(path) }
  }

  catalog.check_usable(config, tree)
  sources = find_sources(tree)
  var source_pictures = Map<Text, Picture>()
  survey = survey.take_survey(config, copied(tree, sources), path => {
    source_pictures.get_or_insert_by(sources[path], () => picture_in(sources[path]))
  })

  Flat { sources, source_pictures, survey }
}

// Returns the tree that copying these would make.
pub fn copied(tree: Tree, sources: Sources) -> Tree {
  var nodes = Map<Text, Node>()
  for path, source in sources { nodes[path] = tree.node(source) else panic("it was listed") }
  Tree.new(nodes)
}

// A folder whose contents are still to be copied, and the links that were followed to reach it.
data Visit { path: Text, source: Text, links: List<Text> }

fn find_sources(tree: Tree) -> Sources {
  claim if succeeds {
    every path, _ in result { not is_git(path) }
  }

  listing = tree.listing()
  var sources = Map<Text, Text>()
  var waiting: List<Visit> = [Visit { path: "", source: "", links: [] }]
  while waiting.pop() is some(visit) {
    entries = listing.get(visit.source) else continue
    for entry in entries {
      path = pathname.join(visit.path, pathname.last_part(entry))
      source = tree.resolve(entry)
      if is_git(source) {
        kind = if tree.is_folder(source) { "folder" } else { "file" }
        fail refusal("the link {entry} can't be copied, since it leads to a .git {kind}")
      } else if tree.is_folder(source) {
        links = if source == entry { visit.links } else { visit.links + [copy entry] }
        check_folder(entry, source, links)
        waiting.push(Visit { path, source, links })
      } else if tree.node(source) is some(:special) {
        fail refusal("{source} can't be copied, since it isn't a regular file")
      }

      sources[path] = source
    }
  }

  sources
}

fn check_folder(entry: Str, source: Str, links: [Text]) {
  // Copying a folder that holds one of those links would lead back here.
  if links.any(link => source == "" or link.starts_with("{source}/")) {
    fail refusal("the link {entry} can't be copied, since its copy would never end")
  }
}

fn refusal(problem: Str) -> catalog.Unusable { catalog.Unusable { problems: [problem] } }
