// What the tests of several modules share.
import ./catalog { Lookup, Request }
import ./config { Config }
import ./flat { Flat }
import ./model { Query, World }
import ./plan { Change }
import ./survey { Gallery, Survey }
import ./tree { Node, Tree }
import ./pathname

pub const config_json = """
  \{
    "themes": \{
      "light": \{},
      "dark": \{"parents": ["light"]},
      "contrast": \{"parents": ["dark"], "optional": true}
    },
    "names": ["edit-copy", "brush"],
    "sizes": [16, 32],
    "scales": [1],
    "folders": [\{"path": "16", "size": 16}, \{"path": "32", "size": 32}],
    "extensions": ["png"],
    "order": ["size", "name", "theme"]
  }
  """

pub fn three_themes() -> Config { config.parse(config_json) }

// Builds a tree from lines such as "light/16/brush.png" and "dark/16 -> ../light/16". Each file has
// 100 bytes.
pub fn tree_of(lines: [Text]) -> Tree {
  var nodes = Map<Text, Node>()
  for line in lines {
    (path, target) = line.cut_text(" -> ")
    for at, byte in path.bytes {
      if byte == '/' { nodes[path[..at]] = :folder }
    }

    nodes[path] = if target is some(text) { :link(text) } else { :file(100) }
  }

  Tree.new(nodes)
}

// Like `tree_of`, with a folder for each theme too.
pub fn tree_with_themes(lines: [Text], config: Config = three_themes()) -> Tree {
  var tree = tree_of(lines)
  for theme, _ in config.themes { tree.put(theme, :folder) }
  tree
}

// Returns the lines for a chain of links, from `path` to the name `end` beside it.
pub fn chain(path: Str, end: Str, length: Int) -> List<Text> {
  List.filled_by(length, at => {
    link = if at == 0 { "{path}" } else { "{path}-{at}" }
    text = if at == length - 1 { "{end}" } else { "{pathname.last_part(path)}-{at + 1}" }
    "{link} -> {text}"
  })
}

// Here a file's line is like "light/16/brush.png = red". Its bytes are that word, padded to 100.
pub fn world_of(config: Config, lines: [Text]) -> World {
  var world = World { config, files: Map(), links: Map() }
  for line in lines {
    if line.cut_text(" -> ") is (path, some(text)) {
      world.links[path] = text
    } else {
      (path, some(word)) = line.cut_text(" = ") else panic("{line} has no picture")
      world.files[path] = word.pad_end(100)
    }
  }

  world
}

pub fn tree_of_world(world: World) -> Tree {
  lines = world.files.keys() + world.links.map((path, target) => "{path} -> {target}")
  var tree = tree_with_themes(lines, world.config)
  for path, contents in world.files { tree.put(path, :file(contents.size)) }
  tree
}

pub fn survey_world(world: World) -> Survey {
  var gallery = Gallery.new()
  tree = tree_of_world(world)
  survey.take_survey(world.config, tree, path => gallery.number(world.files[path].bytes))
}

// Like `survey_world`, for the copy with no links.
pub fn flat_world(world: World) -> Flat {
  var gallery = Gallery.new()
  tree = tree_of_world(world)
  flat.take_survey(world.config, tree, path => gallery.number(world.files[path].bytes))
}

pub fn survey_of(config: Config, lines: [Text]) -> Survey { survey_world(world_of(config, lines)) }

pub fn after(take start: World, change: Change) -> World {
  var world = start
  match change {
    :remove(path) => {
      _ = world.files.swap_remove(path)
      _ = world.links.swap_remove(path)
    }
    :link(path, target) => {
      _ = world.files.swap_remove(path)
      world.links[path] = target
    }
  }

  world
}

pub fn query_of(lookup: Lookup) -> Query {
  Request { theme, size, scale, missing } = lookup.request
  Query { name: lookup.name, theme, size, scale, missing }
}
