// What the tests of several modules share.
import ./catalog { Lookup, Request }
import ./config { Config }
import ./flat { Flat }
import ./model { Query, World }
import ./plan { Change }
import ./survey { Gallery, Survey }
import ./tree { Node, Tree }

pub const config_json = """
  \{
    "themes": \{
      "light": \{},
      "dark": \{"parents": ["light"]},
      "contrast": \{"parents": ["dark"], "optional": true}
    },
    "names": ["edit-copy", "brush"],
    "sizes": [16, 32],
    "scales": [1],
    "folders": [\{"path": "16", "size": 16}, \{"path": "32", "size": 32}],
    "extensions": ["png"],
    "order": ["size", "name", "theme"]
  }
  """

pub fn three_themes() -> Config { config.parse(config_json) }

// Builds a tree from lines such as "light/16/brush.png" and "dark/16 -> ../light/16". Each file has
// 100 bytes.
pub fn tree_of(lines: [Str]) -> Tree {
  var nodes = Map<Text, Node>()
  for line in lines {
    (path, target) = line.cut_text(" -> ")
    for at, byte in path.bytes {
      if byte == '/' { nodes[path[..at]] = :folder }
    }

    nodes[path] = if target is some(text) { :link(text) } else { :file(100) }
  }

  Tree { nodes }
}

pub fn tree_with_themes(config: Config, lines: [Str]) -> Tree {
  var tree = tree_of(lines.map(line => line.cut_text(" = ").0))
  for theme, _ in config.themes { tree.nodes[theme] = :folder }
  tree
}

fn word_at(lines: [Str], path: Str) -> Text {
  lines.filter_map(line => line.strip_prefix("{path} = "))[0]
}

// Surveys lines such as "light/16/brush.png = red", where a word stands for the file's bytes.
pub fn survey_of(config: Config, lines: [Str]) -> Survey {
  var gallery = Gallery.new()
  tree = tree_with_themes(config, lines)
  survey.take_survey(config, tree, path => gallery.number(word_at(lines, path).bytes))
}

// Like `survey_of`, for the copy with no links.
pub fn flat_of(config: Config, lines: [Str]) -> Flat {
  var gallery = Gallery.new()
  tree = tree_with_themes(config, lines)
  flat.take_survey(config, tree, path => gallery.number(word_at(lines, path).bytes))
}

fn tree_of_world(world: World) -> Tree {
  lines = world.files.keys() + world.links.map((path, target) => "{path} -> {target}")
  var tree = tree_with_themes(world.config, lines.map(line => line[..]))
  for path, contents in world.files { tree.nodes[path] = :file(contents.size) }
  tree
}

pub fn survey_world(world: World) -> Survey {
  var gallery = Gallery.new()
  tree = tree_of_world(world)
  survey.take_survey(world.config, tree, path => gallery.number(world.files[path].bytes))
}

pub fn flat_world(world: World) -> Flat {
  var gallery = Gallery.new()
  tree = tree_of_world(world)
  flat.take_survey(world.config, tree, path => gallery.number(world.files[path].bytes))
}

pub fn after(take start: World, change: Change) -> World {
  var world = start
  match change {
    :remove(path) => {
      _ = world.files.swap_remove(path)
      _ = world.links.swap_remove(path)
    }
    :link(path, target) => {
      _ = world.files.swap_remove(path)
      world.links[path] = target
    }
  }

  world
}

pub fn query_of(lookup: Lookup) -> Query {
  Request { theme, size, scale, missing } = lookup.request
  Query { name: lookup.name, theme, size, scale, missing }
}
