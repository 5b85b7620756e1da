import ./config { Folder, Theme }
import ./fixtures { survey_world, three_themes, tree_of, tree_with_themes }
import ./model { Query }

fn tried(config: Config, lines: [Text], request: Request) -> List<Text> {
  catalog = build(config, tree_with_themes(lines), ["edit-copy"], [request])
  catalog.searches[0].map(id => catalog.icons[id].path)
}

test "a search has the files that exist, in the order that they're tried" {
  config = Config { ..three_themes(), extensions: ["svg", "png"] }
  files: List<Text> = [
    "light/32/edit-copy.png",
    "dark/32/edit.png",
    "dark/32/edit.svg",
    "dark/16/edit-copy.png",
    "dark/16/edit-cut.png",
    "contrast/32/edit-copy.png",
  ]
  expect tried(config, files, Request { theme: "dark", size: 32, scale: 1 })
    == ["dark/16/edit-copy.png", "dark/32/edit.svg", "dark/32/edit.png", "light/32/edit-copy.png"]
  expect tried(config, files, Request { theme: "contrast", size: 32, scale: 1, missing: ["dark"] })
    == ["contrast/32/edit-copy.png", "light/32/edit-copy.png"]
}

test "a file that's seen through a linked folder is still one icon" {
  catalog =
    listed(three_themes(), tree_with_themes(["light/32/brush.png", "dark/16 -> ../light/32"]))
  expect catalog.icons.map(icon => icon.path) == ["light/32/brush.png"]
}

test "every combination is listed, and only what they try is an icon" {
  config = Config { ..three_themes(), sizes: [16], scales: [1, 2], max_distance: 0 }
  catalog = listed(config, tree_with_themes(["light/16/brush.png", "light/16/pen.png"]))
  expect catalog.searches.size == 2 * 3 * 2
  expect catalog.lookup(9)
    == Lookup { name: "brush", request: Request { theme: "dark", size: 16, scale: 2 } }
  expect catalog.icons.size == 1
  expect listed(Config { ..config, scales: [1] }, tree_with_themes(["light/32/brush.png"])).icons
    == []
}

test "lookups are repeated without optional ancestors" {
  var config = three_themes()
  expect absences(config, "contrast") == [[]]
  config.themes["paper"] = Theme { parents: ["contrast"], optional: true }
  config.themes["ink"] = Theme { parents: ["paper"] }
  expect absences(config, "ink") == [[], ["contrast"], ["paper"], ["paper", "contrast"]]
}

test "refuses a tree whose answers aren't known" {
  expect listed(
    three_themes(),
    tree_of(["light/a -> b", "dark -> light", "contrast/x"]),
  ) fails Unusable {
    problems: [
      "the theme dark needs a folder of its own, even if that's empty",
      "the link light/a dangles",
    ],
  }

  expect listed(three_themes(), tree_with_themes(["light/16/brush.png/x"])) fails Unusable {
    problems: ["light/16/brush.png is named like an icon, but isn't a regular file"],
  }
}

// A file that's tried again changes no answer, and the model repeats some that the catalog doesn't.
fn without_repeats(files: [Text]) -> List<Text> { Set.of(files).keys() }

test "every lookup is there, and finds the model's files in the model's order" (seed: u64) {
  world = model.random_world(seed)
  catalog = survey_world(world).catalog
  var listed = Set<Query>()
  for index, ids in catalog.searches {
    query = fixtures.query_of(catalog.lookup(index))
    listed.add(query)
    files =
      model.paths_tried(world.config, query).filter_map(path => world.open(path, query.missing))
    expect without_repeats(ids.map(id => catalog.icons[id].file)) == without_repeats(files)
  }

  expect model.queries(world.config).all(query => not query.missing.is_empty() or listed.has(query))
}

test "refuses a folder that's reached through another optional theme, even if no link enters it" {
  config = Config { ..three_themes(), folders: [Folder { path: "up/contrast", size: 16 }] }
  expect listed(config, tree_with_themes(["contrast/up -> .."])) succeeds
  expect listed(config, tree_with_themes(["light/up -> .."])) fails Unusable {
    problems: ["the folder light/up/contrast points into an optional theme"],
  }
}
