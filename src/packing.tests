import ./config { Config, Folder, Theme }
import ./fixtures { after, flat_world, survey_of, survey_world, three_themes, world_of }
import ./model { World }

fn left_out(lines: [Text], config: Config = three_themes()) -> List<Text> {
  survey = survey_of(config, lines)
  make(survey).left_out.map(id => "{survey.path(id)}").sorted()
}

// Draws a name at both sizes, with a picture for each.
fn set(theme: Str, name: Str, style: Str) -> List<Text> {
  ["16", "32"].map(size => "{theme}/{size}/{name}.png = {style}{size}")
}

fn sets_left_out(sets: [List<Text>], config: Config = three_themes()) -> List<Text> {
  left_out(sets.flat_map(set => set), config)
}

test "a set goes whole where none of it could go alone" {
  expect sets_left_out([set("light", "brush", "a"), set("dark", "brush", "a")])
    == ["dark/16/brush.png", "dark/32/brush.png"]
  expect sets_left_out([set("light", "brush", "a"), set("dark", "brush", "b")]) == []
}

test "a set spans the extensions, even one with a dot in it" {
  config = Config { ..three_themes(), extensions: ["png", "symbolic.png"] }
  dark: List<Text> = ["dark/16/brush.png = a16", "dark/32/brush.symbolic.png = a32"]
  expect sets_left_out([set("light", "brush", "a"), dark], config)
    == ["dark/16/brush.png", "dark/32/brush.symbolic.png"]
}

test "of two sets that cover for each other, the one with the shorter name stays" {
  expect sets_left_out([set("light", "edit", "a"), set("light", "edit-copy", "a")])
    == ["light/16/edit-copy.png", "light/32/edit-copy.png"]
}

test "a set is tried again once the pictures that it hid have gone" {
  expect sets_left_out([
    set("dark", "edit-copy", "a"),
    set("dark", "edit", "b"),
    set("light", "edit", "a"),
  ]) == ["dark/16/edit-copy.png", "dark/16/edit.png", "dark/32/edit-copy.png", "dark/32/edit.png"]
}

test "an optional parent's set can't stand in" {
  var config = three_themes()
  config.themes["ink"] = Theme { parents: ["contrast"] }
  expect sets_left_out([set("ink", "brush", "a"), set("contrast", "brush", "a")], config) == []
}

test "a set with a kept icon doesn't go whole, but its other icons may go alone" {
  config = Config {
    ..three_themes(),
    folders: three_themes().folders + [Folder { path: "40", size: 40 }],
    keep: ["dark/40"],
  }

  kept: List<Text> = ["dark/40/brush.png = a32"]
  expect sets_left_out([set("light", "brush", "a"), set("dark", "brush", "a"), kept], config)
    == ["dark/32/brush.png"]
}

test "of two sets that cover for each other, the one with a kept icon stays" {
  config = Config { ..three_themes(), keep: ["*/16/edit-*"] }
  expect sets_left_out([set("light", "edit", "a"), set("light", "edit-copy", "a")], config)
    == ["light/16/edit.png", "light/32/edit.png"]
}

test "a pattern keeps the copy that takes a link's place, and not the original too" {
  config = Config { ..three_themes(), keep: [each("light/16", "light/16/brush.png")] }
  link = each("light/16 -> 32", "light/16/brush.png -> ../32/brush.png")
  survey = flat_world(world_of(config, ["light/32/brush.png = a", link])).survey
  expect make(survey).left_out.map(id => "{survey.path(id)}") == ["light/32/brush.png"]
}

test "the answers hold, and then no icon could go alone and no set whole" (seed: u64) {
  var start = model.random_sets(seed)
  if each(false, true) { start = start.with_patterns(seed) }
  survey = survey_world(start)
  var end = copy start
  for id in make(survey).left_out { end = after(end, :remove(survey.path(id))) }

  lookups = model.queries(start.config).map(query => {
    model.paths_tried(start.config, query)
      .filter(path => start.open(path, query.missing) is not none)
  })

  for paths in lookups { expect end.show(paths, []) == start.show(paths, []) }
  icons = Set.of(lookups.flat_map(paths => paths)).keys().filter(path => end.files.has(path))
  kept = start.kept()
  expect kept.keys().all(path => end.files.has(path))
  for icon in icons {
    for going in [[icon], icons.filter(other => model.set_of(other) == model.set_of(icon))] {
      if going.any(path => kept.has(path)) { continue }
      expect lookups.any(paths => {
        end.show(paths.filter(path => not going.has(path)), []) != end.show(paths, [])
      })
    }
  }
}
