import ./audit
import ./config { Config, Theme }
import ./fixtures { after, survey_of, survey_world, three_themes }
import ./model { World }
import ./pathname

fn steps(lines: [Text], config: Config = three_themes()) -> List<Text> {
  survey = survey_of(config, lines)
  plan = make(survey)
  plan.steps().map(id => match plan.fates[id] {
    :removed(_) => "remove {survey.path(id)}"
    :linked(_, target) => "link {survey.path(id)} to {survey.path(target)}"
    :stays(_, _) | :kept(_) => panic("a step changes its icon")
  })
}

fn removals(lines: [Text], config: Config = three_themes()) -> List<Text> {
  steps(lines, config).filter_map(step => step.strip_prefix("remove ").map(path => "{path}"))
}

test "a copy goes if a nearby size, a shorter name or a parent theme has the same bytes" {
  expect removals(["light/16/brush.png = a", "light/32/brush.png = a"]) == ["light/16/brush.png"]
  expect removals(["light/16/edit.png = a", "light/16/edit-copy.png = a"])
    == ["light/16/edit-copy.png"]
  expect removals(["light/16/brush.png = a", "dark/16/brush.png = a", "contrast/32/brush.png = a"])
    == ["contrast/32/brush.png", "dark/16/brush.png"]
}

test "a copy stays if the search would find something else before its twin" {
  lines: List<Text> = ["light/16/brush.png = a", "dark/16/brush.png = a", "dark/32/brush.png = b"]
  expect removals(lines) == []
  expect removals(lines, Config { ..three_themes(), order: [:theme, :size] })
    == ["dark/16/brush.png"]
}

test "a copy is tried again once the picture that it hid has gone" {
  expect removals(["dark/16/edit-copy.png = a", "dark/16/edit.png = b", "light/16/edit.png = a"])
    == ["dark/16/edit.png", "dark/16/edit-copy.png"]
}

test "an optional parent can't stand in, and can't be relied on to hide a picture" {
  var config = three_themes()
  config.themes["ink"] = Theme { parents: ["contrast"] }
  expect removals(["ink/16/brush.png = a", "contrast/16/brush.png = a"], config) == []
  expect removals(
    ["ink/16/brush.png = a", "contrast/16/brush.png = b", "light/16/brush.png = a"],
    config,
  ) == []
}

test "a file stays for as long as a link leads to it" {
  expect removals(["light/16/brush.png = a", "dark/16/brush.png = a", "logo -> dark/16/brush.png"])
    == []
  expect removals([
    "light/16/edit.png = a",
    "dark/16/edit-copy.png = a",
    "dark/16/edit.png -> edit-copy.png",
  ]) == ["dark/16/edit.png", "dark/16/edit-copy.png"]
}

test "a file in a linked folder stays if either of its places needs it" {
  expect removals([
    "light/16/brush.png = a",
    "light/32/brush.png = b",
    "dark/16/brush.png = a",
    "dark/32 -> 16",
  ]) == []
}

test "a file that no lookup tries is left alone" {
  expect steps(["light/16/pen.png = a", "dark/16/pen.png = a", "dark/48/brush.png = a"]) == []
}

test "copies that have to stay become links to the base theme, after the removals" {
  expect steps([
    "light/16/brush.png = a",
    "dark/16/brush.png = a",
    "dark/32/brush.png = b",
    "contrast/16/edit.png = a",
    "contrast/32/edit.png = a",
  ])
    == [
      "remove contrast/16/edit.png",
      "link contrast/32/edit.png to light/16/brush.png",
      "link dark/16/brush.png to light/16/brush.png",
    ]
}

test "no link is made to a file that's removed, optional or a link" {
  expect steps(["light/16/edit-copy.png = b", "light/16/edit.png = a", "dark/16/brush.png = a"])
    == ["remove light/16/edit.png"]
  expect steps(["contrast/16/edit.png = a", "contrast/16/brush.png = a"]) == []
  expect steps(["contrast/16/edit.png = a", "dark/16/brush.png -> ../../art.png", "art.png = a"])
    == []
}

fn keeping(patterns: [Text]) -> Config { Config { ..three_themes(), keep: patterns } }

test "a kept copy stays, and the one that it covers for goes instead" {
  expect steps(["light/16/brush.png = a", "light/32/brush.png = a"], keeping(["*/16"]))
    == ["remove light/32/brush.png"]
}

test "a kept link holds its file in place, but a kept file doesn't hold a link to it" {
  lines: List<Text> = [
    "light/16/edit-copy.png = a",
    "light/16/edit.png = b",
    "light/32/edit.png -> ../16/edit.png",
  ]
  expect steps(lines, keeping(["light/32"])) == []
  expect steps(lines, keeping(["light/16"])) == ["remove light/32/edit.png"]
}

// No link may need an optional theme, unless it's in that theme and was there at the start.
fn World.has_sound_links(self, start: World) -> Bool {
  optional = model.optional_themes(@config)
  @links.all((path, target) => {
    path.ends_with("@2")
      or @open(
        pathname.join(pathname.parent(path), target),
        optional.filter(theme => { theme != pathname.top_folder(path) }),
      ) is some(file) and (start.links.has(path) or not optional.has(pathname.top_folder(file)))
  })
}

fn expect_answers_to_hold(start: World) {
  survey = survey_world(start)
  changes = make(survey).changes(survey)
  _ = audit.approve(survey, changes)

  // Plans add no paths, so those that are missing now needn't be tried at each step.
  lookups = model.queries(start.config).map(query => {
    paths = model.paths_tried(start.config, query).filter(path => start.open(path, []) is not none)
    (paths, query.missing, start.show(paths, query.missing))
  })

  kept = start.kept().keys()
  var world = start
  for change in changes {
    world = after(world, change)
    for path in kept {
      expect world.chain(path, []) == start.chain(path, [])
      expect world.show([path], []) == start.show([path], [])
    }

    expect world.has_sound_links(start)
    for (paths, missing, picture) in lookups { expect world.show(paths, missing) == picture }
  }
}

test "the model's answers hold after every step, whichever themes are installed" (seed: u64) {
  expect_answers_to_hold(model.random_world(seed))
}

test "they also hold when a theme has many optional ancestors" (seed: u64) {
  expect_answers_to_hold(model.random_lineage(seed))
}

test "they also hold when files are kept, and those open as they did" (seed: u64) {
  expect_answers_to_hold(model.random_world(seed).with_patterns(seed))
}

test "the model agrees on which files are kept, and by which pattern" (seed: u64) {
  world = model.random_world(seed).with_patterns(seed)
  expect survey_world(world).kept == world.kept()
  expect fixtures.flat_world(world).survey.kept == world.without_links().kept()
}

test "the model agrees that each icon that stays is held as the plan says" (seed: u64) {
  var world = model.random_world(seed)
  survey = survey_world(world)
  plan = make(survey)
  for change in plan.changes(survey) { world = after(world, change) }
  for id in survey.ids() {
    (:stays(hold, _) | :linked(hold, _)) = plan.fates[id] else continue
    without = after(world, :remove(survey.path(id)))
    match hold {
      :linked_from(link) => expect world.links.has(link) and without.open(link, []) is none
      :needed(need) => {
        query = fixtures.query_of(survey.catalog.lookup(need.search))
        paths = model.paths_tried(world.config, query)
        expect world.show(paths, query.missing) == world.show([survey.path(id)], [])
        expect without.show(paths, query.missing) != world.show(paths, query.missing)
      }
    }
  }
}

test "planning again partway through gives the rest of the same plan" (seed: u64, stop: u8) {
  var world = model.random_world(seed)
  if each(false, true) { world = world.with_patterns(seed) }
  survey = survey_world(world)
  changes = make(survey).changes(survey)
  done = Int(stop) % (changes.size + 1)
  for change in changes[..done] { world = after(world, change) }
  resumed = survey_world(world)
  expect make(resumed).changes(resumed) == changes[done..]
}

test "a copy stays if it's only needed when two optional themes are there and a third isn't" {
  var config = Config { ..three_themes(), order: [:theme, :size] }
  for name in ["first", "second", "third"] { config.themes[name] = Theme { optional: true } }
  config.themes["ink"] = Theme { parents: ["first", "second", "third", "light"] }
  lines: List<Text> = [
    "first/16/brush.png = a",
    "first/32/brush.png = a",
    "second/16/brush.png = a",
    "third/16/brush.png = b",
    "light/16/brush.png = a",
  ]
  expect not removals(lines, config).has("first/16/brush.png")
}

test "a copy stays if it's needed when the theme that's asked for isn't installed" {
  var config = Config { ..three_themes(), sizes: [16], order: [:theme, :size] }
  config.themes["dark"] = Theme {}
  config.themes["contrast"] = Theme { parents: ["dark", "light"], optional: true }
  lines: List<Text> = [
    "contrast/16/brush.png = c",
    "dark/16/brush.png = a",
    "dark/32/brush.png = a",
    "light/16/brush.png = b",
  ]
  expect removals(lines, config) == ["dark/32/brush.png"]
}
