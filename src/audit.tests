import random
import ./catalog { Request }
import ./config { Theme }
import ./fixtures {
  after, chain, flat_world, query_of, survey_of, survey_world, three_themes, tree_of_world,
  world_of,
}
import ./model { Query, World }
import ./pathname

fn audit(changes: [Change]) -> Text {
  survey = survey_of(three_themes(), [
    "light/16/brush.png = a",
    "light/32/brush.png = a",
    "light/16/edit.png = b",
    "light/16/pen.png = c",
    "contrast/16/brush.png = a",
  ])
  _ = approve(survey, changes) catch e {
    return match e {
      answers.ChangedAnswer(changed) =>
        "changes {changed.lookup.name} in {changed.lookup.request.theme}"
      catalog.Unusable(unusable) => unusable.problems.join("; ")
    }
  }

  "approved"
}

test "approves changes that keep every answer" {
  expect audit([]) == "approved"
  expect audit([:remove("light/16/brush.png")]) == "approved"
  expect audit([:remove("light/32/brush.png")]) == "approved"
  expect audit([:link("light/16/brush.png", "../32/brush.png")]) == "approved"
}

test "refuses changes that lose or swap a picture" {
  expect audit([:remove("light/16/brush.png"), :remove("light/32/brush.png")])
    == "changes brush in light"
  expect audit([:link("contrast/16/brush.png", "../../light/16/edit.png")])
    == "changes brush in contrast"
  expect audit([:link("light/16/brush.png", "pen.png")]) == "changes brush in light"
}

test "refuses links that dangle, loop or point into an optional theme" {
  expect audit([:link("light/16/brush.png", "../32/brush.png"), :remove("light/32/brush.png")])
    == "the link light/16/brush.png dangles"
  expect audit([:link("light/16/brush.png", "brush.png")]) == "the link light/16/brush.png loops"
  expect audit([:link("light/16/brush.png", "../../contrast/16/brush.png")])
    == "the link light/16/brush.png points into an optional theme"
}

test "refuses a new link that keeps every answer, but breaks a rule for new links" {
  survey = survey_of(three_themes(), [
    "light/16/edit-copy.png = a",
    "light/16/edit.png = b",
    "light/32/edit.png = b",
    "light/16/brush.png -> ../32/edit.png",
    "contrast/16/edit.png = b",
    "contrast/32/edit.png = b",
  ])
  expect approve(survey, [:link("light/16/edit.png", "../32/edit.png")]) succeeds
  (path, target) = each(
    ("light/16/edit.png", "edit-copy.png"),      // other bytes, where no lookup reaches them
    ("light/16/edit.png", "brush.png"),          // a link
    ("contrast/16/edit.png", "../32/edit.png"),  // its own optional theme
  )
  expect approve(survey, [:link(path, target)]) fails catalog.Unusable { problems }
    and problems == ["the new link {path} doesn't lead straight to a copy that's always installed"]
}

test "refuses the plan that comes from a catalog with lookups left out" {
  var config = three_themes()
  config.themes["ink"] = Theme { parents: ["contrast"] }
  var survey = survey_of(config, ["ink/16/brush.png = a", "contrast/16/brush.png = a"])
  for index in 0..survey.catalog.searches.size {
    if survey.catalog.lookup(index).request.missing != [] { survey.catalog.searches[index] = [] }
  }

  changes = plan.make(survey).changes(survey)
  expect changes == [:remove("ink/16/brush.png")]
  expect approve(survey, changes) fails answers.ChangedAnswer { lookup }
    and lookup.request == Request { theme: "ink", size: 16, scale: 1, missing: ["contrast"] }
}

test "refuses a link that the system would give up on, after the links to its folder" {
  survey = survey_of(
    three_themes(),
    chain("light/16", "real", 40)
      + ["light/real/brush.png = a", "light/real/edit.png = b", "light/32/edit.png = a"],
  )
  expect approve(survey, []) succeeds
  expect approve(survey, [
    :link("light/real/brush.png", "../32/edit.png"),
  ]) fails answers.ChangedAnswer { .. }
}

test "a second survey shows a file that was edited in place" {
  before = survey_of(three_themes(), ["light/16/brush.png = a", "light/32/brush.png = a"])
  edited = survey_of(three_themes(), ["light/16/brush.png = a", "light/32/brush.png = b"])
  expect compare(before, before.tree, before.pictures_by_file()) succeeds
  expect compare(before, edited.tree, edited.pictures_by_file()) fails answers.ChangedAnswer {
    lookup,
  } and lookup.request == Request { theme: "light", size: 32, scale: 1 }
}

fn is_changed(start: World, end: World, query: Query) -> Bool {
  paths = model.paths_tried(start.config, query)
  start.show(paths, query.missing) != end.show(paths, query.missing)
}

test "refuses just the removals that change one of the model's answers" (seed: u64) {
  start = if seed % 2 == 0 { model.random_lineage(seed) } else { model.random_world(seed) }
  var rng = random.new(seed), end = copy start, changes = List<Change>()
  for _ in 0..2 {
    path = rng.choice(start.files.keys()) else return
    if start.links.any((link, _) => start.open(link, []) == path) { continue }
    changes.push(:remove(path))
    end = after(end, :remove(path))
  }

  _ = approve(survey_world(start), changes) catch answers.ChangedAnswer(changed) {
    expect is_changed(start, end, query_of(changed.lookup))
    return
  }

  expect not model.queries(start.config).any(query => is_changed(start, end, query))
}

test "a pack is refused if it changes an answer of the real folder" {
  world = world_of(three_themes(), [
    "light/16/brush.png = a",
    "dark/16/brush.png -> ../../light/16/brush.png",
    "light/16/edit.png = b",
  ])
  tree = tree_of_world(world)
  var whole = flat_world(world)
  ids = Map.of(whole.survey.ids(), id => ("{whole.survey.path(id)}", id))
  (light, dark) = (ids["light/16/brush.png"], ids["dark/16/brush.png"])
  expect approve_pack(tree, whole, [dark]).sources.size == whole.sources.size - 1
  expect approve_pack(tree, whole, [light]) fails answers.ChangedAnswer { .. }

  whole.sources["dark/16/brush.png"] = "light/16/edit.png"
  expect approve_pack(tree, whole, []) fails answers.ChangedAnswer { .. }
}

test "a pack is refused if it would show an icon that takes too many links to reach" {
  world = world_of(
    three_themes(),
    chain("light/16", "real", 40) + ["light/real/brush.png -> art.png", "light/real/art.png = a"],
  )
  expect approve_pack(tree_of_world(world), flat_world(world), []) fails answers.ChangedAnswer {
    ..,
  }
}

// Whether each of these paths that has something at it can be opened.
fn World.opens_all(self, paths: [Text]) -> Bool {
  paths.all(path => {
    real = "light/real/{pathname.last_part(path)}"
    not (@files.has(real) or @links.has(real)) or @open(path, []) is not none
  })
}

test "a plan is approved just if every icon that's tried opens, before it and after" {
  (first, second, own) = (each(1, 20, 39, 40), each(1, 40), each(0, 1, 2, 20, 21))
  config = Config { ..three_themes(), sizes: [16], max_distance: each(0, 16) }
  var lines = chain("light/16", "real", first) + chain("light/32", "real", second)
  lines.push("light/real/edit-copy.png = a")
  if own == 0 {
    lines.push("light/real/brush.png = {each("a", "b")}")  // A twin becomes a link.
  } else {
    lines += chain("light/real/{each("brush", "unlisted")}.png", "edit-copy.png", own)
  }

  start = world_of(config, lines)
  survey = survey_world(start)
  changes = plan.make(survey).changes(survey)
  var end = copy start
  for change in changes { end = after(end, change) }
  tried = model.queries(config)
    .flat_map(query => model.paths_tried(config, query))
    .filter(path => path.starts_with("light/"))
  is_approved = {
    _ = approve(survey, changes)
    true
  } catch _ {
    false
  }

  expect is_approved == (start.opens_all(tried) and end.opens_all(tried))
}
