import ./fixtures { survey_of, survey_world, three_themes }
import ./model

fn supports_of(path: Str, lines: [Text]) -> List<Text> {
  survey = survey_of(three_themes(), lines)
  find(survey, plan.make(survey))[path].sorted()
}

test "a removal relies on the links to its stand-in's folder and file, and on no others" {
  expect supports_of("dark/16/brush.png", [
    "dark/16/brush.png = a",
    "light/16 -> ../shared",
    "shared/brush.png -> ../art/brush.png",
    "shared/edit.png = b",
    "art/brush.png = a",
    "logo.png -> shared/brush.png",
    "alias -> shared",
  ]) == ["art/brush.png", "light/16", "shared/brush.png"]
}

test "it relies on a folder that a link only passes through" {
  expect supports_of("dark/16/brush.png", [
    "dark/16/brush.png = a",
    "light/16/brush.png -> ../old/../art.png",
    "light/old/notes = b",
    "light/art.png = a",
  ]) == ["light/16/brush.png", "light/art.png", "light/old"]
}

test "an icon that no lookup reaches relies on what hides it" {
  expect supports_of("light/16/edit.png", ["light/16/edit-copy.png = a", "light/16/edit.png = b"])
    == ["light/16/edit-copy.png"]
}

test "a new link relies on its target" {
  lines: List<Text> = ["light/16/brush.png = a", "light/16/edit-copy.png = a"]
  expect supports_of("light/16/edit-copy.png", lines) == ["light/16/brush.png"]
}

test "in each search, a removal has a support that comes before it or takes over" (seed: u64) {
  survey = survey_world(model.random_world(seed))
  removals = plan.make(survey).removals
  found = find_for_lookups(survey, removals)
  for step, id in removals {
    expect found[id].all(support => not removals[..=step].has(support))
    for search in survey.catalog.searches {
      left = search.filter(other => not removals[..step].has(other))
      at = left.find(id) else continue
      if at == 0 {
        expect left.first_where(other => other != id) is some(next) and found[id].has(next)
      } else {
        expect left[..at].any(earlier => found[id].has(earlier))
      }
    }
  }
}
