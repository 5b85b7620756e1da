import ./catalog { Request }
import ./fixtures { survey_of, three_themes }

fn audit(changes: [Change]) -> Text {
  survey = survey_of(three_themes(), [
    "light/16/brush.png = a",
    "light/32/brush.png = a",
    "light/16/edit.png = b",
    "light/16/pen.png = c",
    "contrast/16/brush.png = a",
  ])
  _ = approve(survey, changes) catch e {
    return match e {
      ChangedAnswer(changed) => "changes {changed.lookup.name} in {changed.lookup.request.theme}"
      catalog.Unusable(unusable) => unusable.problems.join("; ")
    }
  }

  "approved"
}

test "approves changes that keep every answer" {
  expect audit([]) == "approved"
  expect audit([:remove("light/16/brush.png")]) == "approved"
  expect audit([:remove("light/32/brush.png")]) == "approved"
  expect audit([:link("light/16/brush.png", "../32/brush.png")]) == "approved"
}

test "refuses changes that lose or swap a picture" {
  expect audit([:remove("light/16/brush.png"), :remove("light/32/brush.png")])
    == "changes brush in light"
  expect audit([:link("contrast/16/brush.png", "../../light/16/edit.png")])
    == "changes brush in contrast"
  expect audit([:link("light/16/brush.png", "pen.png")]) == "changes brush in light"
}

test "refuses links that dangle, loop or point into an optional theme" {
  expect audit([:link("light/16/brush.png", "../32/brush.png"), :remove("light/32/brush.png")])
    == "the link light/16/brush.png dangles"
  expect audit([:link("light/16/brush.png", "brush.png")]) == "the link light/16/brush.png loops"
  expect audit([:link("light/16/brush.png", "../../contrast/16/brush.png")])
    == "the link light/16/brush.png points into an optional theme"
}
