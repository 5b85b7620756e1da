import ./fixtures { survey_of, three_themes }

fn supports_of(path: Str, lines: [Text]) -> List<Text> {
  survey = survey_of(three_themes(), lines)
  find(survey, plan.make(survey))[path].sorted()
}

test "a removal relies on the links to its stand-in's folder and file, and on no others" {
  expect supports_of("dark/16/brush.png", [
    "dark/16/brush.png = a",
    "light/16 -> ../shared",
    "shared/brush.png -> ../art/brush.png",
    "shared/edit.png = b",
    "art/brush.png = a",
    "logo.png -> shared/brush.png",
    "alias -> shared",
  ]) == ["art/brush.png", "light/16", "shared/brush.png"]
}

test "it relies on a folder that a link only passes through" {
  expect supports_of("dark/16/brush.png", [
    "dark/16/brush.png = a",
    "light/16/brush.png -> ../old/../art.png",
    "light/old/notes = b",
    "light/art.png = a",
  ]) == ["light/16/brush.png", "light/art.png", "light/old"]
}

test "an icon that no lookup reaches relies on what hides it" {
  expect supports_of("light/16/edit.png", ["light/16/edit-copy.png = a", "light/16/edit.png = b"])
    == ["light/16/edit-copy.png"]
}

test "a new link relies on its target" {
  lines: List<Text> = ["light/16/brush.png = a", "light/16/edit-copy.png = a"]
  expect supports_of("light/16/edit-copy.png", lines) == ["light/16/brush.png"]
}
