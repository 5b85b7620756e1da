import ./fixtures { survey_of, three_themes }

test "names the emptied folders that a link or the configuration needs" {
  survey = survey_of(three_themes(), [
    "light/16/brush.png = a",
    "dark/32/brush.png = a",
    "dark/16 -> 32",
    "contrast/16/brush.png = a",
  ])
  expect emptied(survey, plan.make(survey)) == ["contrast", "dark/32"]
}

test "names an emptied folder that a link only passes through" {
  survey = survey_of(three_themes(), [
    "light/16/brush.png = a",
    "dark/16/brush.png = a",
    "dark/logo.png -> 16/../../light/16/brush.png",
  ])
  expect emptied(survey, plan.make(survey)) == ["contrast", "dark/16"]
}
