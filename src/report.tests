import ./fixtures { survey_of, three_themes }

test "names the emptied folders that a link or the configuration needs" {
  survey = survey_of(three_themes(), [
    "light/16/brush.png = a",
    "dark/32/brush.png = a",
    "dark/16 -> 32",
    "contrast/16/brush.png = a",
  ])
  expect emptied(survey, plan.make(survey)) == ["contrast", "dark/32"]
}
