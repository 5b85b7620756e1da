import system
import ./fixtures { survey_of, three_themes }

test "names the emptied folders that a link or the configuration needs" {
  survey = survey_of(three_themes(), [
    "light/16/brush.png = a",
    "dark/32/brush.png = a",
    "dark/16 -> 32",
    "contrast/16/brush.png = a",
  ])
  expect emptied(survey, plan.make(survey)) == ["contrast", "dark/32"]
}

test "names an emptied folder that a link only passes through" {
  survey = survey_of(three_themes(), [
    "light/16/brush.png = a",
    "dark/16/brush.png = a",
    "dark/logo.png -> 16/../../light/16/brush.png",
  ])
  expect emptied(survey, plan.make(survey)) == ["contrast", "dark/16"]
}

test "what's named .git neither fills a folder nor needs one" {
  survey = survey_of(three_themes(), [
    "light/16/brush.png = a",
    "dark/16/brush.png = a",
    "dark/.git = b",
    "contrast/.git -> ../dark/16",
  ])
  expect emptied(survey, plan.make(survey)) == ["contrast", "dark"]
}

test "a link's size is in bytes, even if its text isn't UTF-8" {
  name = system.decode_file_name(concat(["caf", [u8(0xe9)], ".png"]))
  survey = survey_of(three_themes(), [
    "light/16/{name} = a",
    "light/16/brush.png -> {name}",
    "light/32/brush.png -> ../16/{name}",
  ])
  expect totals(survey, plan.make(survey), is_done: false)[1]
    == "Would remove 1 of 2 icons and link 0, saving 8 of 22 bytes (36%)."
}
