import ./config { Config, Theme }
import ./fixtures { survey_of, three_themes }

fn steps(lines: [Str], config: Config = three_themes()) -> List<Text> {
  survey = survey_of(config, lines)
  plan = make(survey)
  plan.steps.map(id => match plan.fates[id] {
    :removed(_) => "remove {survey.path(id)}"
    :linked(_, target) => "link {survey.path(id)} to {survey.path(target)}"
    :kept(_, _) => panic("a step changes its icon")
  })
}

fn removals(lines: [Str], config: Config = three_themes()) -> List<Text> {
  steps(lines, config).filter_map(step => step.strip_prefix("remove ").map(path => "{path}"))
}

test "a copy goes if a nearby size, a shorter name or a parent theme has the same bytes" {
  expect removals(["light/16/brush.png = a", "light/32/brush.png = a"]) == ["light/16/brush.png"]
  expect removals(["light/16/edit.png = a", "light/16/edit-copy.png = a"])
    == ["light/16/edit-copy.png"]
  expect removals(["light/16/brush.png = a", "dark/16/brush.png = a", "contrast/32/brush.png = a"])
    == ["contrast/32/brush.png", "dark/16/brush.png"]
}

test "a copy stays if the search would find something else before its twin" {
  lines: List<Str> = ["light/16/brush.png = a", "dark/16/brush.png = a", "dark/32/brush.png = b"]
  expect removals(lines) == []
  expect removals(lines, Config { ..three_themes(), order: [:theme, :size] })
    == ["dark/16/brush.png"]
}

test "a copy is tried again once the picture that it hid has gone" {
  expect removals(["dark/16/edit-copy.png = a", "dark/16/edit.png = b", "light/16/edit.png = a"])
    == ["dark/16/edit.png", "dark/16/edit-copy.png"]
}

test "an optional parent can't stand in, and can't be relied on to hide a picture" {
  var config = three_themes()
  config.themes["ink"] = Theme { parents: ["contrast"] }
  expect removals(["ink/16/brush.png = a", "contrast/16/brush.png = a"], config) == []
  expect removals(
    ["ink/16/brush.png = a", "contrast/16/brush.png = b", "light/16/brush.png = a"],
    config,
  ) == []
}

test "a file stays for as long as a link leads to it" {
  expect removals(["light/16/brush.png = a", "dark/16/brush.png = a", "logo -> dark/16/brush.png"])
    == []
  expect removals([
    "light/16/edit.png = a",
    "dark/16/edit-copy.png = a",
    "dark/16/edit.png -> edit-copy.png",
  ]) == ["dark/16/edit.png", "dark/16/edit-copy.png"]
}

test "a file in a linked folder stays if either of its places needs it" {
  expect removals([
    "light/16/brush.png = a",
    "light/32/brush.png = b",
    "dark/16/brush.png = a",
    "dark/32 -> 16",
  ]) == []
}

test "a file that no lookup tries is left alone" {
  expect steps(["light/16/pen.png = a", "dark/16/pen.png = a", "dark/48/brush.png = a"]) == []
}

test "copies that have to stay become links to the base theme, after the removals" {
  expect steps([
    "light/16/brush.png = a",
    "dark/16/brush.png = a",
    "dark/32/brush.png = b",
    "contrast/16/edit.png = a",
    "contrast/32/edit.png = a",
  ])
    == [
      "remove contrast/16/edit.png",
      "link contrast/32/edit.png to light/16/brush.png",
      "link dark/16/brush.png to light/16/brush.png",
    ]
}

test "no link is made to a file that's removed, optional or a link" {
  expect steps(["light/16/edit-copy.png = b", "light/16/edit.png = a", "dark/16/brush.png = a"])
    == ["remove light/16/edit.png"]
  expect steps(["contrast/16/edit.png = a", "contrast/16/brush.png = a"]) == []
  expect steps(["contrast/16/edit.png = a", "dark/16/brush.png -> ../../art.png", "art.png = a"])
    == []
}
