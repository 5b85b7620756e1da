import ./config { Config, Theme }
import ./fixtures { survey_of, three_themes }

fn why(path: Str, lines: [Str], config: Config = three_themes()) -> List<Text> {
  survey = survey_of(config, lines)
  file(survey, plan.make(survey), path)
}

test "names the lookup that needs a file, and what it would find instead" {
  lines: List<Str> = ["light/16/brush.png = a", "dark/16/brush.png = a", "dark/32/brush.png = b"]
  expect why("dark/16/brush.png", lines) == [
    "dark/16/brush.png becomes a link to light/16/brush.png.",
    "  If it went, brush in dark at 16@1x would find dark/32/brush.png, which is another picture.",
  ]
  expect why("./light/16/brush.png", lines) == [
    "light/16/brush.png stays.",
    "  If it went, brush in light at 16@1x would find nothing.",
    "  It's the copy of this picture that the others may link to.",
  ]
}

test "says when a file is only needed without an optional theme" {
  var config = three_themes()
  config.themes["ink"] = Theme { parents: ["contrast"] }
  expect why("ink/16/brush.png", ["ink/16/brush.png = a", "contrast/16/brush.png = a"], config)[1]
    == "  If it went, brush in ink at 16@1x without contrast would find nothing."
}

test "explains files that go or are left alone, and refuses what isn't a file" {
  lines: List<Str> = ["light/16/brush.png = a", "dark/16/brush.png = a", "dark/32 -> 16", "x = b"]
  expect why("dark/32/brush.png", lines)
    == ["dark/16/brush.png goes.", "  light/16/brush.png stands in, with the same bytes."]
  expect why("x", lines) == ["x is left alone.", "  No listed lookup tries it."]
  expect why(each("dark/16", "dark/16/pen.png", "sepia/x", "../x", ""), lines) fails NoSuchFile {
    ..,
  }
}

test "a survivor is surprising if it has a twin, or if no lookup needs it" {
  survey = survey_of(three_themes(), [
    "contrast/16/brush.png = a",
    "contrast/16/edit.png = a",
    "light/16/brush.png = b",
    "dark/16/brush.png = b",
    "light/16/edit.png = c",
    "logo.png -> dark/16/brush.png",
  ])
  expect surprises(survey, plan.make(survey)) == [
    "contrast/16/brush.png stays.",
    "  If it went, brush in contrast at 16@1x would find dark/16/brush.png, which is another picture.",
    "  contrast/16/edit.png has the same bytes, but every copy is in an optional theme.",
    "contrast/16/edit.png stays.",
    "  If it went, edit-copy in contrast at 16@1x would find light/16/edit.png, which is another picture.",
    "  contrast/16/brush.png has the same bytes, but every copy is in an optional theme.",
    "dark/16/brush.png stays.",
    "  No lookup needs it, but the link logo.png would dangle without it.",
    "  It's the copy of this picture that the others may link to.",
  ]
}
