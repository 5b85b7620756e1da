import ./config { Config, Theme }
import ./fixtures { survey_of, three_themes }

fn why(path: Str, lines: [Text], config: Config = three_themes()) -> List<Text> {
  survey = survey_of(config, lines)
  file(survey, plan.make(survey), path)
}

test "names the lookup that needs a file, and what it would find instead" {
  lines: List<Text> = ["light/16/brush.png = a", "dark/16/brush.png = a", "dark/32/brush.png = b"]
  expect why("dark/16/brush.png", lines) == [
    "dark/16/brush.png becomes a link to light/16/brush.png.",
    "  If it went, brush in dark at 16@1x would find dark/32/brush.png, which is another picture.",
  ]
  expect why("./light/16/brush.png", lines) == [
    "light/16/brush.png stays.",
    "  If it went, brush in light at 16@1x would find nothing.",
    "  It's the copy of this picture that the others may link to.",
  ]
}

test "says when a file is only needed without an optional theme" {
  var config = three_themes()
  config.themes["ink"] = Theme { parents: ["contrast"] }
  expect why("ink/16/brush.png", ["ink/16/brush.png = a", "contrast/16/brush.png = a"], config)[1]
    == "  If it went, brush in ink at 16@1x without contrast would find nothing."
}

test "explains files that go or are left alone, and refuses what isn't a file" {
  lines: List<Text> = ["light/16/brush.png = a", "dark/16/brush.png = a", "dark/32 -> 16", "x = b"]
  expect why("dark/32/brush.png", lines)
    == ["dark/16/brush.png goes.", "  light/16/brush.png stands in, with the same bytes."]
  expect why("x", lines) == ["x is left alone.", "  No listed lookup tries it."]
  expect why(each("dark/16", "dark/16/pen.png", "sepia/x", "../x", ""), lines) fails NoSuchFile {
    ..,
  }
}

test "a survivor is surprising if it has a twin, or if no lookup needs it" {
  survey = survey_of(three_themes(), [
    "contrast/16/brush.png = a",
    "contrast/16/edit.png = a",
    "light/16/brush.png = b",
    "dark/16/brush.png = b",
    "light/16/edit.png = c",
    "logo.png -> dark/16/brush.png",
  ])
  expect surprises(survey, plan.make(survey)) == [
    "contrast/16/brush.png stays.",
    "  If it went, brush in contrast at 16@1x would find dark/16/brush.png, which is another picture.",
    "  contrast/16/edit.png has the same bytes, but the copies that lookups try only stay in optional themes.",
    "contrast/16/edit.png stays.",
    "  If it went, edit-copy in contrast at 16@1x would find light/16/edit.png, which is another picture.",
    "  contrast/16/brush.png has the same bytes, but the copies that lookups try only stay in optional themes.",
    "dark/16/brush.png stays.",
    "  No lookup needs it, but the link logo.png would dangle without it.",
    "  It's the copy of this picture that the others may link to.",
  ]
}

test "a file that a lookup only reached through a link has that link's stand-in" {
  lines: List<Text> = [
    "light/16/brush.png = a",
    "dark/16/brush.png -> edit.png",
    "dark/16/edit.png = a",
    "dark/16/edit-copy.png = b",
  ]
  expect why("dark/16/edit.png", lines)
    == ["dark/16/edit.png goes.", "  light/16/brush.png stands in, with the same bytes."]
}

test "says nothing about copies that no lookup tries" {
  lines: List<Text> = ["contrast/16/brush.png = a", "light/16/nib.png = a"]
  expect why("contrast/16/brush.png", lines)[2]
    == "  Of the files that lookups try, no other that stays has the same bytes."
  expect why("contrast/16/brush.png", lines + ["contrast/16/edit.png = a"])[2]
    == "  contrast/16/edit.png has the same bytes, "
      + "but the copies that lookups try only stay in optional themes."
}

test "a file or folder that lookups use through a link isn't called untried" {
  lines: List<Text> = [
    "light/16/brush.png -> alias.png",
    "light/16/alias.png -> art.png",
    "light/16/art.png = a",
    "dark/16 -> ../light/16",
  ]
  path = each("light/16/alias.png", "light/16/art.png")
  expect why(path, lines)
    == ["{path} is left alone.", "  Lookups only try it through a link, light/16/brush.png."]
  expect why("dark/16", lines)
    == ["dark/16 is left alone.", "  It's a link to a folder, and those are never changed."]
}
