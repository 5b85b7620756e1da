import ./fixtures { config_json, three_themes }

// Returns what's wrong with the usual configuration once a part of it is replaced.
fn complaint(old_part: Str, new_part: Str) -> Text {
  _ = parse(config_json.replace(old_part, new_part)) catch e { return e.message }
  "accepted"
}

test "reads a configuration" {
  config = three_themes()
  expect config.order == [:size, :name, :theme] and config.nearby == :closest
  expect config.folders[1] == Folder { path: "32", size: 32, scale: 1 }
  expect config.is_optional("contrast") and not config.is_optional("dark")
}

test "ancestors are listed depth first, and only once" {
  var config = three_themes()
  config.themes["paper"] = Theme { parents: ["light"] }
  config.themes["mixed"] = Theme { parents: ["contrast", "paper"] }
  expect config.lineage("mixed") == ["mixed", "contrast", "dark", "light", "paper"]
}

test "refuses themes that can't be searched" {
  expect complaint(`["light"]`, `["lihgt"]`) == `the parent lihgt of dark isn't in "themes"`
  expect complaint(`["light"]`, `["contrast"]`) == "the theme dark inherits from itself"
  expect complaint(`["light"]`, `["dark"]`) == "the theme dark inherits from itself"
  expect complaint(`"contrast"`, `".."`) == `".." can't be a theme's folder`
  expect complaint(`"contrast"`, `"light"`) != "accepted"
}

test "refuses lists that are empty or repeat themselves" {
  expect complaint("[16, 32]", "[]") == `"sizes" is empty`
  expect complaint(`"brush"`, `"edit-copy"`) == `"names" lists edit-copy twice`
  expect complaint(`"name",`, `"size",`) == `"order" lists size twice`
}

test "refuses misspelled fields and values that are out of range" {
  expect complaint("optional", "optinal").contains("optinal")
  expect complaint("[16, 32]", "[0]").contains("sizes[0]")
  expect complaint(`"brush"`, `"../brush"`).contains("must be a file name")
  expect complaint(`"path": "16"`, `"path": "../16"`).contains("must be a path below the theme")
  expect complaint(`"size": 16`, `"scale": 2`).contains("a folder with a scale needs a size")
  expect complaint(`"png"`, `".png"`) == "write the extension .png without its dot"
}
