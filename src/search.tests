import ./config { Folder }
import ./fixtures { three_themes }

// Spells out the search for edit-copy in the dark theme.
fn tried(config: Config, size: Measure) -> Text {
  names = names_tried(config, "edit-copy")
  themes = config.themes.keys()
  route(config, "dark", size, 1, names.size)
    .map(place => "{themes[place.theme]}/{config.folders[place.folder].path}/{names[place.name]}")
    .join(" ")
}

fn many_sizes() -> Config {
  Config {
    ..three_themes(),
    folders: [
      Folder { path: "any", size: none },
      Folder { path: "16", size: 16 },
      Folder { path: "16@2", size: 16, scale: 2 },
      Folder { path: "24/tools", size: 24 },
      Folder { path: "32", size: 32 },
      Folder { path: "48", size: 48 },
      Folder { path: "24/menus", size: 24 },
    ],
  }
}

fn steps(config: Config, size: Measure, scale: Measure) -> Text {
  size_steps(config, size, scale)
    .map(step => step.map(folder => "{config.folders[folder].path}").join(" "))
    .join(", ")
}

test "a name loses one word at a time, and is never empty" {
  expect names_tried(three_themes(), "edit-copy-all") == ["edit-copy-all", "edit-copy", "edit"]
  expect names_tried(three_themes(), "-é-") == ["-é-", "-é"]
}

test "the fallbacks are tried in the configured order" {
  expect tried(three_themes(), 32)
    == "dark/32/edit-copy dark/16/edit-copy dark/32/edit dark/16/edit "
      + "light/32/edit-copy light/16/edit-copy light/32/edit light/16/edit"
  expect tried(Config { ..three_themes(), order: [:theme, :size, :name] }, 16)
    == "dark/16/edit-copy light/16/edit-copy dark/32/edit-copy light/32/edit-copy "
      + "dark/16/edit light/16/edit dark/32/edit light/32/edit"
}

test "a fallback that isn't in the order isn't tried" {
  expect tried(Config { ..three_themes(), order: [:name] }, 16) == "dark/16/edit-copy dark/16/edit"
  expect tried(Config { ..three_themes(), order: [] }, 16) == "dark/16/edit-copy"
  expect tried(Config { ..three_themes(), order: [:theme] }, 20) == ""
}

test "the exact size comes first, then scalable icons, then the closest in screen pixels" {
  expect steps(many_sizes(), 24, 1) == "24/tools 24/menus any, 32, 16@2, 16, 48"
  expect steps(many_sizes(), 16, 2) == "16@2 any, 32, 24/tools 24/menus, 48, 16"
  expect steps(many_sizes(), 20, 2) == "any, 48, 16@2, 32, 24/tools 24/menus, 16"
}

test "a program may prefer larger or smaller sizes, or only try those within a distance" {
  expect steps(Config { ..many_sizes(), nearby: :larger }, 24, 1)
    == "24/tools 24/menus any, 32, 16@2, 48, 16"
  expect steps(Config { ..many_sizes(), nearby: :smaller }, 32, 1)
    == "32 any, 16@2, 24/tools 24/menus, 16, 48"
  expect steps(Config { ..many_sizes(), max_distance: 8 }, 16, 1) == "16 any, 24/tools 24/menus"
}

test "the largest size and scale don't overflow" {
  expect steps(three_themes(), 0x7fff_ffff, 0x7fff_ffff) == ", 32, 16"
}
