// The configuration: which lookups are supported, and how the paint program searches for an icon.
import json { Json }

// A size in pixels, or a screen scale. The product of two fits in an Int.
pub type Measure = Int where 1 <= it <= 0x7fff_ffff

pub type Name = Text where is_name(it), "must be a file name, with no slash"

pub type FolderPath = Text
  where it.split('/').all(is_name), "must be a path below the theme, such as 16x16/actions"

// What the program tries when an icon isn't where it first looks.
pub type Fallback = size | name | theme

// Which other sizes it tries first.
pub type Nearby = closest | larger | smaller

pub data Theme { parents: List<Text> = [], optional: Bool = false }

// A folder that each theme may have. One with no size holds scalable icons.
pub data Folder { path: FolderPath, size: Measure?, scale: Measure = 1 }
  where size is not none or scale == 1, "a folder with a scale needs a size"

pub data Config {
  themes: Map<Text, Theme>,
  names: List<Name>,
  sizes: List<Measure>,
  scales: List<Measure>,
  folders: List<Folder>,
  extensions: List<Name>,
  order: List<Fallback>,  // The first is exhausted before the second takes a step.
  nearby: Nearby = :closest,
  max_distance: Size?,    // in screen pixels
  keep: List<Text> = [],  // patterns for the files that have to stay as they are
}

pub Config is Json

pub data Invalid { message: Text }

pub fn is_name(text: Str) -> Bool {
  not (text.is_empty() or text == "." or text == ".." or text.has('/') or text.has(0))
}

// Unknown fields are refused, since a misspelled "optional" would allow links into that theme.
pub fn parse(text: [u8]) -> Config {
  config = json.decode_strict<Config>(text) catch e { fail Invalid { message: "{e}" } }
  check_list("themes", config.themes.keys())
  check_list("names", config.names.map(name => "{name}"))
  check_list("sizes", config.sizes.map(size => "{size}"))
  check_list("scales", config.scales.map(scale => "{scale}"))
  check_list("folders", config.folders.map(folder => "{folder.path}"))
  check_list("extensions", config.extensions.map(extension => "{extension}"))
  check_no_repeats("order", config.order.map(fallback => "{fallback.name}"))
  if config.extensions.first_where(extension => extension.starts_with(".")) is some(dotted) {
    fail Invalid { message: "write the extension {dotted} without its dot" }
  }

  config.check_themes()
  config
}

// With an empty list there would be no lookups, and so nothing to check a plan against.
fn check_list(field: Str, items: [Text]) {
  if items.is_empty() { fail Invalid { message: "\"{field}\" is empty" } }
  check_no_repeats(field, items)
}

fn check_no_repeats(field: Str, items: [Text]) {
  var seen = Set<Text>()
  for item in items {
    if seen.has(item) { fail Invalid { message: "\"{field}\" lists {item} twice" } }
    seen.add(item)
  }
}

fn Config.check_themes(self) {
  for name, theme in @themes {
    if not is_name(name) {
      fail Invalid { message: "\"{name}\" can't be a theme's folder" }
    }

    if theme.parents.first_where(parent => not @themes.has(parent)) is some(unknown) {
      fail Invalid { message: "the parent {unknown} of {name} isn't in \"themes\"" }
    }
  }

  for name, theme in @themes {
    if theme.parents.any(parent => @lineage(parent).has(name)) {
      fail Invalid { message: "the theme {name} inherits from itself" }
    }
  }
}

// Returns the theme and then its ancestors, depth first, with each one only once.
pub fn Config.lineage(self, theme: Str) -> List<Text> {
  var lineage = List<Text>(), waiting: List<Text> = [theme]
  while waiting.pop() is some(next) {
    if lineage.has(next) { continue }
    listed = @themes.get(next) else panic("parents are checked when the configuration is read")
    waiting.append(listed.parents.reversed())
    lineage.push(next)
  }

  lineage
}

// Any folder name may be passed. One that isn't a theme isn't optional.
pub fn Config.is_optional(self, name: Str) -> Bool {
  @themes.get(name) is some(theme) and theme.optional
}
