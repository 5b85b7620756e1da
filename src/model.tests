// A slow and plain model of the paint program, and random icon folders to try it on. It takes the
// configuration's types from the code, but calls none of it.
import random
import ./config { Config, Fallback, Folder, Nearby, Theme }

// A file's contents are a word, and a link's are its target. Folders are implied.
pub data World { config: Config, files: Map<Text, Text>, links: Map<Text, Text> }

pub data Query { name: Text, theme: Text, size: Int, scale: Int, missing: List<Text> }

// Returns the file that a path leads to, or none if it dangles, loops or needs a missing theme.
pub fn World.open(self, path: Str, missing: [Text], hops: Int = 0) -> Text? {
  var done = List<Text>()
  parts = path.split('/').list()
  for at, part in parts {
    if part == ".." {
      _ = try done.pop()
      continue
    }

    if hops > 40 or (done.is_empty() and missing.has(part)) { return none }
    if @links.get((done + [copy part]).join("/")) is some(target) {
      rest = parts[at + 1..].map(later => "{later}")
      return @open((done + [target] + rest).join("/"), missing, hops + 1)
    }

    done.push(part)
  }

  if @files.has(done.join("/")) { done.join("/") } else { none }
}

// Returns the links that a path names one after another, and then its file. It's empty if the path
// leads nowhere. Only folders named 16@2 are ever links, so those are all that it looks through.
pub fn World.chain(self, path: Str, missing: [Text]) -> List<Text> {
  if @open(path, missing) is none { return [] }
  var parts = List<Text>()
  for part in path.split('/') {
    if part == ".." { _ = parts.pop() } else { parts.push(part) }
  }

  entry = parts.join("/")
  if parts.size == 3 and @links.get(parts[..2].join("/")) is some(folder) {
    return @chain("{parts[0]}/{folder}/{parts[2]}", missing)
  }

  target = @links.get(entry) else return [entry]
  [entry] + @chain((parts[..parts.size - 1] + [target]).join("/"), missing)
}

// Replaces every link by a copy of what it leads to. A linked folder is always one named 32.
pub fn World.without_links(self) -> World {
  var paths = @files.keys() + @links.keys()
  names = Set.of(paths.filter_map(path => path.cut_text("/32/").1.map(name => "{name}")))
  for link, _ in @links {
    if link.ends_with("@2") { paths += names.map(name => "{link}/{name}") }
  }

  files = Map.of_pairs(paths.filter_map(path => @show([path], []).map(bytes => (path, bytes))))
  World { config: @config, files, links: Map() }
}

// By each file or link that's kept, the first pattern that matches some path to it, or a folder on
// that path.
pub fn World.kept(self) -> Map<Text, Text> {
  var kept = Map<Text, Text>()
  paths = @without_links().files.keys()
  for pattern in @config.keep.reversed() {
    for path in paths {
      if keeps(pattern, path) { kept[@chain(path, [])[0]] = pattern }
    }
  }

  kept
}

fn keeps(pattern: [u8], path: [u8]) -> Bool {
  if pattern.is_empty() { return path.is_empty() or path[0] == '/' }
  if pattern[0] != '*' {
    return path.first() == pattern[0] and keeps(pattern[1..], path[1..])
  }

  keeps(pattern[1..], path)
    or (not path.is_empty() and path[0] != '/' and keeps(pattern, path[1..]))
}

// Adds a few patterns. Each is made from a file's path, so that it keeps at least that file.
pub fn World.with_patterns(self, seed: u64) -> World {
  var rng = random.new(~seed), world = copy self
  paths = @without_links().files.keys()
  for _ in 0..1 + rng.below(3) {
    path = rng.choice(paths) else break
    parts = path.split('/').map(part => {
      start = rng.below(part.size + 1)
      end = start + rng.below(part.size - start + 1)
      ["*", "{part[..start]}*{part[end..]}", "{part}", "{part}"][rng.below(4)]
    })

    world.config.keep.push(parts.first_items([1, 2, 2, 3, 3, 3, 3, 3][rng.below(8)]).join("/"))
  }

  world
}

// The bytes that files and links take up.
pub fn World.size(self, path: Str) -> Int { (@files.get(path) else @links.get(path))?.size else 0 }

pub fn World.show(self, paths: [Text], missing: [Text]) -> Text? {
  for path in paths {
    if @open(path, missing) is some(file) { return @files.get(file) }
  }

  none
}

// Every listed combination, with every set of optional themes missing.
pub fn queries(config: Config) -> List<Query> {
  var all = List<Query>()
  for theme, _ in config.themes {
    var sets: List<List<Text>> = [[]]
    for other, about in config.themes {
      if about.optional { sets += sets.map(set => set + [other]) }
    }

    for missing in sets {
      for name in config.names {
        for size in config.sizes {
          for scale in config.scales { all.push(Query { name, theme, size, scale, missing }) }
        }
      }
    }
  }

  all
}

// Every path that the program would try, in order, whether or not it exists.
pub fn paths_tried(config: Config, query: Query) -> List<Text> {
  words = query.name.split('-').list()
  var tries: List<(Text, Text, List<Folder>)> = [
    (
      query.theme,
      query.name,
      config.folders.filter(folder => { folder.size == query.size and folder.scale == query.scale })
        + config.folders.filter(folder => folder.size is none),
    ),
  ]

  // The last fallback is the outermost loop.
  for fallback in config.order.reversed() {
    tries = tries.flat_map(((theme, name, folders)) => match fallback {
      :theme => ancestry(config, theme).map(other => (other, name, folders))
      :name => List.filled_by(words.size, n => (theme, words[..words.size - n].join("-"), folders))
      :size => [(theme, name, folders)] + nearby(config, query).map(near => (theme, name, [near]))
    })
  }

  tries.flat_map(((theme, name, folders)) => folders.flat_map(folder => {
    config.extensions.map(extension => "{theme}/{folder.path}/{name}.{extension}")
  }))
}

// An ancestor may be repeated, which changes nothing if the search is the same each time.
fn ancestry(config: Config, theme: Str) -> List<Text> {
  parents = (config.themes.get(theme) else panic("no such theme")).parents
  [copy theme] + parents.flat_map(parent => ancestry(config, parent))
}

fn nearby(config: Config, query: Query) -> List<Folder> {
  wanted = query.size * query.scale
  var above = List<Folder>(), below = List<Folder>(), both = List<Folder>()
  for distance in 0..=(config.max_distance else 64) {
    for pixels in Set.of([wanted + distance, wanted - distance]) {
      for scale in [query.scale, 3 - query.scale] {
        for folder in config.folders {
          if folder.size is some(size) and folder.scale == scale and size * scale == pixels {
            if size == query.size and scale == query.scale { continue }
            both.push(folder)
            if pixels >= wanted { above.push(folder) }
            if pixels <= wanted { below.push(folder) }
          }
        }
      }
    }
  }

  match config.nearby {
    :closest => both
    :larger => above + below
    :smaller => below + above
  }
}

// Names the set of a path such as dark/16/pen.png, as "pen in dark".
pub fn set_of(path: Str) -> Text {
  parts = path.split('/').list()
  "{parts[parts.size - 1].cut('.').0} in {parts[0]}"
}

// With so few names and pictures, copies often cover for each other or hide one another.
pub fn random_world(seed: u64) -> World {
  var rng = random.new(seed)
  config = random_config(edit rng)
  var world = World { config, files: Map(), links: Map() }
  one_in = 2 + rng.below(8)

  // A link to a picture of 11 bytes is smaller than it, as large or larger, depending on the path.
  pictures = List.filled_by(1 + rng.below(4), number => {
    "{number}".repeat(if rng.below(4) == 0 { 11 } else { 100 })
  })

  if rng.below(3) == 0 {
    world.files["art/original.png"] = pictures[rng.below(pictures.size)]
  }

  for theme, _ in config.themes {
    for folder in config.folders {
      if folder.path == "16@2" and rng.below(4) == 0 {
        owner = if rng.below(2) == 0 and not optional_themes(config).has("t0") {
          "t0"
        } else {
          theme
        }

        world.files["{owner}/32/unlisted.png"] = pictures[0]
        world.links["{theme}/16@2"] = if owner == theme { "32" } else { "../{owner}/32" }
        continue
      }

      for name in ["a.png", "a.svg", "a-b.png", "a-b-c.png", "z.png"] {
        if rng.below(one_in) != 0 { continue }
        path = "{theme}/{folder.path}/{name}"
        if rng.below(6) == 0 and random_target(world, theme, edit rng) is some(target) {
          world.links[path] = "../../{target}"
        } else {
          world.files[path] = pictures[rng.below(pictures.size)]
        }
      }
    }
  }

  if rng.below(3) == 0 and random_target(world, "", edit rng) is some(target) {
    world.links["logo.png"] = target
  }

  world
}

// A file or a link to one, which needs no optional theme but `own`.
fn random_target(world: World, own: Str, edit rng: random.Rng) -> Text? {
  others = optional_themes(world.config).filter(theme => theme != own)
  rng.choice((world.files.keys() + world.links.keys()).filter(path => {
    world.open(path, others) is not none
  }))
}

// One icon in six related themes, most of them optional. `random_world` seldom has three
// optional ancestors, which is where checking only some installations could miss a change.
pub fn random_lineage(seed: u64) -> World {
  var rng = random.new(seed), themes = Map<Text, Theme>(), files = Map<Text, Text>()
  is_joined = rng.below(2) == 0
  for number in 0..6 {
    // A theme's own lookups cover a single line of ancestors, so the last one may join several.
    var parents: List<Text> = if number == 0 { [] } else { ["t{number - 1}"] }
    if is_joined and number > 0 {
      parents = if number == 5 { themes.keys().reversed() } else { ["t0"] }
    }

    themes["t{number}"] = Theme { parents, optional: rng.below(5) != 0 }
    for folder in ["16", "24"] {
      if rng.below(2) == 0 {
        files["t{number}/{folder}/a.png"] = "{rng.below(4) / 3}".repeat(100)
      }
    }
  }

  config = Config {
    themes,
    names: ["a"],
    sizes: [16],
    scales: [1],
    folders: [Folder { path: "16", size: 16 }, Folder { path: "24", size: 24 }],
    extensions: ["png"],
    order: if rng.below(2) == 0 { [:size, :theme] } else { [:theme, :size] },
    max_distance: 8,
  }

  World { config, files, links: Map() }
}

// Each name in each theme is drawn in one of a few styles, with a picture for each size. So sets
// often repeat one another, and `random_world` seldom has one that can only go whole.
pub fn random_sets(seed: u64) -> World {
  var rng = random.new(seed), files = Map<Text, Text>()
  config = random_config(edit rng)
  folders = config.folders.filter(folder => folder.size is not none or rng.below(4) == 0)
  for theme, _ in config.themes {
    for name in ["a", "a-b", "a-b-c", "z"] {
      if rng.below(4) == 0 { continue }
      style = rng.below(4) / 3
      for folder in folders {
        if rng.below(12) == 0 { continue }
        extension = if rng.below(6) == 0 { "svg" } else { "png" }
        files["{theme}/{folder.path}/{name}.{extension}"] = "{style} at {folder.path}"
      }
    }
  }

  World { config, files, links: Map() }
}

pub fn optional_themes(config: Config) -> List<Text> {
  config.themes.filter_map((name, theme) => if theme.optional { some(copy name) } else { none })
}

fn random_config(edit rng: random.Rng) -> Config {
  var themes = Map<Text, Theme>()
  for number in 0..1 + rng.below(5) {
    var parents = themes.keys().filter(_ => rng.below(3) != 0)
    rng.shuffle(edit parents)
    themes["t{number}"] = Theme { parents, optional: rng.below(5) < 2 }
  }

  var order: List<Fallback> = [:size, :name, :theme]
  rng.shuffle(edit order)
  if rng.below(5) == 0 { order.truncate(rng.below(3)) }
  Config {
    themes,
    names: if rng.below(2) == 0 { ["a-b-c", "z"] } else { ["a", "a-b"] },
    sizes: if rng.below(2) == 0 { [16, 24] } else { [20] },
    scales: if rng.below(2) == 0 { [1, 2] } else { [1] },
    folders: [
      Folder { path: "16", size: 16 },
      Folder { path: "24", size: 24 },
      Folder { path: "32", size: 32 },
      Folder { path: "16@2", size: 16, scale: 2 },
      Folder { path: "any", size: none },
    ],
    extensions: ["png", "svg"],
    order,
    nearby: Nearby.all[rng.below(3)],
    max_distance: if rng.below(4) == 0 { 8 } else { none },
  }
}
