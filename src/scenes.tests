// Sets up icon folders on a simulated machine, for the tests that run the real main there.
import file_details
import io
import json
import server/scenarios { CommandResult, main_host, read_file, write_file }
import ./config { Config, Folder, Measure, Theme }
import ./fixtures { config_json }
import ./main

// Returns a folder for each size, named after it.
pub fn folders(sizes: [Measure]) -> List<Folder> {
  sizes.map(size => Folder { path: "{size}", size })
}

pub fn only_light() -> Map<Text, Theme> { Map.of_pairs([("light", Theme {})]) }

// The scenes' configurations are this one, with some fields changed.
pub fn pen_config() -> Config {
  Config {
    themes: Map.of_pairs([("light", Theme {}), ("dark", Theme { parents: ["light"] })]),
    names: ["pen"],
    sizes: [16, 32],
    scales: [1],
    folders: folders([16, 32]),
    extensions: ["png"],
    order: [:size, :name, :theme],
    max_distance: none,
  }
}

// No lookup asks for the size of the masters.
pub fn masters_config(keep: [Text] = []) -> Config {
  Config { ..pen_config(), sizes: [16], folders: folders([16, 512]), keep }
}

// Runs a scene whose icon folder, icons, has nothing but this configuration.
pub fn with_config(config: Config, scene: fn()) { with_config_text(json.encode(config), scene) }

fn with_config_text(text: Str, scene: fn()) {
  scenarios.run(main.main, autostart: false, files: [("icons/iconslim.json", text)], scene)
}

// The configuration is written by hand, so it leaves out the fields that have defaults.
pub fn with_three_themes(scene: fn()) {
  with_config_text(config_json, () => {
    draw("light/16/brush.png", "brush")
    draw("light/32/brush.png", "big brush")
    draw("light/16/edit.png", "pencil")
    draw("light/16/edit-copy.png", "pencil")
    draw("dark/16/brush.png", "brush")
    draw("dark/32/brush.png", "pale brush")
    draw("contrast/16/edit-copy.png", "pencil")
    scene()
  })
}

// Dark's pens can only go together.
pub fn with_pens(scene: fn()) {
  with_config(pen_config(), () => {
    write_file("icons/LICENSE", "free\n")
    for theme in ["light", "dark"] {
      draw("{theme}/16/pen.png", "a")
      draw("{theme}/32/pen.png", "b")
    }

    scene()
  })
}

// No lookup reaches the master.
pub fn with_master(keep: [Text], scene: fn()) {
  with_config(masters_config(keep), () => {
    draw("light/16/pen.png", "a")
    draw("dark/16/pen.png", "a")
    write_file("icons/light/512/pen.png", "m".repeat(300))
    write_file("icons/dark/index.theme", "dark\n")
    scene()
  })
}

pub fn configure(config: Config, path: Str = "icons/iconslim.json") {
  write_file(path, json.encode(config))
}

// Each picture is its word, padded to 100 bytes.
pub fn draw(path: Str, picture: Str) { write_file("icons/{path}", picture.pad_end(100)) }

// Makes links in the icon folder, from lines such as "dark/16 -> ../light/16".
pub fn add_links(lines: [Text]) {
  on_machine(() => {
    icons = io.Folder.open_to_edit("icons")
    for line in lines {
      (path, some(text)) = line.cut_text(" -> ") else panic("{line} isn't a link")
      if path.cut_last('/') is (folder, some(_)) { icons.make_folders(folder) }
      file_details.make_symlink_below(icons, path, text)
    }
  })
}

// Works on the simulated machine's disk. A failure fails the test.
pub fn on_machine<R>(work: fn() -> R fails io.Error) -> R {
  main_host().run_function(() => work() catch e { panic("{e}") })
}

pub fn exists(path: Str) -> Bool { read_file("icons/{path}") is not none }

// The simulated machine comes with a folder named data.
pub fn names_here() -> List<Text> {
  on_machine(() => io.list_names(".")).filter(name => name != "data")
}

// Describes all that's below a folder.
pub fn contents_of(top: Path) -> List<Text> {
  on_machine(() => {
    io.walk(top, _ => true).map(entry => match entry.stat.kind {
      :file => "{entry.name}: {io.read_text(entry.path).trim()}"
      else => "{entry.name} is a {entry.stat.kind.name}"
    })
  })
}

pub fn printed(lines: [Str]) -> CommandResult { CommandResult { stdout: lines.join("\n") + "\n" } }

pub fn refused(exit_code: Int, message: Str) -> CommandResult {
  CommandResult { exit_code, stderr: "iconslim: {message}\n" }
}

pub fn keeps_no_file(pattern: Str) -> Text {
  "in the configuration, the pattern \"{pattern}\" keeps no file"
}
