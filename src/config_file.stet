// Reads the configuration, and notices if its file is edited afterwards.
import io
import system
import ./config { Config }

const usual_name = "iconslim.json"

// `named` is the path that --config gave. `stat` is from just before the file was read.
pub type ConfigFile { pub readonly config: Config, named: Path?, stat: system.Stat }

pub fn ConfigFile.read(icons: io.Folder, named: Path?) -> ConfigFile {
  file = if named is some(path) { io.open(path) } else { icons.open(usual_name) }
  stat = file.stat()
  ConfigFile { config: config.parse(file.read_all()), named, stat }
}

// Fails if the file has been edited, replaced or deleted since it was read.
pub fn ConfigFile.check_unchanged(self, icons: io.Folder) {
  if @stat.kind != :file { return }  // What was piped in can't be edited.
  if @named is some(path) {
    if io.stat(path) != @stat { fail io.error(path, :changed) }
  } else if icons.stat(usual_name) != @stat {
    fail icons.error(usual_name, :changed)
  }
}
