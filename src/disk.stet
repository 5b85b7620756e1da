// Reads the icon folder.
import file_details
import io
import system
import ./config { Config }
import ./survey { Gallery, Survey }
import ./tree { Node, Tree }

// Lists everything but git's own files. Links outside the themes count too, since one of them may
// point to an icon.
pub fn scan(folder: io.Folder) -> Tree {
  var nodes = Map<Text, Node>()
  for entry in folder.walk("", path => path != ".git" and not path.ends_with("/.git")) {
    nodes[entry.name] = match entry.stat.kind {
      :folder => :folder
      :file => :file(entry.stat.size)
      :link => :link(system.decode_file_name(file_details.link_target_in(folder, entry.name)))
      :pipe | :socket | :char_device | :block_device | :unknown => :special
    }
  }

  Tree { nodes }
}

// Only reads the files that some lookup tries.
pub fn read_survey(folder: io.Folder, config: Config, edit gallery: Gallery) -> Survey {
  survey.take_survey(config, scan(folder), path => gallery.number(folder.read(path)))
}
