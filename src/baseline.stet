// Records how the icon folder and the configuration are when a command begins, and checks later
// that they haven't been edited. Editors don't take our lock, so they may save a file at any time.
import file_details
import io
import system
import ./config_file { ConfigFile }
import ./tree { Node, Tree, is_git }
import ./pathname

// A new link is made under this name and then renamed, so that the icon is never missing.
const draft_name = ".iconslim-draft"

// `drafts` has the links that an interrupted run left behind, which aren't part of the tree.
pub data Scan { tree: Tree, stats: Map<Text, system.Stat>, drafts: List<Text> }

// All that a plan or a pack starts from.
pub data Baseline { config_file: ConfigFile, scan: Scan }

pub fn draft_beside(path: Str) -> Text { pathname.join(pathname.parent(path), draft_name) }

// Lists the whole folder, without entering those named .git. Links outside the themes count too,
// since one of them may point to an icon.
pub fn Scan.read(folder: io.Folder) -> Scan {
  claim if succeeds {
    every draft in result.drafts { draft == draft_beside(draft) }
  }

  var nodes = Map<Text, Node>(), stats = Map<Text, system.Stat>(), drafts = List<Text>()
  for entry in folder.walk("", path => not is_git(path)) {
    if entry.stat.kind == :link and entry.name == draft_beside(entry.name) {
      drafts.push(entry.name)
      continue
    }

    stats[entry.name] = entry.stat
    nodes[entry.name] = match entry.stat.kind {
      :folder => :folder
      :file => :file(entry.stat.size)
      :link => :link(system.decode_file_name(file_details.link_target_in(folder, entry.name)))
      :pipe | :socket | :char_device | :block_device | :unknown => :special
    }
  }

  Scan { tree: Tree.new(nodes), stats, drafts }
}

// `named_config` is the path that --config gave.
pub fn Baseline.read(folder: io.Folder, named_config: Path?) -> Baseline {
  Baseline { config_file: ConfigFile.read(folder, named_config), scan: Scan.read(folder) }
}

// `apply` runs this just before each change. The icon comes last, to leave the least time in which
// a new drawing could be saved there and lost.
pub fn Baseline.check_before_change(self, folder: io.Folder, icon: Str, supports: [Text]) {
  for path in supports { @scan.check_unchanged(folder, path) }
  @config_file.check_unchanged(folder)
  @scan.check_unchanged(folder, icon)
}

// `pack` runs this once it has copied everything. Even the icons that it leaves out count, since
// the savings rest on them, and the configuration may be outside the folder.
pub fn Baseline.check_all(self, folder: io.Folder) {
  for (path, node) in @scan.tree.entries() {
    if node is not :folder { @scan.check_unchanged(folder, path) }
  }

  @config_file.check_unchanged(folder)
}

fn Scan.check_unchanged(self, folder: io.Folder, path: Str) {
  now = folder.stat(path)

  // Our own changes alter a folder's time and size, so it only has to be there still.
  is_same = if @tree.is_folder(path) { now?.kind == :folder } else { now == @stats.get(path) }
  if not is_same { fail folder.error(path, :changed) }
}
