// Writes an approved pack to a new folder, which appears whole or not at all.
import error
import file_details
import file_trees { TreeWriter }
import io
import system
import ./audit { ApprovedPack }
import ./disk { Scan }
import ./survey { Gallery }

// Why a pack can't have the name that it was given.
pub table Misplaced | description: Str {
  exists            | "already exists"
  inside            | "would be inside the icon folder"
}

// The defaults are meant for a stranger's archive, and would refuse some folders that can be
// copied.
const options = system.TreeOptions {
  max_total_bytes: Size.largest(),
  max_entries: Size.largest(),
  max_name_bytes: Size.largest(),
  max_depth: Size.largest(),
  allow_control_chars: true,
  mode: 0o666,
  allow_executable: true,
  durable: true,
}

data Abandoned {}

// Finds out whether `out` can be made, before any time is spent on planning. It begins a save and
// abandons it, since that also clears away what a killed run left, even if `out` exists by now.
pub fn prepare(out: Path, icons: Path) {
  {
    if is_inside(out, icons) { fail Misplaced.inside }
    file_trees.save_tree_with(out, options, _ => fail Abandoned {}) catch Abandoned {} {}
  } catch e {
    if io.exists(out) { fail Misplaced.exists }
    fail e
  }
}

// A path through a file or a loop is nowhere, and the save says what's wrong with it.
fn is_inside(out: Path, icons: Path) -> Bool {
  io.is_within(out, icons) catch io.Error { reason: :not_folder | :invalid, .. } { false }
}

// `gallery` is the one that numbered the approved pictures.
pub fn write(out: Path, icons: io.Folder, scan: Scan, approved: ApprovedPack, gallery: Gallery) {
  var is_filled = false
  file_trees.save_tree_with(out, options, tree => {
    fill(edit tree, icons, scan, approved, gallery)
    is_filled = true
  }) catch error.Error(e) {
    if not io.exists(out) { fail e }
    if not (is_filled and e.code != "exists" and has_paths_of(out, approved)) {
      fail Misplaced.exists
    }

    // Only the last sync failed. Taking `out` back on a failing disk could leave a part of it.
    io.sync_parent(out) catch _ {}
    Log.line("iconslim: the pack is complete, but a power cut may yet take it away: {e}")
  }
}

fn fill(
  edit tree: TreeWriter,
  icons: io.Folder,
  scan: Scan,
  approved: ApprovedPack,
  gallery: Gallery,
) {
  for path, source in approved.sources {
    if scan.tree.is_folder(source) {
      tree.add_folder(path, file_details.metadata_of(icons.subfolder(source)).mode)
      continue
    }

    file = icons.open(source)
    tree.add_file(path, file_details.metadata_of(file).mode, add => {
      if approved.pictures.get(source) is some(picture) {
        contents = file.read_all()
        if gallery.find(contents) != picture { fail file.error(:changed) }
        add(contents)
      } else {
        file.read_with(piece => add(piece))
      }
    })
  }

  // The plan rests on the configuration too, and the savings on the icons that are left out.
  for path, node in scan.tree.nodes {
    if node is not :folder { disk.check_unchanged(icons, scan, path) }
  }
}

// Someone else may have made a folder of that name meanwhile.
fn has_paths_of(out: Path, approved: ApprovedPack) -> Bool {
  Set.of(io.walk(out, _ => true).map(entry => entry.name)) == Set.of(approved.sources.keys())
}
