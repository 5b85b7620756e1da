// Writes an approved pack to a new folder, which appears whole or not at all.
import error
import file_details
import file_trees { TreeWriter }
import io
import system
import ./audit { ApprovedPack }
import ./baseline { Baseline }
import ./survey { Gallery }

// Why a pack can't have the name that it was given.
pub table Misplaced | description: Str {
  exists            | "already exists"
  inside            | "would be inside the icon folder"
}

// The defaults are meant for a stranger's archive, and would refuse some folders that can be
// copied.
const options = system.TreeOptions {
  max_total_bytes: Size.largest(),
  max_entries: Size.largest(),
  max_name_bytes: Size.largest(),
  max_depth: Size.largest(),
  allow_control_chars: true,
  mode: 0o666,
  allow_executable: true,
  durable: true,
}

// Makes `out` with what `add_all` adds, which returns the paths of that. What a killed run left is
// cleared away first, even if `out` exists by now, and `add_all` only runs if `out` can be made.
pub fn create<E>(out: Path, icons: Path, add_all: fn(edit TreeWriter) -> List<Text> fails E) {
  // Nothing is saved but `out`, and only if that isn't inside the icon folder.
  claim never uses files except [files.read, save, add_all]
  claim before save(to, _) { to == out and is_inside(out, icons) returned false }

  var added: List<Text>? = none
  {
    if is_inside(out, icons) { fail Misplaced.inside }
    save(out, writer => added = add_all(edit writer))
  } catch e {
    if not io.exists(out) { fail e }
    is_ours =
      added is some(paths) and e is not error.Error { code: "exists", .. } and has_just(out, paths)
    if not is_ours { fail Misplaced.exists }

    // Only the last sync failed. Taking `out` back on a failing disk could leave a part of it.
    Log.line("iconslim: the pack is complete, but the disk failed to confirm its name")
  }
}

// A path through a file or a loop is nowhere, and the save says what's wrong with it.
fn is_inside(out: Path, icons: Path) -> Bool {
  io.is_within(out, icons) catch io.Error { reason: :not_folder | :invalid, .. } { false }
}

// The extra syncs keep a power cut from bringing back the temporary folder. If one fails and that
// does come back, the next run clears it away.
fn save<E>(out: Path, add_all: fn(edit TreeWriter) fails E) {
  claim never uses files except [file_trees.save_tree_with, io.sync_parent, add_all]
  claim before file_trees.save_tree_with(to, how, _) {
    to == out and how.durable and not how.replace_target and not how.allow_empty_target
  }

  file_trees.save_tree_with(out, options, writer => add_all(edit writer)) catch e {
    io.sync_parent(out) catch _ {}
    fail e
  }

  io.sync_parent(out) catch _ {}
}

// Someone else may have made a folder of that name meanwhile.
fn has_just(out: Path, paths: [Text]) -> Bool {
  Set.of(io.walk(out, _ => true).map(entry => entry.name)) == Set.of(paths)
}

// Returns the paths that it added. `gallery` is the one that numbered the approved pictures.
pub fn fill(
  edit writer: TreeWriter,
  icons: io.Folder,
  baseline: Baseline,
  approved: ApprovedPack,
  gallery: Gallery,
) -> List<Text> {
  // It only adds folders and regular files, and only succeeds if it has added as many as it should.
  claim never uses files except [files.read, TreeWriter.add_folder, TreeWriter.add_file]
  claim before TreeWriter.add_folder(_, name, _) { approved.sources.has(name) }
  claim before TreeWriter.add_file(_, name, _, _) { approved.sources.has(name) }
  claim if succeeds {
    TreeWriter.add_folder.calls.size + TreeWriter.add_file.calls.size == approved.sources.size
  }

  for path, source in approved.sources {
    if baseline.scan.tree.is_folder(source) {
      writer.add_folder(path, file_details.metadata_of(icons.subfolder(source)).mode)
      continue
    }

    file = icons.open(source)
    writer.add_file(path, file_details.metadata_of(file).mode, add => {
      if approved.source_pictures.get(source) is some(picture) {
        contents = file.read_all()
        if gallery.find(contents) != picture { fail file.error(:changed) }
        add(contents)
      } else {
        file.read_with(piece => add(piece))
      }
    })
  }

  baseline.check_all(icons)
  approved.sources.keys()
}
