// Reads the icon folder, and makes approved changes to it.
import file_details
import io
import system
import ./audit { Approved }
import ./config { Config }
import ./config_file { ConfigFile }
import ./flat { Flat }
import ./losses
import ./plan { Change, Plan }
import ./pruning { Picture }
import ./supports { Supports }
import ./survey { Gallery, Survey }
import ./tree { Node, Tree }

// A new link is made under this name and then renamed, so that the icon is never missing.
const draft_name = ".iconslim-draft"

// `drafts` has the links that an interrupted run left behind, which aren't part of the tree.
pub data Scan { tree: Tree, stats: Map<Text, system.Stat>, drafts: List<Text> }

pub data Stopped { done: Size, cause: io.Error }

// Lists the whole folder, without entering those named .git. Links outside the themes count too,
// since one of them may point to an icon.
pub fn scan(folder: io.Folder) -> Scan {
  claim if succeeds {
    every draft in result.drafts { draft == draft_beside(draft) }
  }

  var nodes = Map<Text, Node>(), stats = Map<Text, system.Stat>(), drafts = List<Text>()
  for entry in folder.walk("", path => not tree.is_git(path)) {
    if entry.stat.kind == :link and entry.name == draft_beside(entry.name) {
      drafts.push(entry.name)
      continue
    }

    stats[entry.name] = entry.stat
    nodes[entry.name] = match entry.stat.kind {
      :folder => :folder
      :file => :file(entry.stat.size)
      :link => :link(system.decode_file_name(file_details.link_target_in(folder, entry.name)))
      :pipe | :socket | :char_device | :block_device | :unknown => :special
    }
  }

  Scan { tree: Tree.new(nodes), stats, drafts }
}

// Only reads the files that some lookup tries.
pub fn read_survey(folder: io.Folder, scan: Scan, config: Config, edit gallery: Gallery) -> Survey {
  survey.take_survey(config, scan.tree, path => gallery.number(folder.read(path)))
}

pub fn read_flat(folder: io.Folder, scan: Scan, config: Config, edit gallery: Gallery) -> Flat {
  flat.take_survey(config, scan.tree, path => gallery.number(folder.read(path)))
}

// A pack copies the files that lookups don't try, too.
pub fn check_readable(folder: io.Folder, scan: Scan, whole: Flat) {
  for (path, node) in scan.tree.entries() {
    if node is :file(_) and not whole.pictures.has(path) { _ = folder.open(path) }
  }
}

// A file that we may not read isn't known to be a copy, so it doesn't silence a warning.
pub fn find_losses(folder: io.Folder, survey: Survey, plan: Plan) -> Set<Picture> {
  losses.find(survey, plan, path => {
    some(folder.read(path) catch io.Error { reason: :denied, .. } { return none })
  })
}

// Each change is durable before the next begins, since a removal may only be safe after an earlier
// one. The sync at the start covers the last change of a run that was killed.
pub fn apply(
  folder: io.Folder,
  scan: Scan,
  approved: Approved,
  supports: Supports,
  source: ConfigFile,
) {
  // The approved changes are made once each and in order, and none follows a failure.
  claim before make(_, _, change, relied_on, checked) {
    approved.changes.get(make.calls.size) == change
      and supports.get(change.path()) is some(paths)
      and relied_on == paths
      and identical(checked, source)
      and make never failed
      and io.Folder.sync_tree returned _
  }

  claim if succeeds {
    make.calls.size == approved.changes.size and make never failed
  }

  // Nothing else is written, apart from clearing away old drafts.
  claim never uses files except [files.read, make, remove_draft, io.Folder.sync_tree]
  claim before remove_draft(_, draft) { scan.drafts.has(draft) }

  var done: Size = 0
  {
    source.check_unchanged(folder)
    for draft in scan.drafts { remove_draft(folder, draft) }
    folder.sync_tree()
    for change in approved.changes {
      make(folder, scan, change, supports[change.path()], source)
      done += 1
    }
  } catch cause {
    fail Stopped { done, cause }
  }
}

fn remove_draft(folder: io.Folder, draft: Str) {
  claim never uses files except [io.Folder.remove]
  claim before io.Folder.remove(_, path, _) { path == draft }

  folder.remove(draft)
}

fn make(folder: io.Folder, scan: Scan, change: Change, relied_on: [Text], source: ConfigFile) {
  claim never uses files except [
    files.read,
    io.Folder.remove,
    io.Folder.rename,
    file_details.make_symlink_below,
  ]
  claim before io.Folder.remove(_, removed, durable) {
    durable and match change {
      :remove(path) => removed == path and is_checked(path, relied_on, source)
      :link(path, _) => removed == draft_beside(path)
    }
  }

  claim before file_details.make_symlink_below(_, at, text) {
    change is :link(path, target) and at == draft_beside(path) and text == target
  }

  claim before io.Folder.rename(_, from, to, durable, into) {
    change is :link(path, _)
      and to == path
      and durable
      and into is none
      and file_details.make_symlink_below(at: from) returned _
      and is_checked(path, relied_on, source)
  }

  claim if succeeds {
    match change {
      :remove(_) => io.Folder.remove returned _
      :link(_, _) => io.Folder.rename returned _
    }
  }

  match change {
    :remove(path) => {
      for support in relied_on { check_unchanged(folder, scan, support) }
      source.check_unchanged(folder)
      check_unchanged(folder, scan, path)
      folder.remove(path)
    }
    :link(path, target) => {
      draft = draft_beside(path)
      file_details.make_symlink_below(folder, draft, target)
      {
        for support in relied_on { check_unchanged(folder, scan, support) }
        source.check_unchanged(folder)
        check_unchanged(folder, scan, path)
        folder.rename(draft, path)
      } catch cause {
        folder.remove(draft) catch _ {}  // If this fails too, the next run removes it.
        fail cause
      }
    }
  }
}

// The configuration, the icon and all that its change relies on have been checked for edits.
spec fn is_checked(path: Text, relied_on: [Text], source: ConfigFile) -> Bool {
  ConfigFile.check_unchanged(source) returned _
    and check_unchanged(path: path) returned _
    and every support in relied_on { check_unchanged(path: support) returned _ }
}

// Editors don't take our lock, so someone may have saved a new drawing here since the scan.
pub fn check_unchanged(folder: io.Folder, scan: Scan, path: Str) {
  now = folder.stat(path)

  // Our own changes alter a folder's time and size, so it only has to be there still.
  is_same = if scan.tree.is_folder(path) {
    now?.kind == :folder
  } else {
    now == scan.stats.get(path)
  }

  if not is_same { fail folder.error(path, :changed) }
}

fn draft_beside(path: Str) -> Text { tree.join(tree.parent(path), draft_name) }
