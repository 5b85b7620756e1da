// Reads the icons' pictures, and makes approved changes to the icon folder.
import file_details
import io
import ./audit { Approved }
import ./baseline { Baseline, Scan, draft_beside }
import ./catalog
import ./config { Config }
import ./config_file { ConfigFile }
import ./flat { Flat }
import ./losses
import ./plan { Change, Plan }
import ./pruning { Picture }
import ./supports { Supports }
import ./survey { Gallery, Survey }
import ./tree { Tree }

pub data Stopped { done: Size, cause: io.Error }

// Only reads the files that some lookup tries. The gallery holds every picture's bytes, so a caller
// that has no use for it should drop it before planning begins.
pub fn read_survey(folder: io.Folder, baseline: Baseline) -> (Survey, Gallery) {
  claim if succeeds {
    identical(result.0.config, baseline.config_file.config)
      and identical(result.0.tree, baseline.scan.tree)
  }

  var gallery = Gallery.new()
  survey = survey.take_survey(baseline.config_file.config, baseline.scan.tree, path => {
    gallery.number(folder.read(path))
  })

  (survey, gallery)
}

// Like `read_survey`, for the copy with no links.
pub fn read_flat(folder: io.Folder, baseline: Baseline) -> (Flat, Gallery) {
  var gallery = Gallery.new()
  whole = flat.take_survey(baseline.config_file.config, baseline.scan.tree, path => {
    gallery.number(folder.read(path))
  })

  (whole, gallery)
}

// Returns the picture in each file that some lookup tries, numbered as in `known`. Like a survey,
// it refuses bad links, but it has no need of the patterns.
pub fn read_pictures(
  folder: io.Folder,
  config: Config,
  tree: Tree,
  take known: Gallery,
) -> Map<Text, Picture> {
  var gallery = known
  icons = catalog.listed(config, tree).icons
  Map.of(icons, icon => (icon.file, gallery.number(folder.read(icon.file))))
}

// A pack copies the files that lookups don't try, too.
pub fn check_readable(folder: io.Folder, scan: Scan, whole: Flat) {
  for (path, node) in scan.tree.entries() {
    if node is :file(_) and not whole.source_pictures.has(path) { _ = folder.open(path) }
  }
}

// A file that we may not read isn't known to be a copy, so it doesn't silence a warning.
pub fn find_losses(folder: io.Folder, survey: Survey, plan: Plan) -> Set<Picture> {
  losses.find(survey, plan, path => {
    some(folder.read(path) catch io.Error { reason: :denied, .. } { return none })
  })
}

// Each change is durable before the next begins, since a removal may only be safe after an earlier
// one. The sync at the start covers the last change of a run that was killed.
pub fn apply(folder: io.Folder, baseline: Baseline, approved: Approved, supports: Supports) {
  // The approved changes are made once each and in order, and none follows a failure.
  claim before make(_, checked, change, given) {
    approved.changes.get(make.calls.size) == change
      and supports.get(change.path()) is some(paths)
      and given == paths
      and identical(checked, baseline)
      and make never failed
      and io.Folder.sync_tree returned _
  }

  claim if succeeds {
    make.calls.size == approved.changes.size and make never failed
  }

  // Nothing else is written, apart from clearing away old drafts.
  claim never uses files except [files.read, make, remove_draft, io.Folder.sync_tree]
  claim before remove_draft(_, draft) { baseline.scan.drafts.has(draft) }

  var done: Size = 0
  {
    baseline.config_file.check_unchanged(folder)
    for draft in baseline.scan.drafts { remove_draft(folder, draft) }
    folder.sync_tree()
    for change in approved.changes {
      make(folder, baseline, change, supports[change.path()])
      done += 1
    }
  } catch cause {
    fail Stopped { done, cause }
  }
}

fn remove_draft(folder: io.Folder, draft: Str) {
  claim never uses files except [io.Folder.remove]
  claim before io.Folder.remove(_, path, _) { path == draft }

  folder.remove(draft)
}

fn make(folder: io.Folder, baseline: Baseline, change: Change, supports: [Text]) {
  claim never uses files except [
    files.read,
    io.Folder.remove,
    io.Folder.rename,
    file_details.make_symlink_below,
  ]
  claim before io.Folder.remove(_, removed, durable) {
    durable and match change {
      :remove(path) => removed == path and is_checked(baseline, path, supports)
      :link(path, _) => removed == draft_beside(path)
    }
  }

  claim before file_details.make_symlink_below(_, at, text) {
    change is :link(path, target) and at == draft_beside(path) and text == target
  }

  claim before io.Folder.rename(_, from, to, durable, into) {
    change is :link(path, _)
      and to == path
      and durable
      and into is none
      and file_details.make_symlink_below(at: from) returned _
      and is_checked(baseline, path, supports)
  }

  claim if succeeds {
    match change {
      :remove(_) => io.Folder.remove returned _
      :link(_, _) => io.Folder.rename returned _
    }
  }

  match change {
    :remove(path) => {
      baseline.check_before_change(folder, path, supports)
      folder.remove(path)
    }
    :link(path, target) => {
      // The draft is made before the check, so that the rename can follow that at once.
      draft = draft_beside(path)
      file_details.make_symlink_below(folder, draft, target)
      {
        baseline.check_before_change(folder, path, supports)
        folder.rename(draft, path)
      } catch cause {
        folder.remove(draft) catch _ {}  // If this fails too, the next run removes it.
        fail cause
      }
    }
  }
}

// The configuration, the icon and its supports have been checked for edits.
spec fn is_checked(baseline: Baseline, path: Text, supports: [Text]) -> Bool {
  ConfigFile.check_unchanged(baseline.config_file) returned _
    and Scan.check_unchanged(path: path) returned _
    and every support in supports { Scan.check_unchanged(path: support) returned _ }
}
