import system { FakeDisk }
import ./audit
import ./fixtures { three_themes }

const picture = "a picture that's longer than a link to it"

// The plan for these links contrast's brush to light's, and then dark's.
fn disk_with_icons() -> FakeDisk {
  var disk = FakeDisk.new()
  for theme in ["light", "dark", "contrast"] {
    disk.write_file("icons/{theme}/16/brush.png", picture)
  }

  disk.write_file("icons/dark/16/brush.svg", "")
  disk.write_file("icons/dark/32/brush.png", "another")
  disk
}

with Fs, Disk, FileInfo, FileControl = disk_with_icons()

fn slim(meanwhile: fn(io.Folder) fails io.Error) {
  folder = io.Folder.open_to_edit("icons")
  found = scan(folder)
  var gallery = Gallery.new()
  survey = read_survey(folder, found, three_themes(), edit gallery)
  approved = audit.approve(survey, plan.make(survey).changes(survey))
  meanwhile(folder)
  apply(folder, found, approved)
}

test "a drawing that's saved after the scan isn't removed or replaced" {
  (path, done) = each(("contrast/16/brush.png", 0), ("dark/16/brush.png", 1))
  expect slim(folder => folder.save(path, "a new drawing")) fails Stopped {
    done: count,
    cause: io.Error { reason: :changed, .. },
  } and count == done

  folder = io.Folder.open_to_read("icons")
  expect folder.read_text(path) == "a new drawing"
  expect scan(folder).drafts == []
}

test "a copy stays if the file that was to take its place is redrawn or deleted after the scan" {
  icons = io.Folder.open_to_edit("icons")
  for theme in ["light", "dark"] { icons.save("{theme}/16/edit.png", "a pencil") }

  // Dark's pencil was to be removed, and its brush to become a link.
  (name, drawing) = each(("edit.png", "a pencil"), ("brush.png", picture))
  is_deleted = each(false, true)
  expect slim(folder => {
    original = "light/16/{name}"
    if is_deleted { folder.remove(original) } else { folder.save(original, "a new drawing") }
  }) fails Stopped { cause: io.Error { reason: :changed, .. }, .. }

  expect icons.read_text("dark/16/{name}") == drawing
}

test "a draft from an interrupted run is cleared away, even if it dangles by now" {
  folder = io.Folder.open_to_edit("icons")
  file_details.make_symlink_below(folder, "dark/16/.iconslim-draft", "gone.png")
  slim(_ => {})
  expect folder.list_names("dark/16") == ["brush.png", "brush.svg"]
  expect io.read_text("icons/dark/16/brush.png") == picture
}

test "a file that may not be read doesn't count as a copy, and doesn't stop the search for one" {
  folder = io.Folder.open_to_edit("icons")
  folder.save("light/16/edit-copy.png", "shown")
  folder.save("light/16/edit.png", "hidden")
  folder.save("private.png", "hidden")
  var gallery = Gallery.new()
  survey = read_survey(folder, scan(folder), three_themes(), edit gallery)
  expect find_losses(folder, survey, plan.make(survey)).is_empty()
  file_details.chmod("icons/private.png", 0)
  expect find_losses(folder, survey, plan.make(survey)).size == 1
}
