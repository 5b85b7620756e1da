import json
import random
import system { FakeDisk }
import ./audit
import ./fixtures { config_json, three_themes }
import ./model { World }
import ./pathname

const picture = "a picture that's longer than a link to it"

// The plan for these links contrast's brush to light's, and then dark's.
fn disk_with_icons() -> FakeDisk {
  var disk = FakeDisk.new()
  for theme in ["light", "dark", "contrast"] {
    disk.write_file("icons/{theme}/16/brush.png", picture)
  }

  disk.write_file("icons/dark/16/brush.svg", "")
  disk.write_file("icons/dark/32/brush.png", "another")
  disk
}

with Fs, Disk, FileInfo, FileControl = disk_with_icons()

fn slim(meanwhile: fn(io.Folder) fails io.Error) {
  slim_folder(io.Folder.open_to_edit("icons"), three_themes(), meanwhile)
}

fn slim_folder(folder: io.Folder, config: Config, meanwhile: fn(io.Folder) fails io.Error) {
  folder.save("iconslim.json", json.encode(config))
  baseline = Baseline.read(folder, none)
  (survey, _) = read_survey(folder, baseline)
  plan = plan.make(survey)
  approved = audit.approve(survey, plan.changes(survey))
  meanwhile(folder)
  apply(folder, baseline, approved, supports.find(survey, plan))
}

test "a drawing that's saved after the scan isn't removed or replaced" {
  (path, done) = each(("contrast/16/brush.png", 0), ("dark/16/brush.png", 1))
  expect slim(folder => folder.save(path, "a new drawing")) fails Stopped {
    done: count,
    cause: io.Error { reason: :changed, .. },
  } and count == done

  folder = io.Folder.open_to_read("icons")
  expect folder.read_text(path) == "a new drawing"
  expect Scan.read(folder).drafts == []
}

test "a copy stays if the file that was to take its place is redrawn or deleted after the scan" {
  icons = io.Folder.open_to_edit("icons")
  for theme in ["light", "dark"] { icons.save("{theme}/16/edit.png", "a pencil") }

  // Dark's pencil was to be removed, and its brush to become a link.
  (name, drawing) = each(("edit.png", "a pencil"), ("brush.png", picture))
  is_deleted = each(false, true)
  expect slim(folder => {
    original = "light/16/{name}"
    if is_deleted { folder.remove(original) } else { folder.save(original, "a new drawing") }
  }) fails Stopped { cause: io.Error { reason: :changed, .. }, .. }

  expect icons.read_text("dark/16/{name}") == drawing
}

test "a copy stays if its stand-in is a link that's redrawn or deleted after the scan" {
  icons = io.Folder.open_to_edit("icons")
  for path in ["light/16/nib.png", "dark/16/edit.png"] { icons.save(path, "a pencil") }
  file_details.make_symlink_below(icons, "light/16/edit.png", "nib.png")
  is_deleted = each(false, true)
  expect slim(folder => {
    folder.remove("light/16/edit.png")
    if not is_deleted { folder.save("light/16/edit.png", "a new drawing") }
  }) fails Stopped { cause: io.Error { reason: :changed, .. }, .. }

  expect icons.read_text("dark/16/edit.png") == "a pencil"
}

test "a link named .git isn't left dangling" {
  folder = io.Folder.open_to_edit("icons")
  for theme in ["light", "dark"] { folder.save("{theme}/16/edit.png", "a pencil") }
  file_details.make_symlink_below(folder, ".git", "dark/16/edit.png")
  slim(_ => {})
  expect io.read_text("icons/.git") == "a pencil"
}

test "a draft from an interrupted run is cleared away, even if it dangles by now" {
  folder = io.Folder.open_to_edit("icons")
  file_details.make_symlink_below(folder, "dark/16/.iconslim-draft", "gone.png")
  slim(_ => {})
  expect folder.list_names("dark/16") == ["brush.png", "brush.svg"]
  expect io.read_text("icons/dark/16/brush.png") == picture
}

test "a file that may not be read doesn't count as a copy, and doesn't stop the search for one" {
  folder = io.Folder.open_to_edit("icons")
  folder.save("light/16/edit-copy.png", "shown")
  folder.save("light/16/edit.png", "hidden")
  folder.save("private.png", "hidden")
  folder.save("iconslim.json", config_json)
  (survey, _) = read_survey(folder, Baseline.read(folder, none))
  expect find_losses(folder, survey, plan.make(survey)).is_empty()
  file_details.chmod("icons/private.png", 0)
  expect find_losses(folder, survey, plan.make(survey)).size == 1
}

fn World.save(self) -> io.Folder {
  folder = io.Folder.open_or_create("world")
  for theme, _ in @config.themes { folder.make_folders(theme) }
  for path in @files.keys() + @links.keys() {
    if path.has('/') { folder.make_folders(pathname.parent(path)) }
  }

  for path, contents in @files { folder.save(path, contents) }
  for path, target in @links { file_details.make_symlink_below(folder, path, target) }
  folder
}

fn pictures_in(folder: io.Folder) -> Set<Text> {
  files = folder.walk("", _ => true).filter(entry => entry.stat.kind == :file)
  Set.of(files.map(entry => folder.read_text(entry.name)))
}

test "whichever files are edited after the scan, apply destroys no picture in use" (seed: u64) {
  world = model.random_world(seed)
  in_use = Set.of(model.queries(world.config).filter_map(query => {
    world.show(model.paths_tried(world.config, query), query.missing)
  }))

  // The files that the plan changes are edited less often, since that tends to stop it early.
  survey = fixtures.survey_world(world)
  changed = plan.make(survey).steps().map(id => "{survey.path(id)}")
  var rng = random.new(seed), left_by_editor = Set<Text>()
  folder = world.save()
  slim_folder(folder, world.config, _ => {
    for path, _ in world.files {
      if rng.below(8) >= (if changed.has(path) { 1 } else { 6 }) { continue }
      if rng.below(2) == 0 { folder.remove(path) } else { folder.save(path, "a new drawing") }
    }

    left_by_editor = pictures_in(folder)
  }) catch Stopped { cause: io.Error { reason: :changed, .. }, .. } {}

  expect pictures_in(folder).has_all(in_use.intersection(left_by_editor))
}

// What each listed lookup shows on the disk, with each set of optional themes missing.
fn answers_in(folder: io.Folder, config: Config) -> List<Text?> {
  var world = World { config, files: Map(), links: Map() }
  tree = Scan.read(folder).tree
  for (path, node) in tree.entries() {
    if node is :file(_) { world.files[path] = folder.read_text(path) }
    if node is :link(target) { world.links[path] = target }
  }

  model.queries(config).map(query => world.show(model.paths_tried(config, query), query.missing))
}

test "whichever file or link is edited after the scan, apply changes no answer after that" (
  seed: u64,
) {
  set_time_limit(120s)
  world = if seed % 4 == 0 { model.random_lineage(seed) } else { model.random_world(seed) }
  var rng = random.new(seed), left_by_editor = List<Text?>()
  paths = if seed % 4 == 1 { world.links.keys() } else { world.files.keys() + world.links.keys() }
  folder = world.save()
  slim_folder(folder, world.config, _ => {
    for _ in 0..1 + rng.below(2) {
      path = rng.choice(paths) else break
      folder.remove(path)
      if rng.below(2) == 0 { folder.save(path, "a new drawing") }
    }

    left_by_editor = answers_in(folder, world.config)
  }) catch Stopped { cause: io.Error { reason: :changed, .. }, .. } {}

  expect answers_in(folder, world.config) == left_by_editor
}
