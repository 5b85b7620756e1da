import system { FakeDisk }
import unix
import ./audit
import ./disk
import ./fixtures { config_json }
import ./packing

// A pack of these leaves out dark's brush.
fn disk_with_icons() -> FakeDisk {
  var fake = FakeDisk.new()
  fake.write_file("icons/iconslim.json", config_json)
  fake.write_file("icons/light/16/brush.png", "brush")
  fake.write_file("icons/dark/16/brush.png", "brush")
  fake.write_file("icons/contrast/16/brush.png", "bold")
  fake
}

with Fs, Disk, FileInfo, FileControl = disk_with_icons(), Process = unix.FakeProcess.new()

fn pack(meanwhile: fn() fails io.Error) {
  icons = io.Folder.open_to_read("icons")
  baseline = Baseline.read(icons, none)
  (whole, gallery) = disk.read_flat(icons, baseline)
  approved = audit.approve_pack(baseline.scan.tree, whole, packing.make(whole.survey).left_out)
  create("out", "icons", writer => {
    meanwhile()
    fill(edit writer, icons, baseline, approved, gallery)
  })
}

test "a file that's edited after the scan stops the pack, and nothing is left" {
  name = each("light/16/brush.png", "dark/16/brush.png", "iconslim.json")
  expect pack(() => io.Folder.open_to_edit("icons").save(name, "new")) fails io.Error {
    reason: :changed,
    ..,
  }

  expect io.list_names(".") == ["icons"]
}

test "so does a packed icon's edit that keeps its size, time and identity" {
  path: Path = "icons/light/16/brush.png"
  before = io.stat(path) else panic("it has been drawn")
  expect pack(() => {
    io.open_to_write(path).write_at(0, "B")
    file_details.set_times(path, before.modified, before.modified)
  }) fails io.Error { reason: :changed, .. }

  expect io.stat(path) == before and io.list_names(".") == ["icons"]
}

test "a file named .git may be edited meanwhile" {
  io.save("icons/.git", "gitdir: here")
  expect pack(() => io.save("icons/.git", "gitdir: elsewhere")) succeeds
}

test "a folder that someone else makes meanwhile is left as it is" {
  expect pack(() => io.make_folders("out")) fails Misplaced.exists
  expect io.list_names("out") == [] and io.list_names(".") == ["icons", "out"]
}

test "whichever sync fails, either the pack fails and there's no OUT, or OUT is whole" {
  syncs = each(0..24)
  is_made = {
    pack(() => Disk.syncs_before_failure = syncs)
    true
  } catch _ {
    false
  }

  expect io.exists("out") == is_made
  if is_made { expect io.read_text("out/light/16/brush.png") == "brush" }
  if syncs == 0 { expect not is_made }
  if syncs == 23 { expect is_made }  // So no sync was left out.
}

test "a copy stays private or executable" {
  (path, mode) = each(("iconslim.json", 0o600), ("iconslim.json", 0o755), ("dark", 0o700))
  pack(() => file_details.set_metadata(io.Folder.open_to_edit("icons"), path, mode: mode))
  out = io.Folder.open_to_read("out")
  expect file_details.metadata_in(out, path)?.mode == mode
  expect file_details.metadata_in(out, "light/16/brush.png")?.mode == 0o644
}

test "someone else's folder isn't taken for the pack when the disk fails" {
  expect pack(() => {
    io.make_folders("out/mine")
    Disk.syncs_before_failure = 0
  }) fails Misplaced.exists

  expect io.list_names("out") == ["mine"]
}
