import system { FakeDisk }

with Fs, Disk, FileInfo, FileControl = FakeDisk.new()

// Each name is followed by its real path, or by a question mark if it can't be seen into.
fn listed() -> List<Text> {
  list("game", io.Folder.open_to_read("game")).catalog.assets.map(asset => match asset.content {
    :file(original) => "{asset.name} {original.path}"
    :unseen(_) => "{asset.name} ?"
  })
}

fn add_files(names: [Str]) {
  for name in names { Fs.files["game/{name}"] = [] }
}

fn add_link(at: Str, to: Str) {
  file_details.make_symlink_below(io.Folder.open_to_edit("game"), at, to)
}

test "hidden files are listed like any other" {
  add_files([".cache/a", ".b", "c~"])
  expect listed() == [".b .b", ".cache/a .cache/a", "c~ c~"]
}

test "a folder whose names can't be read is unseen, and not empty" {
  add_files(["a", "locked/b"])
  file_details.chmod("game/locked", each(0o000, 0o100, 0o300))
  expect listed() == ["a a", "locked ?"]
}

test "a file that can't be looked at is unseen, and not missing" {
  add_files(["a", "locked/b"])
  file_details.chmod("game/locked", 0o400)
  expect listed() == ["a a", "locked/b ?"]
}

test "links are listed by the names that the game would use" {
  add_files(["art/a"])
  add_link("file", "art/a")
  add_link("folder", "art")
  add_link("dangling", each("gone", "art/a/b"))
  add_link("loop", "loop")
  expect listed() == ["art/a art/a", "file art/a", "folder/a art/a", "loop ?"]
}

test "a failing disk never makes the list shorter" {
  add_files(["a", "art/b"])
  add_link("link", "art")
  last_call = 200
  call = each(0..=last_call)
  Fs.failing_calls = [call]
  names = listed() catch io.Error(_) {
    expect call < last_call  // So no call was left out.
    return
  }

  expect names == ["a a", "art/b art/b", "link/b art/b"]
}

test "a link into a folder that can't be entered is unseen, and not dangling" {
  add_files(["locked/b"])
  add_link("link", "locked/b")
  file_details.chmod("game/locked", 0o000)
  expect listed() == ["link ?", "locked ?"]

  link = list("game", io.Folder.open_to_read("game")).catalog.assets[0]
  expect link.content is :unseen(obstacle) and not obstacle.leaves_assets
}
