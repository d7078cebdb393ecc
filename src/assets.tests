import system { FakeDisk }

with Fs, Disk, FileInfo, FileControl = FakeDisk.new()

fn listed(top: io.Folder) -> Original {
  Original { path: "a", stat: top.stat("a") else panic("the test made this file") }
}

test "only a zero in the first 8,000 bytes makes a file binary, and text is read to its end" {
  (zero_at, is_text) = each((0, false), (7999, false), (8000, true))
  contents = "{"x".repeat(zero_at)}\0{"x".repeat(100_000)} last.png"
  Fs.files["game/a"] = contents.bytes
  top = io.Folder.open_to_read("game")
  expect read_text(top, listed(top)) == if is_text { contents } else { none }
}

test "zeros only make a file binary if something follows them, however many there are" {
  text = "x".repeat(each(1, 20, 7998, 7999, 8000))
  zeros = "\0".repeat(each(1, 2, 7980, 7999, 8000, 200_000))
  after = each("", "y", "\n", "y\0")
  Fs.files["game/a"] = "{text}{zeros}{after}".bytes
  top = io.Folder.open_to_read("game")
  found = read_text(top, listed(top))
  if after.is_empty() or text.size == 8000 {
    expect found is some(contents) and contents.starts_with(text)
  } else {
    expect found is none
  }
}

test "a file that begins with a zero has no text, so the rest isn't read" {
  Fs.files["game/a"] = "\0".repeat(100_000).bytes
  top = io.Folder.open_to_read("game")
  expect read_text(top, listed(top)) is none
  expect Disk.read_at.calls.all(call => call.args.at < 8000)
  expect Disk.read_at_yielding.calls.all(call => call.args.at < 8000)
}

test "a file that has changed since it was listed isn't used" {
  Fs.files["game/a"] = "old".bytes
  top = io.Folder.open_to_read("game")
  original = listed(top)
  io.save("game/a", "new")
  var is_used = false
  expect with_file(top, original, _ => { is_used = true }) fails io.Error { reason: :changed, .. }
  expect not is_used
}
