import system { FakeDisk }
import tasks

with Fs, Disk, FileInfo, FileControl = FakeDisk.new()

fn downloads_with(names: [Str]) -> Folder {
  for name in names {
    Fs.files["Downloads/{name}"] = name.repeat(1000).into_bytes()
  }

  Folder.at("Downloads/")
}

test "a listing has the regular files with lasting names, and their opening bytes" {
  folder = downloads_with(["a", "b.part", ".hidden", "album/c"])
  file_details.make_symlink("a", "Downloads/link")
  file_details.make_pipe("Downloads/pipe", 0o600)

  listing = folder.list()
  expect listing.files.keys() == ["a"] and listing.awaited.keys() == ["b"]
  expect listing.files["a"].folder == "Downloads"
  expect listing.files["a"].facts
    == Facts { name: "a", size: 1000, opening: "a".repeat(512).into_bytes() }
}

test "a file that can't be read doesn't hide the others" {
  folder = downloads_with(["a", "b"])
  file_details.chmod("Downloads/a", 0)
  expect folder.list().files.keys() == ["b"]
}

test "a file that's written to keeps its id, and is read again" {
  folder = downloads_with(["a"])
  before = folder.list()
  _ = tasks.sleep(1s)
  io.open_to_write("Downloads/a").write_at(0, "new")

  after = folder.list(before)
  expect after.files["a"].id == before.files["a"].id
  expect after.files["a"].facts.opening.starts_with("new")
  expect folder.is_at_rest(after.files["a"]) and not folder.is_at_rest(before.files["a"])
}

test "a file isn't at rest while it has a companion or a writer" {
  folder = downloads_with(["a", "a.aria2", "b"])
  _writer = io.open_to_write("Downloads/b")
  expect not folder.is_at_rest(folder.list().files[each("a", "b")])
}

test "a file with the longest name can be at rest" {
  name = "n".repeat(255)
  folder = downloads_with([name])
  expect folder.is_at_rest(folder.list().files[name])
}

test "every kind of companion is found on the disk, though it came after the listing" {
  folder = downloads_with(["a"])
  seen = folder.list().files["a"]
  io.save("Downloads/a{each(partials.suffixes)}", "half")
  expect not folder.is_at_rest(seen)
}
