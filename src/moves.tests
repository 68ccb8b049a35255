import system { FakeDisk, FakeLog }

with Fs, Disk, FileInfo, FileControl = FakeDisk.new(), Log = FakeLog.new()

// Makes in/a.pdf and the folder out, which is on the same disk or on another.
fn prepare(is_other_disk: Bool) -> Sighting {
  for folder in ["in", "out", "state"] { io.make_folders("./{folder}") }
  if is_other_disk { Fs.mount("out") }
  io.save("in/a.pdf", "new")
  Folder.at("in").list().files["a.pdf"]
}

fn both_folders() -> List<Folder> { [Folder.at("in"), Folder.at("out")] }

fn move_out(seen: Sighting) -> Text {
  var batch = Batch.new("state", 1, both_folders())
  move(seen, Folder.at("in"), Folder.at("out"), :file_away, edit batch)
}

test "a move passes over a file, a link, a folder and a name that a browser is about to use" {
  seen = prepare(each(false, true))
  io.save("out/a.pdf", "old")
  file_details.make_symlink("/here/in/a.pdf", "out/a (2).pdf")
  io.make_folders("out/a (3).pdf")
  io.save("out/a (4).pdf.crdownload", "half")

  expect move_out(seen) == "a (5).pdf"
  expect io.read_text("out/a.pdf") == "old" and io.read_text("out/a (5).pdf") == "new"
  expect io.list_names("in").is_empty() and io.list_names("out").size == 5
}

test "a file that has changed or gained a companion since it was seen stays" {
  seen = prepare(each(false, true))
  io.save("in/{each("a.pdf", "a.pdf.part")}", "newer")
  expect move_out(seen) fails Disturbed {}
  expect io.list_names("out").is_empty()
}

test "a copy to another disk is taken back if its download has resumed" {
  seen = prepare(true)
  _writer = io.open_to_write("in/a.pdf")
  var batch = Batch.new("state", 1, both_folders())
  batch.journal.aim(seen.id, "a.pdf", is_numbered: false)
  (source, target, errand) = (Folder.at("in"), Folder.at("out"), Errand.file_away)
  transfer = Transfer { seen, source, target, name: "a.pdf", errand }
  expect transfer.copy_over(edit batch) fails Disturbed {}
  expect io.list_names("in") == ["a.pdf"] and io.list_names("out").is_empty()
}

test "a move between disks that can't remove the original makes only one copy" {
  seen = prepare(true)
  file_details.chmod("in", 0o500)
  for _ in 0..2 { expect move_out(seen) fails io.Error { reason: :denied, .. } }

  file_details.chmod("in", 0o700)
  expect move_out(seen) == "a.pdf"
  expect io.list_names("in").is_empty() and io.list_names("out") == ["a.pdf"]
}

test "the file is whole in one of the folders, whenever the power fails" {
  seen = prepare(each(false, true))
  changes = each(0..=30)
  Disk.power_loss_after = changes
  name = move_out(seen) catch _ { "" }
  if changes == 30 { expect name == "a.pdf" }  // So no step was left out.

  Disk.restart(each(0..5))
  expect Fs.files.get("in/a.pdf") == "new".bytes or Fs.files.get("out/a.pdf") == "new".bytes
}

test "a file of the same size on another disk isn't taken for a copy, wherever it differs" {
  _ = prepare(true)
  contents = "x".repeat(300_000)
  at = each(0, contents.size / 2, contents.size - 1)
  io.save("in/a.pdf", contents)
  io.save("out/a.pdf", "{contents[..at]}y{contents[at + 1..]}")

  expect move_out(Folder.at("in").list().files["a.pdf"]) == "a (2).pdf"
  expect io.read_text("out/a (2).pdf") == contents
}

test "a file on another disk that can't be read isn't taken for a copy" {
  seen = prepare(true)
  io.save("out/a.pdf", "old")
  file_details.chmod("out/a.pdf", 0)
  expect move_out(seen) == "a (2).pdf"
}

test "cleaning up removes an original that was set aside, and no file that took its place" {
  seen = prepare(false)
  aside = aside_name(seen.inode(), seen.facts.size, seen.modified)
  io.save("out/a.pdf", "new")
  is_replaced = each(false, true)
  if is_replaced { io.save("in/a.pdf", "newer") }
  io.rename("in/a.pdf", "in/{aside}")

  clean_up(Folder.at("in"), both_folders(), _ => "a.pdf")
  expect io.list_names("in") == if is_replaced { [aside] } else { List<Text>() }
}

test "cleaning up puts back an original whose twin has gone, even if its name is taken" {
  seen = prepare(true)
  io.rename("in/a.pdf", "in/{aside_name(seen.inode(), seen.facts.size, seen.modified)}")
  for folder in ["in", "out"] { io.save("./{folder}/a.pdf", "old") }

  clean_up(Folder.at("in"), both_folders(), _ => "a.pdf")
  expect io.list_names("in") == ["a (2).pdf", "a.pdf"] and io.read_text("in/a (2).pdf") == "new"
}

test "cleaning up removes a draft, and no other hidden file" {
  _ = prepare(true)
  for name in ["{draft_prefix}1-2-3", ".downsort"] { io.save("out/{name}", "new") }
  clean_up(Folder.at("out"), both_folders(), _ => none)
  expect io.list_names("out") == [".downsort"]
}
