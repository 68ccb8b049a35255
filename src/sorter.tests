import file_details
import system { FakeDisk, FakeLog }

with Fs, Disk, FileInfo, FileControl = FakeDisk.new(), Log = FakeLog.new()

// Opens a sorter that sends each PDF from in/ to out/, once it has been quiet for five seconds.
fn open_sorter() -> Sorter {
  for name in ["in", "out", "state"] { io.make_folders("./{name}") }
  Sorter.open(Setup {
    downloads: Folder.at("in"),
    watched: Map.of([Folder.at("in"), Folder.at("out")], folder => (folder.name, folder)),
    rules: [
      Rule { conditions: [:name(["keep*"])], folder: "in" },
      Rule { conditions: [:name(["*.pdf"])], folder: "out" },
    ],
    settle: 5s,
    state: "state",
  })
}

// Returns what's in out/ after a wait and a pass.
fn Sorter.sorted_after(edit self, time: Duration) -> Text {
  _ = tasks.sleep(time)
  _ = @pass(() => [])
  io.list_names("out").join(" ")
}

test "a file moves once it has been quiet for long enough, if a rule sends it elsewhere" {
  var sorter = open_sorter()
  for name in ["a.pdf", "b.pdf", "keep.pdf", "c.txt"] { io.save("in/{name}", name) }
  expect sorter.sorted_after(0s) == ""

  io.append_lines("in/b.pdf", "more\n")
  expect sorter.sorted_after(4s) == ""
  expect sorter.sorted_after(1s) == "a.pdf"
  expect sorter.sorted_after(4s) == "a.pdf b.pdf"
  expect io.list_names("in") == ["c.txt", "keep.pdf"]
}

test "a move that fails is tried again a minute later" {
  var sorter = open_sorter()
  io.save("in/a.pdf", "a")
  file_details.chmod("out", 0o500)
  expect sorter.sorted_after(0s) == "" and sorter.sorted_after(5s) == ""
  expect Log.lines.size == 1 and Log.lines[0].starts_with("couldn't move")

  file_details.chmod("out", 0o700)
  expect sorter.sorted_after(59s) == "" and sorter.sorted_after(1s) == "a.pdf"
}

test "nothing moves while the ledger can't be saved" {
  var sorter = open_sorter()
  io.save("in/a.pdf", "a")
  expect sorter.sorted_after(0s) == ""

  Fs.free_bytes = 0
  expect sorter.sorted_after(5s) fails io.Error { reason: :full, .. }
  expect io.exists("in/a.pdf")

  Fs.free_bytes = 1_000_000
  expect sorter.sorted_after(0s) == "a.pdf"
}

test "a download that resumes while the ledger can't be saved is sorted afterwards" {
  var sorter = open_sorter()
  io.save("in/a.pdf", "a")
  expect sorter.sorted_after(0s) == ""

  Fs.free_bytes = 0
  expect sorter.sorted_after(5s) fails io.Error { reason: :full, .. }

  Fs.free_bytes = 1_000_000
  _ = tasks.sleep(30s)
  io.append_lines("in/a.pdf", "more\n")
  expect sorter.sorted_after(0s) == "" and sorter.sorted_after(5s) == "a.pdf"
}

test "wherever a pass fails, a download that goes on afterwards is still sorted" {
  var sorter = open_sorter()
  if each(false, true) { Fs.mount("out") }
  io.save("in/a.pdf", "a")
  expect sorter.sorted_after(0s) == ""

  (tried_before, last_change) = (Fs.changes_tried, 40)
  change = each(0..=last_change)
  Fs.failing_changes = [change]
  _ = tasks.sleep(5s)
  wait = sorter.pass(() => []) catch _ { retry_time }

  // None is left out.
  if change == last_change { expect Fs.changes_tried <= tried_before + change }
  Fs.failing_changes = []

  // The next look comes when the pass asks for it, or else when the download is written to.
  if wait == 0s { _ = sorter.pass(() => []) }
  _ = tasks.sleep(1s)
  if io.exists("in/a.pdf") { io.append_lines("in/a.pdf", "more\n") }
  for _ in 0..2 { _ = sorter.sorted_after(1m) }
  expect not io.exists("in/a.pdf") and not io.list_names("out").is_empty()
}

test "a late report that a name was given up doesn't hold back the download that has it now" {
  var sorter = open_sorter()
  io.save("in/a.pdf", "a")
  expect sorter.sorted_after(0s) == ""

  sorter.note_change(Folder.at("in"), unix.Change { id: 0, kind: :moved_away, name: "a.pdf" })
  expect sorter.sorted_after(5s) == "a.pdf"
}

test "a download waits out the settle time again after its companion has gone" {
  var sorter = open_sorter()
  for name in ["a.pdf", "a.pdf.aria2"] { io.save("in/{name}", name) }
  expect sorter.sorted_after(0s) == "" and sorter.sorted_after(1m) == ""

  io.remove("in/a.pdf.aria2")
  expect sorter.sorted_after(0s) == "" and sorter.sorted_after(4s) == ""
  expect sorter.sorted_after(1s) == "a.pdf"
}

test "a download that's written in place as the sorter stops and starts is still sorted" {
  var sorter = open_sorter()
  io.save("in/a.pdf", "0".repeat(1000))
  expect sorter.sorted_after(0s) == ""

  // Neither its size nor its opening bytes change, and its time hardly does.
  _ = tasks.sleep(10ms)
  io.open_to_write("in/a.pdf").write_at(999, "1")
  sorter.close()
  sorter = open_sorter()
  expect sorter.sorted_after(0s) == "" and sorter.sorted_after(5s) == "a.pdf"
}

test "a download that's moved out and back just as the sorter stops stays" {
  var sorter = open_sorter()
  io.save("in/a.pdf", "a")
  expect sorter.sorted_after(0s) == ""

  _ = tasks.sleep(1s)
  io.rename("in/a.pdf", "a.pdf")
  io.rename("a.pdf", "in/a.pdf")
  sorter.close()
  sorter = open_sorter()
  expect sorter.sorted_after(0s) == "" and sorter.sorted_after(1m) == ""
}
