import codec
import ./rules

// Files have the same fingerprint if they have the same `contents`, which is their inode by
// default.
fn file(inode: Int, path: Str, contents: Int? = none, changed: Int = 0) -> Sighting {
  (folder, some(name)) = path.cut('/') else panic("a path has a folder")
  Sighting {
    id: :born(inode, 0),
    folder,
    facts: rules.Facts { name, size: 1, opening: "x" },
    modified: FileTime.from_seconds(60 * (contents else inode)),
    changed: FileTime.from_seconds(changed),
  }
}

fn look_at(files: [Sighting], at: Duration = 0s) -> Look {
  watched: List<Text> = ["Downloads", "Documents", "Pictures", "Taxes", "Books"]
  scope = Scope { downloads: "Downloads", watched: Set.of(watched) }
  Look { files, scope, time: Moment.epoch() + at }
}

fn Ledger.see(edit self, files: [Sighting], at: Duration = 0s) { @observe(look_at(files, at)) }

fn after_announcing() -> Ledger {
  var ledger = Ledger.new()
  ledger.see([file(1, "Downloads/a")])
  ledger.announce_move(file(1, "Downloads/a"), "Documents")
  ledger
}

fn after_sorting() -> Ledger {
  var ledger = after_announcing()
  ledger.see([file(1, "Documents/a")])
  ledger
}

fn after_dragging_back() -> Ledger {
  var ledger = after_sorting()
  ledger.see([file(1, "Downloads/a")])
  ledger
}

// Whether the last file of the look may be sorted after it.
fn Ledger.would_sort(edit self, files: [Sighting], at: Duration = 0s) -> Bool {
  @see(files, at)
  @may_sort(files[files.size - 1])
}

test "only what arrives in the downloads folder is sorted, even after a rename there" {
  var ledger = Ledger.new()
  expect not ledger.would_sort([file(2, "Documents/b")])
  expect ledger.would_sort([file(1, "Downloads/a")])
  expect ledger.would_sort([file(1, "Downloads/renamed")])
}

test "a file that's dragged back stays, even if it's renamed and edited" {
  var ledger = after_sorting()
  expect not ledger.would_sort([file(1, "Downloads/renamed", contents: 2)])
}

test "a file that comes back from an unwatched folder or disk stays" {
  var ledger = Ledger.new()
  ledger.see([file(1, "Downloads/a")])
  ledger.see([])
  expect not ledger.would_sort([file(each(1, 2), "Downloads/a", contents: 1)], at: 24h)
}

test "a file that's copied back from another disk stays, before its original is removed" {
  var ledger = after_sorting()
  ledger.see([file(1, "Documents/a"), file(2, "Downloads/b")])
  expect not ledger.would_sort([file(1, "Documents/a"), file(2, "Downloads/b", contents: 1)])
  expect not ledger.would_sort([file(2, "Downloads/b", contents: 1)])
}

test "a file that's dragged back stays, however an editor saves it" {
  var ledger = after_dragging_back()
  halfway: List<List<Sighting>> = [
    [file(1, "Downloads/a")],
    [],
    [file(1, "Downloads/a.bak")],
    [file(1, "Downloads/a"), file(2, "Downloads/sed4Fx")],
  ]
  ledger.see(each(halfway))
  expect not ledger.would_sort([file(2, "Downloads/a")], at: 1s)
}

test "a new download is sorted, though a deleted or sorted file had its name" {
  var ledger = after_dragging_back()
  ledger.see([])
  expect ledger.would_sort([file(2, "Downloads/a", changed: 6)], at: 6s)

  ledger = after_sorting()
  expect ledger.would_sort([file(1, "Documents/a"), file(2, "Downloads/a")])
}

test "a sorted file that's deleted and then downloaded again is sorted" {
  var ledger = after_sorting()
  ledger.see([])
  expect ledger.would_sort([file(2, "Downloads/a")])
}

test "a file that's dragged back and saved between two looks stays" {
  var ledger = after_sorting()
  expect not ledger.would_sort([file(2, "Downloads/a")])
}

test "a move that was announced is tried again only if it never happened" {
  changed = each(0, 1)
  var ledger = after_announcing()
  expect ledger.would_sort([file(1, "Downloads/a", changed: changed)]) == (changed == 0)
}

test "a hard link to a sorted file isn't a download" {
  var ledger = after_sorting()
  expect not ledger.would_sort([file(1, "Documents/a"), file(1, "Downloads/link")])
}

fn Ledger.corrected(self) -> Text {
  @corrections().map(found => "{found.file.name} from {found.from} to {found.to}").join(", ")
}

test "the sorter's own move is no correction, however far it got" {
  var ledger = after_announcing()
  looks: List<List<Sighting>> = [
    [file(1, "Downloads/a")],
    [file(1, "Downloads/a", changed: 1)],
    [file(1, "Documents/a (2)")],
    [file(1, "Downloads/a", changed: 1), file(1, "Documents/a", changed: 1)],
    [file(1, "Downloads/a"), file(2, "Documents/a", contents: 1)],
    [file(2, "Documents/a", contents: 1)],
  ]
  ledger.see(each(looks))
  expect ledger.corrected() == ""
}

test "lookalikes that the sorter sends to two other disks aren't taken for each other" {
  (a, b) = (file(1, "Downloads/a"), file(2, "Downloads/b", contents: 1))
  var ledger = Ledger.new()
  ledger.see([a, b])
  ledger.announce_move(a, "Documents")
  ledger.announce_move(b, "Taxes")
  ledger.see([file(3, "Documents/a", contents: 1), file(4, "Taxes/b", contents: 1)])
  expect ledger.corrected() == ""
}

test "a drag is a correction, even before the sorter has seen its own move" {
  var ledger = after_announcing()
  ledger.confirm_move(:born(1, 0))
  if each(false, true) { ledger.see([file(1, "Documents/a")]) }
  to = each("Downloads", "Taxes")
  ledger.see([file(each(1, 2), "{to}/a", contents: 1, changed: 1)])
  expect ledger.corrected() == "a from Documents to {to}"
}

test "a file's second correction replaces its first" {
  var ledger = after_dragging_back()
  ledger.see([file(each(1, 2), "Taxes/a", contents: 1)])
  expect ledger.corrected() == "a from Downloads to Taxes"
}

test "a copy becomes a correction when its original is removed, and not when that's saved" {
  var ledger = after_sorting()
  duplicate = file(2, "Taxes/a", contents: 1)
  ledger.see([file(1, "Documents/a"), duplicate])
  expect ledger.corrected() == ""

  is_removed = each(false, true)
  if is_removed { ledger.see([duplicate]) } else { ledger.see([file(3, "Documents/a"), duplicate]) }
  expect ledger.corrected() == if is_removed { "a from Documents to Taxes" } else { "" }
}

test "renaming or deleting a file is no correction" {
  var ledger = after_sorting()
  ledger.see([file(1, "Documents/b")])
  ledger.see([])
  expect ledger.corrected() == ""
}

// The same, on a disk that keeps no birth times.
fn unborn(inode: Int, path: Str, contents: Int? = none) -> Sighting {
  seen = file(inode, path, contents)
  Sighting { ..seen, id: :named(inode, seen.facts.name) }
}

test "a second correction replaces the first, though a rename gave the file a new id" {
  var ledger = Ledger.new()
  for path in ["Documents/a", "Taxes/a", "Taxes/b", "Documents/b"] { ledger.see([unborn(1, path)]) }
  expect ledger.corrected() == "b from Taxes to Documents"
}

test "a second correction replaces the first, though the file was on an unwatched disk" {
  var ledger = after_dragging_back()
  ledger.see([])
  ledger.see([file(2, "Downloads/a", contents: 1)], at: 24h)
  ledger.see([file(2, "Taxes/a", contents: 1)], at: 25h)
  expect ledger.corrected() == "a from Downloads to Taxes"
}

test "a file that gets its old id again is corrected from where it last was" {
  var ledger = Ledger.new()
  ledger.see([unborn(1, "Downloads/a")])
  ledger.see([unborn(2, "Pictures/a", contents: 1)])
  ledger.see([unborn(1, "Taxes/a")])
  expect ledger.corrected() == "a from Pictures to Taxes"
}

test "a download with the inode and name of a deleted file stays, but is no correction" {
  var ledger = Ledger.new()
  ledger.see([unborn(1, "Documents/a")])
  if each(false, true) { ledger.see([]) }
  expect not ledger.would_sort([unborn(1, "Downloads/a", contents: 2)], at: 24h)
  expect ledger.corrected() == ""
}

// Both with and without birth times.
fn either_file(has_birth_time: Bool, inode: Int, path: Str, contents: Int? = none) -> Sighting {
  if has_birth_time { file(inode, path, contents) } else { unborn(inode, path, contents) }
}

test "a second correction replaces the first, however an editor saved the file" {
  is_born = each(false, true)
  var ledger = Ledger.new()
  for path in ["Documents/a", "Taxes/a"] { ledger.see([either_file(is_born, 1, path)]) }

  halfway: List<List<Sighting>> = [
    [either_file(is_born, 1, "Taxes/a")],
    [],
    [either_file(is_born, 1, "Taxes/a"), either_file(is_born, 2, "Taxes/sed4Fx")],
    [either_file(is_born, 1, "Taxes/a.bak"), either_file(is_born, 2, "Taxes/a")],
  ]
  ledger.see(each(halfway))
  ledger.see([either_file(is_born, 2, "Taxes/a")], at: 1s)
  ledger.see([either_file(is_born, 2, "Documents/a")], at: 1m)
  expect ledger.corrected() == "a from Taxes to Documents"
}

test "a save and a drag between two looks are no correction, but the next one replaces the first" {
  var ledger = after_dragging_back()
  ledger.see([file(2, "Documents/a")])
  expect ledger.corrected() == "a from Documents to Downloads"

  ledger.see([file(2, "Taxes/a")])
  expect ledger.corrected() == "a from Documents to Taxes"
}

test "a correction isn't replaced by that of another file with the same name" {
  var ledger = Ledger.new()
  for path in ["Documents/a", "Taxes/a"] { ledger.see([file(1, path), file(2, "Pictures/a")]) }

  // The first file is deleted. The other is saved, dragged to its place or fetched much later.
  match each(1, 2, 3) {
    1 => ledger.see([file(3, "Pictures/a")])
    2 => ledger.see([file(3, "Taxes/a", contents: 2)])
    else => {
      ledger.see([])
      ledger.see([file(3, "Taxes/a", changed: 6)], at: 6s)
    }
  }

  ledger.see([file(3, "Books/a", contents: 4)], at: 1m)
  expect ledger.corrections().map(correction => correction.to) == ["Taxes", "Books"]
}

test "a download is sorted if the file that had its name is still there under another" {
  is_born = each(false, true)
  var ledger = Ledger.new()
  for path in ["Documents/a", each("Documents/a", "Downloads/a")] {
    ledger.see([either_file(is_born, 1, path)])
  }

  renamed = either_file(is_born, 1, each("Documents/b", "Taxes/b"))
  expect ledger.would_sort([renamed, either_file(is_born, 2, "Downloads/{each("a", "b")}")])
}

test "a file that's dragged back and saved stays, whatever else is left of it" {
  is_born = each(false, true)
  var ledger = Ledger.new()
  ledger.see([either_file(is_born, 1, "Documents/a")])

  // The editor left a backup, or the owner left a copy or another file in its place.
  other = each(
    either_file(is_born, 1, "Downloads/a.bak"),
    either_file(is_born, 3, "Taxes/a", contents: 1),
    either_file(is_born, 3, "Documents/a"),
  )
  expect not ledger.would_sort([other, either_file(is_born, 2, "Downloads/a")])
}

test "a copy that the owner left somewhere is no correction when its original moves" {
  var ledger = Ledger.new()
  duplicate = unborn(2, "Taxes/a", contents: 1)
  ledger.see([unborn(1, "Documents/a")])
  if each(false, true) { ledger.see([unborn(1, "Documents/a"), duplicate]) }

  is_renamed = each(false, true)
  moved = if is_renamed { unborn(1, "Documents/b") } else { unborn(3, "Pictures/a", contents: 1) }
  ledger.see([duplicate, Sighting { ..moved, changed: FileTime.from_seconds(1) }])
  expect ledger.corrected() == if is_renamed { "" } else { "a from Documents to Pictures" }
}

test "a rename into another folder is a correction, though a new file has the old name" {
  var ledger = Ledger.new()
  ledger.see([unborn(1, "Documents/a")])
  ledger.see([unborn(2, "Documents/a"), unborn(1, "Taxes/b")])
  expect ledger.corrected() == "b from Documents to Taxes"
}

test "the sorter's copy is no correction if the owner deletes the original that it left" {
  var ledger = after_announcing()
  duplicate = file(2, "Documents/a", contents: 1)
  ledger.see([file(1, "Downloads/a"), duplicate])
  ledger.see([duplicate])
  expect ledger.corrected() == ""
}

test "the sorter's copy is no correction if the owner has just deleted a lookalike" {
  var ledger = Ledger.new()
  ledger.see([file(1, "Downloads/a"), file(2, "Taxes/a", contents: 1)])
  ledger.announce_move(file(1, "Downloads/a"), "Documents")
  ledger.see([file(1, "Downloads/a"), file(3, "Documents/a", contents: 1)])
  expect ledger.corrected() == ""
}

test "the owner's copy of a download is no correction when the sorter moves that" {
  var ledger = Ledger.new()
  duplicate = file(2, "Taxes/a", contents: 1)
  ledger.see([file(1, "Downloads/a"), file(3, "Documents/a (2)")])
  ledger.see([file(1, "Downloads/a"), file(3, "Documents/a (2)"), duplicate])
  ledger.announce_move(file(1, "Downloads/a"), "Documents")
  ledger.confirm_move(:born(1, 0))

  // The folder had the same bytes already, so the sorter only removed the original.
  ledger.see([file(3, "Documents/a (2)"), duplicate])
  expect ledger.corrected() == ""
}

test "a file that's dragged back and edited stays, though the sorter never saw it filed" {
  is_born = each(false, true)
  download = either_file(is_born, 1, "Downloads/a")
  var ledger = Ledger.new()
  ledger.see([download])
  ledger.announce_move(download, "Documents")
  if each(false, true) { ledger.confirm_move(download.id) }

  saved = either_file(is_born, 2, "Downloads/a")
  renamed = Sighting {
    ..either_file(is_born, 1, "Downloads/b", 2),
    changed: FileTime.from_seconds(1),
  }

  expect not ledger.would_sort([each(saved, renamed)])
}

test "a download is sorted, though it has the name or inode of one that has just been filed" {
  var ledger = Ledger.new()
  ledger.see([unborn(1, "Downloads/a")])
  ledger.announce_move(unborn(1, "Downloads/a"), "Pictures")
  ledger.confirm_move(:named(1, "a"))

  download = each(unborn(3, "Downloads/a"), unborn(1, "Downloads/b", contents: 3))
  expect ledger.would_sort([unborn(2, "Pictures/a (2)", contents: 1), download])
}

// How finely other disks and copying programs keep a file's time.
table Precision | nanos: Int {
  exact         | 1
  ntfs          | 100
  microseconds  | 1000
  milliseconds  | 1_000_000
  exfat         | 10_000_000
  seconds       | 1_000_000_000
  fat           | 2_000_000_000
}

test "a move between disks is followed, however finely they keep the file's time" (
  seconds: i32,
  nanos: u32,
) {
  set_time_limit(120s)
  (time, step) = (Int(seconds) * 1_000_000_000 + Int(nanos), each(Precision.all).nanos)
  (is_born, to) = (each(false, true), each("Downloads", "Taxes"))
  original = Sighting {
    ..either_file(is_born, 1, "Documents/a"),
    modified: FileTime.from_nanos(time),
  }

  moved = Sighting {
    ..either_file(is_born, 2, "{to}/a"),
    modified: FileTime.from_nanos(time - time.floor_mod(step)),
  }

  var ledger = Ledger.new()
  ledger.see([original])
  if each(false, true) { ledger.see([original, moved]) }
  expect not ledger.would_sort([moved])
  expect ledger.corrected() == "a from Documents to {to}"
}

test "a ledger that was saved with exact times still knows its files" {
  // A file was dragged from Documents to Taxes, and then went out of sight.
  saved = """
    848da8b5c9abed46f46062c279061a8b40981f340933583424f81885610ab8159f526abba9fd4554617865734944
    6f63756d656e7473001e33eb656163640683232fdf30fcfa417841610162c279061a8b40981f340933583424f818
    84df304f35b36cf7fe4161c1ccb51ef38c6d6163640645546178657383e5b377defcfa1f2311048396c0805c621b
    01f153651bd338fb0d0160
    """
  var ledger = bytes.try_decode<Ledger>(codec.from_hex(saved.replace("\n", "")) else [])
    else panic("it's refused")
  expect ledger.corrected() == "a from Documents to Taxes"

  modified = FileTime.from_nanos(1_700_000_001_234_567_891)
  expect not ledger.would_sort([Sighting { ..file(2, "Downloads/b"), modified }])
}

test "a save is known for one, however late the next look comes" (save_ms: u16, delay_ms: u32) {
  (is_born, folder) = (each(false, true), each("Downloads", "Taxes"))
  var ledger = Ledger.new()
  for path in ["Documents/a", "{folder}/a"] { ledger.see([either_file(is_born, 1, path)]) }
  ledger.see([])

  saved_at = Duration.from_ms(Int(save_ms) % 5000)
  next_look = saved_at + Duration.from_ms(Int(delay_ms))
  saved = Sighting {
    ..either_file(is_born, 2, "{folder}/a"),
    changed: FileTime.of(Moment.epoch() + saved_at),
  }

  expect not ledger.would_sort([saved], at: next_look)
  ledger.see([Sighting { ..saved, folder: "Books" }], at: next_look + 1m)
  expect ledger.corrected() == "a from {folder} to Books"
}

test "the sorter's copy is known for its own, though it can't be read at first" {
  var ledger = after_announcing()
  ledger.confirm_move(:born(1, 0))
  (made, next) = (file(2, "Documents/a", contents: 1), file(3, "Downloads/a"))
  var look = look_at([Sighting { ..made, id: made.unread_id(), contents: :unread(none) }, next])
  ledger.match_unread(edit look)
  expect ledger.would_sort(look.files)

  look = look_at([Sighting { ..made, folder: "Taxes" }, next])
  ledger.match_unread(edit look)
  expect ledger.would_sort(look.files, at: 10m)
    and ledger.corrected() == "a from Documents to Taxes"
}

test "an undo's copy is a download again, though it has its former id and can't be read at first" {
  (download, filed) = (unborn(1, "Downloads/a"), unborn(2, "Pictures/a", contents: 1))
  done = Attempt.begun(Progress { name: "a", method: :copied, time: Moment.epoch(), is_done: true })
  var ledger = Ledger.new()
  ledger.see([download])
  ledger.announce_move(download, "Pictures")
  ledger.note_attempt(download.id, done)
  ledger.resolve_moves(look_at([filed]))
  ledger.see([filed])

  expect ledger.announce_undo(1, filed, Selection { since: 1h, name: none })
  ledger.note_attempt(filed.id, done)
  for seen in [
    Sighting { ..download, id: download.unread_id(), contents: :unread(none) },
    download,
  ] {
    var look = look_at([seen], at: 1m)
    ledger.match_unread(edit look)
    ledger.resolve_undos(look)
    ledger.observe(look)
  }

  expect ledger.may_sort(download) and ledger.corrected() == ""
}
