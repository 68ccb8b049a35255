// The only code that moves or removes the owner's files.
import file_details
import io
import system { FileTime }
import ./batches { Batch }
import ./folders { Folder }
import ./journal { Journal }
import ./reading { Unreadable }
import ./sightings { Sighting }

// The file was written to, moved or removed after it was seen, so it has been left alone.
pub data Disturbed {}

pub Disturbed is Shown {
  fn text(self) -> LogLine {
    "it's open for writing, has a partial companion or has just changed"
  }
}

// A file that's put back gets the name that it had as a download, or that of the leftover from an
// earlier try.
pub type Errand = file_away | put_back(name: Text, leftover: Text?)

const max_name_bytes = 255  // Linux's limit
const aside_prefix = ".downsort-moved-"
const draft_prefix = ".downsort-copy-"

// Moves the file to a free name in the target folder, and returns that name. If it fails with
// `Disturbed` or `Unreadable`, the file hasn't moved.
pub fn move(
  seen: Sighting,
  source: Folder,
  target: Folder,
  edit batch: Batch,
  errand: Errand = :file_away,
) -> Text {
  // It only uses the calls that fail if their target's name is taken.
  claim never uses files except [
    files.read,
    io.sync,
    io.File.sync,
    io.sync_parent,
    io.rename_new,
    file_details.copy_new,
    io.remove,
    Journal.write,
  ]

  // These are the only ways in which it removes a file.
  claim never uses io.remove except [remove_if_set_aside, remove_draft, take_back]

  // The original is only removed once the target holds it too.
  claim before remove_original(_, _, _) {
    last place_copy returned _ or last is_copy returned true or last is_second_name returned true
  }

  // The only original that it removes is one that it has just set aside.
  claim before remove_if_set_aside(folder, name) {
    last io.rename_new(_, aside, _) returned _ and aside == folder.file(name)
  }

  // It only takes back its own copy, and only if the original was just found to exist still.
  claim before take_back(_, at) {
    place_copy(_, _, _, at, _) returned _ and last has_a_name returned true
  }

  // The file is checked again before each rename.
  claim before io.rename_new(_, _, _) {
    last Folder.is_at_rest(folder, checked) returned true
      and folder.name == source.name
      and checked == seen
  }

  claim before io.rename_new(_, _, _) {
    last Batch.is_awaited(_, folder, name) returned false
      and folder.name == source.name
      and name == seen.facts.name
  }

  // Nor is it moved unless it can still be read.
  claim before io.rename_new(_, _, _) { reading.opening returned _ }

  // While it's open, no other program can take a lease that the steps below would wait for.
  from = source.file(seen.facts.name)
  held = reading.open(from) catch io.Error { reason: :missing, .. } { fail Disturbed {} }

  // A durable rename would begin with this sync, which can take seconds. Doing it here leaves the
  // last check of the file right before the move.
  io.sync(from) catch io.Error { reason: :missing, .. } { fail Disturbed {} }
  _ = reading.opening(held)

  if errand is :put_back(_, some(leftover)) {
    if target.has_companion(leftover) or batch.is_awaited(target, leftover) { fail Disturbed {} }
    batch.journal.aim(seen.id, leftover, is_numbered: true)
    if move_to(seen, source, target, leftover, edit batch, may_be_there: true) { return leftover }
  }

  wanted = if errand is :put_back(name, _) { name } else { seen.facts.name }
  var number = 1
  loop {
    name = numbered_name(wanted, number)
    batch.journal.aim(seen.id, name, is_numbered: number > 1)
    if may_try(name, target, errand, edit batch)
        and move_to(seen, source, target, name, edit batch, may_be_there: errand is :file_away) {
      return name
    }

    number += 1
  }
}

fn may_try(name: Str, target: Folder, errand: Errand, edit batch: Batch) -> Bool {
  if errand is not :file_away
      and (io.stat_no_follow(target.file(name)) is not none or batch.is_awaited(target, name)) {
    return false
  }

  // A browser may be saving straight to the target, and would replace a file of that name.
  not target.has_companion(name)
}

// Returns false if the name is taken. If the file `may_be_there`, a copy of it or a link to it
// under that name counts as the moved file.
fn move_to(
  seen: Sighting,
  source: Folder,
  target: Folder,
  name: Str,
  edit batch: Batch,
  may_be_there: Bool,
) -> Bool {
  (from, to) = (source.file(seen.facts.name), target.file(name))
  batch.journal.go_on(:renamed)
  check_undisturbed(seen, source, edit batch)
  io.rename_new(from, to, durable: false) catch e {
    return match e.reason {
      :exists => may_be_there and finish_rename(seen, source, to, edit batch)
      :cross_device => move_between_disks(seen, source, target, to, edit batch, may_be_there)
      else => fail e
    }
  }

  batch.journal.note_arrival(to)
  as_cleanup(() => {
    io.sync(to)  // Its new ctime is how a later look knows that nobody has touched it.
    io.sync_parent(to)
    io.sync_parent(from)
  })

  true
}

fn check_undisturbed(seen: Sighting, source: Folder, edit batch: Batch) {
  // A listing takes time, so it comes first.
  if batch.is_awaited(source, seen.facts.name) or not source.is_at_rest(seen) { fail Disturbed {} }
}

fn move_between_disks(
  seen: Sighting,
  source: Folder,
  target: Folder,
  to: Path,
  edit batch: Batch,
  may_be_there: Bool,
) -> Bool {
  // What's copied or compared is this file, and the target is on the disk before the original goes.
  claim before remove_original(removed, folder, _) {
    removed == seen
      and folder.name == source.name
      and (place_copy(seen, _, _, to, _) returned _
        or (is_copy(source.file(seen.facts.name), to) returned true
          and io.sync(to) returned _
          and io.sync_parent(to) returned _))
  }

  from = source.file(seen.facts.name)
  if may_be_there and is_copy(from, to) {
    // An earlier try was cut short, so finish that one.
    io.sync(to)
    io.sync_parent(to)
    batch.journal.go_on(:found)
    batch.journal.note_arrival(to)
    remove_original(seen, source, edit batch)
    return true
  }

  if io.exists(to) { return false }
  original = io.open(from)
  made = place_copy(seen, source, target, to, edit batch) catch io.Error { reason: :exists, .. } {
    return false
  }

  batch.journal.go_on(:copied)
  remove_original(seen, source, edit batch) catch Disturbed(e) {
    // The owner could see both, and may have deleted the original or dragged it over the copy.
    if not has_a_name(original) { return true }
    take_back(made, to)
    fail e
  }

  true
}

// Copies the file to `to`, and returns the copy. That can take minutes, so it's made as a hidden
// draft, which is dropped if the file was disturbed meanwhile.
fn place_copy(
  seen: Sighting,
  source: Folder,
  target: Folder,
  to: Path,
  edit batch: Batch,
) -> io.File {
  claim if succeeds {
    any file_details.copy_new(from, draft, is_durable) returned _ {
      from == source.file(seen.facts.name) and is_durable and io.rename_new(draft, to, _) returned _
    }
  }

  claim if succeeds {
    after io.rename_new returned _ { io.sync_parent(to) returned _ }
  }

  tag = file_tag(seen.inode(), seen.facts.size, seen.modified)
  draft = target.file("{draft_prefix}{tag}")
  remove_draft(target, tag)
  {
    file_details.copy_new(source.file(seen.facts.name), draft) catch e {
      check_undisturbed(seen, source, edit batch)  // A write makes the copy fail.

      // The fault may be with either disk.
      if e.reason is :other | :busy {
        reading.check_whole(reading.open(source.file(seen.facts.name)))
      }

      fail e
    }

    made = reading.open(draft)
    batch.journal.go_on(:copied)
    check_undisturbed(seen, source, edit batch)
    io.rename_new(draft, to, durable: false)
    batch.journal.note_arrival(to)
    as_cleanup(() => {
      made.sync()
      io.sync_parent(to)
    })

    made
  } catch e {
    as_cleanup(() => remove_draft(target, tag))
    fail e
  }
}

fn remove_draft(folder: Folder, tag: Str) {
  claim never uses files except [io.remove]
  claim before io.remove(removed, _) { removed == folder.file("{draft_prefix}{tag}") }

  io.remove(folder.file("{draft_prefix}{tag}"), durable: false)
}

fn has_a_name(file: io.File) -> Bool { file_details.metadata_of(file).links > 0 }

// Removes the copy, unless another file has taken its name.
fn take_back(made: io.File, at: Path) {
  claim before io.remove(removed, _) { removed == at and last is_name_of(at, _) returned true }

  if is_name_of(at, made) { io.remove(at) }
}

// As long as a file is open, no other can get its inode.
fn is_name_of(path: Path, file: io.File) -> Bool {
  io.stat_no_follow(path) is some(found) and found.is_same_file(file.stat())
}

// On some disks, a crash during a rename leaves both names. Returns false if `to` is another file.
fn finish_rename(seen: Sighting, source: Folder, to: Path, edit batch: Batch) -> Bool {
  if not is_second_name(source.file(seen.facts.name), to) { return false }
  io.sync_parent(to)
  batch.journal.go_on(:found)
  remove_original(seen, source, edit batch)
  batch.journal.note_arrival(to)  // Losing its other name has changed its ctime.
  io.sync(to)
  true
}

fn is_second_name(original: Path, other: Path) -> Bool {
  io.stat_no_follow(original) is some(first)
    and io.stat_no_follow(other) is some(second)
    and first.is_same_file(second)
}

// Removing it by name could remove a download that has just taken that name. So the file is first
// set aside, where it can be checked with nobody else using it.
fn remove_original(seen: Sighting, source: Folder, edit batch: Batch) {
  check_undisturbed(seen, source, edit batch)
  from = source.file(seen.facts.name)
  aside = aside_name(seen.inode(), seen.facts.size, seen.modified)
  io.rename_new(from, source.file(aside), durable: false) catch io.Error { reason: :missing, .. } {
    fail Disturbed {}
  }

  if not remove_if_set_aside(source, aside) {
    io.rename_new(source.file(aside), from)
    fail Disturbed {}
  }
}

// Describes the file that's being moved, so that no other file can pass for it.
fn file_tag(inode: Int, size: Int, modified: FileTime) -> Text { "{inode}-{size}-{modified}" }

fn aside_name(inode: Int, size: Int, modified: FileTime) -> Text {
  "{aside_prefix}{file_tag(inode, size, modified)}"
}

fn remove_if_set_aside(source: Folder, name: Str) -> Bool {
  claim before io.remove(removed, _) { removed == source.file(name) }

  stat = io.stat_no_follow(source.file(name)) else return false
  if name != aside_name(stat.inode, stat.size, stat.modified) { return false }
  io.remove(source.file(name))
  true
}

// Removes the drafts, and the originals set aside, that an earlier run left when it was stopped.
pub fn clean_up(folder: Folder) {
  claim never uses files except [files.read, remove_if_set_aside, remove_draft]
  claim before remove_if_set_aside(_, name) { name.starts_with(aside_prefix) }

  for name in io.list_names(folder.path) {
    if name.starts_with(aside_prefix) { _ = remove_if_set_aside(folder, name) }
    if name.strip_prefix(draft_prefix) is some(tag) {
      remove_draft(folder, tag) catch e { Log.line("couldn't remove an unfinished copy: {e}") }
    }
  }
}

// Whether `other` is a file of its own with the same bytes. A link to the original isn't, and nor
// is a file that can't be read.
fn is_copy(original: Path, other: Path) -> Bool {
  stat = io.stat_no_follow(other) else return false
  first = io.open(original)
  if stat.kind is not :file or stat.size != first.size() or stat.is_same_file(first.stat()) {
    return false
  }

  second = reading.open(other) catch e {
    if e is io.Error(cause) and cause.reason is not :denied { fail cause }
    return false
  }

  var at: Size = 0
  while reading.piece_at(first, at) is some(piece) {
    found = reading.piece_at(second, at) catch Unreadable(_) { return false }
    if found != piece { return false }
    at += piece.size
  }

  true
}

// Gives a.tar.gz, a (2).tar.gz and so on, shortening the stem if the number needs the room.
fn numbered_name(name: Str, number: Int) -> Text {
  if number == 1 { return name }
  (stem, extension) = split_extension(name)
  ending = " ({number}){extension}"
  if ending.size < max_name_bytes {
    return stem.first_bytes(max_name_bytes - ending.size) + ending
  }

  // The part after the last dot is too long to be a real extension.
  numbered_name(name.replace(".", " "), number)
}

fn split_extension(name: Str) -> (Str, Str) {
  (before, some(_)) = name.cut_last('.') else return (name, "")
  stem = before.trim_suffix(".tar")
  (stem, name[stem.size..])
}
