// The only code that moves or removes the owner's files.
import file_details
import io
import system { FileTime }
import ./folders { Folder }
import ./sightings { Sighting }

// The file was written to, moved or removed after it was seen, so it has been left alone.
pub data Disturbed {}

const max_name_bytes = 255  // Linux's limit
const aside_prefix = ".downsort-moved-"

// Moves the file to a free name in the target folder, and returns that name.
pub fn move(seen: Sighting, source: Folder, target: Folder) -> Text {
  // It only uses the calls that fail if their target's name is taken.
  claim never uses files except [
    files.read,
    io.sync,
    io.sync_parent,
    io.rename_new,
    file_details.copy_new,
    io.remove,
  ]

  // The original is only removed once the target holds it too.
  claim before remove_original(_, _) {
    last file_details.copy_new returned _
      or last is_copy returned true
      or last is_second_name returned true
  }

  // It removes nothing but a copy that it has made, or a file that it has checked under a name
  // aside.
  claim before io.remove(removed, _) {
    (any file_details.copy_new(_, to, _) returned _ { to == removed })
      or (last io.rename_new(_, aside, _) returned _ and aside == removed)
  }

  // The file is checked again before each rename.
  claim before io.rename_new(_, _, _) {
    last Folder.is_at_rest(folder, checked) returned true
      and folder.name == source.name
      and checked == seen
  }

  // A rename begins with this sync, which can take seconds. Doing it here leaves the last check of
  // the file right before the move.
  io.sync(source.file(seen.facts.name)) catch io.Error { reason: :missing, .. } {
    fail Disturbed {}
  }

  var number = 1
  loop {
    name = numbered_name(seen.facts.name, number)

    // A browser may be saving straight to the target, and would replace a file of that name.
    if not target.has_companion(name) and move_to(seen, source, target.file(name)) { return name }
    number += 1
  }
}

// Returns false if the name is taken.
fn move_to(seen: Sighting, source: Folder, to: Path) -> Bool {
  if not source.is_at_rest(seen) { fail Disturbed {} }
  io.rename_new(source.file(seen.facts.name), to) catch e {
    return match e.reason {
      :exists => finish_rename(seen, source, to)
      :cross_device => move_between_disks(seen, source, to)
      else => fail e
    }
  }

  true
}

fn move_between_disks(seen: Sighting, source: Folder, to: Path) -> Bool {
  // What's copied or compared is this file, and the target is on the disk before the original goes.
  claim before remove_original(removed, folder) {
    removed == seen
      and folder.name == source.name
      and (file_details.copy_new(source.file(seen.facts.name), to, true) returned _
        or (is_copy(source.file(seen.facts.name), to) returned true
          and io.sync(to) returned _
          and io.sync_parent(to) returned _))
  }

  from = source.file(seen.facts.name)
  was_copied = is_copy(from, to)
  if was_copied {
    // An earlier try was cut short, so finish that one.
    io.sync(to)
    io.sync_parent(to)
  } else {
    file_details.copy_new(from, to) catch io.Error { reason: :exists, .. } { return false }
  }

  remove_original(seen, source) catch Disturbed(e) {
    if not was_copied { io.remove(to) }
    fail e
  }

  true
}

// On some disks, a crash during a rename leaves both names. Returns false if `to` is another file.
fn finish_rename(seen: Sighting, source: Folder, to: Path) -> Bool {
  if not is_second_name(source.file(seen.facts.name), to) { return false }
  io.sync_parent(to)
  remove_original(seen, source)
  true
}

fn is_second_name(original: Path, other: Path) -> Bool {
  io.stat_no_follow(original) is some(first)
    and io.stat_no_follow(other) is some(second)
    and first.is_same_file(second)
}

// Removing it by name could remove a download that has just taken that name. So the file is first
// set aside, where it can be checked with nobody else using it.
fn remove_original(seen: Sighting, source: Folder) {
  if not source.is_at_rest(seen) { fail Disturbed {} }
  from = source.file(seen.facts.name)
  aside = aside_name(seen.inode(), seen.facts.size, seen.modified)
  io.rename_new(from, source.file(aside), durable: false) catch io.Error { reason: :missing, .. } {
    fail Disturbed {}
  }

  if not remove_if_set_aside(source, aside) {
    io.rename_new(source.file(aside), from)
    fail Disturbed {}
  }
}

// The name describes the file that was moved, so no other file can pass for it.
fn aside_name(inode: Int, size: Int, modified: FileTime) -> Text {
  "{aside_prefix}{inode}-{size}-{modified}"
}

fn remove_if_set_aside(source: Folder, name: Str) -> Bool {
  claim before io.remove(removed, _) { removed == source.file(name) }

  stat = io.stat_no_follow(source.file(name)) else return false
  if name != aside_name(stat.inode, stat.size, stat.modified) { return false }
  io.remove(source.file(name))
  true
}

// Removes the originals that an earlier run had set aside when it was stopped.
pub fn clean_up(source: Folder) {
  claim never uses files except [files.read, remove_if_set_aside]
  claim before remove_if_set_aside(_, name) { name.starts_with(aside_prefix) }

  for name in io.list_names(source.path) {
    if name.starts_with(aside_prefix) { _ = remove_if_set_aside(source, name) }
  }
}

// Whether `other` is a file of its own with the same bytes. A link to the original isn't.
fn is_copy(original: Path, other: Path) -> Bool {
  stat = io.stat_no_follow(other) else return false
  first = io.open(original)
  if stat.kind is not :file or stat.size != first.size() or stat.is_same_file(first.stat()) {
    return false
  }

  second = io.open(other) catch io.Error { reason: :denied, .. } { return false }
  var at: Size = 0
  while first.next_at(edit at) is some(piece) {
    if second.read_exact(at - piece.size, piece.size) != piece { return false }
  }

  true
}

// Gives a.tar.gz, a (2).tar.gz and so on, shortening the stem if the number needs the room.
fn numbered_name(name: Str, number: Int) -> Text {
  if number == 1 { return name }
  (stem, extension) = split_extension(name)
  ending = " ({number}){extension}"
  if ending.size < max_name_bytes {
    return stem.first_bytes(max_name_bytes - ending.size) + ending
  }

  // The part after the last dot is too long to be a real extension.
  numbered_name(name.replace(".", " "), number)
}

fn split_extension(name: Str) -> (Str, Str) {
  (before, some(_)) = name.cut_last('.') else return (name, "")
  stem = before.trim_suffix(".tar")
  (stem, name[stem.size..])
}
