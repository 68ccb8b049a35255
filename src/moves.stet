// The only code that moves or removes the owner's files.
part hiding, recovering

import file_details
import io
import system { FileTime }
import ./batches { Batch }
import ./folders { Folder }
import ./journal { Journal }
import ./numbering { numbered_name }
import ./reading { Unreadable }
import ./sightings { Sighting }
import ./twins { Twin }

// The file was written to, moved or removed after it was seen, so it has been left alone.
pub data Disturbed {}

pub Disturbed is Shown {
  fn text(self) -> LogLine {
    "it's open for writing, has a partial companion or has just changed"
  }
}

// A file that's put back gets the name that it had as a download, or that of the leftover from an
// earlier try.
pub type Errand = file_away | put_back(name: Text, leftover: Text?)

// Moves the file to a free name in the target folder, and returns that name. If it fails with
// `Disturbed` or `Unreadable`, the file hasn't moved.
pub fn move(
  seen: Sighting,
  source: Folder,
  target: Folder,
  edit batch: Batch,
  errand: Errand = :file_away,
) -> Text {
  // It only uses the calls that fail if their target's name is taken.
  claim never uses files except [
    files.read,
    io.sync,
    io.File.sync,
    io.sync_parent,
    io.rename_new,
    file_details.copy_new,
    io.remove,
    Journal.write,
  ]

  // These are the only ways in which it removes a file.
  claim never uses io.remove except [remove_set_aside, remove_draft, take_back]

  // The original is only set aside once the target holds it too.
  claim before remove_original(_, _, _, _) {
    last place_copy returned _
      or last Twin.by_comparing returned some(_)
      or last Twin.by_link returned some(_)
  }

  // The only original that it removes is one that it has just set aside. With that out of the
  // owner's sight, it has found that another file still holds the same bytes.
  claim before remove_set_aside(folder, name) {
    last io.rename_new(_, aside, _) returned _
      and aside == folder.file(name)
      and last Twin.follow(_, original, _) returned some(_)
      and original == aside
  }

  // It only takes back its own copy, and only if the original was just found to exist still.
  claim before take_back(made) {
    last place_copy returned placed and identical(placed, made) and last has_a_name returned true
  }

  // The file is checked again before each rename.
  claim before io.rename_new(_, _, _) {
    last Folder.is_at_rest(folder, checked) returned true
      and folder.name == source.name
      and checked == seen
  }

  claim before io.rename_new(_, _, _) {
    last Batch.is_awaited(_, folder, name) returned false
      and folder.name == source.name
      and name == seen.facts.name
  }

  // Nor is it moved unless it can still be read.
  claim before io.rename_new(_, _, _) { reading.opening returned _ }

  // While it's open, no other program can take a lease that the steps below would wait for.
  from = source.file(seen.facts.name)
  held = reading.open(from) catch io.Error { reason: :missing, .. } { fail Disturbed {} }

  // A durable rename would begin with this sync, which can take seconds. Doing it here leaves the
  // last check of the file right before the move.
  io.sync(from) catch io.Error { reason: :missing, .. } { fail Disturbed {} }
  _ = reading.opening(held)

  if errand is :put_back(_, some(leftover)) {
    if target.has_companion(leftover) or batch.is_awaited(target, leftover) { fail Disturbed {} }
    batch.journal.aim(seen.id, leftover, is_numbered: true)
    if move_to(seen, source, target, leftover, edit batch, may_be_there: true) { return leftover }
  }

  wanted = if errand is :put_back(name, _) { name } else { seen.facts.name }
  var number = 1
  loop {
    name = numbered_name(wanted, number)
    batch.journal.aim(seen.id, name, is_numbered: number > 1)
    if may_try(name, target, errand, edit batch)
        and move_to(seen, source, target, name, edit batch, may_be_there: errand is :file_away) {
      return name
    }

    number += 1
  }
}

fn may_try(name: Str, target: Folder, errand: Errand, edit batch: Batch) -> Bool {
  if errand is not :file_away
      and (io.stat_no_follow(target.file(name)) is not none or batch.is_awaited(target, name)) {
    return false
  }

  // A browser may be saving straight to the target, and would replace a file of that name.
  not target.has_companion(name)
}

// Returns false if the name is taken. If the file `may_be_there`, a copy of it or a link to it
// under that name counts as the moved file.
fn move_to(
  seen: Sighting,
  source: Folder,
  target: Folder,
  name: Str,
  edit batch: Batch,
  may_be_there: Bool,
) -> Bool {
  (from, to) = (source.file(seen.facts.name), target.file(name))
  batch.journal.go_on(:renamed)
  check_undisturbed(seen, source, edit batch)
  io.rename_new(from, to, durable: false) catch e {
    return match e.reason {
      :exists => may_be_there and finish_rename(seen, source, to, edit batch)
      :cross_device => move_between_disks(seen, source, target, to, edit batch, may_be_there)
      else => fail e
    }
  }

  batch.journal.note_arrival(to)
  as_cleanup(() => {
    io.sync(to)  // Its new ctime is how a later look knows that nobody has touched it.
    io.sync_parent(to)
    io.sync_parent(from)
  })

  true
}

fn check_undisturbed(seen: Sighting, source: Folder, edit batch: Batch) {
  // A listing takes time, so it comes first.
  if batch.is_awaited(source, seen.facts.name) or not source.is_at_rest(seen) { fail Disturbed {} }
}

fn move_between_disks(
  seen: Sighting,
  source: Folder,
  target: Folder,
  to: Path,
  edit batch: Batch,
  may_be_there: Bool,
) -> Bool {
  // What's copied or compared is this file.
  claim before remove_original(removed, folder, _, _) {
    removed == seen
      and folder.name == source.name
      and (place_copy(seen, _, _, to, _) returned _
        or Twin.by_comparing(source.file(seen.facts.name), to) returned some(_))
  }

  from = source.file(seen.facts.name)
  if may_be_there and Twin.by_comparing(from, to) is some(found) {
    // An earlier try was cut short, so finish that one.
    batch.journal.go_on(:found)
    batch.journal.note_arrival(to)
    remove_original(seen, source, found, edit batch)
    return true
  }

  if io.exists(to) { return false }
  original = io.open(from)
  made = place_copy(seen, source, target, to, edit batch) catch io.Error { reason: :exists, .. } {
    return false
  }

  batch.journal.go_on(:copied)
  remove_original(seen, source, made, edit batch) catch Disturbed(e) {
    // The owner could see both, and may have deleted the original or dragged it over the copy.
    if not has_a_name(original) { return true }
    take_back(made)
    fail e
  }

  true
}

// Copies the file to `to`, and returns the copy. That can take minutes, so it's made as a hidden
// draft, which is dropped if the file was disturbed meanwhile.
fn place_copy(seen: Sighting, source: Folder, target: Folder, to: Path, edit batch: Batch) -> Twin {
  claim if succeeds {
    any file_details.copy_new(from, draft, is_durable) returned _ {
      from == source.file(seen.facts.name) and is_durable and io.rename_new(draft, to, _) returned _
    }
  }

  claim if succeeds {
    after io.rename_new returned _ { io.sync_parent(to) returned _ }
  }

  tag = file_tag(seen.inode(), seen.facts.size, seen.modified)
  draft = target.file("{draft_prefix}{tag}")
  remove_draft(target, tag)
  {
    file_details.copy_new(source.file(seen.facts.name), draft) catch e {
      check_undisturbed(seen, source, edit batch)  // A write makes the copy fail.

      // The fault may be with either disk.
      if e.reason is :other | :busy {
        reading.check_whole(reading.open(source.file(seen.facts.name)))
      }

      fail e
    }

    made = reading.open(draft)
    as_made = file_details.metadata_of(made)
    batch.journal.go_on(:copied)
    check_undisturbed(seen, source, edit batch)
    io.rename_new(draft, to, durable: false)
    placed = Twin.just_placed(to, as_made)
    batch.journal.note_arrival(to)
    as_cleanup(() => {
      made.sync()
      io.sync_parent(to)
    })

    placed
  } catch e {
    as_cleanup(() => remove_draft(target, tag))
    fail e
  }
}

fn has_a_name(file: io.File) -> Bool { file_details.metadata_of(file).links > 0 }

// Removes the copy, unless the owner has changed it or another file has taken its name.
fn take_back(made: Twin) {
  claim before io.remove(removed, _) {
    removed == made.path and last Twin.is_untouched returned true
  }

  if made.is_untouched() { io.remove(made.path) }
}

// On some disks, a crash during a rename leaves both names. Returns false if `to` is another file.
fn finish_rename(seen: Sighting, source: Folder, to: Path, edit batch: Batch) -> Bool {
  link = Twin.by_link(source.file(seen.facts.name), to) else return false
  io.sync_parent(to)
  batch.journal.go_on(:found)
  remove_original(seen, source, link, edit batch)
  batch.journal.note_arrival(to)  // Losing its other name has changed its ctime.
  io.sync(to)
  true
}

// Removing it by name could remove a download that has just taken that name, and while the owner
// can see it, they may do away with its twin. So it's first set aside, and then both are checked.
fn remove_original(seen: Sighting, source: Folder, take twin: Twin, edit batch: Batch) {
  from = source.file(seen.facts.name)

  // Setting it aside changes its ctime, and a file that's put back then may have to stay for good.
  if not twin.is_untouched() {
    check_undisturbed(seen, source, edit batch)
    twin = twin.follow(from, batch.watched) else fail io.error(twin.path, :changed)
  }

  check_undisturbed(seen, source, edit batch)
  aside = aside_name(seen.inode(), seen.facts.size, seen.modified)
  io.rename_new(from, source.file(aside), durable: false) catch io.Error { reason: :missing, .. } {
    fail Disturbed {}
  }

  as_cleanup(() => {
    if not is_set_aside(source, aside) { fail Disturbed {} }
    _ = twin.follow(source.file(aside), batch.watched) else fail io.error(twin.path, :changed)
    remove_set_aside(source, aside)
  }) catch e {
    restore(source, aside, seen.facts.name) catch io.Error { reason: :missing, .. } {}
    fail e
  }
}
