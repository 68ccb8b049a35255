// The only code that moves or removes the owner's files.
//
// A move tries one name after another. Each try tells the journal of its steps, so that after a
// crash a look can tell how far it got. It begins with `aim`, an intent and a plain rename, and
// what follows depends on how that rename ends:
//
//   It works.                        arrival
//   The name is a link to the file.  intent, remove the original, arrival
//   Another disk has a twin there.   intent, arrival, remove the original
//   Another disk has the name free.  copy, intent, rename the copy, arrival,
//                                    intent, remove the original
//
// So every rename has an intent before it, including the one that sets an original aside. The
// arrival is noted once the file at the target has its last ctime.
part hiding, recovering

import file_details
import io
import system { FileTime }
import ./batches { Batch }
import ./folders { Folder }
import ./journal { Journal }
import ./numbering { numbered_name }
import ./reading { Unreadable }
import ./sightings { Sighting }
import ./twins { Twin }

// The file was written to, moved or removed after it was seen, so it has been left alone.
pub data Disturbed {}

pub Disturbed is Shown {
  fn text(self) -> LogLine {
    "it's open for writing, has a partial companion or has just changed"
  }
}

pub type Errand =
  | file_away
  | put_back(name: Text)                // It gets the name that it had as a download.
  | resume(leftover: Text, name: Text)  // The same, unless an earlier undo's leftover will do.

// Whether a twin that already has the name counts as the moved file. One in the downloads folder
// is a download of its own, unless an undo is known to have left it there.
fn Errand.accepts_twin(self) -> Bool { self is not :put_back(_) }

// One try at giving a file one name in the target folder.
data Transfer {
  seen: read Sighting,
  source: read Folder,
  target: read Folder,
  name: Str,
  errand: read Errand,
}

fn Transfer.from(self) -> Path { @source.file(@seen.facts.name) }

fn Transfer.to(self) -> Path { @target.file(@name) }

// Moves the file to a free name in the target folder, and returns that name. If it fails with
// `Disturbed` or `Unreadable`, the file hasn't moved.
pub fn move(
  seen: Sighting,
  source: Folder,
  target: Folder,
  errand: Errand,
  edit batch: Batch,
) -> Text {
  // It only uses the calls that fail if their target's name is taken.
  claim never uses files except [
    files.read,
    io.sync,
    io.File.sync,
    io.sync_parent,
    io.rename_new,
    file_details.copy_new,
    io.remove,
    Journal.write,
  ]

  // These are the only ways in which it removes a file.
  claim never uses io.remove except [remove_set_aside, remove_draft, take_back]

  // The original is only set aside once the target holds it too.
  claim before Transfer.remove_original(_, _, _) {
    last Transfer.place_copy returned _
      or last Twin.by_comparing returned some(_)
      or last Twin.by_link returned some(_)
  }

  // The only original that it removes is one that it has just set aside. With that out of the
  // owner's sight, it has found that another file still holds the same bytes.
  claim before remove_set_aside(folder, name) {
    last io.rename_new(_, aside, _) returned _
      and aside == folder.file(name)
      and last Twin.follow(_, original, _) returned some(_)
      and original == aside
  }

  // It only takes back its own copy, and only if the original was just found to exist still.
  claim before take_back(made) {
    last Transfer.place_copy returned placed
      and identical(placed, made)
      and last has_a_name returned true
  }

  // The file is checked again before each rename.
  claim before io.rename_new(_, _, _) {
    last Folder.is_at_rest(folder, checked) returned true
      and folder.name == source.name
      and checked == seen
  }

  claim before io.rename_new(_, _, _) {
    last Batch.is_awaited(_, folder, name) returned false
      and folder.name == source.name
      and name == seen.facts.name
  }

  // Nor is it moved unless it can still be read.
  claim before io.rename_new(_, _, _) { reading.opening returned _ }

  // The journal knows the file before any step, and knows how it's getting there before any rename.
  claim before Journal.note_intent(_, _) {
    last Journal.aim(_, file, _, _) returned _ and file == seen.id
  }

  claim before io.rename_new(_, _, _) { Journal.note_intent returned _ }
  claim before Transfer.remove_original(_, _, _) {
    last Journal.note_intent(_, method) returned _ and method is not :renamed
  }

  // While it's open, no other program can take a lease that the steps below would wait for.
  from = source.file(seen.facts.name)
  held = reading.open(from) catch io.Error { reason: :missing, .. } { fail Disturbed {} }

  // A durable rename would begin with this sync, which can take seconds. Doing it here leaves the
  // last check of the file right before the move.
  io.sync(from) catch io.Error { reason: :missing, .. } { fail Disturbed {} }
  _ = reading.opening(held)

  if errand is :resume(leftover, name) {
    if target.has_companion(leftover) or batch.is_awaited(target, leftover) { fail Disturbed {} }
    batch.journal.aim(seen.id, leftover, is_numbered: true)
    transfer = Transfer { seen, source, target, name: leftover, errand }
    if transfer.make(edit batch) { return leftover }
    return move_to_free_name(seen, source, target, :put_back(name), edit batch)
  }

  move_to_free_name(seen, source, target, errand, edit batch)
}

fn move_to_free_name(
  seen: Sighting,
  source: Folder,
  target: Folder,
  errand: Errand,
  edit batch: Batch,
) -> Text {
  wanted = if errand is :put_back(name) { name } else { seen.facts.name }
  var number = 1
  loop {
    name = numbered_name(wanted, number)
    batch.journal.aim(seen.id, name, is_numbered: number > 1)
    transfer = Transfer { seen, source, target, name, errand }
    if transfer.may_use_name(edit batch) and transfer.make(edit batch) { return name }
    number += 1
  }
}

fn Transfer.may_use_name(self, edit batch: Batch) -> Bool {
  if @errand is :put_back(_)
      and (io.stat_no_follow(@to()) is not none or batch.is_awaited(@target, @name)) {
    return false
  }

  // A browser may be saving straight to the target, and would replace a file of that name.
  not @target.has_companion(@name)
}

// Returns false if the name is taken, as does each of the ways below.
fn Transfer.make(self, edit batch: Batch) -> Bool {
  (from, to) = (@from(), @to())
  batch.journal.note_intent(:renamed)
  @check_undisturbed(edit batch)
  io.rename_new(from, to, durable: false) catch e {
    return match e.reason {
      :exists => @use_link(edit batch)
      :cross_device => @use_earlier_copy(edit batch) or @copy_over(edit batch)
      else => fail e
    }
  }

  batch.journal.note_arrival(to)
  as_cleanup(() => {
    io.sync(to)  // Its new ctime is how a later look knows that nobody has touched it.
    io.sync_parent(to)
    io.sync_parent(from)
  })

  true
}

// On some disks, a crash during a rename leaves both names.
fn Transfer.use_link(self, edit batch: Batch) -> Bool {
  if not @errand.accepts_twin() { return false }
  link = Twin.by_link(@from(), @to()) else return false
  io.sync_parent(@to())
  batch.journal.note_intent(:found)
  @remove_original(link, edit batch)
  batch.journal.note_arrival(@to())  // Losing its other name has changed its ctime.
  io.sync(@to())
  true
}

// An earlier try may have been cut short once it had made its copy.
fn Transfer.use_earlier_copy(self, edit batch: Batch) -> Bool {
  // What's compared is this file.
  claim before Transfer.remove_original(removing, _, _) {
    removing.seen == @seen
      and removing.source.name == @source.name
      and Twin.by_comparing(@source.file(@seen.facts.name), @to()) returned some(_)
  }

  if not @errand.accepts_twin() { return false }
  found = Twin.by_comparing(@from(), @to()) else return false
  batch.journal.note_intent(:found)
  batch.journal.note_arrival(@to())
  @remove_original(found, edit batch)
  true
}

fn Transfer.copy_over(self, edit batch: Batch) -> Bool {
  // What's copied is this file.
  claim before Transfer.remove_original(removing, _, _) {
    removing.seen == @seen
      and removing.source.name == @source.name
      and last Transfer.place_copy(copying, _) returned _
      and copying.seen == @seen
      and copying.to() == @to()
  }

  if io.exists(@to()) { return false }
  original = io.open(@from())
  made = @place_copy(edit batch) catch io.Error { reason: :exists, .. } { return false }
  batch.journal.note_intent(:copied)
  @remove_original(made, edit batch) catch Disturbed(e) {
    // The owner could see both, and may have deleted the original or dragged it over the copy.
    if not has_a_name(original) { return true }
    take_back(made)
    fail e
  }

  true
}

// Copies the file to its new name, and returns the copy. That can take minutes, so it's made as a
// hidden draft, which is dropped if the file was disturbed meanwhile.
fn Transfer.place_copy(self, edit batch: Batch) -> Twin {
  claim if succeeds {
    any file_details.copy_new(from, draft, is_durable) returned _ {
      from == @source.file(@seen.facts.name)
        and is_durable
        and io.rename_new(draft, @to(), _) returned _
    }
  }

  claim if succeeds {
    after io.rename_new returned _ { io.sync_parent(@to()) returned _ }
  }

  (to, tag) = (@to(), file_tag(@seen.inode(), @seen.facts.size, @seen.modified))
  draft = @target.file("{draft_prefix}{tag}")
  remove_draft(@target, tag)
  {
    file_details.copy_new(@from(), draft) catch e {
      @check_undisturbed(edit batch)  // A write makes the copy fail.

      // The fault may be with either disk.
      if e.reason is :other | :busy { reading.check_whole(reading.open(@from())) }
      fail e
    }

    made = reading.open(draft)
    as_made = file_details.metadata_of(made)
    batch.journal.note_intent(:copied)
    @check_undisturbed(edit batch)
    io.rename_new(draft, to, durable: false)
    placed = Twin.just_placed(to, as_made)
    batch.journal.note_arrival(to)
    as_cleanup(() => {
      made.sync()
      io.sync_parent(to)
    })

    placed
  } catch e {
    as_cleanup(() => remove_draft(@target, tag))
    fail e
  }
}

fn has_a_name(file: io.File) -> Bool { file_details.metadata_of(file).links > 0 }

// Removes the copy, unless the owner has changed it or another file has taken its name.
fn take_back(made: Twin) {
  claim before io.remove(removed, _) {
    removed == made.path and last Twin.is_untouched returned true
  }

  if made.is_untouched() { io.remove(made.path) }
}

// Removing it by name could remove a download that has just taken that name, and while the owner
// can see it, they may do away with its twin. So it's first set aside, and then both are checked.
fn Transfer.remove_original(self, take twin: Twin, edit batch: Batch) {
  from = @from()

  // Setting it aside changes its ctime, and a file that's put back then may have to stay for good.
  if not twin.is_untouched() {
    @check_undisturbed(edit batch)
    twin = twin.follow(from, batch.watched) else fail io.error(twin.path, :changed)
  }

  @check_undisturbed(edit batch)
  aside = aside_name(@seen.inode(), @seen.facts.size, @seen.modified)
  io.rename_new(from, @source.file(aside), durable: false) catch io.Error { reason: :missing, .. } {
    fail Disturbed {}
  }

  as_cleanup(() => {
    if not is_set_aside(@source, aside) { fail Disturbed {} }
    _ = twin.follow(@source.file(aside), batch.watched) else fail io.error(twin.path, :changed)
    remove_set_aside(@source, aside)
  }) catch e {
    restore(@source, aside, @seen.facts.name) catch io.Error { reason: :missing, .. } {}
    fail e
  }
}

fn Transfer.check_undisturbed(self, edit batch: Batch) {
  // A listing takes time, so it comes first.
  if batch.is_awaited(@source, @seen.facts.name) or not @source.is_at_rest(@seen) {
    fail Disturbed {}
  }
}
