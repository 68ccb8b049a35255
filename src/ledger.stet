// Remembers each file that has been in a watched folder, and so which ones may still be sorted.
//
// It learns of moves by comparing each look at the folders with the one before, and not from the
// system's events. So it works the same after lost events, a crash, or a week of not running.
part recognizing

import bytes { Bytes }
import system { FileTime }
import ./corrections { Correction }
import ./sightings { FileId, Fingerprint, Sighting }

// An editor's save or a move between disks replaces a file with a new one. This is how long it may
// take for the new one to be seen, once the old one has gone.
const replacement_time = 5s

type Standing =
  | fresh  // It arrived in the downloads folder, and nobody has moved it.
  | filing(to: Text, changed: FileTime)  // The sorter is about to move it, or may have.
  | filed(to: Text)  // The sorter has moved it since the last look.
  | placed  // It's where somebody put it.
  | copied(original: FileId)  // It's placed, and may be the first half of a move between disks.
  | gone(since: Moment)  // It was deleted, or is somewhere that isn't watched.

data Place { folder: Text, name: Text }
data Entry { folder: Text, name: Text, fingerprint: Fingerprint, standing: Standing }

pub type Ledger {
  entries: Map<FileId, Entry> = Map(),
  latest_corrections: Map<FileId, Correction> = Map(),
  // For a file that has had a new id since it was first corrected, the id that it had then.
  correction_keys: Map<FileId, FileId> = Map(),
  // The names that placed files in the downloads folder have just given up, and when.
  vacated: Map<Text, Moment> = Map(),
}
  // Once a file is to be left alone, nothing changes that.
  claim every method {
    every id: FileId {
      if (old self).leaves_alone(id) { @leaves_alone(id) }
    }
  }

pub Ledger is Bytes { is_saved = true }

pub fn Ledger.new() -> Ledger { Ledger {} }

// The oldest comes first.
pub fn Ledger.corrections(self) -> List<Correction> {
  @latest_corrections.values().sorted_by(correction => correction.noticed)
}

pub spec fn Ledger.leaves_alone(self, id: FileId) -> Bool {
  @entries.get(id) is some(entry) and entry.standing is :filed(_) | :placed | :copied(_) | :gone(_)
}

pub fn Ledger.may_sort(self, seen: Sighting) -> Bool {
  claim if @leaves_alone(seen.id) { not result }

  @entries.get(seen.id) is some(entry) and entry.standing is :fresh and entry.is_at(seen)
}

// Notes that the next move of this file is the sorter's own. Save the ledger before making it.
pub fn Ledger.announce_move(edit self, seen: Sighting, to: Str) {
  if @may_sort(seen) { @entries[seen.id].standing = :filing(to, seen.changed) }
}

pub fn Ledger.confirm_move(edit self, id: FileId) {
  if edit @entries.get(id) is some(entry) and entry.standing is :filing(_, _) {
    entry.standing = :filed(entry.expected_folder())
  }
}

// Takes back the announcement of a move that wasn't made.
pub fn Ledger.withdraw_move(edit self, id: FileId) {
  if edit @entries.get(id) is some(entry) and entry.standing is :filing(_, _) {
    entry.standing = :fresh
  }
}

// Notes that a file left its folder and came back between two looks, which they can't show.
pub fn Ledger.note_return(edit self, id: FileId) {
  if edit @entries.get(id) is some(entry) and entry.standing is :fresh { entry.standing = :placed }
}

// Takes in one look at all of the watched folders.
pub fn Ledger.observe(edit self, look: [Sighting], downloads: Str, now: Moment) {
  // A file that's no longer in the folder where it was last seen is left alone from now on.
  claim every id, known in old @entries {
    @leaves_alone(id) or any seen in look { seen.id == id and seen.folder == known.folder }
  }

  present = @one_sighting_each(look)
  originals = @find_originals(present, now)
  renamed = find_renamed(present, originals)
  vacated_names = @note_vacated_names(present, renamed, downloads, now)
  suspects = @find_suspects(present, vacated_names)
  for id, unsaved in @find_saves(present, originals, renamed, now) {
    @pass_on_correction(unsaved, id)
  }

  @resume_moves(present, originals)

  for id, seen in present {
    invariant every other, known in old @entries {
      @leaves_alone(other)
        or (@entries.get(other)?.folder == known.folder
          and (_rest.has(other) or not present.has(other) or present[other].folder == known.folder))
    }

    // A copy is judged by its original, even if it has the id of a file that has gone.
    if @entries.get(id) is some(entry) and entry.is_corrected_by(seen) and not originals.has(id) {
      @correct(seen, entry.expected_folder(), downloads, now)
    }

    @record(seen, originals.get(id), suspects.has(id), downloads)
  }

  @mark_departed(present, now)
  @finish_copies(present, downloads, now)
}

// A file that's still here beside the sorter's copy of it wasn't dragged back, whatever its ctime
// says. Its move to another disk was cut short.
fn Ledger.resume_moves(edit self, present: Map<FileId, Sighting>, originals: Map<FileId, FileId>) {
  claim every other: FileId {
    @entries.get(other)?.folder == (old @entries).get(other)?.folder
  }

  for id, original in originals {
    seen = present.get(original) else continue
    entry = @entries[original]
    if entry.is_at(seen) and entry.expected_folder() == present[id].folder {
      @withdraw_move(original)
    }
  }
}

fn Ledger.record(edit self, seen: Sighting, original: FileId?, is_suspect: Bool, downloads: Str) {
  // A file that has changed folders is left alone.
  claim if (old @entries).get(seen.id) is some(known) and known.folder != seen.folder {
    @leaves_alone(seen.id)
  }

  name = seen.facts.name
  var standing: Standing = match @entries.get(seen.id) {
    none => if seen.folder == downloads { :fresh } else { :placed }
    some(entry) => entry.standing_after(seen)
  }

  if standing is :fresh and is_suspect { standing = :placed }
  if original is some(id) { standing = :copied(id) }
  @entries[seen.id] = Entry { folder: seen.folder, name, fingerprint: seen.fingerprint(), standing }
}

fn Ledger.mark_departed(edit self, present: Map<FileId, Sighting>, now: Moment) {
  claim every known, _ in old @entries { present.has(known) or @leaves_alone(known) }

  for id, edit entry in @entries {
    if present.has(id) or entry.is_gone() { continue }
    entry.folder = entry.expected_folder()
    entry.standing = :gone(now)
  }
}

// A copy whose original has just gone is that file, moved between disks.
fn Ledger.finish_copies(edit self, present: Map<FileId, Sighting>, downloads: Str, now: Moment) {
  occupied = Set.of(present.map((_, seen) => Place { folder: seen.folder, name: seen.facts.name }))
  for id, seen in present {
    :copied(original_id) = copy @entries[id].standing else continue
    original = @entries[original_id]
    :gone(since) = original.standing else continue
    @entries[id].standing = :placed

    was_saved_over = occupied.has(Place { folder: original.folder, name: original.name })
    if was_saved_over and original.folder != seen.folder { continue }
    @pass_on_correction(original_id, id)
    if original.folder != seen.folder and now - since <= replacement_time {
      @correct(seen, original.folder, downloads, now)
    }
  }
}

fn Ledger.correction_key(self, id: FileId) -> FileId { @correction_keys.get(id) else id }

fn Ledger.has_correction(self, id: FileId) -> Bool { @latest_corrections.has(@correction_key(id)) }

// Notes that a file has a new id, so that its next correction replaces any that it has.
fn Ledger.pass_on_correction(edit self, old_id: FileId, new_id: FileId) {
  if @has_correction(old_id) { @correction_keys[new_id] = @correction_key(old_id) }
}

fn Ledger.correct(edit self, seen: Sighting, from: Str, downloads: Str, now: Moment) {
  @latest_corrections[@correction_key(seen.id)] = Correction {
    file: seen.facts,
    from,
    to: seen.folder,
    noticed: now,
    is_to_downloads: seen.folder == downloads,
  }
}

fn Entry.is_placed(self) -> Bool { @standing is :placed | :copied(_) }

fn Entry.is_gone(self) -> Bool { @standing is :gone(_) }

fn Entry.is_at(self, seen: Sighting) -> Bool { seen.folder == @folder and seen.facts.name == @name }

fn Entry.expected_folder(self) -> Text {
  if @standing is :filing(to, _) | :filed(to) { to } else { @folder }
}

fn Entry.likeness(self, seen: Sighting) -> (Bool, Bool) {
  (seen.folder == @expected_folder(), seen.facts.name == @name)
}

fn Entry.standing_after(self, seen: Sighting) -> Standing {
  if seen.folder != @folder { return :placed }
  match @standing {
    // Either the sorter was stopped before it could move the file, or the owner has already dragged
    // it back. Only the ctime can tell which.
    :filing(_, changed) => if seen.changed == changed { :fresh } else { :placed }
    :filed(_) | :gone(_) => :placed
    :fresh | :placed | :copied(_) => @standing
  }
}

fn Entry.is_corrected_by(self, seen: Sighting) -> Bool {
  // A power cut can undo a rename and keep its ctime. Such a file stays, in case it was dragged
  // back, but that's too unsure to learn from.
  if @standing is :filing(_, _) and seen.folder == @folder { return false }

  // With no birth times, other contents may mean another file, which got a deleted one's inode.
  if seen.id is :named(_, _) and seen.fingerprint() != @fingerprint { return false }
  seen.folder != @expected_folder()
}
