// Remembers each file that has been in a watched folder, and so which ones may still be sorted.
//
// It learns of moves by comparing each look at the folders with the one before, and not from the
// system's events. So it works the same after lost events, a crash, or a week of not running.
part deferring
part entries
part following
part learning
part linking
part recognizing
part releasing
part resolving
part tracing
part unread

import bytes { Bytes }
import system { FileTime }
import ./attempts { Attempt, Progress }
import ./corrections { Correction }
import ./history { Move, News, Selection, Stage }
import ./looks { Look, Scope }
import ./rules { Facts }
import ./sightings { FileId, Fingerprint, Outline, Place, Sighting }

// An editor's save or a move between disks replaces a file with a new one. This is how long it may
// take for the new one to appear, once the old one has gone.
const replacement_time = 5s

pub type Ledger {
  entries: Map<FileId, Entry> = Map(),
  latest_corrections: Map<FileId, Correction> = Map(),
  // For a file that has had a new id since it was first corrected, the id that it had then.
  correction_keys: Map<FileId, FileId> = Map(),
  // The names that placed files in the downloads folder have just given up, and when.
  vacated: Map<Text, Moment> = Map(),
  // Goes up with each announcement, so that no two batches of moves have the same number.
  pub readonly batch: Int = 0,
  // The sorter's moves in the order made, by what `batch` was once each was announced.
  history: Map<Int, Move> = Map(),
  // One for each move that's announced and not yet resolved.
  attempts: Map<FileId, Attempt> = Map(),
  // By their originals' ids, so that the next try can finish the move.
  leftovers: Map<FileId, Leftover> = Map(),
  // The folders of the last `watch`, and of each `undo` since. Older ledgers have none.
  watched: Set<Text> = Set(),
}
  // Once a file is to be left alone, nothing changes that but an undo.
  claim every method except [resolve_undos, move_entry_back] {
    every id: FileId {
      if (old self).leaves_alone(id) { @leaves_alone(id) }
    }
  }

  // A correction may be replaced, but is never dropped.
  claim every method {
    every key, _ in old @latest_corrections { @latest_corrections.has(key) }
  }

  // Only a look at the folders records one, and nothing that the sorter says of its own moves.
  claim every method except [observe, learn_from] {
    identical(@latest_corrections, old @latest_corrections)
  }

  claim every number, _ in @history { number <= @batch }

  // Only the sorter's announcement adds to the history.
  claim every method except [announce_move] {
    every number, _ in @history { (old @history).has(number) }
  }

  // A move that's known to have been made keeps its line.
  claim every method { @keeps_lines_of(old self) }

pub Ledger is Bytes { is_saved = true }

pub fn Ledger.new() -> Ledger { Ledger {} }

// The oldest comes first.
pub fn Ledger.corrections(self) -> List<Correction> {
  // A suggestion is checked against this list, so none may be left out.
  claim result.size == @latest_corrections.size
  claim every _, correction in @latest_corrections { result.has(correction) }

  @latest_corrections.values().sorted_by(correction => correction.noticed)
}

pub spec fn Ledger.leaves_alone(self, id: FileId) -> Bool {
  @entries.get(id) is some(entry)
    and entry.standing is :filed(_) | :placed | :copied(_) | :away | :gone(_)
}

// Whether it leaves alone each file that isn't among these in the folder where `earlier` had it.
pub spec fn Ledger.leaves_alone_all_that_left(self, earlier: Ledger, files: [Sighting]) -> Bool {
  every id, known in earlier.entries {
    @leaves_alone(id) or any seen in files { seen.id == id and seen.folder == known.folder }
  }
}

spec fn Ledger.keeps_lines_of(self, earlier: Ledger) -> Bool {
  every number, move in earlier.history {
    move.stage is :filing or (@history.get(number) is some(later) and move.is_kept_in(later))
  }
}

// Whether the sorter has announced that it moves this file to this folder.
pub spec fn Ledger.expects_move(self, id: FileId, folder: Str) -> Bool {
  @entries.get(id) is some(entry) and entry.standing is :filing(to, _) | :filed(to) and to == folder
}

// Whether a file is where a move of the sorter's would leave it: at the target, under its own id or
// as a new copy, or at the source, if the move may never have been made.
spec fn Ledger.is_sorters_doing(self, seen: Sighting) -> Bool {
  match @entries.get(seen.id) {
    some(entry) => @expects_move(seen.id, seen.folder)
      or (entry.standing is :filing(_, _) and entry.folder == seen.folder)
    none => any id, entry in @entries {
      @expects_move(id, seen.folder) and entry.fingerprint == seen.fingerprint()
    }
  }
}

// Whether a file belonged in `from`, and now either it's in another folder, or it has gone and
// there's a copy of it in another.
spec fn Ledger.shows_move(self, look: [Sighting], seen: Sighting, from: Str) -> Bool {
  from != seen.folder and any id, entry in @entries {
    entry.belongs_in(from)
      and (id == seen.id or (@is_copy(seen, id) and every other in look { other.id != id }))
  }
}

spec fn Entry.belongs_in(self, folder: Str) -> Bool {
  if @standing is :filing(to, _) | :filed(to) { to == folder } else { @folder == folder }
}

spec fn Ledger.is_copy(self, seen: Sighting, original: FileId) -> Bool {
  @entries.get(original)?.fingerprint == seen.fingerprint()
    or (@entries.get(seen.id) is some(entry) and entry.standing is :copied(id) and id == original)
}

spec fn Ledger.is_plainly_moved(self, seen: Sighting, watched: Set<Text>) -> Bool {
  @entries.get(seen.id) is some(entry)
    and seen.is_read()
    and entry.standing is not :gone(_)
    and entry.fingerprint == seen.fingerprint()
    and watched.has(entry.expected_folder())
    and not entry.belongs_in(seen.folder)
    and not @is_sorters_doing(seen)
}

pub fn Ledger.may_sort(self, seen: Sighting) -> Bool {
  claim if @leaves_alone(seen.id) { not result }

  @entries.get(seen.id) is some(entry) and entry.standing is :fresh and entry.is_at(seen)
}

// The downloads that nobody has moved.
pub fn Ledger.unsorted(self) -> Set<FileId> {
  Set.of(@entries.filter_map((id, entry) => if entry.standing is :fresh { some(id) } else { none }))
}

// Notes that the next move of this file is the sorter's own. Save the ledger before making it.
pub fn Ledger.announce_move(edit self, seen: Sighting, to: Str) {
  claim if (old self).may_sort(seen) { @expects_move(seen.id, to) }

  if not @may_sort(seen) { return }
  @entries[seen.id].standing = :filing(to, seen.changed)
  @batch += 1
  @history[@batch] = Move.new(seen, to)
  @attempts[seen.id] = :announced
}

// Notes how far an announced move has got.
pub fn Ledger.note_attempt(edit self, id: FileId, attempt: Attempt) {
  if not @attempts.has(id) { return }
  @attempts[id] = attempt
  if attempt.is_done() { @confirm_move(id) }
  if attempt is :withdrawn { @withdraw_move(id) }

  // With no birth times, the file itself can get its id again when it's dragged back.
  if attempt.is_done_by_removal() and id is :born(_, _) and edit @entries.get(id) is some(entry) {
    entry.is_copied_away = true
  }
}

fn Ledger.confirm_move(edit self, id: FileId) {
  if edit @entries.get(id) is some(entry) and entry.standing is :filing(_, _) {
    entry.standing = :filed(entry.expected_folder())
  }
}

// Takes back the announcement of a move that wasn't made.
fn Ledger.withdraw_move(edit self, id: FileId) {
  if edit @entries.get(id) is some(entry) and entry.standing is :filing(_, _) {
    entry.standing = :fresh
  }
}

// Notes which downloads have left their folder and come back since the last look.
pub fn Ledger.note_returns(edit self, look: Look) {
  claim every id, known in old @entries { @entries.get(id)?.folder == known.folder }

  for id in @find_returns(look) {
    if edit @entries.get(id) is some(entry) and entry.standing is :fresh {
      entry.standing = :placed
    }
  }
}

// Records what the look shows: the owner's moves, what has become of each filed file, and where
// every file is now.
pub fn Ledger.observe(edit self, look: Look) {
  // A file that's no longer in the folder where it was last seen is left alone from now on. One
  // that's deferred keeps that folder, for a later look to go by.
  claim every id, known in old @entries {
    @leaves_alone(id)
      or (look.scope.deferred.has(id) and @entries.get(id)?.folder == known.folder)
      or any seen in look.files { seen.id == id and seen.folder == known.folder }
  }

  // Each new correction is of a file that this look shows to have been moved, and not by the
  // sorter.
  claim every key, correction in @latest_corrections {
    (old @latest_corrections).get(key) == correction or any seen in look.files {
      seen.is_read()
        and correction.file == seen.facts
        and correction.to == seen.folder
        and (old self).shows_move(look.files, seen, correction.from)
        and not (old self).is_sorters_doing(seen)
    }
  }

  // A file's first correction is for a move out of a folder that's watched.
  claim every key, correction in @latest_corrections {
    (old @latest_corrections).has(key) or look.scope.watched.has(correction.from)
  }

  // Any other file that's found unchanged in a different folder, and only there, gets one.
  claim every seen in look.files {
    if (old self).is_plainly_moved(seen, look.scope.watched)
        and look.files.all(other => other.id != seen.id or other == seen) {
      @latest_corrections.get(@correction_key(seen.id))?.noticed == look.time
    }
  }

  survey = @survey(look)

  // These compare the survey with the entries as they were, so those are updated last.
  owners_moves = @find_owners_moves(survey)
  prove every move in owners_moves { look.files.has(move.seen) }
  @learn_from(owners_moves, survey)
  @follow_moves(survey)
  @update_entries(survey)
}

fn Ledger.update_entries(edit self, survey: Survey) {
  proved require every id, seen in survey.present { seen.id == id }
  claim identical(@correction_keys, old @correction_keys)
  claim every id, known in old @entries {
    @leaves_alone(id)
      or (survey.scope.deferred.has(id) and @entries.get(id)?.folder == known.folder)
      or survey.present.get(id)?.folder == known.folder
  }

  vacated_names = @note_vacated_names(survey)
  suspects = @find_suspects(survey, vacated_names)
  @resume_moves(survey)

  for id, seen in survey.present {
    invariant every other, known in old @entries {
      @leaves_alone(other)
        or (@entries.get(other)?.folder == known.folder
          and (_rest.has(other)
            or not survey.present.has(other)
            or survey.present[other].folder == known.folder))
    }

    must_stay = suspects.has(id) or survey.originals.has(id)
    @record(seen, must_stay, survey.spare_copies.get(id), survey.scope.downloads)
  }

  @mark_departed(survey)
}

// A file that's still here beside the sorter's copy of it wasn't dragged back, whatever its ctime
// says. Its move to another disk was cut short.
fn Ledger.resume_moves(edit self, survey: Survey) {
  claim every other: FileId {
    @entries.get(other)?.folder == (old @entries).get(other)?.folder
  }

  for id, original in survey.originals {
    seen = survey.present.get(original) else continue
    entry = @entries[original]
    if entry.is_at(seen) and entry.expected_folder() == survey.present[id].folder {
      @withdraw_move(original)
    }
  }
}

fn Ledger.record(edit self, seen: Sighting, must_stay: Bool, original: FileId?, downloads: Str) {
  // A file that has changed folders is left alone.
  claim if (old @entries).get(seen.id) is some(known) and known.folder != seen.folder {
    @leaves_alone(seen.id)
  }

  var standing: Standing = match @entries.get(seen.id) {
    none => if seen.folder == downloads and not seen.id.is_link() { :fresh } else { :placed }
    some(entry) => entry.standing_after(seen)
  }

  if standing is :fresh and must_stay { standing = :placed }
  if original is some(id) { standing = :copied(id) }

  // A correction holds the file's opening bytes, so its move is left for a look that can read them.
  folder = if not seen.is_read()
      and @entries.get(seen.id) is some(entry)
      and entry.is_corrected_by(seen) {
    entry.expected_folder()
  } else {
    seen.folder
  }

  @entries[seen.id] = Entry { ..Entry.new(seen, standing), folder }
}

fn Ledger.mark_departed(edit self, survey: Survey) {
  claim every known, entry in old @entries {
    if survey.present.has(known) or survey.scope.deferred.has(known) {
      @entries.get(known) == entry
    } else {
      @leaves_alone(known)
    }
  }

  for id, edit entry in @entries {
    if survey.present.has(id) or survey.scope.deferred.has(id) or entry.is_gone() { continue }
    entry.folder = entry.expected_folder()
    entry.standing = :gone(survey.now)
  }
}
