// Remembers each file that has been in a watched folder, and so which ones may still be sorted.
//
// It learns of moves by comparing each look at the folders with the one before, and not from the
// system's events. So it works the same after lost events, a crash, or a week of not running.
import bytes { Bytes }
import system { FileTime }
import ./sightings { FileId, Fingerprint, Sighting }

// Many editors save by putting a new file in the old one's place. This is how long they may take.
const replacement_time = 5s

type Standing =
  | fresh  // It arrived in the downloads folder, and nobody has moved it.
  | filing(to: Text, changed: FileTime)  // The sorter is about to move it, or just has.
  | placed  // It's where somebody put it.
  | copied(original: FileId)  // It's placed, and may be the first half of a move between disks.
  | gone  // It was deleted, or is somewhere that isn't watched.

data Entry { folder: Text, name: Text, fingerprint: Fingerprint, standing: Standing }

pub type Ledger {
  entries: Map<FileId, Entry> = Map(),
  // The names that placed files in the downloads folder have just given up, and when.
  vacated: Map<Text, Moment> = Map(),
}

pub Ledger is Bytes { is_saved = true }

pub fn Ledger.new() -> Ledger { Ledger {} }

pub fn Ledger.may_sort(self, seen: Sighting) -> Bool {
  @entries.get(seen.id) is some(entry) and entry.standing is :fresh and entry.is_at(seen)
}

// Notes that the next move of this file is the sorter's own. Save the ledger before making it.
pub fn Ledger.announce_move(edit self, seen: Sighting, to: Str) {
  if @may_sort(seen) { @entries[seen.id].standing = :filing(to, seen.changed) }
}

// Takes back the announcement of a move that wasn't made.
pub fn Ledger.withdraw_move(edit self, id: FileId) {
  if edit @entries.get(id) is some(entry) and entry.standing is :filing(_, _) {
    entry.standing = :fresh
  }
}

// Notes that a file left its folder and came back between two looks, which they can't show.
pub fn Ledger.note_return(edit self, id: FileId) {
  if edit @entries.get(id) is some(entry) and entry.standing is :fresh { entry.standing = :placed }
}

// Takes in one look at all of the watched folders.
pub fn Ledger.observe(edit self, look: [Sighting], downloads: Str, now: Moment) {
  present = @one_sighting_each(look)
  originals = @find_originals(present)
  vacated = @note_vacated_names(present, downloads, now)

  for id, seen in present { @record(seen, originals.get(id), vacated, downloads) }
  for id in @find_departed(present) { @mark_gone(id) }
  @finish_copies()
}

// A file is seen twice if it has hard links, or if it moved during the look. It hasn't left its
// place as long as it's still seen there.
fn Ledger.one_sighting_each(self, look: [Sighting]) -> Map<FileId, Sighting> {
  var present = Map<FileId, Sighting>()
  for seen in look {
    if present.get(seen.id) is some(rival) {
      entry = @entries.get(seen.id) else continue
      if entry.likeness(seen) <= entry.likeness(rival) { continue }
    }

    present[seen.id] = seen
  }

  present
}

// Finds the files that have just become copies of known ones, and the likeliest original of each.
fn Ledger.find_originals(self, present: Map<FileId, Sighting>) -> Map<FileId, FileId> {
  written = present.filter_map((id, seen) => {
    is_written = seen.facts.size > 0 and @entries.get(id)?.fingerprint != seen.fingerprint()
    if is_written { some(seen) } else { none }
  })

  var twins = Map.of(written, seen => (seen.fingerprint(), List<FileId>()))
  for id, entry in @entries {
    if edit twins.get(entry.fingerprint) is some(ids) { ids.push(id) }
  }

  var originals = Map<FileId, FileId>()
  for seen in written {
    // The twin of a fresh download, beside it, is just another download.
    candidates = twins[seen.fingerprint()].filter(id => {
      @entries[id].standing is not :fresh or @entries[id].folder != seen.folder
    })

    likeliest = candidates.min_by(id => (@entries[id].standing is :gone, present.has(id)))
    if likeliest is some(original) { originals[seen.id] = original }
  }

  originals
}

// Returns the names under which a new file may be an edited version of a placed one.
fn Ledger.note_vacated_names(
  edit self,
  present: Map<FileId, Sighting>,
  downloads: Str,
  now: Moment,
) -> Set<Text> {
  @vacated.retain((_, since) => now - since <= replacement_time)
  var names = Set.of(@vacated.keys())
  for id, entry in @entries {
    if entry.standing is not (:placed | :copied(_)) { continue }
    if present.get(id)?.facts.name == entry.name { continue }

    // A file from another folder may have been dragged back and saved since the last look. After
    // this one its name is free again, for an owner who deletes a file and fetches it afresh.
    names.add(entry.name)
    if entry.folder == downloads { @vacated[entry.name] = now }
  }

  names
}

fn Ledger.record(edit self, seen: Sighting, original: FileId?, vacated: Set<Text>, downloads: Str) {
  name = seen.facts.name
  var standing: Standing = match @entries.get(seen.id) {
    none => if seen.folder == downloads { :fresh } else { :placed }
    some(entry) => entry.standing_after(seen)
  }

  is_replacement = vacated.has(name) and @entries.get(seen.id)?.name != name
  if standing is :fresh and is_replacement { standing = :placed }
  if original is some(id) { standing = :copied(id) }
  @entries[seen.id] = Entry { folder: seen.folder, name, fingerprint: seen.fingerprint(), standing }
}

fn Ledger.find_departed(self, present: Map<FileId, Sighting>) -> List<FileId> {
  @entries.filter_map((id, entry) => if entry.standing is :gone or present.has(id) {
    none
  } else {
    some(id)
  })
}

fn Ledger.mark_gone(edit self, id: FileId) {
  edit entry = @entries[id]
  entry.folder = entry.expected_folder()
  entry.standing = :gone
}

// A copy whose original has gone takes its place.
fn Ledger.finish_copies(edit self) {
  finished = @entries.filter_map((id, entry) => {
    :copied(original) = entry.standing else return none
    if @entries[original].standing is :gone { some(id) } else { none }
  })

  for id in finished { @entries[id].standing = :placed }
}

fn Entry.is_at(self, seen: Sighting) -> Bool { seen.folder == @folder and seen.facts.name == @name }

fn Entry.expected_folder(self) -> Text {
  if @standing is :filing(to, _) { to } else { @folder }
}

fn Entry.likeness(self, seen: Sighting) -> (Bool, Bool) {
  (seen.folder == @expected_folder(), seen.facts.name == @name)
}

fn Entry.standing_after(self, seen: Sighting) -> Standing {
  if seen.folder != @folder { return :placed }
  match @standing {
    // Either the sorter was stopped before it could move the file, or the owner has already dragged
    // it back. Only the ctime can tell which.
    :filing(_, changed) => if seen.changed == changed { :fresh } else { :placed }
    :gone => :placed
    :fresh | :placed | :copied(_) => @standing
  }
}
