// Keeps an undo that isn't given every folder from drawing conclusions that need the others. What
// it can't be sure of stays in the ledger as it was, for the next look at all of them.
part of ledger

pub fn Ledger.note_watched(edit self, take folders: Set<Text>) { @watched = folders }

pub fn Ledger.note_given(edit self, folders: Set<Text>) {
  if not @watched.is_empty() { @watched.add_all(folders) }
}

// Whether these are surely all the folders that matter. An older ledger doesn't say which do.
pub fn Ledger.is_covered_by(self, folders: Set<Text>) -> Bool {
  not @watched.is_empty() and folders.has_all(@watched)
}

// A filed file in a folder that's left out is only out of sight. Otherwise that folder would count
// as one that's no longer watched.
pub fn Ledger.narrow_to_given(self, edit scope: Scope) {
  if @is_covered_by(scope.watched) { return }
  for _, move in @history {
    if not scope.watched.has(move.place.folder) { scope.blind_spots.add(move.place) }
  }
}

// Takes the files that are in doubt out of the look, and out of its scope.
pub fn Ledger.defer_doubts(edit self, edit look: Look) {
  if @is_covered_by(look.scope.watched) { return }
  deferred = @find_doubts(@survey(look))

  // That a download has left its folder is sure, wherever it went.
  here = look.files.filter(seen => seen.folder == look.scope.downloads)
  (ids, outlines) = (Set.of(here.map(seen => seen.id)), Set.of(here.map(seen => seen.outline())))
  for id in deferred {
    if edit @entries.get(id) is some(entry)
        and entry.standing is :fresh
        and not ids.has(id)
        and not outlines.has(entry.fingerprint.outline()) {
      entry.standing = :away
    }
  }

  look.files.retain(seen => not deferred.has(seen.id))
  look.scope.deferred = deferred
}

// The known files that are in doubt, and all that another file could be traced to them by.
data Doubts {
  ids: Set<FileId> = Set(),
  names: Set<Text> = Set(),
  inodes: Set<Int> = Set(),
  fingerprints: Set<Fingerprint> = Set(),
  outlines: Set<Outline> = Set(),  // of those that have never been read
}

fn Doubts.add(edit self, id: FileId, known: Entry?) {
  @ids.add(id)
  entry = known else return
  @names.add(entry.name)
  @inodes.add(id.inode())
  if entry.fingerprint.size <= 0 { return }
  if entry.fingerprint.opening_hash is none {
    @outlines.add(entry.fingerprint.outline())
  } else {
    @fingerprints.add(entry.fingerprint)
  }
}

fn Doubts.may_concern(self, seen: Sighting) -> Bool {
  not seen.is_read()
    or @names.has(seen.facts.name)
    or @inodes.has(seen.inode())
    or @fingerprints.has(seen.fingerprint())
    or @outlines.has(seen.outline())
}

// The file itself may be in a folder that's left out if this is a link to it, or another file that
// has got its id on a disk with no birth times.
fn Entry.is_surely(self, seen: Sighting, watched: Set<Text>) -> Bool {
  folder = @confirmed_place().folder
  may_be_another =
    seen.has_links or (seen.id is :named(_, _) and seen.fingerprint() != @fingerprint)
  watched.has(folder) and (seen.folder == folder or not may_be_another)
}

fn Ledger.find_doubts(self, survey: Survey) -> Set<FileId> {
  var doubts = Doubts {}
  for id, entry in @entries {
    is_found = survey.find(id) is some(seen) and entry.is_surely(seen, survey.scope.watched)
    if not is_found and not entry.is_gone() { doubts.add(id, entry) }
  }

  // A file that's just as the sorter filed it has to be recorded, so that it can be undone.
  as_filed = Set.of(@history.filter_map((_, move) => {
    if move.is_unchanged_in(try survey.present.get(move.file)) { some(move.file) } else { none }
  }))

  // Any other that has changed may be a copy or a new version of one in doubt, and so on in turn.
  changed = survey.present.filter_map((id, seen) => {
    is_same = @is_unmoved(seen) and @entries[id].fingerprint == seen.fingerprint()
    if is_same or as_filed.has(id) { none } else { some(seen) }
  })

  loop {
    more = changed.filter(seen => not doubts.ids.has(seen.id) and doubts.may_concern(seen))
    if more.is_empty() { break }
    for seen in more {
      doubts.add(seen.id, @entries.get(seen.id))
      if survey.originals.get(seen.id) is some(id) and not survey.present.has(id) {
        doubts.add(id, @entries[id])
      }
    }
  }

  // So is a copy that an earlier look found, which may now turn out to be half of a move.
  var ids = copy doubts.ids
  for id, entry in @entries {
    if entry.standing is :copied(original) and doubts.ids.has(original) { ids.add(id) }
  }

  ids
}
