// Keeps track of the files that can't be read. Their ids and opening bytes are out of reach, so the
// ledger has to go by their inodes, sizes and times until it can check.
part of ledger

// Ties each file that can't be read, or couldn't before, to its entry.
pub fn Ledger.match_unread(edit self, edit look: Look) {
  for seen in look.files {
    if seen.is_read() and not @entries.has(seen.id) { @note_real_id(seen.unread_id(), seen.id) }
  }

  if look.bare_names.is_empty() and look.files.all(seen => seen.is_read()) { return }
  departed = look.departures.names()
  @guess_files(edit look.files, departed)
  if not look.bare_names.is_empty() { look.files.append(@recall(look.bare_names, departed)) }
}

fn Ledger.note_real_id(edit self, unread_id: FileId, id: FileId) {
  require not @entries.has(id)

  entry = @entries.get(unread_id) else return
  @entries[id] = entry
  @pass_on_correction(unread_id, id)
  @follow_new_ids(Map.of_pairs([(unread_id, id)]))
  if entry.standing is :fresh {
    _ = @entries.swap_remove(unread_id)
  } else {
    @entries[unread_id].retire()
  }
}

fn Ledger.guess_files(self, edit files: List<Sighting>, departed: Set<Text>) {
  // A file that had gone is left alone anyway, and by now its inode may be another's.
  var by_inode = Map<Int, List<FileId>>(), sent = Map<(Text, Outline), Fingerprint>()
  for id, entry in @entries {
    if not entry.is_gone() { by_inode.get_or_insert(id.inode(), []).push(id) }
    if entry.is_announced() {
      sent[(entry.expected_folder(), entry.fingerprint.outline())] = entry.fingerprint
    }
  }

  returning = Map.of(@moves_at(:undoing), ((_, move)) => (@target_of(move), move))
  for edit seen in files {
    if seen.is_read() { continue }
    outline = seen.outline()
    known = by_inode.get(seen.inode()) else []
    if known.first_where(id => @entries[id].fingerprint.outline() == outline) is some(id) {
      (seen.id, seen.contents) = (id, :unread(@entries[id].fingerprint.opening_hash))
    } else if returning.get(seen.place()) is some(move) and move.resembles(seen) {
      // It's an undo's copy. With no birth times, it may have the id that it had as a download.
      seen.contents = :unread(move.fingerprint.opening_hash)
      former = FileId.named(seen.inode(), seen.facts.name)
      if @entries.has(former) { seen.id = former }
    } else if sent.get((seen.folder, outline)) is some(original) {
      seen.contents = :unread(original.opening_hash)  // It's the sorter's copy.
    } else if known.first_where(id => @entries[id].may_be_at(seen.place(), departed)) is some(id) {
      seen.id = id  // It has been edited.
    }
  }
}

// Returns what was last seen of the files that should be in these places.
fn Ledger.recall(self, places: Set<Place>, departed: Set<Text>) -> List<Sighting> {
  @entries.filter_map((id, entry) => {
    place = entry.confirmed_place()
    if not places.has(place) or not entry.may_be_at(place, departed) { return none }
    some(Sighting {
      id,
      folder: place.folder,
      facts: Facts { name: place.name, size: entry.fingerprint.size, opening: [] },
      modified: entry.fingerprint.rough_time,
      changed: entry.changed else entry.fingerprint.rough_time,
      contents: :unread(entry.fingerprint.opening_hash),
    })
  })
}

// Whether the file may be there without the owner having moved it.
fn Entry.may_be_at(self, place: Place, departed: Set<Text>) -> Bool {
  match @standing {
    :fresh | :filing(_, _) => place.folder == @folder and not departed.has(@name)
    :filed(_) | :placed | :copied(_) => place == @expected_place()
    :away | :gone(_) => false
  }
}

// Whether the file's opening bytes are unknown, so that it hasn't been compared with others yet.
fn Ledger.was_unread(self, id: FileId) -> Bool {
  @entries.get(id) is some(entry) and entry.fingerprint.opening_hash is none
}
