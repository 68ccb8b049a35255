// The ledger's side of an undo, which is the only way for a filed file to become a download again.
part of ledger

pub spec fn Ledger.expects_undo(self, number: Int, seen: Sighting) -> Bool {
  @history.get(number) is some(move) and move.stage is :undoing and move.is_as_filed(seen)
}

// Returns false if the move can't be undone. Otherwise, save the ledger before moving the file.
pub fn Ledger.announce_undo(edit self, number: Int, seen: Sighting, selection: Selection) -> Bool {
  claim if result { @expects_undo(number, seen) }

  if not @history[number].may_undo(seen) or @attempts.has(seen.id) { return false }
  @history[number].stage = :undoing
  @history[number].wanted_by = selection
  @attempts[seen.id] = :announced
  @batch += 1
  true
}

pub fn Ledger.end_undo(edit self, selection: Selection) {
  for _, edit move in @history {
    if move.wanted_by == selection { move.wanted_by = none }
  }
}

// Moves the entries of the files that have been put back, so that the look shows no move to learn
// from.
pub fn Ledger.resolve_undos(edit self, look: Look) {
  // All that may be sorted again is what has arrived in the downloads folder by an announced undo.
  claim every id: FileId {
    if (old self).leaves_alone(id) and not @leaves_alone(id) { (old self).is_put_back(id, look) }
  }

  pending = @moves_at(:undoing)
  if pending.is_empty() { return }
  var index = @index(look), new_ids = Map<FileId, FileId>()
  newcomers = Set.of(index.unexplained.map(at => (look.files[at].folder, look.files[at].outline())))
  for (number, move) in pending {
    invariant @keeps_lines_of(old self)
    invariant every id: FileId {
      if (old self).leaves_alone(id) and not @leaves_alone(id) { (old self).is_put_back(id, look) }
    }

    // If the file was set aside and put back, only a look that shows it can learn its new ctime.
    if not look.scope.shows(move.to) and @progress_of(move)?.may_have_set_aside() == true {
      continue
    }

    found = @trace(move, look, edit index) else continue
    has_lookalike = newcomers.has((move.from.folder, move.fingerprint.outline()))
    if found.is_made() and found.arrival is some(at) { new_ids[move.file] = look.files[at].id }
    @move_entry_back(move, found, look, has_lookalike)
    changed = @changed_by_undo(move, look, index) else move.changed
    @history[number].resolve_undo(found.is_made(), changed)
    @end_attempt(move.file, found)
  }

  @follow_new_ids(new_ids)
}

spec fn Ledger.is_put_back(self, id: FileId, look: Look) -> Bool {
  any _, move in @history {
    move.stage is :undoing and any seen in look.files {
      seen.id == id and seen.folder == move.from.folder and move.resembles(seen)
    }
  }
}

// `has_lookalike` says that a file like this one has appeared in the downloads folder, under any
// name.
fn Ledger.move_entry_back(edit self, move: Move, found: Trace, look: Look, has_lookalike: Bool) {
  claim identical(@history, old @history)
  claim every id: FileId {
    if (old self).leaves_alone(id) and not @leaves_alone(id) {
      found.is_untouched and found.arrival is some(at) and look.files[at].id == id
    }
  }

  may_be_made = @attempts[move.file] is not :withdrawn
    and not found.has_stayed
    and (found.arrival is not none or has_lookalike)
  if found.is_made() or may_be_made { @entries[move.file].folder = move.from.folder }

  arrival = look.files[found.arrival else return]
  if found.is_made() {
    @entries[move.file].retire()
    @entries[arrival.id] = Entry.new(arrival, if found.is_untouched { :fresh } else { :placed })
  } else if found.has_stayed and arrival.id != move.file {
    @entries[arrival.id] = Entry.new(arrival, :placed)  // It's no half of a move of the owner's.
  }
}

// A power cut can lose a rename and keep its ctime. Returns that ctime.
fn Ledger.changed_by_undo(self, move: Move, look: Look, index: Index) -> FileTime? {
  changed = look.files[try index.find(move, move.to, look)].changed
  if @attempts[move.file].was_under_way(changed.moment(), index.last_noted) {
    changed
  } else {
    none
  }
}
