// The ledger's side of an undo, which is the only way for a filed file to become a download again.
part of ledger

// Returns false if the move can't be undone. Otherwise, save the ledger before moving the file.
pub fn Ledger.announce_undo(edit self, number: Int, seen: Sighting, selection: Selection) -> Bool {
  if not @history[number].may_undo(seen) { return false }
  @history[number].stage = :undoing
  @history[number].wanted_by = selection
  @attempts[seen.id] = :announced
  @batch += 1
  true
}

pub fn Ledger.end_undo(edit self, selection: Selection) {
  for _, edit move in @history {
    if move.wanted_by == selection { move.wanted_by = none }
  }
}

pub fn Ledger.is_undoing(self) -> Bool { @history.any((_, move) => move.stage is :undoing) }

// Moves the entries of the files that have been put back, so that the look shows no move to learn
// from. It takes the look before `note_returns` and `observe` do.
pub fn Ledger.settle_undos(edit self, edit look: List<Sighting>, scope: Scope) {
  if not @is_undoing() { return }
  var index = @index(look, scope), new_ids = Map<FileId, FileId>()
  newcomers =
    Set.of(index.unexplained.map(at => (look[at].folder, look[at].fingerprint().without_opening())))
  for number in @numbers_at(:undoing) {
    move = copy @history[number]
    found = @trace(move, move.to, move.from, look, scope, edit index) else continue
    attempt = copy @attempts[move.file]
    @end_attempt(move.file, found)
    @history[number].stage = if found.is_made { :undone } else { :filed }

    // A power cut can lose a rename and keep its ctime.
    if index.find(move, move.to, look) is some(at)
        and attempt.was_under_way(look[at].changed.moment(), index.last_noted) {
      @history[number].changed = look[at].changed
    }

    has_arrived = found.arrival is not none
      or newcomers.has((move.from.folder, move.fingerprint.without_opening()))
    may_be_made = attempt is not :withdrawn and not found.has_stayed and has_arrived
    if found.is_made or may_be_made { @entries[move.file].folder = move.from.folder }

    edit arrival = look[found.arrival else continue]
    if not arrival.is_read() { arrival.contents = :unread(move.fingerprint.opening_hash) }
    if found.is_made {
      @entries[move.file].standing = :gone(Moment.epoch())  // It leaves no vacancy.
      @entries[arrival.id] = Entry.new(arrival, if found.is_untouched { :fresh } else { :placed })
      new_ids[move.file] = arrival.id
    } else if found.has_stayed and arrival.id != move.file {
      @entries[arrival.id] = Entry.new(arrival, :placed)  // It's no half of a move of the owner's.
    }
  }

  @follow_new_ids(new_ids)
}
