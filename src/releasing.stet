// The ledger's side of an undo, which is the only way for a filed file to become a download again.
part of ledger

// Returns false if the move can't be undone. Otherwise, save the ledger before moving the file.
pub fn Ledger.announce_undo(edit self, number: Int, seen: Sighting) -> Bool {
  if not @history[number].may_undo(seen) { return false }
  @history[number].stage = :undoing
  @attempts[seen.id] = :announced
  @batch += 1
  true
}

pub fn Ledger.is_undoing(self) -> Bool { @history.any((_, move) => move.stage is :undoing) }

// Moves the entries of the files that have been put back, so that the look shows no move to learn
// from. It takes the look before `note_returns` and `observe` do.
pub fn Ledger.settle_undos(edit self, edit look: List<Sighting>, scope: Scope) {
  if not @is_undoing() { return }
  var index = @index(look, scope), new_ids = Map<FileId, FileId>()
  newcomers =
    Set.of(index.unexplained.map(at => (look[at].folder, look[at].fingerprint().without_opening())))
  for number in @numbers_at(:undoing) {
    move = copy @history[number]
    found = @trace(move, move.to, move.from, look, scope, edit index) else continue
    attempt = @attempts.swap_remove(move.file)
    @history[number].stage = if found.is_made { :undone } else { :filed }

    may_be_made = attempt != :withdrawn
      and not found.has_stayed
      and (found.arrival is not none
        or newcomers.has((move.from.folder, move.fingerprint.without_opening())))
    if found.is_made or may_be_made { @entries[move.file].folder = move.from.folder }
    if found.is_made and found.arrival is some(at) {
      // It isn't to be taken for a copy of the old entry once it can be read.
      if not look[at].is_read() { look[at].contents = :unread(move.fingerprint.opening_hash) }
      @entries[move.file].standing = :gone(Moment.epoch())  // It leaves no vacancy.
      @entries[look[at].id] = Entry.new(look[at], if found.is_untouched { :fresh } else { :placed })
      new_ids[move.file] = look[at].id
    }
  }

  @follow_new_ids(new_ids)
}
