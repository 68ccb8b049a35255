// Works out which moves were the owner's, and records each file's latest as a correction.
part of ledger

data OwnersMove { seen: Sighting, from: Text }

fn Ledger.learn_from(edit self, owners_moves: [OwnersMove], survey: Survey) {
  claim identical(@entries, old @entries)
  claim every key, correction in @latest_corrections {
    (old @latest_corrections).get(key) == correction or any move in owners_moves {
      correction.file == move.seen.facts
        and correction.to == move.seen.folder
        and correction.from == move.from
    }
  }

  claim every key, correction in @latest_corrections {
    (old @latest_corrections).has(key) or survey.scope.watched.has(correction.from)
  }

  claim every move in owners_moves {
    if survey.scope.watched.has(move.from) {
      @latest_corrections.get(@correction_key(move.seen.id))?.noticed == survey.now
    }
  }

  for id, unsaved in @find_saves(survey) { @pass_on_correction(unsaved, id) }
  for id, heir in survey.heirs { @pass_on_correction(id, heir.id) }

  // A folder that's no longer watched has most likely been renamed, with its files in it. That
  // corrects none of them, but a correction that one has must follow it to the new name.
  counted = owners_moves.filter(
    move => survey.scope.watched.has(move.from) or @has_correction(move.seen.id)
  )
  prove every move in owners_moves {
    if survey.scope.watched.has(move.from) { counted.has(move) }
  }

  for at, move in counted {
    invariant every done in counted[..at] {
      @latest_corrections.get(@correction_key(done.seen.id))?.noticed == survey.now
    }

    @latest_corrections[@correction_key(move.seen.id)] = Correction {
      file: move.seen.facts,
      from: move.from,
      to: move.seen.folder,
      noticed: survey.now,
      is_to_downloads: move.seen.folder == survey.scope.downloads,
    }
  }
}

fn Ledger.find_owners_moves(self, survey: Survey) -> List<OwnersMove> {
  claim every move in result { move.seen.is_read() }
  claim every move in result {
    (any id, seen in survey.present {
      seen == move.seen
        and @entries.get(id) is some(entry)
        and entry.is_corrected_by(seen)
        and entry.belongs_in(move.from)
    })
      or any id, heir in survey.heirs {
        heir == move.seen
          and @entries.get(id) is some(entry)
          and entry.belongs_in(move.from)
          and move.from != heir.folder
      }
  }

  claim every id, seen in survey.present {
    if @entries.get(id) is some(entry)
        and seen.is_read()
        and entry.is_corrected_by(seen)
        and not survey.originals.has(id) {
      result.any(move => move.seen == seen and move.from == entry.expected_folder())
    }
  }

  var found = List<OwnersMove>()
  for id, seen in survey.present {
    // A copy is judged by its original, even if it has the id of a file that has gone.
    if @entries.get(id) is some(entry)
        and seen.is_read()
        and entry.is_corrected_by(seen)
        and not survey.originals.has(id) {
      found.push(OwnersMove { seen, from: entry.expected_folder() })
    }
  }

  for id, seen in survey.heirs {
    // A copy of a file that went long ago may have been fetched again.
    entry = @entries[id]
    appeared = if @was_unread(seen.id) { seen.arrived_by(survey.now) } else { survey.now }
    if seen.is_read() and entry.expected_folder() != seen.folder and entry.is_recent(appeared) {
      found.push(OwnersMove { seen, from: entry.expected_folder() })
    }
  }

  found
}

fn Entry.is_corrected_by(self, seen: Sighting) -> Bool {
  // A power cut can undo a rename and keep its ctime. Such a file stays, in case it was dragged
  // back, but that's too unsure to learn from.
  if @standing is :filing(_, _) and seen.folder == @folder { return false }

  // With no birth times, other contents may mean another file, which got a deleted one's inode.
  if seen.id is :named(_, _) and seen.fingerprint() != @fingerprint { return false }
  seen.folder != @expected_folder()
}

fn Ledger.correction_key(self, id: FileId) -> FileId { @correction_keys.get(id) else id }

fn Ledger.has_correction(self, id: FileId) -> Bool { @latest_corrections.has(@correction_key(id)) }

// Notes that a file has a new id, so that its next correction replaces any that it has.
fn Ledger.pass_on_correction(edit self, old_id: FileId, new_id: FileId) {
  if @has_correction(old_id) { @correction_keys[new_id] = @correction_key(old_id) }
}
