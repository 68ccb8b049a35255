// The moves that have been announced, and how each is resolved once a look shows its end.
part of ledger

// The sorter's moves by their numbers, in the order made.
pub fn Ledger.moves(self) -> Map<Int, Move> {
  var made = copy @history
  for _, edit move in made {
    progress = @progress_of(move) else continue
    if not progress.has_moved() { continue }
    if move.stage is :filing { move.complete(progress.name, progress.time) }
    if move.stage is :undoing { move.stage = :undone }
  }

  made.retain((_, move) => move.stage is not :filing)
  made
}

// The target of each move or undo that was begun and isn't resolved, by its file.
fn Ledger.targets(self) -> Map<FileId, Place> {
  Map.of_pairs(@history.filter_map((_, move) => {
    is_begun = move.stage is :filing | :undoing and @progress_of(move) is not none
    if is_begun { some((move.file, @target_of(move))) } else { none }
  }))
}

pub fn Ledger.unfinished_targets(self) -> List<Place> {
  @targets().filter_map((id, place) => if @attempts[id].is_done() { none } else { some(place) })
}

// Where the file with this inode, size and time belongs.
pub fn Ledger.expected_place_of(self, stat: system.Stat) -> Place? {
  outline = Outline.new(stat.size, stat.modified)
  known = @entries.filter_map((id, entry) => {
    is_match = id.inode() == stat.inode and entry.fingerprint.outline() == outline
    if is_match { some(entry) } else { none }
  })

  entry = try known.max_by(entry => (entry.is_announced(), not entry.is_gone()))
  entry.expected_place()
}

// Gives each move that was made its line in the history, and forgets each that wasn't.
pub fn Ledger.resolve_moves(edit self, look: Look) {
  pending = @moves_at(:filing)
  if pending.is_empty() { return }
  var index = @index(look), unmade = Set<Int>()
  for (number, move) in pending {
    invariant @keeps_lines_of(old self)
    invariant every other, _ in @history { (old @history).has(other) }

    found = @trace(move, look, edit index) else continue
    @end_attempt(move.file, found)
    if found.is_made() {
      @history[number] = as_filed(move, found, look)
    } else {
      unmade.add(number)
    }
  }

  @history.retain((number, move) => move.stage is not :filing or not unmade.has(number))
}

fn as_filed(take move: Move, found: Trace, look: Look) -> Move {
  if found.progress is some(progress) { move.complete(progress.name, progress.time) }
  if found.was_there { move.hold_for(:already_there) }
  if not found.is_untouched { move.hold_for(:changed) }
  seen = look.files[found.arrival else return move]
  move.note_seen(seen)

  // After a power cut, the last note may be of an earlier name, or there may be none.
  if found.is_untouched {
    move.complete(seen.facts.name, found.progress?.time else seen.changed.moment())
  }

  move
}

fn Ledger.moves_at(self, stage: Stage) -> List<(Int, Move)> {
  claim every pair in result { @history.get(pair.0) == pair.1 and pair.1.stage == stage }

  @history.filter_map((number, move) => if move.stage == stage {
    some((number, move))
  } else {
    none
  })
}

fn Ledger.end_attempt(edit self, id: FileId, found: Trace) {
  _ = @attempts.swap_remove(id)
  _ = @leftovers.swap_remove(id)
  if found.leftover is some(leftover) { @leftovers[id] = leftover }
}
