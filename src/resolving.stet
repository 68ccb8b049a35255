// Works out how each announced move ended, from the notes on its progress and from a look.
part of ledger

// The positions of a look's files.
data Index {
  by_place: Map<Place, Size> = Map(),
  by_inode: Map<(Text, Int), Size> = Map(),  // in each folder
  unexplained: Set<Size> = Set(),  // the files that are new where they are, and no move's so far
  last_noted: Moment? = none,
}

spec fn Index.is_of(self, look: Look) -> Bool {
  (every place, at in @by_place {
    at < look.files.size and look.files[at].folder == place.folder
  }) and every key, at in @by_inode { at < look.files.size and look.files[at].folder == key.0 }
}

// What a look shows of one move.
data Trace {
  progress: Progress?,
  arrival: Size?,      // the position of the file, or of its copy, in the target folder
  is_untouched: Bool,  // The arrival is just as the move left it.
  was_there: Bool,     // The target folder had the file beforehand, and not from an earlier try.
  has_stayed: Bool,    // The file is still in the source folder, or may be.
  is_made: Bool,
  leftover: Leftover?,
}

// A copy or a second name that a move had made when it was cut short.
data Leftover { place: Place, changed: FileTime }

// The sorter's moves by their numbers, in the order made.
pub fn Ledger.moves(self) -> Map<Int, Move> {
  var made = copy @history
  for _, edit move in made {
    progress = @progress_of(move) else continue
    if not progress.has_moved() { continue }
    if move.stage is :filing { move.complete(progress.name, progress.time) }
    if move.stage is :undoing { move.stage = :undone }
  }

  made.retain((_, move) => move.stage is not :filing)
  made
}

// Where each move that was begun and isn't resolved was taking its file.
fn Ledger.targets(self) -> Map<FileId, Place> {
  Map.of_pairs(@history.filter_map((_, move) => {
    if move.stage is :filed | :undone { return none }
    progress = try @progress_of(move)
    folder = if move.stage is :filing { move.to.folder } else { move.from.folder }
    some((move.file, Place { folder, name: progress.name }))
  }))
}

pub fn Ledger.unfinished_targets(self) -> List<Place> {
  @targets().filter_map((id, place) => if @attempts[id].is_done() { none } else { some(place) })
}

// Where the file with this inode, size and time belongs.
pub fn Ledger.expected_place_of(self, stat: system.Stat) -> Place? {
  outline = Outline.new(stat.size, stat.modified)
  known = @entries.filter_map((id, entry) => {
    is_match = id.inode() == stat.inode and entry.fingerprint.outline() == outline
    if is_match { some(entry) } else { none }
  })

  entry = try known.max_by(entry => (entry.is_announced(), not entry.is_gone()))
  entry.expected_place()
}

fn Ledger.progress_of(self, move: Move) -> Progress? {
  if @attempts.get(move.file) is some(:begun(progress)) { progress } else { none }
}

// Gives each move that was made its line in the history, and forgets each that wasn't.
pub fn Ledger.resolve_moves(edit self, look: Look) {
  pending = @moves_at(:filing)
  if pending.is_empty() { return }
  var index = @index(look), unmade = Set<Int>()
  for (number, move) in pending {
    invariant @keeps_lines_of(old self)
    invariant every other, _ in @history { (old @history).has(other) }

    found = @trace(move, move.from, move.to, look, edit index) else continue
    @end_attempt(move.file, found)
    if found.is_made { @history[number] = as_filed(move, found, look) } else { unmade.add(number) }
  }

  @history.retain((number, move) => move.stage is not :filing or not unmade.has(number))
}

fn as_filed(take move: Move, found: Trace, look: Look) -> Move {
  if found.progress is some(progress) { move.complete(progress.name, progress.time) }
  if found.was_there { move.hold_for(:already_there) }
  if not found.is_untouched { move.hold_for(:changed) }
  seen = look.files[found.arrival else return move]
  move.note_seen(seen)

  // After a power cut, the last note may be of an earlier name, or there may be none.
  if found.is_untouched {
    move.complete(seen.facts.name, found.progress?.time else seen.changed.moment())
  }

  move
}

fn Ledger.moves_at(self, stage: Stage) -> List<(Int, Move)> {
  claim every pair in result { @history.get(pair.0) == pair.1 and pair.1.stage == stage }

  @history.filter_map((number, move) => if move.stage == stage {
    some((number, move))
  } else {
    none
  })
}

fn Ledger.index(self, look: Look) -> Index {
  claim result.is_of(look)

  noted = @attempts.filter_map((_, attempt) => if attempt is :begun(progress) {
    some(progress.time)
  } else {
    none
  })

  var index = Index { last_noted: noted.max() }
  for at, seen in look.files {
    if not look.scope.shows(seen.place()) { continue }
    index.by_place[seen.place()] = at
    if not seen.id.is_link() { index.by_inode[(seen.folder, seen.inode())] = at }
    if not @is_unmoved(seen) { index.unexplained.add(at) }
  }

  index
}

// Finds the file itself at that place, or else under another name in its folder.
fn Index.find(self, move: Move, place: Place, look: Look) -> Size? {
  if @by_place.get(place) is some(at) and move.is_of(look.files[at]) { return at }
  at = try @by_inode.get((place.folder, move.file.inode()))
  if move.is_of(look.files[at]) { at } else { none }
}

// Returns none if the file has left for a place that the look doesn't show.
fn Ledger.trace(
  self,
  move: Move,
  source: Place,
  goal: Place,
  look: Look,
  edit index: Index,
) -> Trace? {
  proved require index.is_of(look)
  claim index.is_of(look)
  claim if result is some(found) and found.is_untouched {
    found.arrival is some(at)
      and at < look.files.size
      and look.files[at].folder == goal.folder
      and move.resembles(look.files[at])
  }

  progress = @progress_of(move)
  target = @target_of(move, goal)
  arrival = @find_arrival(move, target, look, index)

  // A copy is only the moved file once the original has gone, and not if that was dragged away.
  is_copy = arrival is some(at) and not move.is_of(look.files[at])
  is_at_source = index.find(move, source, look) is some(at)
    and not (arrival is none and is_dragged_back(move, look.files[at], progress))
  has_stayed = not look.scope.shows(source)
    or is_at_source
    or (is_copy
      and look.scope.watched.any(
        folder => index.find(move, Place { ..source, folder }, look) is not none
      ))
  if not has_stayed and not look.scope.shows(target) { return none }

  is_untouched = arrival is some(at) and @is_untouched(move, look.files[at], index)
  is_made = match progress {
    some(noted) =>
      noted.is_done or (not has_stayed and (noted.arrived is not none or arrival is not none))
    none => not has_stayed and is_untouched
  }

  was_there = progress?.method == :found and @leftovers.get(move.file)?.place != target
  var leftover: Leftover? = none
  if not is_made and not was_there {
    if not look.scope.shows(target) {
      leftover = (progress?.arrived).map(changed => Leftover { place: target, changed })
        else @leftovers.get(move.file)
    } else if is_untouched and arrival is some(at) {
      leftover = Leftover { place: look.files[at].place(), changed: look.files[at].changed }
    } else if @leftovers.get(move.file) is some(earlier)
        and index.by_place.get(earlier.place) is some(at)
        and look.files[at].changed == earlier.changed {
      leftover = earlier  // This try failed before it came to that name.
    }
  }

  if arrival is some(at) { _ = index.unexplained.swap_remove(at) }
  Trace { progress, arrival, is_untouched, was_there, has_stayed, is_made, leftover }
}

// Where the move was last known to be taking its file. `goal` is where it would if that was free.
fn Ledger.target_of(self, move: Move, goal: Place) -> Place {
  name = @progress_of(move)?.name else @leftover_name(move.file, goal.folder) else goal.name
  Place { ..goal, name }
}

// A power cut that undid the rename would have left the ctime from that, or an earlier one. This is
// sure enough for a line in the history, but after an undo it would make a correction.
fn is_dragged_back(move: Move, seen: Sighting, progress: Progress?) -> Bool {
  move.stage is :filing
    and progress is some(Progress { method: :renamed, arrived: some(arrived), .. })
    and seen.changed > arrived
    and move.resembles(seen)
}

fn Ledger.find_arrival(self, move: Move, target: Place, look: Look, index: Index) -> Size? {
  if index.by_place.get(target) is some(at) {
    (seen, method) = (look.files[at], @progress_of(move)?.method)

    // With no birth times, its copy can get the id of an old one that has just been deleted.
    is_own_copy = @leftovers.get(move.file)?.place == target
      or @progress_of(move)?.arrived == seen.changed
      or (index.unexplained.has(at)
        and (method == :copied or @attempts[move.file].explains(seen.changed, index.last_noted)))
    if method == :found or (is_own_copy and move.resembles(seen)) { return at }
  }

  index.find(move, target, look)
}

fn Ledger.is_untouched(self, move: Move, seen: Sighting, index: Index) -> Bool {
  if not move.resembles(seen) { return false }
  if @leftovers.get(move.file) is some(leftover) and leftover.place == seen.place() {
    if leftover.changed == seen.changed { return true }
    if not move.is_of(seen) and @progress_of(move)?.method != :copied { return false }
  }

  // A power cut can keep a rename and lose its ctime.
  seen.changed == move.changed or @attempts[move.file].explains(seen.changed, index.last_noted)
}

pub fn Ledger.leftover_name(self, id: FileId, folder: Str) -> Text? {
  place = (try @leftovers.get(id)).place
  if place.folder == folder { place.name } else { none }
}

fn Ledger.end_attempt(edit self, id: FileId, found: Trace) {
  _ = @attempts.swap_remove(id)
  _ = @leftovers.swap_remove(id)
  if found.leftover is some(leftover) { @leftovers[id] = leftover }
}
