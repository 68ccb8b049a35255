// Works out how one announced move or undo ended, from the notes on its progress and from a look.
part of ledger

// What a look shows of one move.
data Trace {
  progress: Progress?,
  arrival: Size?,      // the position of the file, or of its copy, in the target folder
  is_untouched: Bool,  // The arrival is just as the move left it.
  was_there: Bool,     // The target folder had the file beforehand, and not from an earlier try.
  has_stayed: Bool,    // The file is still in the source folder, or may be.
  leftover: Leftover? = none,
}

// A copy or a second name that a move had made when it was cut short.
data Leftover { place: Place, changed: FileTime }

// Returns none if the file has left for a place that the look doesn't show.
fn Ledger.trace(self, move: Move, look: Look, edit index: Index) -> Trace? {
  proved require index.is_of(look)
  claim index.is_of(look)
  claim if result is some(found) and found.is_untouched {
    found.arrival is some(at)
      and at < look.files.size
      and look.files[at].folder == move.goal().folder
      and move.resembles(look.files[at])
  }

  (progress, target) = (@progress_of(move), @target_of(move))
  arrival = @find_arrival(move, target, look, index)
  has_stayed = @has_stayed(move, arrival, look, index)
  if not has_stayed and not look.scope.shows(target) { return none }

  var found = Trace {
    progress,
    arrival,
    is_untouched: arrival is some(at) and @is_untouched(move, look.files[at], index),
    was_there: progress?.method == :found and @leftovers.get(move.file)?.place != target,
    has_stayed,
  }

  found.leftover = @find_leftover(move, found, target, look, index)
  if arrival is some(at) { _ = index.unexplained.swap_remove(at) }
  found
}

fn Trace.is_made(self) -> Bool {
  noted = @progress else return not @has_stayed and @is_untouched
  noted.is_done or (not @has_stayed and (noted.arrived is not none or @arrival is not none))
}

fn Ledger.progress_of(self, move: Move) -> Progress? {
  if @attempts.get(move.file) is some(:begun(progress)) { progress } else { none }
}

// Where the move was last known to be taking its file, which is its goal unless that name was
// taken.
fn Ledger.target_of(self, move: Move) -> Place {
  goal = move.goal()
  name = @progress_of(move)?.name else @leftover_name(move.file, goal.folder) else goal.name
  Place { folder: goal.folder, name }
}

fn Ledger.find_arrival(self, move: Move, target: Place, look: Look, index: Index) -> Size? {
  if index.by_place.get(target) is some(at) {
    (seen, method) = (look.files[at], @progress_of(move)?.method)

    // With no birth times, its copy can get the id of an old one that has just been deleted.
    is_own_copy = @leftovers.get(move.file)?.place == target
      or @progress_of(move)?.arrived == seen.changed
      or (index.unexplained.has(at)
        and (method == :copied or @attempts[move.file].explains(seen.changed, index.last_noted)))
    if method == :found or (is_own_copy and move.resembles(seen)) { return at }
  }

  index.find(move, target, look)
}

fn Ledger.has_stayed(self, move: Move, arrival: Size?, look: Look, index: Index) -> Bool {
  source = move.source()
  if not look.scope.shows(source) { return true }
  if index.find(move, source, look) is some(at) {
    return arrival is not none or not is_dragged_back(move, look.files[at], @progress_of(move))
  }

  // A copy is only the moved file once the original has gone, and not if that was dragged away.
  is_copy = arrival is some(at) and not move.is_of(look.files[at])
  is_copy
    and look.scope.watched.any(
      folder => index.find(move, Place { ..source, folder }, look) is not none
    )
}

// A power cut that undid the rename would have left the ctime from that, or an earlier one. This is
// sure enough for a line in the history, but after an undo it would make a correction.
fn is_dragged_back(move: Move, seen: Sighting, progress: Progress?) -> Bool {
  move.stage is :filing
    and progress is some(Progress { method: :renamed, arrived: some(arrived), .. })
    and seen.changed > arrived
    and move.resembles(seen)
}

fn Ledger.is_untouched(self, move: Move, seen: Sighting, index: Index) -> Bool {
  if not move.resembles(seen) { return false }
  if @leftovers.get(move.file) is some(leftover) and leftover.place == seen.place() {
    if leftover.changed == seen.changed { return true }
    if not move.is_of(seen) and @progress_of(move)?.method != :copied { return false }
  }

  // A power cut can keep a rename and lose its ctime.
  seen.changed == move.changed or @attempts[move.file].explains(seen.changed, index.last_noted)
}

fn Ledger.find_leftover(
  self,
  move: Move,
  found: Trace,
  target: Place,
  look: Look,
  index: Index,
) -> Leftover? {
  if found.is_made() or found.was_there { return none }
  if not look.scope.shows(target) {
    return (found.progress?.arrived).map(changed => Leftover { place: target, changed })
      else @leftovers.get(move.file)
  }

  if found.is_untouched and found.arrival is some(at) {
    return Leftover { place: look.files[at].place(), changed: look.files[at].changed }
  }

  // This try may have failed before it came to the name that an earlier one had reached.
  earlier = try @leftovers.get(move.file)
  at = try index.by_place.get(earlier.place)
  if look.files[at].changed == earlier.changed { earlier } else { none }
}

pub fn Ledger.leftover_name(self, id: FileId, folder: Str) -> Text? {
  place = (try @leftovers.get(id)).place
  if place.folder == folder { place.name } else { none }
}

// The positions of a look's files.
data Index {
  by_place: Map<Place, Size> = Map(),
  by_inode: Map<(Text, Int), Size> = Map(),  // in each folder
  unexplained: Set<Size> = Set(),  // the files that are new where they are, and no move's so far
  last_noted: Moment? = none,
}

spec fn Index.is_of(self, look: Look) -> Bool {
  (every place, at in @by_place {
    at < look.files.size and look.files[at].folder == place.folder
  }) and every key, at in @by_inode { at < look.files.size and look.files[at].folder == key.0 }
}

fn Ledger.index(self, look: Look) -> Index {
  claim result.is_of(look)

  noted = @attempts.filter_map((_, attempt) => if attempt is :begun(progress) {
    some(progress.time)
  } else {
    none
  })

  var index = Index { last_noted: noted.max() }
  for at, seen in look.files {
    if not look.scope.shows(seen.place()) { continue }
    index.by_place[seen.place()] = at
    if not seen.id.is_link() { index.by_inode[(seen.folder, seen.inode())] = at }
    if not @is_unmoved(seen) { index.unexplained.add(at) }
  }

  index
}

// Finds the file itself at that place, or else under another name in its folder.
fn Index.find(self, move: Move, place: Place, look: Look) -> Size? {
  if @by_place.get(place) is some(at) and move.is_of(look.files[at]) { return at }
  at = try @by_inode.get((place.folder, move.file.inode()))
  if move.is_of(look.files[at]) { at } else { none }
}
