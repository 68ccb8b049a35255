// A move that the sorter made, and how it's shown.
import cli
import printf
import system { FileTime }
import time
import ./periods { Period }
import ./rules
import ./sightings { FileId, Fingerprint, Place, Sighting }

pub type Stage =
  | filing  // It's announced, and no look has found out yet whether it was made.
  | filed
  | undoing  // The same, of its undo.
  | undone

// Why an undo leaves a file. The first that applies is the one to give.
pub table Reason | words: Str {
  already_there  | "already there"
  gone           | "gone"
  moved_by_hand  | "moved by hand"
  changed        | "changed"
}

pub type Presence = present | missing(since: Moment) | unwatched

// What a look has found out about a filed file. It's `unwatched` if its folder no longer is.
pub type News = seen(Sighting) | missing(Moment) | unwatched

pub data Move {
  time: Moment,
  from: Place,
  to: Place,
  stage: Stage = :filing,
  hold: Reason? = none,          // the first of the reasons that last
  wanted_by: Selection? = none,  // an undo that has begun and not ended
  // The rest is the file as it was last seen.
  file: FileId,
  place: Place,
  fingerprint: Fingerprint,
  changed: FileTime,
  presence: Presence = :present,
}

// Whether a later version is of the same move, and has forgotten neither an undo nor a hold.
pub spec fn Move.is_kept_in(self, later: Move) -> Bool {
  later.stage is not :filing
    and (later.time, later.from, later.to) == (@time, @from, @to)
    and (@stage is not :undone or later.stage is :undone)
    and (@hold is none or later.hold is not none)
}

// Whether it's the file, where the sorter put it and with no sign that anyone has touched it.
pub spec fn Move.is_as_filed(self, seen: Sighting) -> Bool {
  @hold is none and seen.id == @file and seen.place() == @to and seen.changed == @changed
}

pub fn Move.new(seen: Sighting, folder: Str) -> Move {
  Move {
    time: Moment.epoch(),  // This and the new name aren't known until it's made.
    from: seen.place(),
    to: Place { folder, name: seen.facts.name },
    file: seen.id,
    place: seen.place(),
    fingerprint: seen.fingerprint(),
    changed: seen.changed,
  }
}

// The two ends of the move, or of its undo once that's announced.
pub fn Move.source(self) -> read Place {
  if @stage is :undoing { @to } else { @from }
}

pub fn Move.goal(self) -> read Place {
  if @stage is :undoing { @from } else { @to }
}

pub fn Move.complete(edit self, name: Str, at: Moment) {
  (@stage, @to.name, @time) = (:filed, name, at)
  @place = @to
}

pub fn Move.resolve_undo(edit self, is_made: Bool, changed: FileTime) {
  require @stage is :undoing

  (@stage, @changed) = (if is_made { :undone } else { :filed }, changed)
}

pub fn Move.note_seen(edit self, seen: Sighting) {
  // The hash of a file that can't be read is only the ledger's guess.
  if seen.is_read() or not @resembles(seen) { @fingerprint = seen.fingerprint() }
  (@file, @place, @changed, @presence) = (seen.id, seen.place(), seen.changed, :present)
}

pub fn Move.take_in(edit self, news: News) {
  // Any move by hand sets the ctime, even one out and back.
  claim if news is :seen(seen) and seen.changed != old @changed { @hold is not none }

  match news {
    :seen(seen) => {
      if @reason_in(seen) is some(reason) { @hold_for(reason) }
      @note_seen(seen)
    }
    :missing(since) => @presence = :missing(since)
    :unwatched => @presence = :unwatched
  }
}

// What has happened to the file since it was last seen, if anything.
fn Move.reason_in(self, seen: Sighting) -> Reason? {
  is_touched = seen.changed != @changed or not @is_of(seen) or not @resembles(seen)
  has_new_folder = seen.folder != @place.folder
  was_moved = match @presence {
    :present => has_new_folder
    :missing(_) => has_new_folder or (is_touched and (@is_of(seen) or @resembles(seen)))
    :unwatched => has_new_folder and is_touched  // Otherwise it's the folder that has a new name.
  }

  if was_moved { return :moved_by_hand }
  if is_touched or seen.facts.name != @place.name { :changed } else { none }
}

pub fn Move.hold_for(edit self, reason: Reason) {
  if @hold is some(earlier) and Int(earlier) < Int(reason) { return }
  @hold = reason
}

pub fn Move.reason_to_leave(self) -> Reason? {
  if @presence is not :present and @hold != :already_there { return :gone }
  if @hold is none and @place != @to { :changed } else { @hold }
}

pub fn Move.may_undo(self, seen: Sighting) -> Bool {
  claim if result { @is_as_filed(seen) }

  @stage is :filed and @reason_to_leave() is none and @is_unchanged_in(seen)
}

pub fn Move.is_unchanged_in(self, seen: Sighting) -> Bool {
  @presence is :present
    and seen.id == @file
    and seen.changed == @changed
    and seen.folder == @place.folder
    and seen.facts.name == @place.name
    and @resembles(seen)
}

// Whether it may be the file or a copy of it, as far as either could be read.
pub fn Move.resembles(self, seen: Sighting) -> Bool {
  if seen.is_read() { @fingerprint.fits(seen) } else { @fingerprint.outline() == seen.outline() }
}

// Whether it's the file itself, and not a copy or another of its names.
pub fn Move.is_of(self, seen: Sighting) -> Bool {
  if seen.id.is_link() and seen.id != @file { return false }
  (seen.id is :born(_, _) | :linked(_, _, _) and seen.id == @file)
    or (seen.inode() == @file.inode() and @resembles(seen))
}

pub fn Move.describe(self) -> Text {
  clock = time.time_of_day(@time)
  when = "{time.date(@time)} {clock.hour.zero_pad(2)}:{clock.minute.zero_pad(2)}"
  printf.replace_control_chars("{when}  {@from.name} -> {@to}{@remark()}")
}

fn Move.remark(self) -> Text {
  if @stage is :undone { return "  (undone)" }
  if @presence is not :present { return "  (gone)" }
  if @is_elsewhere() { "  (now {@place})" } else { "" }
}

fn Move.is_elsewhere(self) -> Bool { @presence is :present and @place != @to }

pub data Selection {
  since: Duration?,  // only the moves made within this time, such as 10m or 2d
  name: Text?,       // only the moves with a file name that matches, as in a rule
} where (since else 0s) >= 0s, "--since can't be negative"

pub Selection is cli.Cli { since as "--since TIME", name as "--name PATTERN" }

pub fn Selection.has(self, move: Move, now: Moment) -> Bool {
  if not Period { since: @since, now }.has(move.time) { return false }
  pattern = @name else return true
  rules.matches_name(pattern, move.from.name)
    or rules.matches_name(pattern, move.to.name)
    or (move.is_elsewhere() and rules.matches_name(pattern, move.place.name))
}

// An undo also takes up the work of the same one that was cut short, however long ago that was.
pub fn Selection.has_for_undo(self, move: Move, now: Moment) -> Bool {
  @has(move, now) or move.wanted_by == self
}
