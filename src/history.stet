// A move that the sorter made, and how it's shown.
import printf
import system { FileTime }
import time
import ./sightings { FileId, Fingerprint, Place, Sighting }

pub type Stage =
  | filing  // It's announced, and no look has found out yet whether it was made.
  | filed

pub data Move {
  time: Moment,
  from: Place,
  to: Place,
  stage: Stage = :filing,
  // The rest is the file as it was last seen.
  file: FileId,
  fingerprint: Fingerprint,
  changed: FileTime,
}

pub fn Move.new(seen: Sighting, folder: Str) -> Move {
  Move {
    time: Moment.epoch(),  // This and the new name aren't known until it's made.
    from: seen.place(),
    to: Place { folder, name: seen.facts.name },
    file: seen.id,
    fingerprint: seen.fingerprint(),
    changed: seen.changed,
  }
}

pub fn Move.complete(edit self, name: Str, at: Moment) {
  (@stage, @to.name, @time) = (:filed, name, at)
}

pub fn Move.note_seen(edit self, seen: Sighting) {
  (@file, @fingerprint, @changed) = (seen.id, seen.fingerprint(), seen.changed)
}

// Whether it may be the file or a copy of it, as far as either could be read.
pub fn Move.resembles(self, seen: Sighting) -> Bool {
  other = seen.fingerprint()
  other == @fingerprint
    or other == @fingerprint.without_opening()
    or other.without_opening() == @fingerprint
}

// Whether it's the file itself, and not a copy.
pub fn Move.is_of(self, seen: Sighting) -> Bool {
  (seen.id is :born(_, _) and seen.id == @file)
    or (seen.inode() == @file.inode() and @resembles(seen))
}

pub fn Move.describe(self) -> Text {
  clock = time.time_of_day(@time)
  when = "{time.date(@time)} {clock.hour.zero_pad(2)}:{clock.minute.zero_pad(2)}"
  printf.replace_control_chars("{when}  {@from.name} -> {@to}")
}
