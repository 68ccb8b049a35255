// What the ledger knows of one file.
part of ledger

type Standing =
  | fresh  // It arrived in the downloads folder, and nobody has moved it.
  | filing(to: Text, changed: FileTime)  // The sorter is about to move it, or may have.
  | filed(to: Text)  // The sorter has moved it since the last look.
  | placed  // It's where somebody put it.
  | copied(original: FileId)  // It's placed, and may be the first half of a move between disks.
  | away  // An undo found that it had left the downloads folder, and couldn't see where it went.
  | gone(since: Moment)  // It was deleted, or is somewhere that isn't watched.

data Entry {
  folder: Text,
  name: Text,
  fingerprint: Fingerprint,
  standing: Standing,
  changed: FileTime? = none,  // its ctime, which older ledgers don't have
  // The sorter has removed this name, so if its id turns up again, that's another.
  is_copied_away: Bool = false,
}

fn Entry.new(seen: Sighting, standing: Standing) -> Entry {
  Entry {
    folder: seen.folder,
    name: seen.facts.name,
    fingerprint: seen.fingerprint(),
    standing,
    changed: seen.changed,
  }
}

// Where the file belongs, so that finding it in another folder shows a move of the owner's. That's
// where it was last seen, unless the sorter has announced a move since.
fn Entry.expected_place(self) -> Place { Place { folder: @expected_folder(), name: @name } }

fn Entry.expected_folder(self) -> Str {
  if @standing is :filing(to, _) | :filed(to) { to } else { @folder }
}

// The same, but an announced move only counts once it's known to have been made.
fn Entry.confirmed_place(self) -> Place {
  if @standing is :filing(_, _) { @seen_place() } else { @expected_place() }
}

fn Entry.seen_place(self) -> Place { Place { folder: @folder, name: @name } }

fn Entry.is_at(self, seen: Sighting) -> Bool { seen.folder == @folder and seen.facts.name == @name }

// How near a place is to where a file is expected. Of two that could be the file, the nearer is.
table Nearness | rank: Int {
  elsewhere    | 0
  same_name    | 1
  same_folder  | 2
  same_place   | 3
}

fn Entry.nearness(self, folder: Str, name: Str) -> Nearness {
  if folder == @expected_folder() {
    if name == @name { :same_place } else { :same_folder }
  } else {
    if name == @name { :same_name } else { :elsewhere }
  }
}

fn Entry.nearness_of(self, seen: Sighting) -> Nearness { @nearness(seen.folder, seen.facts.name) }

fn Entry.is_announced(self) -> Bool { @standing is :filing(_, _) | :filed(_) }

fn Entry.is_bound_for(self, folder: Str) -> Bool {
  @is_announced() and @expected_folder() == folder
}

// Whether the owner or the sorter has put it somewhere, or may have.
fn Entry.is_put_away(self) -> Bool { @standing is not :fresh | :away | :gone(_) }

fn Entry.is_gone(self) -> Bool { @standing is :gone(_) }

fn Entry.last_seen(self, now: Moment) -> Moment {
  if @standing is :gone(since) { since } else { now }
}

// Whether it was there a moment ago, or may have been.
fn Entry.is_recent(self, now: Moment) -> Bool { now - @last_seen(now) <= replacement_time }

// Closes the entry of a file that goes on under another id. It's dated long ago, since a new file
// could be taken for the next version of one that has just gone, or for its move between disks.
fn Entry.retire(edit self) { @standing = :gone(Moment.epoch()) }

fn Entry.standing_after(self, seen: Sighting) -> Standing {
  if seen.folder != @folder { return :placed }
  match @standing {
    // Either the sorter was stopped before it could move the file, or the owner has already dragged
    // it back. Only the ctime can tell which.
    :filing(_, changed) => if seen.changed == changed { :fresh } else { :placed }
    :fresh => :fresh
    :filed(_) | :placed | :copied(_) | :away | :gone(_) => :placed
  }
}
