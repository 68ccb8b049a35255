// What one look at a watched folder finds out about a file.
import bytes { Bytes }
import system { FileTime }
import xxh
import ./rules { Facts }

// Identifies a file through renames and edits. An inode number alone won't do, since the next
// download often gets that of a file that was just deleted, and a disk's device number can change
// at a restart. On a disk that keeps no birth times, the name has to stand in for one. A file that
// can't be read is `unread` until it can.
pub type FileId =
  | born(inode: Int, nanos: Int)
  | named(inode: Int, name: Text)
  | unread(inode: Int, modified: FileTime)
  | linked(inode: Int, nanos: Int, number: Int)  // another name of a `born` file

pub fn FileId.inode(self) -> Int {
  match self {
    :born(inode, _) | :named(inode, _) | :unread(inode, _) | :linked(inode, _, _) => inode
  }
}

// The ledger numbers a file's names from 0, and the first has the file's own id.
pub fn FileId.link(self, number: Int) -> FileId {
  match self {
    :born(inode, nanos) if number > 0 => :linked(inode, nanos, number)
    :named(inode, name) if number > 0 => :named(inode, "{name}/{number}")  // No name has a slash.
    else => self
  }
}

pub fn FileId.is_link(self) -> Bool {
  self is :linked(_, _, _) or (self is :named(_, name) and name.has('/'))
}

// The id that the disk gives this name.
pub fn FileId.file(self) -> FileId {
  match self {
    :linked(inode, nanos, _) => :born(inode, nanos)
    :named(inode, name) => :named(inode, name.cut('/').0)
    :born(_, _) | :unread(_, _) => self
  }
}

// A file's size and time, which are all that can be known of it without reading it.
pub data Outline { size: Int, rough_time: FileTime }

pub fn Outline.new(size: Int, modified: FileTime) -> Outline {
  Outline { size, rough_time: roughly(modified) }
}

// What a copy has in common with its original. A move between disks makes such a copy. There's no
// hash if the file couldn't be read.
pub data Fingerprint { size: Int, rough_time: FileTime, opening_hash: u64? }

pub fn Fingerprint.outline(self) -> Outline { Outline { size: @size, rough_time: @rough_time } }

// Whether the file matches all that this knows.
pub fn Fingerprint.fits(self, seen: Sighting) -> Bool {
  if @opening_hash is none { @outline() == seen.outline() } else { self == seen.fingerprint() }
}

pub Fingerprint is Bytes {
  version = 2
  fn upgrade(take old: FingerprintV1) -> Fingerprint {
    Fingerprint {
      size: old.size,
      rough_time: roughly(old.modified),
      opening_hash: old.opening_hash,
    }
  }
}

data FingerprintV1 { size: Int, modified: FileTime, opening_hash: u64 }
pub FingerprintV1 is Bytes

// Disks and copying programs round a file's time down, to as much as two seconds on FAT.
fn roughly(time: FileTime) -> FileTime {
  FileTime.from_seconds(time.seconds - time.seconds.floor_mod(2))
}

pub data Place { folder: Text, name: Text }

pub Place is Bytes

pub Place is Shown {
  fn text(self) -> Text { "{@folder}/{@name}" }
}

// The facts of a file that can't be read have no opening bytes, but the ledger may know their hash.
pub type Contents = was_read | unread(opening_hash: u64?)

pub data Sighting {
  id: FileId,
  folder: Text,
  facts: Facts,
  modified: FileTime,
  changed: FileTime,  // the ctime, which a write or a rename sets, and no program can put back
  contents: Contents = :was_read,
  has_links: Bool = false,  // It has another name somewhere.
}

pub fn Sighting.is_read(self) -> Bool { @contents is :was_read }

pub fn Sighting.unread_id(self) -> FileId { :unread(@inode(), @modified) }

pub fn Sighting.place(self) -> Place { Place { folder: @folder, name: @facts.name } }

pub fn Sighting.outline(self) -> Outline { Outline.new(@facts.size, @modified) }

pub fn Sighting.fingerprint(self) -> Fingerprint {
  Fingerprint {
    size: @facts.size,
    rough_time: roughly(@modified),
    opening_hash: if @contents is :unread(hash) { hash } else { xxh.xxh64(@facts.opening, 0) },
  }
}

pub fn Sighting.inode(self) -> Int { @id.inode() }

// Whether the file hasn't changed since, though it may have become readable.
pub fn Sighting.is_unchanged_in(self, later: Sighting) -> Bool {
  claim if result {
    @inode() == later.inode() and @facts.size == later.facts.size and @changed == later.changed
  }

  self == later
    or (not @is_read()
      and (@id, @facts.size, @changed) == (later.unread_id(), later.facts.size, later.changed))
}

// The latest that it can have come to where it is, which may be long before the look that finds it.
pub fn Sighting.arrived_by(self, now: Moment) -> Moment { min(@changed.moment(), now) }
