// What one look at a watched folder finds out about a file.
import bytes { Bytes }
import system { FileTime }
import xxh
import ./rules { Facts }

// Identifies a file through renames and edits. An inode number alone won't do, since the next
// download often gets that of a file that was just deleted, and a disk's device number can change
// at a restart. On a disk that keeps no birth times, the name has to stand in for one.
pub type FileId = born(inode: Int, nanos: Int) | named(inode: Int, name: Text)

// What a copy has in common with its original. A move between disks makes such a copy.
pub data Fingerprint { size: Int, rough_time: FileTime, opening_hash: u64 }

pub Fingerprint is Bytes {
  version = 2
  fn upgrade(take old: FingerprintV1) -> Fingerprint {
    Fingerprint {
      size: old.size,
      rough_time: roughly(old.modified),
      opening_hash: old.opening_hash,
    }
  }
}

data FingerprintV1 { size: Int, modified: FileTime, opening_hash: u64 }
pub FingerprintV1 is Bytes

// Disks and copying programs round a file's time down, to as much as two seconds on FAT.
fn roughly(time: FileTime) -> FileTime {
  FileTime.from_seconds(time.seconds - time.seconds.floor_mod(2))
}

pub data Sighting {
  id: FileId,
  folder: Text,
  facts: Facts,
  modified: FileTime,
  changed: FileTime,  // the ctime, which a write or a rename sets, and no program can put back
}

pub fn Sighting.fingerprint(self) -> Fingerprint {
  Fingerprint {
    size: @facts.size,
    rough_time: roughly(@modified),
    opening_hash: xxh.xxh64(@facts.opening, 0),
  }
}

pub fn Sighting.inode(self) -> Int {
  match @id {
    :born(inode, _) | :named(inode, _) => inode
  }
}

// The latest that it can have come to where it is, which may be long before the look that finds it.
pub fn Sighting.arrived_by(self, now: Moment) -> Moment { min(@changed.moment(), now) }
