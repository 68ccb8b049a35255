// Opens and reads the owner's files, without letting one that's in trouble hold up the rest.
import file_details
import io
import tasks
import unix
import ./rules

// Another program has a lease on the file, or the disk can't read it at this offset.
pub data Unreadable { cause: io.Error, at: Size }

pub Unreadable is Shown {
  fn text(self) -> LogLine { "can't read {@cause}" }
}

// A failing disk can take far longer to give up, and other downloads may only wait two seconds.
const max_read_time = 1500ms

const piece_size = 65_536

fn attempt<T: Owned>(limit: Duration, at: Size, action: fn() -> T fails io.Error) -> T {
  tasks.limit_waits(limit, action) catch cause {
    if is_out_of_reach(cause) or tasks.is_canceled() { fail cause }
    fail Unreadable { cause, at }
  }
}

// Whether the file is someone else's, or has been removed or replaced since it was listed.
pub fn is_out_of_reach(cause: io.Error) -> Bool {
  cause.reason is :denied | :missing | :link | :is_folder | :not_file
}

pub fn metadata(folder: io.Folder, name: Str) -> unix.Metadata? {
  attempt(max_read_time, 0, () => file_details.metadata_in(folder, name))
}

// Doesn't wait for a lease. It takes a path because `io.Folder.open` waits in spite of a time
// limit.
pub fn open(path: Path) -> io.File { attempt(0s, 0, () => io.open(path)) }

fn read_part(file: io.File, at: Size, max_bytes: Size, limit: Duration) -> List<u8> {
  var bytes = List<u8>()
  attempt(limit, at, () => file.read_with(at, max_bytes, piece => bytes.extend(piece)))
  bytes
}

pub fn opening(file: io.File, limit: Duration = max_read_time) -> List<u8> {
  read_part(file, 0, rules.opening_size, limit)
}

// Returns none at the end of the file. Only the last piece is short.
pub fn piece_at(file: io.File, at: Size) -> List<u8>? {
  piece = read_part(file, at, piece_size, max_read_time)
  if piece.is_empty() { none } else { piece }
}

// Fails at the first part of the file that can't be read.
pub fn check_whole(file: io.File) {
  var at: Size = 0
  while piece_at(file, at) is some(piece) { at += piece.size }
}
