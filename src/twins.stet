// Finds out whether another file holds an original's bytes, so that the original may go. The owner
// can change or remove that file at any moment.
import file_details
import io
import tasks
import unix
import ./folders { Folder }
import ./partials
import ./reading { Unreadable }

// A file that held the original's bytes at some time, and what it was like then.
pub type Twin { pub readonly path: Path, metadata: unix.Metadata?, since: Moment }

// Takes the copy that the caller has just renamed to `path`, and its metadata from before that.
pub fn Twin.just_placed(path: Path, draft: unix.Metadata) -> Twin {
  since = Clock.now()
  var metadata = file_details.metadata(path, false)

  // The rename has set its ctime, but so would anyone who got to it first.
  if metadata is some(now) and not (looks_same(draft, now) and now.changed.moment() <= since) {
    metadata = none
  }

  Twin { path, metadata, since }
}

// Returns none unless `other` is a second name of the original.
pub fn Twin.by_link(original: Path, other: Path) -> Twin? {
  if not is_second_name(original, other) { return none }
  Twin { path: other, metadata: none, since: Clock.now() }
}

// Returns none unless `other` is a copy of the original, which is then safely on its disk.
pub fn Twin.by_comparing(original: Path, other: Path) -> Twin? {
  claim if succeeds and result is not none {
    is_copy(original, other) returned true
      and io.sync(other) returned _
      and io.sync_parent(other) returned _
  }

  // This comes first, so that a change during the comparison shows later.
  since = Clock.now()
  metadata = file_details.metadata(other, false) catch _ { return none }
  if not is_copy(original, other) { return none }
  io.sync(other)
  io.sync_parent(other)
  Twin { path: other, metadata, since }
}

fn looks_same(before: unix.Metadata, now: unix.Metadata) -> Bool {
  before.is_same_file(now) and before.size == now.size and before.modified == now.modified
}

// A write through a mapping may set no time, so a file that has a writer doesn't count.
fn has_writer(path: Path) -> Bool {
  tasks.limit_waits(0s, () => io.is_open_for_writing(path)) == true
}

pub fn Twin.is_untouched(self) -> Bool {
  @metadata is some(before)
    and not has_writer(@path)
    and file_details.metadata(@path, false) is some(now)
    and looks_same(before, now)
    and before.changed == now.changed
}

// Returns the twin as it is now, or wherever the owner has dragged it among these folders. Returns
// none if it has gone, or no longer holds the original's bytes.
pub fn Twin.follow(self, original: Path, watched: [Folder]) -> Twin? {
  if @is_untouched() or is_second_name(original, @path) { return self }
  Twin.by_comparing(original, @path) else find(original, watched, @since)
}

// Looks for a twin that has arrived since that time, or for any if there's none.
pub fn find(original: Path, watched: [Folder], since: Moment?) -> Twin? {
  for folder in watched {
    for name in io.list_names(folder.path) {
      if partials.is_temporary(name) { continue }

      // One that can't be read is no twin, and mustn't hide the rest.
      found = twin_at(original, folder.file(name), since) catch _ { continue }
      if found is not none { return found }
    }
  }

  none
}

fn twin_at(original: Path, other: Path, since: Moment?) -> Twin? {
  time = since else return (Twin.by_link(original, other) else Twin.by_comparing(original, other))
  if (try file_details.metadata(other, false)).changed.moment() <= time { return none }
  Twin.by_comparing(original, other)
}

fn is_second_name(original: Path, other: Path) -> Bool {
  io.stat_no_follow(original) is some(first)
    and io.stat_no_follow(other) is some(second)
    and first.is_same_file(second)
}

// Whether `other` is a file of its own with the same bytes. A link to the original isn't, and nor
// is a file that can't be read or is open for writing.
fn is_copy(original: Path, other: Path) -> Bool {
  stat = io.stat_no_follow(other) else return false
  first = io.open(original)
  if stat.kind is not :file or stat.size != first.size() or stat.is_same_file(first.stat()) {
    return false
  }

  second = reading.open(other) catch e {
    if e is io.Error(cause) and cause.reason is not :denied { fail cause }
    return false
  }

  if has_writer(other) { return false }
  var at: Size = 0
  while reading.piece_at(first, at) is some(piece) {
    found = reading.piece_at(second, at) catch Unreadable(_) { return false }
    if found != piece { return false }
    at += piece.size
  }

  true
}
