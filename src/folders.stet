// Looks at the watched folders. Nothing here changes a file.
import error
import file_details
import io
import system
import tasks
import unix
import ./partials
import ./reading { Unreadable }
import ./rules { Facts }
import ./sightings { FileId, Sighting }

// Rules and the ledger know a folder by its name, which is the last part of its path.
pub data Folder { name: Text, path: Path }

// How long a file that can't be read is left alone, unless it changes.
pub const reread_time = 20s

pub data Trouble { failure: Unreadable, next_try: MonotonicTime }

fn Trouble.new(failure: Unreadable) -> Trouble {
  Trouble { failure, next_try: Clock.monotonic() + reread_time }
}

pub type Listing {
  // The regular files that the owner may read, apart from most that have temporary names.
  pub readonly files: Map<Text, Sighting> = Map(),
  // Those that can't be read for now. If even its metadata can't, a file is only here.
  pub readonly troubles: Map<Text, Trouble> = Map(),
  // The regular files that the owner may not read.
  pub readonly out_of_reach: Set<Text> = Set(),
  // The names that have a partial companion.
  pub readonly awaited: Set<Text> = Set(),
}
  claim every name, seen in @files { seen.facts.name == name }

pub fn Listing.new() -> Listing { Listing {} }

pub fn Listing.note_trouble(edit self, name: Str, failure: Unreadable) {
  @troubles[name] = Trouble.new(failure)
}

// Whether it has this file, which isn't empty and has neither a temporary name nor a companion.
pub spec fn Listing.has_finished(self, seen: Sighting) -> Bool {
  name = seen.facts.name
  @files.get(name) == seen
    and seen.facts.size > 0
    and not @awaited.has(name)
    and not partials.is_temporary(name)
    and every suffix in partials.suffixes { not name.ends_with(suffix) }
}

pub fn Folder.at(path: Path) -> Folder {
  _ = io.Folder.open_to_read(path)  // This fails if it isn't a folder.
  name = path.name() else fail error.other("{path.display()} has to end in the folder's name")
  Folder { name: system.decode_file_name(name.bytes), path }
}

pub fn Folder.file(self, name: Str) -> Path { "{@path}/{name}" }

// Doesn't read a file again if it's as the earlier listing has it. A file with a temporary name is
// left out, unless it's one of those that are `followed`.
pub fn Folder.list(self, earlier: Listing = Listing {}, followed: Set<FileId> = Set()) -> Listing {
  // Every partial file in the folder marks its final name as awaited.
  claim if succeeds {
    last io.Folder.list_names returned listed and every name in listed {
      partials.is_accounted_for(name, partials.suffixes, result.awaited)
    }
  }

  opened = io.Folder.open_to_read(@path)
  names = opened.list_names()
  followed_inodes = Set.of(followed.map(id => id.inode()))
  var listing = Listing { awaited: partials.awaited_names(names) }
  for name in names {
    is_temporary = partials.is_temporary(name)
    if is_temporary and followed.is_empty() and not earlier.troubles.has(name) { continue }
    found = reading.metadata(opened, name) catch Unreadable(failure) {
      listing.note_trouble(name, failure)
      continue
    }

    metadata = found else continue
    if metadata.kind is not :file { continue }
    if is_temporary and not followed_inodes.has(metadata.inode) { continue }

    (seen, trouble) = @look_at(name, metadata, earlier) else {
      listing.out_of_reach.add(name)
      continue
    }

    if is_temporary
        and seen.is_read()
        and not followed.has(seen.id)
        and not followed.has(seen.unread_id()) {
      continue
    }

    listing.files[name] = seen
    if trouble is some(lasting) { listing.troubles[name] = lasting }
  }

  listing
}

// Returns none if the file is out of reach.
fn Folder.look_at(
  self,
  name: Str,
  metadata: unix.Metadata,
  earlier: Listing,
) -> (Sighting, Trouble?)? {
  claim if succeeds and result is some((seen, _)) { seen.facts.name == name }

  trouble = earlier.troubles.get(name)
  known = if earlier.files.get(name) is some(seen) and is_same(seen, metadata) {
    some(seen)
  } else {
    none
  }

  is_try_due = trouble is some(last) and last.next_try <= Clock.monotonic()
  if known is some(seen) and not is_try_due { return (seen, trouble) }

  examined = @examine(name, trouble?.failure.at) catch e {
    match e {
      Unreadable(failure) => return (known else @unread(name, metadata), Trouble.new(failure))
      io.Error(cause) => if reading.is_out_of_reach(cause) { return none } else { fail cause }
    }
  }

  (examined, none)
}

// `failed_at` is where the last read failed, which may be far beyond the opening bytes.
fn Folder.examine(self, name: Str, failed_at: Size?) -> Sighting {
  file = reading.open(@file(name))
  if failed_at is some(at) { _ = reading.piece_at(file, at) }

  // The metadata comes first, so that a write during the read shows as a change next time.
  metadata = file_details.metadata_of(file)
  Sighting {
    id: identify(file, metadata.inode, name),
    folder: @name,
    facts: Facts { name, size: metadata.size, opening: reading.opening(file) },
    modified: metadata.modified,
    changed: metadata.changed,
    has_links: metadata.links > 1,
  }
}

fn Folder.unread(self, name: Str, metadata: unix.Metadata) -> Sighting {
  Sighting {
    id: :unread(metadata.inode, metadata.modified),
    folder: @name,
    facts: Facts { name, size: metadata.size, opening: [] },
    modified: metadata.modified,
    changed: metadata.changed,
    contents: :unread(none),
    has_links: metadata.links > 1,
  }
}

fn identify(file: io.File, inode: Int, name: Str) -> FileId {
  match FileInfo.id_of(file.handle) {
    :ok(unix.FileIdentity { created: some(nanos), .. }) => :born(inode, nanos)
    :ok(_) | :unsupported => :named(inode, name)
    :failed(reason) => fail file.error(reason)
  }
}

fn is_same(seen: Sighting, now: unix.Metadata) -> Bool {
  (now.inode, now.size, now.changed) == (seen.inode(), seen.facts.size, seen.changed)
}

// Asks the disk and not a listing, which may be out of date.
pub fn Folder.has_companion(self, name: Str) -> Bool {
  claim if succeeds and not result { io.exists never returned true }

  partials.suffixes.any(suffix => {
    // No file has a name that's too long.
    io.exists(@file("{name}{suffix}")) catch io.Error { reason: :invalid, .. } { false }
  })
}

// Whether the file is still as it was seen, with no companion, and nobody has it open for writing.
// Where the system can't tell who has it open, as on a network disk, the rest has to do. It fails
// rather than wait for a lease.
pub fn Folder.is_at_rest(self, seen: Sighting) -> Bool {
  claim if succeeds and result {
    last Folder.has_companion(folder, name) returned false
      and folder.name == @name
      and name == seen.facts.name
  }

  claim if succeeds and result {
    last io.is_open_for_writing(asked) returned answer
      and asked == @file(seen.facts.name)
      and answer != true
  }

  claim if succeeds and result {
    last file_details.metadata(asked, _) returned some(now)
      and asked == @file(seen.facts.name)
      and now.size == seen.facts.size
      and now.changed == seen.changed
  }

  path = @file(seen.facts.name)
  not @has_companion(seen.facts.name)
    and tasks.limit_waits(0s, () => io.is_open_for_writing(path)) != true
    and file_details.metadata(path, false) is some(now)
    and is_same(seen, now)
}
