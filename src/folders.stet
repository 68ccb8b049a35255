// Looks at the watched folders. Nothing here changes a file.
import error
import file_details
import io
import system
import unix
import ./partials
import ./rules { Facts }
import ./sightings { FileId, Sighting }

// Rules and the ledger know a folder by its name, which is the last part of its path.
pub data Folder { name: Text, path: Path }

pub type Listing {
  // The regular files that can be read, apart from most that have temporary names.
  pub readonly files: Map<Text, Sighting> = Map(),
  // The names that have a partial companion.
  pub readonly awaited: Set<Text> = Set(),
}
  claim every name, seen in @files { seen.facts.name == name }

pub fn Listing.new() -> Listing { Listing {} }

// Whether it has this file, which isn't empty and has neither a temporary name nor a companion.
pub spec fn Listing.has_finished(self, seen: Sighting) -> Bool {
  name = seen.facts.name
  @files.get(name) == seen
    and seen.facts.size > 0
    and not @awaited.has(name)
    and not partials.is_temporary(name)
    and every suffix in partials.suffixes { not name.ends_with(suffix) }
}

pub fn Folder.at(path: Path) -> Folder {
  _ = io.Folder.open_to_read(path)  // This fails if it isn't a folder.
  name = path.name() else fail error.other("{path.display()} has to end in the folder's name")
  Folder { name: system.decode_file_name(name.bytes), path }
}

pub fn Folder.file(self, name: Str) -> Path { "{@path}/{name}" }

// Doesn't read a file again if it's as the earlier listing has it. A file with a temporary name is
// left out, unless it's one of those that are `followed`.
pub fn Folder.list(self, earlier: Listing = Listing {}, followed: Set<FileId> = Set()) -> Listing {
  // Every partial file in the folder marks its final name as awaited.
  claim if succeeds {
    last io.Folder.list_names returned listed and every name in listed {
      partials.is_accounted_for(name, partials.suffixes, result.awaited)
    }
  }

  opened = io.Folder.open_to_read(@path)
  names = opened.list_names()
  var files = Map<Text, Sighting>()
  for name in names {
    is_temporary = partials.is_temporary(name)
    if is_temporary and followed.is_empty() { continue }
    metadata = file_details.metadata_in(opened, name) else continue
    if metadata.kind is not :file { continue }

    seen = if earlier.files.get(name) is some(known) and is_same(known, metadata) {
      known
    } else {
      @examine(opened.open(name), name) catch e {
        // It's someone else's, or it has been removed or replaced since it was listed.
        if e.reason is :denied | :missing | :link | :is_folder | :not_file { continue }
        fail e
      }
    }

    if not is_temporary or followed.has(seen.id) { files[name] = seen }
  }

  Listing { files, awaited: partials.awaited_names(names) }
}

fn Folder.examine(self, file: io.File, name: Str) -> Sighting {
  // The metadata comes first, so that a write during the read shows as a change next time.
  metadata = file_details.metadata_of(file)
  Sighting {
    id: identify(file, metadata.inode, name),
    folder: @name,
    facts: Facts { name, size: metadata.size, opening: read_opening(file) },
    modified: metadata.modified,
    changed: metadata.changed,
  }
}

pub fn read_opening(file: io.File) -> List<u8> {
  var opening = List<u8>()
  file.read_with(max_bytes: rules.opening_size, piece => opening.extend(piece))
  opening
}

fn identify(file: io.File, inode: Int, name: Str) -> FileId {
  match FileInfo.id_of(file.handle) {
    :ok(unix.FileIdentity { created: some(nanos), .. }) => :born(inode, nanos)
    :ok(_) | :unsupported => :named(inode, name)
    :failed(reason) => fail file.error(reason)
  }
}

fn is_same(seen: Sighting, now: unix.Metadata) -> Bool {
  (now.inode, now.size, now.changed) == (seen.inode(), seen.facts.size, seen.changed)
}

// Asks the disk and not a listing, which may be out of date.
pub fn Folder.has_companion(self, name: Str) -> Bool {
  claim if succeeds and not result { io.exists never returned true }

  partials.suffixes.any(suffix => {
    // No file has a name that's too long.
    io.exists(@file("{name}{suffix}")) catch io.Error { reason: :invalid, .. } { false }
  })
}

// Whether the file is still as it was seen, with no companion, and nobody has it open for writing.
// Where the system can't tell who has it open, as on a network disk, the rest has to do.
pub fn Folder.is_at_rest(self, seen: Sighting) -> Bool {
  claim if succeeds and result {
    last Folder.has_companion(folder, name) returned false
      and folder.name == @name
      and name == seen.facts.name
  }

  claim if succeeds and result {
    last io.is_open_for_writing(asked) returned answer
      and asked == @file(seen.facts.name)
      and answer != true
  }

  claim if succeeds and result {
    last file_details.metadata(asked, _) returned some(now)
      and asked == @file(seen.facts.name)
      and now.size == seen.facts.size
      and now.changed == seen.changed
  }

  path = @file(seen.facts.name)
  not @has_companion(seen.facts.name)
    and io.is_open_for_writing(path) != true
    and file_details.metadata(path, false) is some(now)
    and is_same(seen, now)
}
