// Notes how far each move of a batch has got. Saving the whole ledger after each would be too slow.
//
// A kill loses no note, but a power cut may lose those since the last sync.
import bytes { Bytes }
import crc
import error
import file_details
import io
import ./attempts { Attempt, Method, Progress }
import ./sightings { FileId }

// The batch's number keeps an old note from being taken for one on a later move of the same file.
pub data Note { batch: Int, file: FileId, attempt: Attempt }

pub Note is Bytes { is_saved = true }

// Each note comes after its size and its CRC-32.
const header_size = 8

// The encoding of every note starts with these, which stand for the names of its fields.
const field_names: List<u8> = [0x83, 0x8d, 0x64, 0xf8, 0xc5, 0xa9, 0xfd]

pub type Journal {
  path: Path,
  batch: Int,
  current: (FileId, Progress)? = none,
  is_numbered: Bool = false,
  file: io.File? = none,
  end: Size = 0,
  synced_at: Moment = Moment.epoch(),
}

fn path_in(state: Path) -> Path { "{state}/journal" }

// Stops at a note that's torn. The next look at the folders has to make up for the rest.
pub fn read(state: Path) -> List<Note> {
  saved = io.read(path_in(state)) catch io.Error { reason: :missing, .. } { return [] }
  var notes = List<Note>(), at = 0
  while body_at(saved, at) is some(body) and bytes.try_decode<Note>(body) is some(note) {
    notes.push(note)
    at += header_size + body.size
  }

  notes
}

fn body_at(saved: [u8], at: Int) -> [u8]? {
  start = at + header_size
  body = try saved.slice(start, start + Int(try saved.be32(at)))
  if saved.be32(at + 4) == crc.crc32(0, body) { body } else { none }
}

fn encode(note: Note) -> List<u8> {
  body = bytes.encode(note)
  concat([u32(body.size).be_bytes(), crc.crc32(0, body).be_bytes(), body])
}

// Whether anything but a journal has the journal's name. One that `may_be_torn` can be cut short
// anywhere, or end in zeros.
fn is_taken(path: Path, may_be_torn: Bool) -> Bool {
  stat = io.stat_no_follow(path) else return false
  if stat.kind is not :file { return true }
  saved = io.read(path)
  kept = saved[..(saved.find_last_where(byte => byte != 0) else -1) + 1]
  names = kept[min(header_size, kept.size)..].first_items(field_names.size)
  has_small_size = kept.first_items(2).all(byte => byte == 0)
  not (has_small_size and field_names.starts_with(names) and (may_be_torn or names == field_names))
}

// Fails if the owner has a file of their own where the journal goes.
pub fn check_place(state: Path, may_be_torn: Bool) {
  path = path_in(state)
  if is_taken(path, may_be_torn) {
    fail error.other("{path.display()} isn't downsort's journal, so move it or use another --state")
  }
}

// The owner may have put a file there since the start.
fn is_own(path: Path) -> Bool { io.exists(path) and not is_taken(path, may_be_torn: true) }

// A journal that outlives this does no harm, so it needn't be synced.
pub fn discard(state: Path) {
  claim before io.remove(removed, _) { last is_own(removed) returned true }

  path = path_in(state)
  if is_own(path) { io.remove(path, durable: false) }
}

pub fn Journal.new(state: Path, batch: Int) -> Journal { Journal { path: path_in(state), batch } }

// Comes before each try at a name. src/moves.stet gives the order of a try's notes.
pub fn Journal.aim(edit self, file: FileId, name: Str, is_numbered: Bool) {
  @current = (file, Progress { name, method: :renamed, time: Clock.now() })
  @is_numbered = is_numbered
}

// Comes before each rename, so that a ctime can show whose doing it was.
pub fn Journal.note_intent(edit self, method: Method) {
  @progress().method = method

  // With no note, a look can only find a file by its inode, or as a new copy under its own name.
  must_sync = method is :found or (method is :copied and @is_numbered)
  now = Clock.now()
  if must_sync or not (0s <= now - @synced_at < attempts.sync_interval) {
    @progress().time = now
    @write(@latest_note(), durable: true)
    @synced_at = now
  }

  @progress().time = Clock.now()  // A sync can take seconds.
  @write(@latest_note())
}

// Comes right after the file gets its new name. It's too late by then for a failure to stop the
// move.
pub fn Journal.note_arrival(edit self, at: Path) {
  {
    @progress().arrived = file_details.metadata(at, false)?.changed
    @write(@latest_note())
  } catch _ {}
}

// Each way for a move to end returns what the ledger should know of it. The ledger is about to be
// saved with that, so it's no failure if the note can't be written.
pub fn Journal.finish(edit self) -> Attempt {
  @progress().is_done = true
  @write(@latest_note()) catch _ {}
  :begun(@progress())
}

pub fn Journal.withdraw(edit self, file: FileId) -> Attempt {
  if @so_far(file) is :begun(_) {
    @write(Note { batch: @batch, file, attempt: :withdrawn }) catch _ {}
  }

  :withdrawn
}

pub fn Journal.so_far(self, file: FileId) -> Attempt {
  if @current is some((moving, progress)) and moving == file {
    :begun(progress)
  } else {
    :withdrawn
  }
}

fn Journal.progress(self) -> edit Progress {
  edit current = @current else panic("no move has begun")
  current.1
}

fn Journal.latest_note(self) -> Note {
  (file, progress) = @current else panic("no move has begun")
  Note { batch: @batch, file, attempt: :begun(progress) }
}

fn Journal.write(edit self, note: Note, durable: Bool = false) {
  // All that it replaces is what's left of an earlier try.
  claim before io.save_private(replaced, _) { last is_own(replaced) returned true }

  encoded = encode(note)
  as_cleanup(() => {
    if @file is some(file) {
      file.write_at(@end, encoded)
      if durable { file.sync() }
    } else {
      if is_own(@path) {
        io.save_private(@path, encoded)
      } else {
        io.save_new_private(@path, encoded)
      }

      @file = io.open_to_write(@path)
    }
  })

  @end += encoded.size
}
