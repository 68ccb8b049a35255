// Keeps the ledger in the state folder. It's replaced whole, so readers need no lock.
import bytes
import crc
import error
import io
import ./journal
import ./ledger { Ledger }

// The file holds this mark, the ledger, its CRC-32 and the mark again. Earlier versions saved the
// bare ledger, and with a mark at each end, no changed byte can make a file pass for one of theirs.
const mark = "downsort"
const crc_size = 4

// Whatever may save the ledger holds this.
pub fn lock(state: Path) -> io.Lock {
  io.lock("{state}/", 0s) catch io.Error { reason: :busy, .. } {
    fail error.other("another downsort is using {state.display()}")
  }
}

// Fails if saving here could cost the owner a file. No journal is begun until there's a ledger, so
// only then can a power cut have torn one.
pub fn check_folder(state: Path) {
  journal.check_place(state, may_be_torn: io.exists("{state}/ledger"))
}

pub fn load(state: Path) -> Ledger {
  // If the sorter saves between these two reads, the ledger has all that the journal had.
  notes = journal.read(state)
  var loaded = read_saved(state)
  for note in notes {
    if note.batch == loaded.batch { loaded.note_attempt(note.file, note.attempt) }
  }

  loaded
}

fn read_saved(state: Path) -> Ledger {
  file: Path = "{state}/ledger"
  saved = io.read(file) catch io.Error { reason: :missing, .. } { return Ledger.new() }

  // Starting afresh would sort every file that the owner has dragged back.
  decode(saved) else fail error.other("{file.display()} is damaged")
}

pub fn save(state: Path, current: Ledger) {
  io.save_private("{state}/ledger", wrap(bytes.encode(current)))
  journal.discard(state)
}

fn decode(saved: [u8]) -> Ledger? { bytes.try_decode<Ledger>(try unwrap(saved)) }

fn wrap(body: [u8]) -> List<u8> {
  claim result.starts_with(mark) and unwrap(result) == body

  concat([mark, body, crc.crc32(0, body).be_bytes(), mark])
}

// Returns none if the file is damaged.
fn unwrap(saved: [u8]) -> [u8]? {
  if not saved.starts_with(mark) and not saved.ends_with(mark) { return saved }
  inner = try (try saved.strip_prefix(mark)).strip_suffix(mark)
  end = inner.size - crc_size
  sum = try inner.be32(end)
  if crc.crc32(0, inner[..end]) == sum { inner[..end] } else { none }
}

// No file that `wrap` makes is accepted once one of its bytes has changed.
pub proof fn changed_byte_is_refused(saved: [u8], body: [u8], at: Int, byte: u8) {
  require saved.size <= 1 << 48, saved.starts_with(mark), unwrap(saved) == body
  require 0 <= at < saved.size, byte != saved[at]
  claim unwrap(saved.with_item_at(at, byte)) is none

  // A changed mark leaves the other in place, and a changed CRC no longer matches.
  offset = at - mark.size
  if 0 <= offset < body.size { crc.crc32_shows_change(0, body, offset, byte) }
}
