// Keeps the ledger in the state folder. It's replaced whole, so readers need no lock.
import bytes
import error
import io
import ./ledger { Ledger }

pub fn load(state: Path) -> Ledger {
  file: Path = "{state}/ledger"
  saved = io.read(file) catch io.Error { reason: :missing, .. } { return Ledger.new() }

  // Starting afresh would sort every file that the owner has dragged back.
  bytes.try_decode<Ledger>(saved) else fail error.other("{file.display()} is damaged")
}

pub fn save(state: Path, current: Ledger) {
  io.save_private("{state}/ledger", bytes.encode(current))
}
