import codec
import system { FakeDisk }

with Fs, Disk, FileInfo, FileControl = FakeDisk.new()

// The last version with no checksum saved this, after a.pdf was dragged back.
const earlier_ledger = """
  848da8b5c9abed46f46062c279061ae140981ff46b6ae4f72cf81885610ab8159f526abba9fd49446f776e6c6f61
  647349446f63756d656e7473011e646ece9f65640683232fdf30fcfa417845612e7064660162c279061ae140981f
  f46b6ae4f72cf81885df304f35b36cb2aef7fe45612e706466c0796449446f776e6c6f616473621b772f3e6b1b53
  4df4318400002f07e5b3fcfa02621b762f3e6b001f2311048396c0805c0160
  """

fn load_bytes(saved: [u8]) -> Ledger {
  Fs.write_file("state/ledger", saved)
  load("state")
}

fn load_earlier() -> Ledger {
  load_bytes(codec.from_hex(earlier_ledger.replace("\n", "")) else panic("it's hex"))
}

test "an earlier version's ledger opens" {
  expect load_earlier().corrections().map(found => "{found.file.name} to {found.to}")
    == ["a.pdf to Downloads"]
}

test "an earlier version's corrections keep their dates" {
  expect load_earlier().corrections().map(found => "{found.noticed}")
    == ["2027-01-06T12:11:35.844452Z"]
}

test "a ledger only loads as it was saved, and not with any other byte or cut short" {
  set_time_limit(120s)
  current = if each(false, true) { load_earlier() } else { Ledger.new() }
  io.make_folders("state")
  save("state", current)
  expect load("state") == current

  saved = io.read("state/ledger")
  at = each(0..saved.size)
  expect load_bytes(saved[..at]) fails error.Error { .. }
  for change in 1..=255 {
    var damaged = copy saved
    damaged[at] ^= u8(change)
    expect load_bytes(damaged) fails error.Error { .. }
  }
}
