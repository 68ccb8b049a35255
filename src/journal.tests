import system { FakeDisk }
import tasks

with Fs, Disk, FileInfo, FileControl = FakeDisk.new()

// Notes moves that begin 70 ms apart, and returns the time of the last.
fn note_moves(count: Int) -> Moment {
  io.make_folders("state")
  var written = Journal.new("state", 1)
  for inode in 0..count {
    _ = tasks.sleep(70ms)
    written.aim(:born(inode, 0), "a", is_numbered: false)
    written.note_intent(:renamed)
    _ = written.finish()
  }

  Clock.now()
}

test "a journal that's torn or damaged gives just the notes before that point" {
  _ = note_moves(2)
  (notes, saved) = (read("state"), io.read("state/journal"))
  expect notes.count(note => note.attempt.is_done()) == 2

  at = each(0..saved.size)
  var damaged = copy saved
  if each(false, true) { damaged.truncate(at) } else { damaged[at] ^= 1 }
  io.save("state/journal", damaged)
  kept = read("state")
  size = kept.sum(note => encode(note).size)
  expect kept == notes[..kept.size] and size <= at < size + encode(notes[kept.size]).size
}

test "a power cut leaves a note from just before the last move" {
  last_move = note_moves(each(1..10))
  Disk.restart(each(0..10))
  expect read("state").last()?.attempt is some(:begun(progress))
    and last_move - progress.time < attempts.sync_interval
}
