// How far an announced move has got.
import system { FileTime }

// A rename is only made this soon after a note of progress that's safely on the disk.
pub const sync_interval = 200ms

// How a file gets to its new name. It's `found` if that name has the same bytes already.
pub type Method = renamed | copied | found

pub data Progress {
  name: Text,  // in the target folder
  method: Method,
  time: Moment,               // just before the latest rename
  arrived: FileTime? = none,  // the file's ctime, once it has its new name
  is_done: Bool = false,      // The whole move is safely on the disk.
}

pub type Attempt = announced | begun(Progress) | withdrawn

pub fn Attempt.is_done(self) -> Bool { self is :begun(progress) and progress.is_done }
