// How far an announced move has got.
import system { FileTime }

// A rename is only made this soon after a note of progress that's safely on the disk.
pub const sync_interval = 200ms

// How far from the time of its note a rename may set a ctime.
const rename_time = 200ms

// How a file gets to its new name. It's `found` if that name has the same bytes already.
pub type Method = renamed | copied | found

pub data Progress {
  name: Text,  // in the target folder
  method: Method,
  time: Moment,               // just before the latest rename
  arrived: FileTime? = none,  // the file's ctime, once it has its new name
  is_done: Bool = false,      // The whole move is safely on the disk.
}

pub fn Progress.has_moved(self) -> Bool {
  @is_done or (@method is :renamed and @arrived is not none)
}

pub fn Progress.may_have_set_aside(self) -> Bool {
  @method is not :renamed and @arrived is not none and not @is_done
}

pub type Attempt = announced | begun(Progress) | withdrawn

pub fn Attempt.is_done(self) -> Bool { self is :begun(progress) and progress.is_done }

// Whether it ended with the original's removal, and not with a rename.
pub fn Attempt.is_done_by_removal(self) -> Bool {
  self is :begun(progress) and progress.is_done and progress.method is not :renamed
}

// Whether this move gave the file that ctime, so that nobody has touched it since. `last_noted` is
// the time of the batch's last note.
pub fn Attempt.explains(self, changed: FileTime, last_noted: Moment?) -> Bool {
  if self is :begun(Progress { arrived: some(arrived), .. }) { return changed == arrived }
  @was_under_way(changed.moment(), last_noted)
}

pub fn Attempt.was_under_way(self, at: Moment, last_noted: Moment?) -> Bool {
  noted = match self {
    :begun(progress) => progress.time
    :announced => last_noted else return false
    :withdrawn => return false
  }

  // A power cut may have lost the notes that came after that one.
  noted - rename_time <= at <= noted + sync_interval + rename_time
}
