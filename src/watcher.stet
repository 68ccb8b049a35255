// The event loop, which runs a pass of the sorter whenever inotify reports a change.
import error
import io
import system
import tasks
import unix
import ./folders { Folder }
import ./ledger_file
import ./partials
import ./sorter { Setup, Sorter }

// How long to gather events, so that a burst of them takes one pass.
const gathering_time = 200ms
const write_gathering_time = 3s

type Watches { watcher: unix.Watcher, folders: Map<Int, Folder> }

// Sorts until the task is canceled, or a watched folder goes away.
pub fn run(setup: Setup) {
  _lock = ledger_file.lock(setup.state)

  // The watches begin before the first pass, so that nothing can arrive unseen between the two.
  watches = Watches.open(setup.watched.values())
  var worker = Sorter.open(setup)
  while not tasks.is_canceled() {
    wait = worker.pass() catch e {
      if not tasks.is_canceled() { Log.line("will try again: {e}") }
      sorter.retry_time
    }

    watches.wait_for_change(wait, edit worker)
  }

  as_cleanup(() => worker.close())
}

fn Watches.open(watched: [Folder]) -> Watches {
  watcher = match Watch.open() {
    :ok(opened) => opened
    :failed(reason) => fail error.other("can't watch folders: {reason}")
  }

  var by_id = Map<Int, Folder>()
  for folder in watched {
    match Watch.add(watcher, folder.path) {
      :ok(id) => by_id[id] = folder
      :failed(reason) => fail io.error(folder.path, reason)
    }
  }

  Watches { watcher, folders: by_id }
}

fn Watches.wait_for_change(self, limit: Duration, edit worker: Sorter) {
  var deadline = Clock.monotonic() + max(limit, gathering_time)
  while @report_changes(deadline - Clock.monotonic(), edit worker) is some(changes) {
    for change in changes {
      if delay_after(change) is some(delay) { deadline = min(deadline, Clock.monotonic() + delay) }
    }
  }

  // If the program was paused, events may still be queued, and the pass has to know of them.
  deadline = Clock.monotonic() + gathering_time
  while Clock.monotonic() < deadline and @report_changes(1ms, edit worker) is not none {}
}

// Tells the sorter of the next changes, and returns them. Returns none if none came in time.
fn Watches.report_changes(self, limit: Duration, edit worker: Sorter) -> List<unix.Change>? {
  changes = match tasks.limit_waits(limit, () => Watch.read(@watcher)) {
    :ok(reported) => reported
    :timed_out | :canceled => return none
    :failed(reason) => fail error.other("can't watch folders: {reason}")
    :malformed => fail error.other("can't watch folders")
  }

  for change in changes {
    match change.kind {
      :watch_ended =>
        fail error.other("{@folders[change.id].path.display()} was moved, removed or unmounted")
      :events_lost => worker.note_missed_events()
      else => worker.note_change(@folders[change.id], change)
    }
  }

  changes
}

// Returns how soon a change needs a pass. A download reports thousands of writes, and mostly it's
// the close or the rename after them that matters.
fn delay_after(change: unix.Change) -> Duration? {
  if change.kind is not :written { return gathering_time }
  if partials.is_temporary(system.decode_file_name(change.name)) {
    none
  } else {
    write_gathering_time
  }
}
