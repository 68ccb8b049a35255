// The event loop, which runs a pass of the sorter whenever inotify reports a change.
import error
import io
import system
import tasks
import unix
import ./folders { Folder }
import ./ledger_file
import ./partials
import ./sorter { Setup, Sorter }

// How long to gather events, so that a burst of them takes one pass.
const gathering_time = 200ms
const write_gathering_time = 3s

// A busy download reports changes without end, so catching up with them has to stop somewhere.
const catching_up_time = 50ms
const quiet_time = 5ms
const min_full_read = 200  // A read that leaves changes in the queue returns more than this.

type Watches { watcher: unix.Watcher, folders: Map<Int, Folder> }

// Sorts until the task is canceled, or a watched folder goes away.
pub fn run(setup: Setup) {
  _lock = ledger_file.lock(setup.state)

  // The watches begin before the first pass, so that nothing can arrive unseen between the two.
  watches = Watches.open(setup.watched.values())
  var worker = Sorter.open(setup)
  while not tasks.is_canceled() {
    var late = List<unix.Change>()
    wait = worker.pass(() => {
      late = watches.read_queued()
      late.filter(
        change => change.kind is :events_lost
          or watches.folders[change.id].name == setup.downloads.name
      )
    }) catch e {
      if not tasks.is_canceled() { Log.line("will try again: {e}") }
      sorter.retry_time
    }

    watches.wait_for_change(wait, late, edit worker)
  }

  as_cleanup(() => worker.close())
}

fn Watches.open(watched: [Folder]) -> Watches {
  watcher = match Watch.open() {
    :ok(opened) => opened
    :failed(reason) => fail error.other("can't watch folders: {reason}")
  }

  var by_id = Map<Int, Folder>()
  for folder in watched {
    match Watch.add(watcher, folder.path) {
      :ok(id) => by_id[id] = folder
      :failed(reason) => fail io.error(folder.path, reason)
    }
  }

  Watches { watcher, folders: by_id }
}

// `late` has the changes that came during the last pass, which the sorter already knows of.
fn Watches.wait_for_change(self, limit: Duration, late: [unix.Change], edit worker: Sorter) {
  @check_still_watched(late)
  var deadline = bring_forward(Clock.monotonic() + max(limit, gathering_time), late)
  while @report_changes(deadline - Clock.monotonic(), edit worker) is some(changes) {
    deadline = bring_forward(deadline, changes)
  }

  // If the program was paused, events may still be queued, and the pass has to know of them.
  deadline = Clock.monotonic() + gathering_time
  while Clock.monotonic() < deadline and @report_changes(1ms, edit worker) is not none {}
}

// Tells the sorter of the next changes, and returns them. Returns none if none came in time.
fn Watches.report_changes(self, limit: Duration, edit worker: Sorter) -> List<unix.Change>? {
  changes = match tasks.limit_waits(limit, () => Watch.read(@watcher)) {
    :ok(reported) => reported
    :timed_out | :canceled => return none
    :failed(reason) => fail error.other("can't watch folders: {reason}")
    :malformed => fail error.other("can't watch folders")
  }

  @check_still_watched(changes)
  for change in changes {
    if change.kind is :events_lost {
      worker.note_missed_events()
    } else {
      worker.note_change(@folders[change.id], change)
    }
  }

  changes
}

// Returns all the changes that were reported before this call, or else says that some were lost.
fn Watches.read_queued(self) -> List<unix.Change> {
  var changes = List<unix.Change>()
  deadline = Clock.monotonic() + catching_up_time
  loop {
    match tasks.limit_waits(quiet_time, () => Watch.read(@watcher)) {
      :ok(reported) => {
        // The two halves of a rename belong together.
        has_more = reported.size > min_full_read or reported.last()?.kind == :moved_away
        changes.append(reported)
        if Clock.monotonic() > deadline and not has_more { break }
      }
      :timed_out => break
      :canceled if not tasks.is_canceled() => {}  // The time was up before it could try.
      :canceled | :failed(_) | :malformed => {
        changes.push(unix.Change { id: -1, kind: :events_lost })
        break
      }
    }
  }

  changes
}

fn Watches.check_still_watched(self, changes: [unix.Change]) {
  ended = changes.first_where(change => change.kind is :watch_ended) else return
  fail error.other("{@folders[ended.id].path.display()} was moved, removed or unmounted")
}

fn bring_forward(deadline: MonotonicTime, changes: [unix.Change]) -> MonotonicTime {
  delay = changes.filter_map(change => delay_after(change)).min() else return deadline
  min(deadline, Clock.monotonic() + delay)
}

// Returns how soon a change needs a pass. A download reports thousands of writes, and mostly it's
// the close or the rename after them that matters.
fn delay_after(change: unix.Change) -> Duration? {
  if change.kind is not :written { return gathering_time }
  if partials.is_temporary(system.decode_file_name(change.name)) {
    none
  } else {
    write_gathering_time
  }
}
