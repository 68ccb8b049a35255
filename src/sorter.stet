// One pass of the sorter: look at the folders, update the ledger, and move what's ready.
part looking, undoing

import error
import io
import printf
import tasks
import unix
import ./batches { Batch }
import ./departures { Departures }
import ./folders { Folder, Listing }
import ./history { Move, Selection }
import ./ledger { Ledger }
import ./ledger_file
import ./looks { Look, Scope }
import ./moves { Errand }
import ./partials
import ./reading { Unreadable }
import ./rules { Rule }
import ./sightings { FileId, Place, Sighting }

// How long to wait after a failure, and the longest time between two passes.
pub const retry_time = 1m

pub data Setup {
  downloads: Folder,
  watched: Map<Text, Folder>,  // every folder by its name, including `downloads`
  rules: List<Rule>,
  settle: Duration,
  state: Path,
}
  where rules.all(rule => watched.has(rule.folder))
    and watched.all((name, folder) => folder.name == name)

fn Setup.folder_names(self) -> Set<Text> { Set.of(@watched.keys()) }

data PlannedMove { seen: Sighting, to: Text }

pub type Sorter {
  setup: Setup,
  ledger: Ledger,
  saved: Ledger? = none,  // what the disk is known to hold
  listings: Map<Text, Listing>,
  // When each download that looks finished may move, if it stays as it is until then.
  due: Map<Text, MonotonicTime> = Map(),
  departures: Departures = Departures.new(),
}
  // No placeholder, partial file or file with a companion is ever due.
  claim every name, _ in @due {
    @listings.get(@setup.downloads.name) is some(listing)
      and listing.files.get(name) is some(seen)
      and listing.has_finished(seen)
  }

pub fn Sorter.open(setup: Setup) -> Sorter {
  // Nothing is touched if the ledger is damaged, or the owner has a file named like the journal.
  claim before moves.clean_up(_, _, _) {
    ledger_file.load returned _ and ledger_file.check_folder returned _
  }

  var opened = Sorter.load(setup)
  opened.ledger.note_watched(setup.folder_names())
  opened.clean_up(_ => true)
  opened
}

// It may put a file back, so it has to come before the ledger takes in a look. It only does so if
// it `can_search` the folder where the file's copy should be.
fn Sorter.clean_up(self, can_search: fn(Str) -> Bool) {
  watched = @setup.watched.values()
  for folder in watched {
    moves.clean_up(folder, watched, stat => {
      place = try @ledger.expected_place_of(stat)
      if can_search(place.folder) { some(place.name) } else { none }
    })
  }
}

fn Sorter.load(setup: Setup) -> Sorter {
  ledger_file.check_folder(setup.state)
  loaded = ledger_file.load(setup.state)
  listings = Map.of(setup.watched.keys(), name => (name, Listing.new()))
  var opened = Sorter { setup, ledger: loaded, listings }
  opened.note_missed_events()
  opened
}

// Returns how soon the next pass is needed, if nothing changes meanwhile. `catch_up` gives the
// events of the downloads folder that haven't been noted yet.
pub fn Sorter.pass(edit self, catch_up: fn() -> List<unix.Change>) -> Duration {
  // Only what was planned is moved, and only once the ledger has been saved.
  claim before moves.move(seen, _, _, _) {
    Sorter.save returned _
      and last Sorter.plan returned planned
      and planned.0.any(move => move.seen == seen)
  }

  // A file is only moved if this pass listed it in the downloads folder as finished.
  claim before moves.move(seen, source, _, _) {
    source.name == (old @setup).downloads.name
      and any Folder.list(folder, _, _) returned listing {
        folder.name == source.name and listing.has_finished(seen)
      }
  }

  // It goes where the rules say, and the saved ledger already knows that move for the sorter's own.
  claim before moves.move(seen, _, target, _) {
    rules.choose_folder((old @setup).rules, seen.facts) == target.name
      and any Sorter.save(sorter) returned _ {
        sorter.saved is some(saved) and saved.expects_move(seen.id, target.name)
      }
  }

  @look(catch_up)
  (ready, wait) = @plan(Clock.monotonic())
  for at, move in ready {
    invariant every done in ready[..at] { @ledger.expects_move(done.seen.id, done.to) }
    invariant every other in ready {
      @ledger.may_sort(other.seen) or @ledger.expects_move(other.seen.id, other.to)
    }

    @ledger.announce_move(move.seen, move.to)
  }

  @save() catch e {
    // If the announcements stood, any change to these files would look like a drag back.
    for move in ready { @ledger.note_attempt(move.seen.id, :withdrawn) }
    fail e
  }

  var batch = Batch.new(@setup.state, @ledger.batch, @setup.watched.values())
  for move in ready {
    if tasks.is_canceled() {
      @ledger.note_attempt(move.seen.id, :withdrawn)
    } else {
      @carry_out(move, edit batch)
    }
  }

  if ready.is_empty() { wait } else { 0s }
}

pub fn Sorter.note_change(edit self, folder: Folder, change: unix.Change) {
  if folder.name == @setup.downloads.name { @departures.note(change) }
}

pub fn Sorter.note_missed_events(edit self) { @departures.note_missed_events() }

// Records how the last moves ended.
pub fn Sorter.close(edit self) {
  @note_missed_events()
  @look(() => [])
  @save()
}

fn Sorter.due_times(
  self,
  before: Listing,
  after: Listing,
  now: MonotonicTime,
) -> Map<Text, MonotonicTime> {
  claim every name, _ in result {
    after.files.get(name) is some(seen) and after.has_finished(seen)
  }

  // A file that's new or has changed has the whole settle time to wait.
  claim every name, time in result {
    time == now + @setup.settle
      or (before.files.get(name) is some(known)
        and after.files.get(name) is some(seen)
        and known.is_unchanged_in(seen)
        and @due.get(name) == time)
  }

  var due = Map<Text, MonotonicTime>()
  for name, seen in after.files {
    if not partials.looks_finished(name, seen.facts.size, after.awaited) { continue }
    is_unchanged = before.files.get(name) is some(known) and known.is_unchanged_in(seen)
    earlier = if is_unchanged { @due.get(name) } else { none }
    due[name] = earlier else (now + @setup.settle)
  }

  due
}

// Returns the moves to make now, and how long it is until the next one is due.
fn Sorter.plan(self, now: MonotonicTime) -> (List<PlannedMove>, Duration) {
  claim if succeeds {
    every move in result.0 { @ledger.may_sort(move.seen) }
  }

  claim if succeeds {
    every move in result.0 {
      @due.get(move.seen.facts.name) is some(time)
        and time <= now
        and @listings.get(@setup.downloads.name) is some(listing)
        and listing.has_finished(move.seen)
        and not listing.troubles.has(move.seen.facts.name)
        and rules.choose_folder(@setup.rules, move.seen.facts) == move.to
    }
  }

  claim if succeeds {
    every first in result.0 {
      every second in result.0 { first.seen.id != second.seen.id or first.to == second.to }
    }
  }

  downloads = @setup.downloads
  has_trouble = @listings.any((_, listing) => not listing.troubles.is_empty())
  var ready = List<PlannedMove>(), wait = if has_trouble { folders.reread_time } else { retry_time }
  for name, due in @due {
    seen = @listings[downloads.name].files[name]
    if not @ledger.may_sort(seen) or @listings[downloads.name].troubles.has(name) { continue }
    to = rules.choose_folder(@setup.rules, seen.facts) else continue
    if to == downloads.name { continue }

    if due > now {
      wait = min(wait, due - now)
      continue
    }

    // A failure mustn't stop the other moves. This file's own checks again, and deals with it.
    may_be_at_rest = downloads.is_at_rest(seen) catch _ { true }
    if may_be_at_rest { ready.push(PlannedMove { seen, to }) }
  }

  (ready, wait)
}

fn Sorter.save(edit self) {
  claim if succeeds { @saved == @ledger }

  // It only counts a ledger as saved once that one has been written.
  claim if @saved is some(saved) {
    old @saved == saved or (last ledger_file.save(_, written) returned _ and written == saved)
  }

  if @saved == @ledger { return }

  // If a power cut undid a move that the ledger had recorded, it would look like a drag back. The
  // downloads folder is last, so that a file's new name is on the disk before its old one is off.
  for name, folder in @setup.watched {
    if name != @setup.downloads.name { io.sync(folder.path) }
  }

  io.sync(@setup.downloads.path)

  @saved = none  // A save that fails may leave either version.
  ledger_file.save(@setup.state, @ledger)
  @saved = @ledger
}

fn Sorter.carry_out(edit self, move: PlannedMove, edit batch: Batch) {
  name = move.seen.facts.name
  (source, target) = (@setup.downloads, @setup.watched[move.to])
  new_name = make_move(edit @ledger, move.seen, source, target, :file_away, edit batch) catch e {
    match e {
      moves.Disturbed(_) => {}
      Unreadable(failure) => {
        @listings[@setup.downloads.name].note_trouble(name, failure)
        Log.line("{failure}")
      }
      io.Error(cause) => {
        Log.line("couldn't move {name} to {move.to}: {cause}")
        if edit @due.get(name) is some(due) { due = Clock.monotonic() + retry_time }
      }
    }

    return
  }

  Log.line("sorted {name} -> {move.to}/{new_name}")
}

// Makes an announced move or undo, tells the ledger how it ended, and returns the file's new name.
fn make_move(
  edit ledger: Ledger,
  seen: Sighting,
  source: Folder,
  target: Folder,
  errand: Errand,
  edit batch: Batch,
) -> Text {
  name = moves.move(seen, source, target, errand, edit batch) catch e {
    // After an error of the disk's, the file may have moved all the same, so the announcement
    // stands until the next look.
    attempt = if e is io.Error(_) {
      batch.journal.so_far(seen.id)
    } else {
      batch.journal.withdraw(seen.id)
    }

    ledger.note_attempt(seen.id, attempt)
    fail e
  }

  ledger.note_attempt(seen.id, batch.journal.finish())
  name
}
