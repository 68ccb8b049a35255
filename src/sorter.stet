// One pass of the sorter: look at the folders, update the ledger, and move what's ready.
import io
import tasks
import ./folders { Folder, Listing }
import ./ledger { Ledger }
import ./ledger_file
import ./moves
import ./partials
import ./rules { Rule }
import ./sightings { Sighting }

// How long to wait after a failure, and the longest time between two passes.
pub const retry_time = 1m

pub data Setup {
  downloads: Folder,
  watched: Map<Text, Folder>,  // every folder by its name, including `downloads`
  rules: List<Rule>,
  settle: Duration,
  state: Path,
} where rules.all(rule => watched.has(rule.folder))

data Move { seen: Sighting, to: Text }

pub type Sorter {
  setup: Setup,
  ledger: Ledger,
  saved: Ledger? = none,  // what the disk is known to hold
  listings: Map<Text, Listing>,
  // When each download that looks finished may move, if it stays as it is until then.
  due: Map<Text, MonotonicTime> = Map(),
  // The downloads that the system has reported as moved away since the last look.
  moved_away: Set<Text> = Set(),
}

pub fn Sorter.open(setup: Setup) -> Sorter {
  moves.clean_up(setup.downloads)
  listings = Map.of(setup.watched.keys(), name => (name, Listing {}))
  Sorter { setup, ledger: ledger_file.load(setup.state), listings }
}

// Returns how soon the next pass is needed, if nothing changes meanwhile.
pub fn Sorter.pass(edit self) -> Duration {
  // Only what was planned is moved, and only once the ledger has been saved.
  claim before moves.move(seen, _, _) {
    Sorter.save returned _
      and last Sorter.plan returned planned
      and planned.0.any(move => move.seen == seen)
  }

  @look()
  (ready, wait) = @plan(Clock.monotonic())
  for move in ready { @ledger.announce_move(move.seen, move.to) }
  @save()

  for move in ready {
    if tasks.is_canceled() { @ledger.withdraw_move(move.seen.id) } else { @carry_out(move) }
  }

  if ready.is_empty() { wait } else { 0s }
}

pub fn Sorter.note_moved_away(edit self, folder: Folder, name: Str) {
  if folder.name == @setup.downloads.name { @moved_away.add(name) }
}

// Records how the last moves ended.
pub fn Sorter.close(edit self) {
  @look()
  @save()
}

fn Sorter.look(edit self) {
  var listings = Map<Text, Listing>(), look = List<Sighting>()
  for name, folder in @setup.watched {
    listings[name] = folder.list(@listings[name])
    look.append(listings[name].files.values())
  }

  downloads = @setup.downloads.name
  @ledger.observe(look, downloads, Clock.now())
  @note_returns(@listings[downloads], listings[downloads])
  @due = @due_times(@listings[downloads], listings[downloads], Clock.monotonic())
  @listings = listings
}

fn Sorter.note_returns(edit self, before: Listing, after: Listing) {
  for name in replace(edit @moved_away, Set()) {
    earlier = before.files.get(name) else continue
    seen = after.files.get(name) else continue

    // If the ctime is the same, the report was about an earlier file of this name.
    if seen.changed == earlier.changed { continue }
    if seen.id == earlier.id or seen.fingerprint() == earlier.fingerprint() {
      @ledger.note_return(seen.id)
    }
  }
}

fn Sorter.due_times(
  self,
  before: Listing,
  after: Listing,
  now: MonotonicTime,
) -> Map<Text, MonotonicTime> {
  // No placeholder, partial file or file with a companion is ever due.
  claim every name, _ in result {
    after.files.get(name) is some(file)
      and file.facts.size > 0
      and not partials.is_temporary(name)
      and not after.awaited.has(name)
  }

  var due = Map<Text, MonotonicTime>()
  for name, seen in after.files {
    if not partials.looks_finished(name, seen.facts.size, after.awaited) { continue }
    earlier = if before.files.get(name) == seen { @due.get(name) } else { none }
    due[name] = earlier else (now + @setup.settle)
  }

  due
}

// Returns the moves to make now, and how long it is until the next one is due.
fn Sorter.plan(self, now: MonotonicTime) -> (List<Move>, Duration) {
  claim if succeeds {
    every move in result.0 { @ledger.may_sort(move.seen) }
  }

  downloads = @setup.downloads
  var ready = List<Move>(), wait = retry_time
  for name, due in @due {
    seen = @listings[downloads.name].files[name]
    if not @ledger.may_sort(seen) { continue }
    to = rules.choose_folder(@setup.rules, seen.facts) else continue
    if to == downloads.name { continue }

    if due > now {
      wait = min(wait, due - now)
    } else if downloads.is_at_rest(seen) {
      ready.push(Move { seen, to })
    }
  }

  (ready, wait)
}

fn Sorter.save(edit self) {
  if @saved == @ledger { return }

  // If a power cut undid a move that the ledger had recorded, it would look like a drag back. The
  // downloads folder is last, so that a file's new name is on the disk before its old one is off.
  for name, folder in @setup.watched {
    if name != @setup.downloads.name { io.sync(folder.path) }
  }

  io.sync(@setup.downloads.path)

  @saved = none  // A save that fails may leave either version.
  ledger_file.save(@setup.state, @ledger)
  @saved = @ledger
}

fn Sorter.carry_out(edit self, move: Move) {
  name = move.seen.facts.name
  new_name = moves.move(move.seen, @setup.downloads, @setup.watched[move.to]) catch e {
    match e {
      moves.Disturbed(_) => @ledger.withdraw_move(move.seen.id)
      io.Error(cause) => {
        // The file may have moved all the same, so the announcement stands until the next look.
        Log.line("couldn't move {name} to {move.to}: {cause}")
        @due[name] = Clock.monotonic() + retry_time
      }
    }

    return
  }

  @ledger.confirm_move(move.seen.id)
  Log.line("sorted {name} -> {move.to}/{new_name}")
}
