// What the system's events say has left the downloads folder since the last look. A look can't show
// that, if the file has come back.
import system
import unix

// It knows each file by the names that it may have had at that look.
pub type Departures {
  pub readonly is_complete: Bool,  // false if any events were missed
  removed: Set<Text> = Set(),
  moved: Map<Int, List<Text>> = Map(),     // by the id that the two halves of a move share
  renamed: Map<Text, List<Text>> = Map(),  // by its new name
}

pub fn Departures.new() -> Departures { Departures { is_complete: true } }

// Starts from the events that came during a look, which may have seen a file before or after each.
pub fn Departures.during_look(changes: [unix.Change]) -> Departures {
  var departures = Departures.new()
  for change in changes {
    departures.note(change)
    name = system.decode_file_name(change.name)
    if edit departures.renamed.get(name) is some(former) { former.push_unique(name) }
  }

  departures
}

pub fn Departures.note_missed_events(edit self) { @is_complete = false }

// Takes in an event of the downloads folder.
pub fn Departures.note(edit self, change: unix.Change) {
  name = system.decode_file_name(change.name)
  match change.kind {
    :removed => @removed.extend(@renamed.swap_remove(name) else [name])  // or moved to another disk
    :moved_away => @moved[change.move_id] = @renamed.swap_remove(name) else [name]
    :moved_here => if @moved.swap_remove(change.move_id) is some(former) { @renamed[name] = former }
    :events_lost => @note_missed_events()
    else => {}
  }
}

pub fn Departures.names(self) -> Set<Text> {
  var names = copy @removed
  for _, former in @moved { names.extend(former) }
  names
}
