// A plain model of the owner's files. It's told what the owner does, so it knows where each file
// should be and which moves were corrections. The real program has to work that out from the disk.
//
// Some steps can't be followed while the sorter is off, as NOTES.md says, so the model turns it on
// before those. It makes no copies of a file either. The other scenes have examples of both.
import file_details
import io
import server/scenarios { CommandResult, HostProcess, main_host, read_file, run_command, wait }
import ./helpers/commands { listed_corrections, listed_moves }
import ./helpers/machine { DiskKind, on_machine, with_disk }

// Pictures is on a disk of its own.
table Folder | label: Str  | is_watched: Bool {
  downloads  | "Downloads" | true
  documents  | "Documents" | true
  pictures   | "Pictures"  | true
  taxes      | "Taxes"     | true
  unwatched  | "unwatched" | false
}

// There are few names, so that they often repeat.
type Name = a | b_jpg | unused

// A save is an editor's, which replaces the file with a new one.
type Action = drag(to: Folder) | rename(Name) | edit_in_place | save | delete
type Contents = pdf | text | empty
type Fetcher = firefox | chrome | aria2

type Step =
  | download(Name, Contents)  // If it's empty or has a companion, it's a placeholder.
  | begin(Name, Fetcher)      // A partial file appears.
  | finish(partial: u8)       // It's renamed to its final name, over any placeholder.
  | discard(partial: u8)      // It's removed, as a control file is when its download is done.
  | act(file: u8, Action)
  | stop_or_start
  | undo  // The sorter is stopped, and all of its moves are selected.

type Steps = List<Step> where it.size <= 20

data Place { folder: Folder, name: Text }

// What the disk knows a file by. With birth times, the name is no part of it.
data Identity { inode: Int, name: Text? }

// A file as the sorter last saw it, and what has happened to it since.
data LastSeen {
  place: Place,
  identity: Identity,
  was_unsorted: Bool,
  was_at_last_look: Bool = true,
  is_moved: Bool = false,
  is_edited: Bool = false,
  has_new_inode: Bool = false,
}

data File {
  place: Place,
  contents: Text,
  is_unsorted: Bool = true,  // Nobody has moved it from the downloads folder.
  is_deleted: Bool = false,
  seen: LastSeen? = none,
  correction: Text? = none,
  recent_correction: Text? = none,  // the same, if the sorter only noticed it in this step
  identities: List<Identity> = [],  // all that it has been seen with
}

data Partial { name: Text, final_name: Text }

// One of the sorter's moves, and what the owner has done with its file since.
data Line {
  file: Int,
  name: Text,
  put: Place,
  last_seen: Place?,
  is_undone: Bool = false,
  is_touched: Bool = false,
  was_seen_away: Bool = false,  // A look didn't find it in that folder.
}

data Model {
  kind: DiskKind,
  files: List<File> = [],
  partials: List<Partial> = [],
  lines: List<Line> = [],
}

fn Fetcher.partial_for(self, final_name: Str) -> Partial {
  stem = final_name.trim_suffix(".jpg")
  name = match self {
    :firefox => "{stem}.Xk3_a9Qz{final_name[stem.size..]}.part"
    :chrome => "{final_name}.crdownload"
    :aria2 => "{final_name}.aria2"
  }

  Partial { name, final_name }
}

fn Place.path(self) -> Path { "./{@folder.label}/{@name}" }

fn Place.label(self) -> Text { "{@folder.label}/{@name}" }

fn Line.describe(self) -> Text {
  move = "{@name} -> {@put.label()}"
  if @is_undone { return "{move}  (undone)" }
  place = @last_seen else return "{move}  (gone)"
  if place == @put { move } else { "{move}  (now {place.label()})" }
}

fn Line.reason_to_leave(self) -> Str? {
  if @last_seen is none { return "gone" }
  if @was_seen_away { return "moved by hand" }
  if @is_touched { "changed" } else { none }
}

fn is_between_disks(from: Folder, to: Folder) -> Bool { (from is :pictures) != (to is :pictures) }

fn File.is_in_sight(self) -> Bool { not @is_deleted and @place.folder.is_watched }

// Where the sorter should move the file now, if anywhere.
fn Model.destination(self, file: File) -> Folder? {
  if file.is_deleted or not file.is_unsorted or file.contents.is_empty() { return none }
  if @partials.any(partial => partial.final_name == file.place.name) { return none }
  if file.place.name.ends_with(".jpg") { return :pictures }
  if file.contents.starts_with("%PDF") { :documents } else { none }
}

fn Model.spell(self, name: Name, number: Int) -> Text {
  // A file with the inode and name of another is taken for it, which ledger.tests tries.
  unique_part = if name is :unused or @kind is :reusing_inodes { "{number}" } else { "" }
  if name is :b_jpg { "b{unique_part}.jpg" } else { "a{unique_part}" }
}

fn Model.is_taken(self, place: Place) -> Bool {
  @files.any(file => not file.is_deleted and file.place == place)
}

fn Model.free_place(self, folder: Folder, name: Str) -> Place {
  (stem, extension) = if name.strip_suffix(".jpg") is some(stem) {
    (stem, ".jpg")
  } else {
    (name, "")
  }

  var place = Place { folder, name }, number = 1
  while @is_taken(place)
      or (folder is :downloads and @partials.any(partial => partial.final_name == place.name)) {
    number += 1
    place.name = "{stem} ({number}){extension}"
  }

  place
}

// Returns the position of a file that still exists.
fn Model.pick(self, choice: u8) -> Int? {
  var existing = List<Int>()
  for at, file in @files {
    if not file.is_deleted { existing.push(at) }
  }

  if existing.is_empty() { none } else { existing[Int(choice) % existing.size] }
}

fn Model.pick_partial(self, choice: u8) -> Partial? {
  if @partials.is_empty() { none } else { @partials[Int(choice) % @partials.size] }
}

// One file before and after a step.
data Change {
  at: Int,
  before: File?,
  after: File,
  is_replaced: Bool = false,
  finished: Partial? = none,
}

// Returns none for a step that can't be taken. `number` gives each step contents of its own.
fn Model.change_for(self, step: Step, number: Int) -> Change? {
  match step {
    :stop_or_start | :undo | :begin(_, _) | :discard(_) => none
    :download(name, kind) => {
      place = Place { folder: :downloads, name: @spell(name, number) }
      if @is_taken(place) { return none }
      contents = match kind {
        :pdf => "%PDF {number}"
        :text => "text {number}"
        :empty => ""
      }

      Change { at: @files.size, before: none, after: File { place, contents } }
    }
    :finish(choice) => {
      finished = try @pick_partial(choice)
      place = Place { folder: :downloads, name: finished.final_name }
      at = @files.find_where(file => not file.is_deleted and file.place == place) else @files.size
      before = @files.get(at)
      after = match before {
        some(placeholder) => try @file_after(placeholder, :save, number)
        none => File { place, contents: "%PDF {number}" }
      }

      Change { at, before, after, is_replaced: true, finished }
    }
    :act(choice, action) => {
      at = try @pick(choice)
      after = try @file_after(@files[at], action, number)
      if after.place != @files[at].place and @is_taken(after.place) { return none }
      Change { at, before: @files[at], after, is_replaced: action is :save }
    }
  }
}

fn Model.file_after(self, before: File, action: Action, number: Int) -> File? {
  var file = before
  match action {
    :drag(to) => (file.place.folder, file.is_unsorted) = (to, false)
    :rename(name) => file.place.name = @spell(name, number)
    :edit_in_place | :save => file.contents = "%PDF {number}"
    :delete => file.is_deleted = true
  }

  if action is :drag(_) | :rename(_) and file.place == before.place { return none }

  // An empty file with a new identity is like any other.
  is_renewed = action is :rename(_) or is_between_disks(before.place.folder, file.place.folder)
  if before.contents.is_empty() and is_renewed { return none }

  // Out of sight, an edit and a change of disks leave nothing to know a file by.
  is_edited = file.contents != before.contents
  if is_edited and not before.is_in_sight() { return none }

  if edit file.seen is some(seen) {
    if is_edited { seen.is_edited = true }
    if file.place != before.place { seen.is_moved = true }
    if action is :save or is_between_disks(before.place.folder, file.place.folder) {
      seen.has_new_inode = true
    }
  }

  file
}

fn Model.with_change(self, change: Change) -> Model {
  var changed = self
  changed.partials.retain(partial => change.finished != partial)
  for edit line in changed.lines {
    if line.file == change.at { line.is_touched = true }
  }

  if change.before is none {
    changed.files.push(change.after)
  } else {
    changed.files[change.at] = change.after
  }

  changed
}

// Whether a look at the folders can tell what has happened since the last one. These are the cases
// that NOTES.md leaves out. The sorter is turned on before a step that would lead to one.
fn Model.can_be_told(self) -> Bool {
  @files.all(file => {
    file.is_traceable() and not @files.any(other => other != file and @may_confuse(file, other))
  })
}

fn File.is_traceable(self) -> Bool {
  seen = @seen else return @is_unsorted
  is_back =
    seen.was_unsorted and seen.was_at_last_look and not @is_unsorted and @place.folder is :downloads
  looks_renamed = is_back and @place != seen.place
  not looks_renamed and not (seen.is_moved and seen.is_edited)
}

// Whether `file` may be taken for an edited version of `other`.
fn Model.may_confuse(self, file: File, other: File) -> Bool {
  last = other.seen else return false
  if not last.was_at_last_look or file.is_deleted { return false }

  is_missing = last.has_new_inode or not other.is_in_sight()
  is_new = file.seen?.has_new_inode else true
  if @kind is :reusing_inodes and is_missing and is_new and file.is_unsorted { return true }

  has_taken_name = file.place.name == last.place.name and (is_new or file.seen?.place != file.place)
  may_be_backup = other.place.folder == file.place.folder and other.place != last.place
  has_taken_name and (is_missing or may_be_backup)
}

fn Model.identity_at(self, place: Place) -> Identity {
  inode = machine.metadata_of(place.path()).inode
  Identity { inode, name: if @kind is :with_birth_times { none } else { some(place.name) } }
}

fn Model.note_seen(edit self, at: Int) {
  file = @files[at]
  identity = @identity_at(file.place)

  // A file with an identity that had gone may have been taken away and brought back.
  if file.seen?.identity != identity and file.identities.has(identity) {
    @files[at].is_unsorted = false
  }

  // So may one that was only renamed, and then renamed back.
  if file.seen is some(seen) and seen.is_moved and seen.place == file.place {
    @files[at].is_unsorted = false
  }

  @files[at].identities.push(identity)
  @files[at].seen = LastSeen { place: file.place, identity, was_unsorted: @files[at].is_unsorted }
}

// Records the owner's moves, as the sorter should when it looks at the folders.
fn Model.look(edit self) {
  for edit line in @lines {
    file = @files[line.file]
    line.last_seen = if file.is_in_sight() { some(file.place) } else { none }
    if line.last_seen?.folder != line.put.folder { line.was_seen_away = true }
  }

  for at in 0..@files.size {
    if not @files[at].is_in_sight() {
      if edit @files[at].seen is some(seen) { seen.was_at_last_look = false }
      continue
    }

    file = @files[at]
    if file.seen is some(seen) and seen.place.folder != file.place.folder {
      // A file that comes back with a new identity looks like one that was fetched again.
      if seen.was_at_last_look or seen.identity == @identity_at(file.place) {
        route = "{seen.place.folder.label} -> {file.place.folder.label}"
        @files[at].correction = "{route}  {file.place.name} ({file.contents.size} bytes)"
        @files[at].recent_correction = @files[at].correction
      }
    }

    @note_seen(at)
  }
}

fn Model.sort(edit self) {
  for at in List.filled_by(@files.size, at => at).sorted_by(at => copy @files[at].place.name) {
    file = @files[at]
    folder = @destination(file) else continue
    (@files[at].place, @files[at].is_unsorted) = (@free_place(folder, file.place.name), false)
    @note_seen(at)
    put = @files[at].place
    @lines.push(Line { file: at, name: file.place.name, put, last_seen: put })
  }
}

// Undoes every move, in the model and on the machine.
fn Model.undo(edit self) {
  @look()
  var expected = "", undone = List<Int>(), removed = List<Place>()
  for at in 0..@lines.size {
    line = @lines[at]
    if line.is_undone { continue }
    if line.reason_to_leave() is some(reason) {
      expected += "left {line.put.label()}: {reason}\n"
      continue
    }

    if line.put.folder is :pictures { removed.push(line.put) }
    place = @free_place(:downloads, line.name)
    (@files[line.file].place, @lines[at].is_undone) = (place, true)
    expected += "{line.put.label()} -> {place.name}\n"
    undone.push(line.file)
  }

  printed = @run_undo(removed)
  expect printed.exit_code == 0
    and printed.stdout == if expected == "" { "No moves.\n" } else { expected }
  for at in undone {
    @note_seen(at)
    @files[at].is_unsorted = true
    if edit @files[at].seen is some(seen) { seen.was_unsorted = true }
  }
}

fn Model.expect_to_match_machine(self) {
  existing = @files.filter(file => not file.is_deleted)
  for folder in Folder.all {
    here = existing.filter(file => file.place.folder == folder)
    on_machine(() => {
      names = io.list_names("./{folder.label}").filter(name => name != keepsakes)
      partials = if folder is :downloads { @partials.map(partial => partial.name) } else { [] }
      expect names == (here.map(file => file.place.name) + partials).sorted()
      for file in here { expect io.read_text(file.place.path()) == file.contents }
    })
  }

  expect listed_moves() == @lines.map(line => line.describe())
  expect listed_corrections().sorted() == @files.filter_map(file => file.correction).sorted()

  // A step takes about ten seconds.
  expect listed_corrections("--since 15s").sorted()
    == @files.filter_map(file => file.recent_correction).sorted()
}

// Gives the sorter time to act, if it's on, and compares the machine with the model.
fn Model.wait_and_compare(edit self, is_on: Bool) {
  if is_on { @look() }
  for file in @files {
    if is_on and @destination(file) == :pictures { @keep_inode(file.place) }
  }

  wait(10s)
  if is_on { @sort() }
  @expect_to_match_machine()
  for edit file in @files { file.recent_correction = none }
}

const keepsakes = "keepsakes"

// Links a file that's about to go into an unwatched subfolder, so that no other can get its inode.
fn Model.keep_inode(self, place: Place) {
  if @kind is :reusing_inodes { return }
  folder: Path = "./{place.folder.label}/{keepsakes}"
  link: Path = "{folder}/{@identity_at(place).inode}"
  on_machine(() => {
    io.make_folders(folder)
    file_details.make_hard_link(place.path(), link)
  })
}

// A link would count as a change, so the inodes that an undo frees are held open, and then used up.
fn Model.run_undo(self, removed: [Place]) -> CommandResult {
  var printed = CommandResult {}, inodes = Set<Int>()
  folder: Path = "Pictures/{keepsakes}"
  on_machine(() => {
    io.make_folders(folder)
    var held = List<io.File>()
    for place in removed {
      if @kind is not :reusing_inodes { held.push(io.open(place.path())) }
    }

    printed = run_command("undo {machine.watched_names.join(" ")} --name *")
    for file in held { inodes.add(file.stat().inode) }
  })

  on_machine(
    () => while not inodes.is_empty() {
      filler = io.create_new("{folder}/filler {io.list_names(folder).size}", none)
      _ = inodes.swap_remove(filler.stat().inode)
    }
  )

  printed
}

fn Model.make_on_machine(self, change: Change) {
  after = change.after
  if change.before is some(before) {
    if after.is_deleted
        or change.is_replaced
        or is_between_disks(before.place.folder, after.place.folder) {
      @keep_inode(before.place)
    }

    if after.is_deleted { return on_machine(() => io.remove(before.place.path())) }
    if after.place != before.place { return machine.drag(before.place.path(), after.place.path()) }
  }

  on_machine(() => {
    if change.finished is some(partial) {
      io.save("Downloads/{partial.name}", after.contents)
      io.rename("Downloads/{partial.name}", after.place.path())
    } else if change.before is none or change.is_replaced {
      io.save(after.place.path(), after.contents)  // This renames a new file over any that's there.
    } else {
      io.open_to_write(after.place.path()).write_at(0, after.contents)
    }
  })
}

// Takes a step of the owner's or a browser's, in the model and on the machine.
fn Model.take_step(edit self, step: Step, number: Int) {
  if step is :begin(name, fetcher) {
    partial = fetcher.partial_for(@spell(name, number))
    @partials.push_unique(partial)
    machine.download(partial.name, "%PDF half")
  } else if step is :discard(choice) and @pick_partial(choice) is some(partial) {
    @partials.retain(other => other != partial)
    on_machine(() => io.remove("Downloads/{partial.name}"))
  } else if @change_for(step, number) is some(change) {
    @make_on_machine(change)
    self = @with_change(change)
  }
}

// Takes each step, and expects the machine to agree with the model after it.
fn play(kind: DiskKind, steps: [Step]) {
  on_machine(() => io.make_folders("unwatched"))
  machine.give_own_disk("Pictures")
  var model = Model { kind }, process = some(commands.start_watching())
  for number, step in steps {
    if step is :stop_or_start {
      match process.take() {
        some(running) => running.signal(:kill)
        none => process = commands.start_watching()
      }
    } else if step is :undo {
      if process.take() is some(running) { running.signal(:kill) }
      model.undo()
    } else if process is none
        and model.change_for(step, number) is some(change)
        and not model.with_change(change).can_be_told() {
      process = commands.start_watching()
      model.wait_and_compare(is_on: true)
    }

    model.take_step(step, number)
    model.wait_and_compare(is_on: process is not none)
  }

  // Whatever was done while the sorter was off has to be noticed too.
  if process is none {
    _ = commands.start_watching()
    model.wait_and_compare(is_on: true)
  }
}

test "files and corrections are as a simple model has them" (steps: Steps) with scenarios {
  set_time_limit(120s)
  kind = each(DiskKind.all)
  with_disk(kind, () => play(kind, steps))
}

// Random steps seldom keep to one file and one name for long, so this tries all the ways to.
test "any three steps after a file is filed go as the model has them" with scenarios {
  set_time_limit(120s)
  choices: List<Step> = [
    :act(0, :drag(:downloads)),
    :act(0, :drag(:taxes)),
    :act(0, :drag(:pictures)),
    :act(0, :drag(:unwatched)),
    :act(0, :rename(:unused)),
    :act(0, :save),
    :act(0, :delete),
    :download(:a, :pdf),
    :stop_or_start,
  ]
  steps: List<Step> = [:download(:a, :pdf), each(choices), each(choices), each(choices)]
  kind = each(DiskKind.all)
  with_disk(kind, () => play(kind, steps))
}

test "any three steps after a download begins go as the model has them" with scenarios {
  set_time_limit(120s)
  name = each(Name.a, :b_jpg)
  choices: List<Step> = [
    :download(name, :empty),
    :download(name, :pdf),
    :finish(0),
    :discard(0),
    :act(0, :edit_in_place),
    :stop_or_start,
  ]
  first = Step.begin(name, each(Fetcher.all))
  steps: List<Step> = [first, each(choices), each(choices), each(choices)]
  with_disk(:with_birth_times, () => play(:with_birth_times, steps))
}

test "any three steps before an undo go as the model has them" with scenarios {
  set_time_limit(120s)
  name = each(Name.a, :b_jpg)
  choices: List<Step> = [
    :act(0, :drag(:documents)),
    :act(0, :drag(:pictures)),
    :act(0, :drag(:unwatched)),
    :act(0, :rename(:unused)),
    :act(0, :save),
    :download(name, :pdf),
    :stop_or_start,
    :undo,
  ]
  steps: List<Step> = [:download(name, :pdf), each(choices), each(choices), each(choices), :undo]
  kind = each(DiskKind.all)
  with_disk(kind, () => play(kind, steps))
}
