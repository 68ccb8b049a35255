// A simulated machine that has downsort installed, and what its owner can do and see there.
import file_details
import io
import system
import unix
import server/scenarios { main_host, wait }
import /src/main

pub const watched_names: List<Text> = ["Downloads", "Documents", "Pictures", "Taxes"]

pub const rules_path = ".config/downsort/rules"
pub const usual_rules = "name *.jpg -> Pictures\nbytes %PDF -> Documents\n"
pub const extension_rules = "name *.jpg -> Pictures\nname *.pdf -> Documents\n"

pub const state_folder: Path = ".local/state/downsort"
pub const ledger_path = ".local/state/downsort/ledger"
pub const journal_path = ".local/state/downsort/journal"

pub const day = 24h

// The last has no birth times either, and gives a new file the inode of one that has gone.
pub type DiskKind = with_birth_times | without_birth_times | reusing_inodes

pub fn with_machine(scene: fn()) { with_disk(:reusing_inodes, scene) }

pub fn with_disk(kind: DiskKind, scene: fn()) { with_program(() => main_on(kind), scene) }

// Pictures is on another disk.
pub fn with_two_disks(kind: DiskKind, scene: fn()) {
  with_disk(kind, () => {
    give_own_disk("Pictures")
    scene()
  })
}

pub fn with_variables(variables: [Str], scene: fn()) {
  with_program(() => main_on(:reusing_inodes), variables, scene)
}

pub fn with_program(
  program: concurrent fn() -> u8,
  variables: [Str] = ["HOME=/here"],
  scene: fn(),
) {
  scenarios.run(
    program,
    autostart: false,
    settings: variables,
    files: [(rules_path, usual_rules)],
    () => {
      on_machine(() => for name in watched_names { io.make_folders("./{name}") })
      scene()
    },
  )
}

pub fn main_on(kind: DiskKind) -> u8 {
  if kind is :with_birth_times {
    with FileInfo = BirthTimes {} { main.main() }
  } else {
    main.main()
  }
}

// The fake disk keeps no birth times. This gives every file the same one, which is as good as a
// real one as long as the test lets no inode be used twice.
data BirthTimes {}

BirthTimes is FileInfo {
  fn id_of(self, _file: system.OpenFile) -> FileInfo.id_of {
    :ok(unix.FileIdentity { mount: 0, created: 0 })
  }

  forward stat,
    stat_of,
    open_parent,
    read_folder,
    read_names,
    read_link_in,
    disk_space,
    get_attribute,
    read_attributes,
    check_access,
    has_writer_in,
    real_path_of,
    take_cause,
    forget_causes,
    are_new_files_private
}

pub fn give_own_disk(folder: Str) { main_host().edit_disk(disk => disk.mount(folder)) }

pub fn on_machine<T: Owned>(action: fn() -> T fails io.Error) -> T {
  main_host().run_function(() => action() catch e { panic("the test's own step failed: {e}") })
}

pub fn path_of(place: Str) -> Path {
  here: Path = "."
  here.inside(place) else panic("it's below this folder")
}

pub fn download(name: Str, contents: Str) {
  on_machine(() => io.save("Downloads/{name}", contents))
}

// Downloads a file, and waits for it to be filed.
pub fn fetch(name: Str, contents: Str = "") {
  download(name, "%PDF {name}{contents}")
  wait(10s)
}

pub fn drag(from: Path, to: Path) {
  on_machine(() => file_details.move(from, to) catch e { panic("{e}") })
}

// As a file manager moves a file between disks. It replaces any file at `to`.
pub fn drag_by_copying(from: Path, to: Path) {
  on_machine(() => {
    file_details.copy_new(from, "{to}~")
    io.rename("{to}~", to)
    io.remove(from)
  })
}

pub fn link(from: Path, to: Path) { on_machine(() => file_details.make_hard_link(from, to)) }

pub fn chmod(path: Path, mode: Int) { on_machine(() => file_details.chmod(path, mode)) }

pub fn names_in(folder: Path) -> List<Text> { on_machine(() => io.list_names(folder)) }

pub fn metadata_of(path: Path) -> unix.Metadata {
  on_machine(() => file_details.metadata(path, false)) else panic("{path.display()} is missing")
}

// Lists every file, once the sorter has had time to act.
pub fn files_later() -> Text {
  wait(10s)
  watched_names.flat_map(folder => names_in("./{folder}").map(name => "{folder}/{name}")).join(", ")
}

// What's in the files that the owner can see.
pub fn visible_contents() -> List<Text> {
  var contents = List<Text>()
  on_machine(
    () => for folder in watched_names {
      for name in io.list_names("./{folder}") {
        if not name.starts_with(".") { contents.push(io.read_text("./{folder}/{name}")) }
      }
    }
  )
  contents
}
