// What a test can do on a simulated machine that has downsort installed.
import file_details
import io
import system
import unix
import server/scenarios { HostProcess, main_host, run_command, start_command, wait }

pub const watched_names: List<Text> = ["Downloads", "Documents", "Pictures", "Taxes"]

pub fn on_machine(action: fn() fails io.Error) {
  main_host().run_function(() => action() catch e { panic("the test's own step failed: {e}") })
}

pub fn start_watching() -> HostProcess {
  process = start_command("watch {watched_names.join(" ")}")
  wait(1s)
  process
}

pub fn download(name: Str, contents: Str) {
  on_machine(() => io.save("Downloads/{name}", contents))
}

pub fn drag(from: Path, to: Path) {
  on_machine(() => file_details.move(from, to) catch e { panic("{e}") })
}

// As a file manager moves a file between disks. It replaces any file at `to`.
pub fn drag_by_copying(from: Path, to: Path) {
  on_machine(() => {
    file_details.copy_new(from, "{to}~")
    io.rename("{to}~", to)
    io.remove(from)
  })
}

// Lists every file, once the sorter has had time to act.
pub fn files_later() -> Text {
  wait(10s)
  var paths = List<Text>()
  on_machine(
    () => for folder in watched_names {
      for name in io.list_names("./{folder}") { paths.push("{folder}/{name}") }
    }
  )
  paths.join(", ")
}

// The lines that `downsort corrections` prints, without their dates.
pub fn listed_corrections(options: Str = "") -> List<Text> {
  printed = run_command("corrections {options}").stdout
  when_none = if options == "" { "No corrections yet.\n" } else { "No corrections in that time.\n" }
  if printed == when_none { return [] }
  printed.lines().map(line => copy line["2027-03-01  ".size..])
}

// The lines that `downsort history` prints, without their times.
pub fn listed_moves(options: Str = "") -> List<Text> {
  printed = run_command("history {options}")
  expect printed.exit_code == 0 and printed.stdout != ""
  if printed.stdout == "No moves.\n" { return [] }
  printed.stdout.lines().map(line => copy line["2027-03-01 09:00  ".size..])
}

// The fake disk keeps no birth times. This gives every file the same one, which is as good as a
// real one as long as the test lets no inode be used twice.
pub data BirthTimes {}

pub BirthTimes is FileInfo {
  fn id_of(self, _file: system.OpenFile) -> FileInfo.id_of {
    :ok(unix.FileIdentity { mount: 0, created: 0 })
  }

  forward stat,
    stat_of,
    open_parent,
    read_folder,
    read_names,
    read_link_in,
    disk_space,
    get_attribute,
    read_attributes,
    check_access,
    has_writer_in,
    real_path_of,
    take_cause,
    forget_causes,
    are_new_files_private
}
