// Runs downsort's commands on the simulated machine, and reads what they print.
import server/scenarios {
  CommandResult, HostProcess, read_file, run_command, start_command, wait, write_file,
}
import io
import ./machine {
  download, drag, extension_rules, fetch, path_of, on_machine, rules_path, watched_names,
}

pub const watch_command = "watch {watched_names.join(" ")}"
pub const undo_command = "undo {watched_names.join(" ")}"

pub fn start_watching() -> HostProcess {
  process = start_command(watch_command)
  wait(1s)
  process
}

pub fn watch_by_extension() -> HostProcess {
  write_file(rules_path, extension_rules)
  start_watching()
}

pub fn stop(process: HostProcess) {
  process.signal(:term)
  expect process.wait_for_exit(1s) == 143
}

pub fn undo_with(options: Str = "--since 1h") -> CommandResult {
  run_command("{undo_command} {options}")
}

pub fn printing(lines: [Str]) -> CommandResult { CommandResult { stdout: lines.join("\n") + "\n" } }

pub fn failure(message: Str) -> CommandResult {
  CommandResult { exit_code: 1, stderr: "downsort: {message}\n" }
}

pub const nothing_to_suggest = CommandResult { stdout: "# Nothing to suggest.\n" }

// The lines that `downsort corrections` prints, without their dates.
pub fn listed_corrections(options: Str = "") -> List<Text> {
  printed = run_command("corrections {options}").stdout
  when_none = if options == "" { "No corrections yet.\n" } else { "No corrections in that time.\n" }
  if printed == when_none { return [] }
  printed.lines().map(line => copy line["2027-03-01  ".size..])
}

// The lines that `downsort history` prints, without their times.
pub fn listed_moves(options: Str = "") -> List<Text> {
  printed = run_command("history {options}")
  expect printed.exit_code == 0 and printed.stdout != ""
  if printed.stdout == "No moves.\n" { return [] }
  printed.stdout.lines().map(line => copy line["2027-03-01 09:00  ".size..])
}

pub fn file_and_stop(names: [Str]) {
  process = start_watching()
  for at, name in names { fetch(name, "!".repeat(at)) }
  stop(process)
}

// Files a.pdf to f.pdf, and does something else to each but the last.
pub fn file_six_and_meddle() {
  process = start_watching()
  for letter in "abcdef".chars { fetch("{letter}.pdf") }
  for (from, to) in [
    ("Documents/a.pdf", "Taxes/a.pdf"),
    ("Taxes/a.pdf", "Taxes/2026.pdf"),
    ("Documents/c.pdf", "Taxes/c.pdf"),
    ("Taxes/c.pdf", "Documents/c.pdf"),
    ("Documents/d.pdf", "Documents/x.pdf"),
  ] {
    drag(path_of(from), path_of(to))
    wait(3s)
  }

  on_machine(() => io.save("Documents/e.pdf", "%PDF saved"))
  wait(3s)
  scenarios.remove_file("Documents/b.pdf")
  wait(3s)
  stop(process)
}

// Downloads each file, with seven bytes of its own, and drags it on once it has been filed.
pub fn correct(names: Str, to: Str) {
  for name in names.words() {
    download(name, name.pad_start(7).last_bytes(7))
    wait(10s)
    filed_in = if name.ends_with(".jpg") { "Pictures" } else { "Documents" }
    drag("./{filed_in}/{name}", "./{to}/{name}")
    wait(2s)
  }
}

// Kills the sorter while it syncs its move of b.pdf, which comes between a.pdf and c.pdf.
pub fn kill_during_batch() {
  for name in ["a.pdf", "b.pdf", "c.pdf"] { download(name, "%PDF {name}") }
  process = start_watching()
  scenarios.set_disk_fault(:slow(1s))
  scenarios.wait_for(1m, () => read_file("Documents/b.pdf") is not none)
  process.signal(:kill)
  scenarios.set_disk_fault(:ok)
  wait(1s)
}
