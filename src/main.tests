// These tests run the real main on a simulated machine.
import server/scenarios {
  CommandResult, HostProcess, main_host, read_file, run_command, start_command, wait, write_file,
}

const watched_names: List<Text> = ["Downloads", "Documents", "Pictures", "Taxes"]
const usual_rules = "name *.jpg -> Pictures\nbytes %PDF -> Documents\n"

fn with_machine(scene: fn()) {
  scenarios.run(
    main,
    autostart: false,
    settings: ["HOME=/here"],
    files: [(".config/downsort/rules", usual_rules)],
    () => {
      on_machine(() => for name in watched_names { io.make_folders("./{name}") })
      scene()
    },
  )
}

fn on_machine(action: fn() fails io.Error) {
  main_host().run_function(() => action() catch e { panic("the test's own step failed: {e}") })
}

fn start_watching() -> HostProcess {
  process = start_command("watch {watched_names.join(" ")}")
  wait(1s)
  process
}

fn download(name: Str, contents: Str) { on_machine(() => io.save("Downloads/{name}", contents)) }

fn drag(from: Path, to: Path) {
  on_machine(() => file_details.move(from, to) catch e { panic("{e}") })
}

// Lists every file, once the sorter has had time to act.
fn files_later() -> Text {
  wait(10s)
  var paths = List<Text>()
  on_machine(
    () => for folder in watched_names {
      for name in io.list_names("./{folder}") { paths.push("{folder}/{name}") }
    }
  )
  paths.join(", ")
}

fn failure(message: Str) -> CommandResult {
  CommandResult { exit_code: 1, stderr: "downsort: {message}\n" }
}

test "preview says what the rules choose" with scenarios {
  with_machine(() => {
    write_file("Downloads/paper", "%PDF-1.7")
    write_file("Downloads/a.txt", "text")
    expect run_command("preview Downloads/paper Downloads/a.txt")
      == CommandResult { stdout: "paper -> Documents\na.txt -> (no rule matches)\n" }
  })
}

test "rules that are wrong or missing are refused" with scenarios {
  with_machine(() => {
    write_file("wrong", "\nname *.pdf")
    expect run_command("preview a --rules wrong")
      == failure("\"wrong\", line 2: expected `and` or `->`")
    expect run_command("preview a --rules missing")
      == failure("\"missing\": no such file or folder")
  })
}

test "Firefox's placeholder stays until the partial file has replaced it" with scenarios {
  with_machine(() => {
    process = start_watching()
    download("a.jpg", "")
    download("a.Xk3_a9Qz.jpg.part", "picture")
    wait(10m)
    expect files_later() == "Downloads/a.Xk3_a9Qz.jpg.part, Downloads/a.jpg"

    drag("Downloads/a.Xk3_a9Qz.jpg.part", "Downloads/a.jpg")
    expect files_later() == "Pictures/a.jpg" and read_file("Pictures/a.jpg") == "picture"
    expect process.stderr() == "sorted a.jpg -> Pictures/a.jpg\n"
  })
}

test "a download with a control file beside it stays until that has gone" with scenarios {
  with_machine(() => {
    _ = start_watching()
    for name in ["a", "a.aria2"] { download(name, "%PDF") }
    expect files_later() == "Downloads/a, Downloads/a.aria2"

    on_machine(() => io.remove("Downloads/a.aria2"))
    expect files_later() == "Documents/a"
  })
}

test "a file that's dragged back stays, from any disk, and even if the sorter was off"
    with scenarios {
  (is_other_disk, is_off) = (each(false, true), each(false, true))
  with_machine(() => {
    if is_other_disk { main_host().edit_disk(disk => disk.mount("Documents")) }
    process = start_watching()
    download("a", "%PDF")
    expect files_later() == "Documents/a"
    expect run_command("corrections").stdout == "No corrections yet.\n"

    if not is_off {
      drag("Documents/a", "Downloads/a")
      expect files_later() == "Downloads/a"
    }

    process.signal(:term)
    expect process.wait_for_exit(1s) == 143
    if is_off { drag("Documents/a", "Downloads/a") }
    _ = start_watching()
    expect files_later() == "Downloads/a"
    expect run_command("corrections").stdout == "2027-03-01  Documents -> Downloads  a (4 bytes)\n"
  })
}

test "a download that's moved out and straight back stays" with scenarios {
  with_machine(() => {
    _ = start_watching()
    download("a", "%PDF")
    wait(1s)
    drag("Downloads/a", "a")
    drag("a", "Downloads/a")
    expect files_later() == "Downloads/a"
  })
}

test "a setup that can't work is refused" with scenarios {
  with_machine(() => {
    write_file("old/Pictures/a", "")
    expect run_command("watch Downloads Pictures")
      == failure("a rule sends files to Documents, which isn't one of the folders given")
    expect run_command("watch Downloads Pictures old/Pictures")
      == failure("two of the folders are named Pictures")
    expect run_command("watch Downloads /here/Downloads")
      == failure(`"Downloads" and /here/Downloads are the same folder`)
    expect run_command("watch Downloads Music") == failure(`"Music": no such file or folder`)
    expect run_command("watch Downloads Documents Pictures --state Downloads")
      == failure("the state folder can't be one that's watched")

    write_file("state/ledger", "nonsense")
    expect run_command("watch Downloads Documents Pictures --state state")
      == failure(`"state/ledger" is damaged`)

    _ = start_watching()
    expect run_command("watch Downloads Documents Pictures")
      == failure(`another downsort is using /here/.local/state/downsort`)
  })
}

test "the sorter stops if a watched folder goes away" with scenarios {
  with_machine(() => {
    process = start_watching()
    on_machine(() => io.remove("Taxes"))
    expect process.wait_for_exit(1s) == 1
    expect process.stderr() == failure(`"Taxes" was moved, removed or unmounted`).stderr
  })
}

test "three corrections become a suggestion, which works when it's adopted" with scenarios {
  with_machine(() => {
    process = start_watching()
    for number in 1..=3 {
      expect run_command("suggest").stdout == "# Nothing to suggest.\n"
      name = "invoice-{number}.pdf"
      download(name, "%PDF")
      wait(10s)
      drag("Documents/{name}", "Taxes/{name}")
      wait(1s)
    }

    suggested = run_command("suggest").stdout
    expect suggested == """
      # To adopt a rule, put it at the top of your rules.

      name invoice*.pdf -> Taxes
        # 2027-03-01  Documents -> Taxes  invoice-1.pdf (4 bytes)
        # 2027-03-01  Documents -> Taxes  invoice-2.pdf (4 bytes)
        # 2027-03-01  Documents -> Taxes  invoice-3.pdf (4 bytes)

      """
    expect run_command("suggest --examples 4").stdout == "# Nothing to suggest.\n"
    expect run_command("suggest --examples 1").exit_code == 2

    process.signal(:term)
    wait(1s)
    write_file(".config/downsort/rules", suggested + usual_rules)
    _ = start_watching()
    download("invoice-4.pdf", "%PDF 4")
    wait(10s)
    expect read_file("Taxes/invoice-4.pdf") == "%PDF 4"
    expect run_command("suggest").stdout == "# Nothing to suggest.\n"
  })
}
