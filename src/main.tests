// The command line, and how `watch` starts and stops. The other scenes are in scenes/, by subject.
import io
import server/scenarios { run_command, write_file }
import ./scenes/helpers/commands { failure, start_watching }
import ./scenes/helpers/machine { on_machine, with_machine }

test "rules that are wrong or missing are refused" with scenarios {
  with_machine(() => {
    write_file("wrong", "\nname *.pdf")
    expect run_command("preview a --rules wrong")
      == failure("\"wrong\", line 2: expected `and` or `->`")
    expect run_command("preview a --rules missing")
      == failure("\"missing\": no such file or folder")
  })
}

test "a setup that can't work is refused" with scenarios {
  with_machine(() => {
    write_file("old/Pictures/a", "")
    expect run_command("watch Downloads Pictures")
      == failure("a rule sends files to Documents, which isn't one of the folders given")
    expect run_command("watch Downloads Pictures old/Pictures")
      == failure("two of the folders are named Pictures")
    expect run_command("watch Downloads /here/Downloads")
      == failure(`"Downloads" and /here/Downloads are the same folder`)
    expect run_command("watch Downloads Music") == failure(`"Music": no such file or folder`)
    expect run_command("watch Downloads Documents Pictures --state Downloads")
      == failure("the state folder can't be one that's watched")

    write_file("state/ledger", "nonsense")
    expect run_command("watch Downloads Documents Pictures --state state")
      == failure(`"state/ledger" is damaged`)

    _ = start_watching()
    expect run_command("watch Downloads Documents Pictures")
      == failure(`another downsort is using /here/.local/state/downsort`)
  })
}

test "the sorter stops if a watched folder goes away" with scenarios {
  with_machine(() => {
    process = start_watching()
    on_machine(() => io.remove("Taxes"))
    expect process.wait_for_exit(1s) == 1
    expect process.stderr() == failure(`"Taxes" was moved, removed or unmounted`).stderr
  })
}
