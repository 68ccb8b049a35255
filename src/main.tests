// These tests run the real main on a simulated machine.
import io
import server/scenarios { run_command, write_file }
import ./scenes/helpers/commands { failure, start_watching }
import ./scenes/helpers/machine { DiskKind, download, drag, on_machine, with_disk, with_machine }
import ./model { Step, Steps }

test "rules that are wrong or missing are refused" with scenarios {
  with_machine(() => {
    write_file("wrong", "\nname *.pdf")
    expect run_command("preview a --rules wrong")
      == failure("\"wrong\", line 2: expected `and` or `->`")
    expect run_command("preview a --rules missing")
      == failure("\"missing\": no such file or folder")
  })
}

test "a setup that can't work is refused" with scenarios {
  with_machine(() => {
    write_file("old/Pictures/a", "")
    expect run_command("watch Downloads Pictures")
      == failure("a rule sends files to Documents, which isn't one of the folders given")
    expect run_command("watch Downloads Pictures old/Pictures")
      == failure("two of the folders are named Pictures")
    expect run_command("watch Downloads /here/Downloads")
      == failure(`"Downloads" and /here/Downloads are the same folder`)
    expect run_command("watch Downloads Music") == failure(`"Music": no such file or folder`)
    expect run_command("watch Downloads Documents Pictures --state Downloads")
      == failure("the state folder can't be one that's watched")

    write_file("state/ledger", "nonsense")
    expect run_command("watch Downloads Documents Pictures --state state")
      == failure(`"state/ledger" is damaged`)

    _ = start_watching()
    expect run_command("watch Downloads Documents Pictures")
      == failure(`another downsort is using /here/.local/state/downsort`)
  })
}

test "the sorter stops if a watched folder goes away" with scenarios {
  with_machine(() => {
    process = start_watching()
    on_machine(() => io.remove("Taxes"))
    expect process.wait_for_exit(1s) == 1
    expect process.stderr() == failure(`"Taxes" was moved, removed or unmounted`).stderr
  })
}

test "files and corrections are as a simple model has them" (steps: Steps) with scenarios {
  set_time_limit(120s)
  kind = each(DiskKind.all)
  with_disk(kind, () => model.play(kind, steps))
}

// Random steps seldom keep to one file and one name for long, so this tries all the ways to.
test "any three steps after a file is filed go as the model has them" with scenarios {
  set_time_limit(120s)
  choices: List<Step> = [
    :act(0, :drag(:downloads)),
    :act(0, :drag(:taxes)),
    :act(0, :drag(:pictures)),
    :act(0, :drag(:unwatched)),
    :act(0, :rename(:unused)),
    :act(0, :save),
    :act(0, :delete),
    :download(:a, :pdf),
    :stop_or_start,
  ]
  steps: List<Step> = [:download(:a, :pdf), each(choices), each(choices), each(choices)]
  kind = each(DiskKind.all)
  with_disk(kind, () => model.play(kind, steps))
}

test "any three steps after a download begins go as the model has them" with scenarios {
  set_time_limit(120s)
  name = each(model.Name.a, :b_jpg)
  choices: List<Step> = [
    :download(name, :empty),
    :download(name, :pdf),
    :finish(0),
    :discard(0),
    :act(0, :edit_in_place),
    :stop_or_start,
  ]
  first = Step.begin(name, each(model.Fetcher.all))
  steps: List<Step> = [first, each(choices), each(choices), each(choices)]
  with_disk(:with_birth_times, () => model.play(:with_birth_times, steps))
}

test "any three steps before an undo go as the model has them" with scenarios {
  set_time_limit(120s)
  name = each(model.Name.a, :b_jpg)
  choices: List<Step> = [
    :act(0, :drag(:documents)),
    :act(0, :drag(:pictures)),
    :act(0, :drag(:unwatched)),
    :act(0, :rename(:unused)),
    :act(0, :save),
    :download(name, :pdf),
    :stop_or_start,
    :undo,
  ]
  steps: List<Step> = [:download(name, :pdf), each(choices), each(choices), each(choices), :undo]
  kind = each(DiskKind.all)
  with_disk(kind, () => model.play(kind, steps))
}
