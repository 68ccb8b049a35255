// The command line, and how `watch` starts and stops. The other scenes are in scenes/, by subject.
import io
import unix
import server/scenarios { run_command, start_command, wait, write_file }
import ./scenes/helpers/commands {
  failure, listed_moves, start_watching, stop, watch_by_extension, watch_command,
}
import ./scenes/helpers/machine {
  extension_rules, fetch, files_later, metadata_of, names_in, on_machine, state_folder,
  with_machine, with_variables,
}

test "rules that are wrong or missing are refused" with scenarios {
  with_machine(() => {
    write_file("wrong", "\nname *.pdf")
    expect run_command("preview a --rules wrong")
      == failure("\"wrong\", line 2: expected `and` or `->`")
    expect run_command("preview a --rules missing")
      == failure("\"missing\": no such file or folder")
  })
}

fn with_xdg_variables(scene: fn()) {
  with_variables(["HOME=/here/home", "XDG_CONFIG_HOME=/here/C", "XDG_STATE_HOME=/here/S"], scene)
}

test "the XDG variables say where the rules and the state are, and the state is private"
    with scenarios {
  with_xdg_variables(() => {
    on_machine(() => io.make_folders("home"))
    write_file("C/downsort/rules", extension_rules)
    process = start_watching()
    fetch("a.pdf")
    stop(process)
    expect files_later() == "Documents/a.pdf" and names_in("home").is_empty()
    expect metadata_of("S/downsort").mode == 0o700
    expect metadata_of("S/downsort/ledger").mode == 0o600
  })
}

test "--rules and --state win over the XDG variables" with scenarios {
  with_xdg_variables(() => {
    write_file("C/downsort/rules", extension_rules)
    write_file("other-rules", "name *.pdf -> Taxes")
    _ = start_command("{watch_command} --rules other-rules --state other-state")
    fetch("a.pdf")
    expect files_later() == "Taxes/a.pdf"
    expect names_in("other-state") == ["ledger"] and not names_in(".").has("S")
  })
}

test "with no HOME, a command says which option it needs" with scenarios {
  with_variables([], () => {
    expect run_command("history") == failure("HOME isn't set, so pass --state")
    expect run_command("preview a.pdf") == failure("HOME isn't set, so pass --rules")
  })
}

test "a setup that can't work is refused" with scenarios {
  with_machine(() => {
    write_file("old/Pictures/a", "")
    expect run_command("watch Downloads Pictures")
      == failure("a rule sends files to Documents, which isn't one of the folders given")
    expect run_command("watch Downloads Pictures old/Pictures")
      == failure("two of the folders are named Pictures")
    expect run_command("watch Downloads /here/Downloads")
      == failure(`"Downloads" and /here/Downloads are the same folder`)
    expect run_command("watch Downloads Music") == failure(`"Music": no such file or folder`)
    expect run_command("watch Downloads Documents Pictures --state Downloads")
      == failure("the state folder can't be one that's watched")

    write_file("state/ledger", "nonsense")
    expect run_command("watch Downloads Documents Pictures --state state")
      == failure(`"state/ledger" is damaged`)

    _ = start_watching()
    expect run_command("watch Downloads Documents Pictures")
      == failure(`another downsort is using /here/.local/state/downsort`)
  })
}

test "the sorter stops if a watched folder goes away" with scenarios {
  with_machine(() => {
    process = start_watching()
    on_machine(() => io.remove("Taxes"))
    expect process.wait_for_exit(1s) == 1
    expect process.stderr() == failure(`"Taxes" was moved, removed or unmounted`).stderr
  })
}

test "SIGINT and SIGHUP end watch, once it has recorded its moves" with scenarios {
  with_machine(() => {
    for (name, signal, exit_code) in [("a.pdf", unix.SignalKind.int, 130), ("b.pdf", :hup, 129)] {
      process = watch_by_extension()
      fetch(name)
      process.signal(signal)
      expect process.wait_for_exit(1s) == exit_code and names_in(state_folder) == ["ledger"]
    }

    expect listed_moves() == ["a.pdf -> Documents/a.pdf", "b.pdf -> Documents/b.pdf"]
  })
}
