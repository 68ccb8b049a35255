// Which moves are corrections, and what `corrections` lists.
import io
import server/scenarios { CommandResult, run_command, wait, write_file }
import ./helpers/commands {
  correct, kill_during_batch, listed_corrections, printing, start_watching, stop,
  watch_by_extension,
}
import ./helpers/machine {
  DiskKind, day, download, drag, files_later, on_machine, rules_path, watched_names, with_disk,
  with_machine,
}

test "corrections are listed in the order made, with their sizes in words" with scenarios {
  with_machine(() => {
    _ = watch_by_extension()
    download("a.pdf", "a")
    download("b.pdf", "b".repeat(1_234_567))
    wait(10s)
    for name in ["b.pdf", "a.pdf"] {
      drag("Documents/{name}", "Taxes/{name}")
      wait(3s)
    }

    expect run_command("corrections") == printing([
      "2027-03-01  Documents -> Taxes  b.pdf (1,234,567 bytes)",
      "2027-03-01  Documents -> Taxes  a.pdf (1 byte)",
    ])
  })
}

test "a later correction replaces an earlier one, though an editor saved the file between them"
    with scenarios {
  with_disk(each(DiskKind.all), () => {
    _ = start_watching()
    download("a.pdf", "%PDF")
    expect files_later() == "Documents/a.pdf"

    drag("Documents/a.pdf", "Taxes/a.pdf")
    wait(1s)
    on_machine(() => io.save("Taxes/a.pdf", "%PDF saved"))
    wait(1s)
    drag("Taxes/a.pdf", "Documents/a.pdf")
    wait(1s)
    expect listed_corrections() == ["Taxes -> Documents  a.pdf (10 bytes)"]
  })
}

test "a drag back is a correction, though the sorter was killed later in that batch"
    with scenarios {
  with_machine(() => {
    kill_during_batch()
    drag("Documents/a.pdf", "Downloads/a.pdf")
    _ = start_watching()
    expect files_later() == "Downloads/a.pdf, Documents/b.pdf, Documents/c.pdf"
    expect listed_corrections() == ["Documents -> Downloads  a.pdf (10 bytes)"]
  })
}

test "renaming a watched folder corrects none of its files" with scenarios {
  with_machine(() => {
    for number in 1..=3 { write_file("Taxes/{number}.pdf", "%PDF {number}") }
    start_watching().signal(:kill)
    drag("Taxes", "Tax")
    _ = scenarios.start_command("watch Downloads Documents Pictures Tax")
    wait(10s)
    expect listed_corrections().is_empty()
    expect run_command("suggest").stdout == "# Nothing to suggest.\n"
  })
}

test "whichever folders are renamed, just the files that were dragged have corrections"
    with scenarios {
  set_time_limit(120s)
  new_names = watched_names.map(name => if each(false, true) { "New{name}" } else { name })
  dragged_to = each(0, 2, 3)
  with_disk(each(DiskKind.all), () => {
    for name in watched_names { write_file("{name}/old in {name}", name) }
    process = start_watching()
    for name in ["filed", "dragged"] { download(name, "%PDF {name}") }
    wait(10s)
    drag("Documents/dragged", "./{watched_names[dragged_to]}/dragged")
    wait(1s)

    process.signal(:kill)
    for at, name in watched_names { drag("./{name}", "./{new_names[at]}") }
    write_file(rules_path, "bytes %PDF -> {new_names[1]}")
    _ = scenarios.start_command("watch {new_names.join(" ")}")
    wait(10s)

    listed = listed_corrections()
    expect listed.size == 1
    expect listed[0].ends_with("-> {new_names[dragged_to]}  dragged (12 bytes)")
  })
}

const none_in_that_time = CommandResult { stdout: "No corrections in that time.\n" }

test "corrections --since goes by the time and not the date, and says if there are none"
    with scenarios {
  with_machine(() => {
    expect run_command("corrections --since 1h") == none_in_that_time
    expect run_command("corrections") == printing(["No corrections yet."])

    _ = watch_by_extension()
    correct("a.pdf", to: "Taxes")
    wait(2h)
    listed = printing(["2027-03-01  Documents -> Taxes  a.pdf (7 bytes)"])
    expect run_command("corrections --since 2h1m") == listed
    expect run_command("corrections --since 1h59m") == none_in_that_time

    scenarios.move_clock(-day)
    expect run_command("corrections --since 0s") == listed
  })
}

test "a move that's made while the sorter is off dates from its next look" with scenarios {
  with_machine(() => {
    process = watch_by_extension()
    download("a.pdf", "7 bytes")
    wait(10s)
    stop(process)
    drag("Documents/a.pdf", "Taxes/a.pdf")
    wait(10 * day)
    expect run_command("corrections --since 1d") == none_in_that_time

    _ = start_watching()
    expect run_command("corrections --since 1d")
      == printing(["2027-03-11  Documents -> Taxes  a.pdf (7 bytes)"])
  })
}

test "a correction dates from the renaming of its folder, but not from a restart or an edit"
    with scenarios {
  with_disk(each(DiskKind.all), () => {
    process = watch_by_extension()
    correct("a.pdf", to: "Taxes")
    stop(process)
    wait(10 * day)
    restarted = start_watching()
    write_file("Taxes/a.pdf", "%PDF saved")
    wait(10s)
    expect run_command("corrections --since 1d") == none_in_that_time

    stop(restarted)
    drag("Taxes", "Tax")
    _ = scenarios.start_command("watch Downloads Documents Pictures Tax")
    wait(1s)
    expect run_command("corrections --since 1d")
      == printing(["2027-03-11  Taxes -> Tax  a.pdf (10 bytes)"])
  })
}

test "--since is in the help and refuses what history's does, and --name isn't taken"
    with scenarios {
  command = each("corrections", "suggest")
  with_machine(() => {
    for option in ["--since soon", "--since=-1h", "--since 99999999999999999d", "--since"] {
      refusal = run_command("{command} {option}")
      expect refusal.exit_code == 2 and refusal == run_command("history {option}")
    }

    expect run_command("{command} --name *").exit_code == 2
    expect run_command("{command} --help").stdout.contains("--since TIME")
  })
}
