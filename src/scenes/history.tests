// What `history` lists.
import io
import sim
import server/scenarios { CommandResult, run_command, wait, write_file }
import ./helpers/commands {
  file_six_and_meddle, kill_during_batch, listed_moves, printing, start_watching, stop, undo_with,
}
import ./helpers/machine {
  DiskKind, chmod, download, drag, fetch, files_later, on_machine, path_of, with_disk, with_machine,
  with_two_disks,
}

test "history lists the sorter's moves in order, whether or not it's running" with scenarios {
  with_machine(() => {
    expect run_command("history") == CommandResult { stdout: "No moves.\n" }
    write_file("Documents/report.pdf", "mine")
    process = start_watching()
    fetch("report.pdf")
    wait(65m)
    fetch("a\nb.jpg")
    if each(false, true) { stop(process) }
    expect run_command("history").stdout == """
      2027-03-01 09:00  report.pdf -> Documents/report (2).pdf
      2027-03-01 10:05  a\u{fffd}b.jpg -> Pictures/a\u{fffd}b.jpg

      """
  })
}

test "neither a move that fails nor the owner's is in the history" with scenarios {
  with_machine(() => {
    chmod("Documents", 0o500)
    _ = start_watching()
    fetch("a.pdf")
    wait(3m)
    expect listed_moves().is_empty()

    chmod("Documents", 0o700)
    drag("Downloads/a.pdf", "Documents/a.pdf")
    wait(1s)
    expect listed_moves().is_empty()
  })
}

test "history selects by time, by name or by both" with scenarios {
  with_machine(() => {
    _ = start_watching()
    fetch("a.pdf")
    wait(2h)
    fetch("a.pdf", "second")
    fetch("b.jpg")
    all = listed_moves()
    expect all.size == 3 and listed_moves("--since 2d") == all
    expect listed_moves("--since 1h") == all[1..] and listed_moves("--since 1s").is_empty()
    expect listed_moves("--name A.PDF") == all[..2] and listed_moves("--name *2?.pdf") == all[1..2]
    expect listed_moves("--since 1h --name *.pdf") == all[1..2]
    expect listed_moves("--name Documents*").is_empty()
    expect run_command("history --since=-1h").exit_code == 2
  })
}

test "history says what has become of each file" with scenarios {
  with_two_disks(each(DiskKind.all), () => {
    file_six_and_meddle()
    lines: List<Text> = [
      "a.pdf -> Documents/a.pdf  (now Taxes/2026.pdf)",
      "b.pdf -> Documents/b.pdf  (gone)",
      "c.pdf -> Documents/c.pdf",
      "d.pdf -> Documents/d.pdf  (now Documents/x.pdf)",
      "e.pdf -> Documents/e.pdf",
      "f.pdf -> Documents/f.pdf",
    ]
    expect listed_moves() == lines and listed_moves("--name 2026*") == lines[..1]
  })
}

test "a file is gone, though another is filed or dragged in its place" with scenarios {
  (name, folder) = each(("a.pdf", "Documents"), ("a.jpg", "Pictures"))
  with_two_disks(each(DiskKind.without_birth_times, :reusing_inodes), () => {
    _ = start_watching()
    fetch(name)
    download(name, "%PDF the second")
    wait(4s)
    scenarios.remove_file("{folder}/{name}")
    wait(10s)
    line = "{name} -> {folder}/{name}"
    expect listed_moves() == ["{line}  (gone)", line]

    fetch("b{name}")
    on_machine(() => io.rename("./{folder}/b{name}", "./{folder}/{name}"))
    wait(1s)
    expect listed_moves()[1..]
      == ["{line}  (gone)", "b{name} -> {folder}/b{name}  (now {folder}/{name})"]
  })
}

test "a file that's saved with a backup is still there, and one that's renamed is followed"
    with scenarios {
  (other, remark) = each(
    ("a.pdf~", ""),
    ("a.pdf.orig", ""),
    ("a.bak", ""),
    ("jan.pdf", "  (now Documents/jan.pdf)"),
  )
  with_disk(each(DiskKind.all), () => {
    process = start_watching()
    fetch("a.pdf")
    drag("Documents/a.pdf", "Documents/{other}")
    if other.ends_with("~") { wait(1s) }
    write_file("Documents/a.pdf", "%PDF saved")
    wait(10s)
    stop(process)
    expect listed_moves() == ["a.pdf -> Documents/a.pdf{remark}"]
    expect undo_with() == printing(["left Documents/a.pdf: changed"])
  })
}

test "wherever a batch is cut short, each of its moves has one line" with scenarios {
  set_time_limit(120s)
  with_two_disks(:reusing_inodes, () => {
    write_file("Pictures/c.jpg", "mine")
    for name in ["a.pdf", "b.jpg", "c.jpg"] { download(name, "%PDF {name}") }
    process = start_watching()
    sim.set_max_delay(10ms)
    simulate(only: [:crash, :power_loss, :error], () => wait(10s))
    process.signal(:kill)
    wait(1s)

    _ = start_watching()
    files = files_later()
    routes = [
      ("a.pdf", "Documents/a.pdf"),
      ("b.jpg", "Pictures/b.jpg"),
      ("c.jpg", "Pictures/c (2).jpg"),
    ]

    // A power cut can leave a download in place with a new ctime, and then it stays.
    made = routes.filter(((name, _)) => not files.contains("Downloads/{name}"))
    expect listed_moves().sorted() == made.map(((name, place)) => "{name} -> {place}")

    // Nor is its own copy taken for one that was there beforehand.
    scenarios.kill()
    printed = undo_with()
    expect printed.exit_code == 0
    expect printed.stdout.trim_prefix("No moves.\n").lines().sorted().join("\n")
      == made.map(((name, place)) => "{place} -> {name}").join("\n")
  })
}

test "after a kill the history has the moves that were made, and not one that the owner makes"
    with scenarios {
  with_disk(each(DiskKind.all), () => {
    kill_during_batch()
    made: List<Text> = ["a.pdf -> Documents/a.pdf", "b.pdf -> Documents/b.pdf"]
    expect listed_moves() == made

    drag("Downloads/c.pdf", "Documents/c.pdf")
    _ = start_watching()
    expect listed_moves() == made
  })
}

test "a move keeps its line, whatever the owner does with the file after a kill" with scenarios {
  with_disk(each(DiskKind.all), () => {
    kill_during_batch()
    scenarios.remove_file("Documents/a.pdf")
    place = each("Taxes/x.pdf", "Downloads/b.pdf")
    drag("Documents/b.pdf", path_of(place))
    _ = start_watching()
    expect listed_moves()
      == ["a.pdf -> Documents/a.pdf  (gone)", "b.pdf -> Documents/b.pdf  (now {place})"]
  })
}
