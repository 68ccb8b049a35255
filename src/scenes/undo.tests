// What `undo` puts back, what it leaves, and how it goes on after it's cut short.
import file_details
import io
import sim
import system
import server/scenarios { CommandResult, read_file, run_command, wait, write_file }
import /src/moves
import ./helpers/commands {
  failure, file_and_stop, file_six_and_meddle, listed_corrections, listed_moves, printing,
  start_watching, stop, undo_command, undo_with, watch_by_extension,
}
import ./helpers/faults { Fault, FaultList, Faults, spoil, with_faulty_disk }
import ./helpers/machine {
  DiskKind, chmod, download, drag, fetch, files_later, ledger_path, metadata_of, names_in,
  on_machine, path_of, rules_path, usual_rules, visible_contents, with_disk, with_machine,
  with_two_disks,
}
import ./helpers/pauses { during_undo }

with Faults = FaultList {}

test "a bad sort is undone, and the next watch sorts by the mended rules" with scenarios {
  with_two_disks(each(DiskKind.all), () => {
    write_file(rules_path, "name * -> Documents")
    write_file("Documents/r.pdf", "mine")
    file_and_stop(["a.jpg", "r.pdf"])
    write_file(rules_path, "undo doesn't read this")
    expect undo_with("--since 10m")
      == printing(["Documents/a.jpg -> a.jpg", "Documents/r (2).pdf -> r.pdf"])
    expect undo_with("--since 10m") == printing(["No moves."])

    write_file(rules_path, usual_rules)
    _ = start_watching()
    expect files_later() == "Documents/r (2).pdf, Documents/r.pdf, Pictures/a.jpg"
    expect read_file("Documents/r.pdf") == "mine" and listed_corrections().is_empty()
    expect listed_moves("--name *.JPG")
      == ["a.jpg -> Documents/a.jpg  (undone)", "a.jpg -> Pictures/a.jpg"]
  })
}

test "undo leaves each file that the owner has done something with, and says why" with scenarios {
  with_two_disks(each(DiskKind.all), () => {
    file_six_and_meddle()
    before = listed_corrections()
    expect undo_with() == printing([
      "left Documents/a.pdf: moved by hand",
      "left Documents/b.pdf: gone",
      "left Documents/c.pdf: moved by hand",
      "left Documents/d.pdf: changed",
      "left Documents/e.pdf: changed",
      "Documents/f.pdf -> f.pdf",
    ])
    expect before.size == 2 and listed_corrections() == before
  })
}

test "undo first notices what was done while the sorter was off" with scenarios {
  with_two_disks(each(DiskKind.all), () => {
    file_and_stop(["a.pdf", "b.pdf"])
    drag("Documents/a.pdf", "Downloads/a.pdf")
    drag("Documents/b.pdf", "Taxes/b.pdf")
    drag("Taxes/b.pdf", "Documents/b.pdf")
    expect undo_with("--name *")
      == printing(["left Documents/a.pdf: moved by hand", "left Documents/b.pdf: changed"])

    _ = start_watching()
    expect files_later() == "Downloads/a.pdf, Documents/b.pdf"
    expect listed_corrections() == ["Documents -> Downloads  a.pdf (10 bytes)"]
  })
}

test "a file that goes into a subfolder and back was moved by hand, but is no correction"
    with scenarios {
  with_disk(each(DiskKind.all), () => {
    on_machine(() => io.make_folders("Documents/Bills"))
    process = watch_by_extension()
    download("a.pdf", "7 bytes")
    wait(10s)
    drag("Documents/a.pdf", "Documents/Bills/a.pdf")
    wait(3s)
    expect listed_moves() == ["a.pdf -> Documents/a.pdf  (gone)"]
      and listed_corrections().is_empty()

    drag("Documents/Bills/a.pdf", "Documents/a.pdf")
    wait(3s)
    expect listed_moves() == ["a.pdf -> Documents/a.pdf"] and listed_corrections().is_empty()

    stop(process)
    expect undo_with("--name a.pdf") == printing(["left Documents/a.pdf: moved by hand"])
  })
}

test "an undone file gets a number if its name is taken or has a companion" with scenarios {
  with_two_disks(each(DiskKind.all), () => {
    file_and_stop(["old.pdf"])
    wait(2h)
    file_and_stop(["r.pdf", "r.pdf", "s.pdf"])
    download("s.Xk3_a9Qz.pdf.part", "half")
    expect undo_with("--since 1h --name *.pdf") == printing([
      "Documents/r.pdf -> r.pdf",
      "Documents/r (2).pdf -> r (2).pdf",
      "Documents/s.pdf -> s (2).pdf",
    ])
    expect names_in("Documents") == ["old.pdf"]
  })
}

test "an undone file gets a number, though the one that has its name has its bytes too"
    with scenarios {
  with_two_disks(:reusing_inodes, () => {
    file_and_stop(["a.jpg"])
    fetch("a.jpg")
    expect undo_with() == printing(["Pictures/a.jpg -> a (2).jpg"])
    expect files_later() == "Downloads/a (2).jpg, Downloads/a.jpg"
  })
}

test "undo leaves a file that was there beforehand, and brings one back from another disk"
    with scenarios {
  with_two_disks(:reusing_inodes, () => {
    write_file("Pictures/p.jpg", "%PDF p.jpg")
    wait(24h * 7)
    file_and_stop(["p.jpg", "q.jpg"])
    modified = metadata_of("Pictures/q.jpg").modified
    expect undo_with()
      == printing(["left Pictures/p.jpg: already there", "Pictures/q.jpg -> q.jpg"])
    expect names_in("Pictures") == ["p.jpg"]
    expect read_file("Downloads/q.jpg") == "%PDF q.jpg!"
    expect metadata_of("Downloads/q.jpg").modified == modified

    drag("Downloads/q.jpg", "Taxes/q.jpg")
    _ = start_watching()
    expect files_later() == "Pictures/p.jpg, Taxes/q.jpg"
    expect listed_corrections() == ["Downloads -> Taxes  q.jpg (11 bytes)"]
  })
}

test "a file keeps its mode and its exact time, on its way to another disk and back"
    with scenarios {
  with_two_disks(each(DiskKind.all), () => {
    modified = system.FileTime.from_nanos(1_700_000_001_234_567_891)
    download("a.jpg", "7 bytes")
    chmod("Downloads/a.jpg", 0o640)
    on_machine(() => file_details.set_times("Downloads/a.jpg", modified, modified))
    process = watch_by_extension()
    wait(10s)
    filed = metadata_of("Pictures/a.jpg")
    expect filed.mode == 0o640 and filed.modified == modified

    stop(process)
    expect undo_with("--name a.jpg") == printing(["Pictures/a.jpg -> a.jpg"])
    undone = metadata_of("Downloads/a.jpg")
    expect undone.mode == 0o640 and undone.modified == modified
  })
}

test "an undo with no option, beside watch or without a folder changes nothing" with scenarios {
  with_two_disks(:reusing_inodes, () => {
    file_and_stop(["a.pdf", "b.jpg"])
    process = start_watching()
    expect undo_with() == failure("another downsort is using /here/.local/state/downsort")
    stop(process)

    write_file("Documents/.downsort-copy-1", "draft")
    download("new", "text")
    saved = scenarios.read_file_bytes(ledger_path)
    expect undo_with("").exit_code == 2
    expect run_command("undo Downloads Documents Taxes --since 1h")
      == failure("\"b.jpg\" was moved to Pictures, which isn't one of the folders given")
    expect run_command("undo Taxes Downloads Documents Pictures --since 1h")
      == failure("\"a.pdf\" came from Downloads, which isn't the first folder given")
    expect scenarios.read_file_bytes(ledger_path) == saved
    expect files_later()
      == "Downloads/new, Documents/.downsort-copy-1, Documents/a.pdf, Pictures/b.jpg"
  })
}

test "undo goes on past a file that's open for writing, and takes it later" with scenarios {
  with_two_disks(each(DiskKind.all), () => {
    file_and_stop(["a.pdf", "b.pdf"])
    on_machine(() => {
      _writer = io.open_to_write("Documents/a.pdf")
      printed = undo_with()
      expect printed.exit_code == 1 and printed.stdout == "Documents/b.pdf -> b.pdf\n"
      expect printed.stderr.contains("Documents/a.pdf")
    })

    expect undo_with() == printing(["Documents/a.pdf -> a.pdf"])
  })
}

test "undo goes on past a file that can't be read, and takes it later" with scenarios {
  fault = each(Fault.lease, :read_error(0), :hanging_read, :stat_error)
  (name, folder) = each(("a.pdf", "Documents"), ("a.jpg", "Pictures"))
  with_faulty_disk(each(DiskKind.all), () => {
    file_and_stop([name, "b.pdf"])
    spoil("./{folder}/{name}", fault)
    printed = undo_with()
    expect printed.exit_code == 1 and printed.stdout == "Documents/b.pdf -> b.pdf\n"
    expect printed.stderr.lines() is [cause, outcome]
      and cause.starts_with("can't read \"{folder}/{name}\"")
      and outcome == "downsort: couldn't put back {folder}/{name}: it can't be read"

    Faults.clear()
    expect undo_with() == printing(["{folder}/{name} -> {name}"])
  })
}

test "a file that undo has no permission to move or to read hasn't gone" with scenarios {
  with_machine(() => {
    file_and_stop(["a.pdf", "b.pdf"])
    chmod("Documents", 0o500)
    printed = undo_with()
    expect printed.exit_code == 1 and printed.stdout == "" and printed.stderr.lines().size == 2

    chmod("Documents", 0o700)
    chmod("Documents/a.pdf", 0)
    expect undo_with() == CommandResult {
      ..failure("couldn't put back Documents/a.pdf: it can't be read"),
      stdout: "Documents/b.pdf -> b.pdf\n",
    }
  })
}

test "undo leaves a file while it has a companion" with scenarios {
  companion = "Documents/{each("a.pdf.aria2", "a.Xk3_a9Qz.pdf.part")}"
  with_machine(() => {
    file_and_stop(["a.pdf"])
    write_file(companion, "half")
    expect undo_with() == failure("couldn't put back Documents/a.pdf: {moves.Disturbed {}}")

    scenarios.remove_file(companion)
    expect undo_with() == printing(["Documents/a.pdf -> a.pdf"])
  })
}

test "an undo can be retried, though its file was put back and then couldn't be read"
    with scenarios {
  set_time_limit(120s)
  with_faulty_disk(:without_birth_times, () => {
    file_and_stop(["a.jpg"])
    inode = metadata_of("Pictures/a.jpg").inode
    (_, spoiled) = during_undo(() => {
      is_aside = names_in("Pictures").any(name => name.starts_with(".downsort-moved-"))
      if is_aside {
        spoil("Downloads/a.jpg", :stat_error)
        Faults.add(inode, :stat_error)
      }

      is_aside
    })

    if spoiled != true { return }
    Faults.clear()
    expect undo_with().exit_code == 0 and files_later() == "Downloads/a.jpg"
  })
}

fn cut_undo_short() {
  sim.set_max_delay(10ms)
  _ = simulate(only: [:crash, :power_loss, :error], () => undo_with())
  wait(1s)
}

test "wherever an undo is cut short, the same command finishes it" with scenarios {
  set_time_limit(120s)
  with_two_disks(:reusing_inodes, () => {
    file_and_stop(["a.pdf", "b.jpg"])
    cut_undo_short()
    expect undo_with().exit_code == 0
    expect files_later() == "Downloads/a.pdf, Downloads/b.jpg"
    expect visible_contents() == ["%PDF a.pdf", "%PDF b.jpg!"]
    expect listed_moves()
      == ["a.pdf -> Documents/a.pdf  (undone)", "b.jpg -> Pictures/b.jpg  (undone)"]

    _ = start_watching()
    expect files_later() == "Documents/a.pdf, Pictures/b.jpg" and listed_corrections().is_empty()
  })
}

test "an undo that's cut short is no correction, though names are taken and watch runs next"
    with scenarios {
  set_time_limit(120s)
  with_two_disks(:reusing_inodes, () => {
    file_and_stop(["a.pdf", "b.jpg"])
    for name in ["a.pdf", "b.jpg"] { download(name, "mine") }
    on_machine(() => io.save(path_of(rules_path), ""))
    cut_undo_short()
    stop(start_watching())
    expect undo_with().exit_code == 0
    expect files_later()
      == "Downloads/a (2).pdf, Downloads/a.pdf, Downloads/b (2).jpg, Downloads/b.jpg"
    expect visible_contents() == ["%PDF a.pdf", "mine", "%PDF b.jpg!", "mine"]
    expect listed_corrections().is_empty()
  })
}

// Files a.pdf to c.pdf, and kills their undo while it syncs the first.
fn kill_during_undo() {
  file_and_stop(["a.pdf", "b.pdf", "c.pdf"])
  scenarios.set_disk_fault(:slow(1s))
  process = scenarios.start_command("{undo_command} --since 1h")
  scenarios.wait_for(1m, () => read_file("Downloads/a.pdf") is not none)
  process.signal(:kill)
  scenarios.set_disk_fault(:ok)
  wait(1s)
}

test "only the same undo finishes one that was killed, and however late" with scenarios {
  with_machine(() => {
    kill_during_undo()
    wait(2h)
    expect undo_with("--since 10m") == printing(["No moves."])
    expect undo_with() == printing(["Documents/b.pdf -> b.pdf", "Documents/c.pdf -> c.pdf"])
  })
}

test "the files that the owner moves after an undo was killed stay there" with scenarios {
  with_disk(each(DiskKind.all), () => {
    kill_during_undo()
    drag("Downloads/a.pdf", "Documents/a.pdf")
    drag("Documents/b.pdf", "Downloads/b.pdf")
    drag("Documents/c.pdf", "Taxes/c.pdf")
    drag("Taxes/c.pdf", "Documents/c.pdf")
    expect undo_with() == printing([
      "left Documents/a.pdf: changed",
      "left Documents/b.pdf: moved by hand",
      "left Documents/c.pdf: changed",
    ])

    _ = start_watching()
    expect files_later() == "Downloads/b.pdf, Documents/a.pdf, Documents/c.pdf"
  })
}
