// A file that the owner has moved stays, and a download that nobody has moved is still sorted.
import file_details
import io
import system
import server/scenarios { run_command, wait }
import ./helpers/commands { listed_corrections, start_watching, stop }
import ./helpers/machine {
  DiskKind, download, drag, files_later, give_own_disk, metadata_of, names_in, on_machine,
  with_disk, with_machine, with_two_disks,
}
import ./helpers/pauses { at_each_operation }

test "a file that's dragged back stays, from any disk, and even if the sorter was off"
    with scenarios {
  (is_other_disk, is_off) = (each(false, true), each(false, true))
  with_machine(() => {
    if is_other_disk { give_own_disk("Documents") }
    process = start_watching()
    download("a", "%PDF")
    expect files_later() == "Documents/a"
    expect run_command("corrections").stdout == "No corrections yet.\n"

    if not is_off {
      drag("Documents/a", "Downloads/a")
      expect files_later() == "Downloads/a"
    }

    stop(process)
    if is_off { drag("Documents/a", "Downloads/a") }
    _ = start_watching()
    expect files_later() == "Downloads/a"
    expect run_command("corrections").stdout == "2027-03-01  Documents -> Downloads  a (4 bytes)\n"
  })
}

test "a filed file that comes back from a USB stick stays" with scenarios {
  with_disk(each(DiskKind.all), () => {
    _ = start_watching()
    wait(1500ms)
    download("a", "%PDF")
    expect files_later() == "Documents/a"

    // FAT keeps times in steps of two seconds.
    drag("Documents/a", "/tmp/b")
    on_machine(() => {
      exact = metadata_of("/tmp/b").modified
      rounded = system.FileTime.from_seconds(exact.seconds / 2 * 2)
      expect rounded != exact
      file_details.set_times("/tmp/b", rounded, rounded)
    })

    wait(1m)
    drag("/tmp/b", "Downloads/b")
    expect files_later() == "Downloads/b"
  })
}

test "a file that's dragged back, edited and renamed while the sorter is off stays" with scenarios {
  with_machine(() => {
    process = start_watching()
    download("a", "%PDF")
    expect files_later() == "Documents/a"

    process.signal(:kill)
    drag("Documents/a", "Downloads/b")
    on_machine(() => io.open_to_write("Downloads/b").add(" edited"))
    _ = start_watching()
    expect files_later() == "Downloads/b"
  })
}

test "a file that's dragged back stays, though the sorter stops in the middle of its save"
    with scenarios {
  with_machine(() => {
    process = start_watching()
    download("a", "%PDF")
    expect files_later() == "Documents/a"

    drag("Documents/a", "Downloads/a")
    wait(1s)
    drag("Downloads/a", "Downloads/a~")
    wait(1s)
    process.signal(:kill)
    download("a", "%PDF saved")
    wait(1m)
    _ = start_watching()
    expect files_later() == "Downloads/a, Downloads/a~"
  })
}

test "a download that's moved out and straight back stays" with scenarios {
  with_machine(() => {
    _ = start_watching()
    download("a", "%PDF")
    wait(1s)
    outside: Path = if each(false, true) { "/tmp/a" } else { "a" }  // /tmp is another disk.
    drag("Downloads/a", outside)
    drag(outside, "Downloads/a")
    expect files_later() == "Downloads/a"
  })
}

test "a download that's moved out and back while the sorter is off stays" with scenarios {
  with_machine(() => {
    process = start_watching()
    download("a", "%PDF")
    wait(1s)
    stop(process)
    wait(1s)
    drag("Downloads/a", "Taxes/a")
    drag("Taxes/a", "Downloads/a")
    _ = start_watching()
    expect files_later() == "Downloads/a"
  })
}

test "a download that's moved out and straight back under another name stays" with scenarios {
  with_machine(() => {
    _ = start_watching()
    download("a", "%PDF")
    wait(1s)
    drag("Downloads/a", "Taxes/a")
    drag("Taxes/a", "Downloads/b")
    expect files_later() == "Downloads/b"
  })
}

test "wherever a download goes between two looks, it stays if it has left the folder"
    with scenarios {
  set_time_limit(120s)
  folders: List<Path> = ["Downloads", "Taxes", "unwatched", "Pictures"]
  stops = [each(0..folders.size), each(0..folders.size), 0]
  names = [each("a", "b"), each("a", "b"), each("a", "b")]
  (has_left, is_off) = (stops.any(stop => stop != 0), each(false, true))

  // With no events to go by, that looks just like a rename, as NOTES.md says.
  if is_off and has_left and names[2] != "a" { return }

  with_two_disks(each(DiskKind.all), () => {
    on_machine(() => io.make_folders("unwatched"))
    process = start_watching()
    download("a", "%PDF")
    wait(1s)
    if is_off { process.signal(:kill) }

    var last = (0, "a"), is_touched = false
    for at, stop in stops {
      if (stop, names[at]) == last { continue }
      drag("{folders[last.0]}/{last.1}", "{folders[stop]}/{names[at]}")
      (last, is_touched) = ((stop, names[at]), true)
    }

    if is_off { _ = start_watching() }
    may_have_left = has_left or (is_off and is_touched and last.1 == "a")
    expect files_later() == "{if may_have_left { "Downloads" } else { "Documents" }}/{last.1}"
  })
}

// The settle time isn't up until well after the look that's interrupted.
test "whenever during a look a download makes a trip, it stays and the others don't"
    with scenarios {
  set_time_limit(120s)
  (stop_over, new_name) =
    each(("Taxes", "a"), ("Pictures", "a"), ("unwatched", "a"), ("Taxes", "z"))
  (kind, restarts) = (each(DiskKind.with_birth_times, :reusing_inodes), each(false, true))
  with_two_disks(kind, () => {
    on_machine(() => io.make_folders("unwatched"))
    process = start_watching()
    download("a", "%PDF a")
    wait(1s)
    download("b", "%PDF other")

    (_, made) = at_each_operation(
      :look,
      () => wait(1s),
      () => {
        drag("Downloads/a", "./{stop_over}/a")
        drag("./{stop_over}/a", "Downloads/{new_name}")
      },
    )

    if made is none { return }
    if restarts {
      process.signal(:kill)
      _ = start_watching()
    }

    wait(6s)
    expect names_in("Downloads") == [new_name] and names_in("Documents") == ["b"]
  })
}

test "a download that's renamed during a look, and then makes a trip, stays" with scenarios {
  set_time_limit(120s)
  with_disk(each(DiskKind.all), () => {
    _ = start_watching()
    download("a", "%PDF a")
    wait(1s)
    download("b", "%PDF other")

    // This comes just after that look, and before the next.
    (_, renamed) =
      at_each_operation(:look, () => wait(250ms), () => drag("Downloads/a", "Downloads/c"))

    if renamed is none { return }
    drag("Downloads/c", "Taxes/c")
    drag("Taxes/c", "Downloads/c")
    expect files_later() == "Downloads/c, Documents/b"
  })
}

test "a download that's renamed twice is still sorted" with scenarios {
  with_machine(() => {
    _ = start_watching()
    download("a", "picture")
    for (from, to) in [("a", "b"), ("b", "c.jpg")] {
      wait(1s)
      drag("Downloads/{from}", "Downloads/{to}")
    }

    expect files_later() == "Pictures/c.jpg"
  })
}

test "whatever names a file has in the downloads folder, only a move decides if it stays"
    with scenarios {
  set_time_limit(120s)
  names = ["a.jpg", "b", "a.jpg.part", "a.crdownload", ".a", "a.jpg~"]
  route = [each(names), each(names), each("a.jpg", "c.jpg")]
  (was_dragged_back, restart_at) = (each(false, true), each(0..=route.size))
  with_disk(:with_birth_times, () => {
    var process = start_watching(), name = "a.jpg"
    download(name, "picture")
    wait(1s)
    if was_dragged_back {
      drag("Downloads/a.jpg", "Taxes/a.jpg")
      wait(1s)
      drag("Taxes/a.jpg", "Downloads/a.jpg")
    }

    for at, next in route {
      if at == restart_at { process.signal(:kill) }
      if next != name { drag("Downloads/{name}", "Downloads/{next}") }
      name = next
      if at == restart_at { process = start_watching() } else { wait(1s) }
    }

    expect files_later() == "{if was_dragged_back { "Downloads" } else { "Pictures" }}/{name}"
  })
}

test "a download is sorted, though a filed one had its name until the sorter was off"
    with scenarios {
  with_disk(each(DiskKind.all), () => {
    process = start_watching()
    download("statement.pdf", "%PDF January")
    expect files_later() == "Documents/statement.pdf"

    process.signal(:kill)
    drag("Documents/statement.pdf", "Documents/jan.pdf")
    download("statement.pdf", "%PDF February")
    _ = start_watching()
    expect files_later() == "Documents/jan.pdf, Documents/statement.pdf"
    expect listed_corrections().is_empty()
  })
}
