// No file is overwritten or lost, whatever the owner or the machine does during a sort or an undo.
import file_details
import io
import server/scenarios { read_file, run_command, wait, write_file }
import ./helpers/commands {
  file_and_stop, listed_corrections, listed_moves, start_watching, undo_command, undo_with,
  watch_command,
}
import ./helpers/machine {
  DiskKind, chmod, day, download, drag, drag_by_copying, files_later, give_own_disk, metadata_of,
  names_in, on_machine, visible_contents, with_machine, with_two_disks,
}
import ./helpers/pauses { during_sort, during_undo, kill_during }

// Sorts a.jpg, on one disk and on two, and interferes at each step of that or just after it.
fn interfere_with_move(interfere: concurrent fn()) {
  if each(false, true) { give_own_disk("Pictures") }
  download("a.jpg", "download")
  _ = start_watching()
  if during_sort(interfere) is none { interfere() }
}

// Undoes the sort of a.jpg, on one disk and on two, and interferes at each step or just after.
fn interfere_with_undo(interfere: concurrent fn()) {
  if each(false, true) { give_own_disk("Downloads") }
  file_and_stop(["a.jpg"])
  (_, interfered) = during_undo(interfere)
  if interfered is none { interfere() }
}

type Meddling = delete | drag_to_target | drag_elsewhere | append | replace

fn meddle_with_download(meddling: Meddling) {
  original: Path = "Downloads/a.jpg"
  if read_file("Downloads/a.jpg") is none { return }
  match meddling {
    :delete => on_machine(() => io.remove(original))
    :drag_to_target => drag_by_copying(original, "Pictures/a.jpg")
    :drag_elsewhere => drag(original, "Taxes/a.jpg")
    :append => on_machine(() => io.open_to_write(original).add(" and more"))
    :replace => on_machine(() => io.save(original, "newer"))
  }
}

// What the owner can do to the file at a move's target. A backdated edit keeps its size and time.
type Mishap = delete | replace | overwrite | backdated_edit | truncate

fn befall(path: Path, mishap: Mishap) {
  on_machine(() => match mishap {
    :delete => io.remove(path)
    :replace => io.save(path, "small")
    :overwrite => io.open_to_write(path).write_at(0, "edited")
    :truncate => io.open_to_write(path).resize(1)
    :backdated_edit => {
      modified = metadata_of(path).modified
      io.open_to_write(path).write_at(0, "edited")
      file_details.set_times(path, modified, modified)
    }
  })
}

// Acts only if a.jpg shows in both Downloads and Pictures, and returns whether it does.
fn if_in_both(act: fn()) -> Bool {
  has_both = read_file("Downloads/a.jpg") is not none and read_file("Pictures/a.jpg") is not none
  if has_both {
    wait(10ms)  // A change in the same tick as the sorter's own could leave the same ctime.
    act()
  }

  has_both
}

test "whatever fails, no file is lost or doubled, and no correction made up" with scenarios {
  set_time_limit(120s)
  is_other_disk = each(false, true)
  with_machine(() => {
    if is_other_disk { give_own_disk("Pictures") }
    on_machine(() => io.save("Pictures/a.jpg", "old"))
    download("kept", "%PDF")
    process = start_watching()
    wait(10s)
    drag("Documents/kept", "Downloads/kept")
    download("a.jpg", "new")
    arrived = metadata_of("Downloads/a.jpg").changed

    simulate(() => wait(10s))

    process.signal(:kill)
    wait(1s)

    // A power cut that undoes the rename but keeps its ctime looks just like a drag back.
    looks_dragged_back =
      read_file("Pictures/a (2).jpg") is none and metadata_of("Downloads/a.jpg").changed != arrived
    place = if looks_dragged_back { "Downloads/a.jpg" } else { "Pictures/a (2).jpg" }

    _ = start_watching()
    expect files_later() == [place, "Downloads/kept", "Pictures/a.jpg"].sorted().join(", ")
    expect read_file("Pictures/a.jpg") == "old" and read_file(place) == "new"
    listed = run_command("corrections").stdout
    expect listed.lines().size == 1 and listed.ends_with("Documents -> Downloads  kept (4 bytes)\n")
    expect listed_moves()[1..].join("\n")
      == if looks_dragged_back { "" } else { "a.jpg -> {place}" }
  })
}

test "a file that takes the name during a move isn't overwritten" with scenarios {
  set_time_limit(120s)
  with_machine(() => {
    write_file("Taxes/mine", "mine")
    interfere_with_move(() => on_machine(() => {
      if io.exists("Pictures/a.jpg") { return }
      io.create_new("Pictures/a.jpg", none).add("mine")
      io.remove("Taxes/mine")
    }))

    expect files_later().split_text(", ").map(path => read_file(path))
      == [some("download"), some("mine")]
  })
}

test "a file that the owner drags away during a move ends up only there" with scenarios {
  set_time_limit(120s)
  with_machine(() => {
    interfere_with_move(() => {
      folder = if read_file("Downloads/a.jpg") is none { "Pictures" } else { "Downloads" }
      drag("./{folder}/a.jpg", "Taxes/a.jpg")
    })

    expect files_later() == "Taxes/a.jpg"
    listed = run_command("corrections").stdout
    expect listed.lines().size == 1 and listed.ends_with(" -> Taxes  a.jpg (8 bytes)\n")
  })
}

test "a file that the owner drags to where the sorter is copying it isn't lost" with scenarios {
  set_time_limit(120s)
  with_machine(() => {
    interfere_with_move(() => if read_file("Downloads/a.jpg") is not none {
      drag_by_copying("Downloads/a.jpg", "Pictures/a.jpg")
    })

    expect files_later() == "Pictures/a.jpg" and read_file("Pictures/a.jpg") == "download"
  })
}

test "whatever the owner does during a move, the sorter loses nothing that's left" with scenarios {
  set_time_limit(120s)
  (meddling, saves_over_target) = (each(Meddling.all), each(false, true))
  with_machine(() => {
    write_file("Taxes/.mine", "mine")
    interfere_with_move(() => {
      meddle_with_download(meddling)
      if saves_over_target { drag_by_copying("Taxes/.mine", "Pictures/a.jpg") }
      write_file("left", visible_contents().join("\n"))
    })

    wait(10s)
    for contents in (read_file("left") else panic("nobody interfered")).lines() {
      is_old_version = contents == "download" and meddling is :append | :replace
      expect is_old_version or visible_contents().has(contents)
    }
  })
}

test "a download that's written to during its move is still sorted, as it ends up" with scenarios {
  set_time_limit(120s)
  at = each(0, "download".size)
  with_machine(() => {
    interfere_with_move(() => on_machine(() => {
      original: Path = "Downloads/a.jpg"
      if io.exists(original) { io.open_to_write(original).write_at(at, "!") }
    }))

    wait(2m)
    expect files_later() == "Pictures/a.jpg" and listed_corrections().is_empty()
  })
}

test "a download that replaces another during its move isn't lost" with scenarios {
  set_time_limit(120s)
  with_machine(() => {
    download(".newer", "newer")
    interfere_with_move(() => drag("Downloads/.newer", "Downloads/a.jpg"))
    expect files_later()
        .split_text(", ")
        .map(path => read_file(path))
        .count(text => text == "newer")
      == 1
  })
}

test "a file that takes the name during an undo isn't overwritten" with scenarios {
  set_time_limit(120s)
  with_machine(() => {
    write_file("Taxes/mine", "mine")
    interfere_with_undo(() => if read_file("Downloads/a.jpg") is none {
      drag("Taxes/mine", "Downloads/a.jpg")
    })

    expect visible_contents().sorted() == ["%PDF a.jpg", "mine"] and names_in("Pictures").is_empty()
  })
}

test "a file that the owner drags away during an undo ends up only there" with scenarios {
  set_time_limit(120s)
  with_machine(() => {
    interfere_with_undo(() => {
      folder = if read_file("Pictures/a.jpg") is none { "Downloads" } else { "Pictures" }
      drag("./{folder}/a.jpg", "Taxes/a.jpg")
      write_file("route", "{folder} -> Taxes  a.jpg (10 bytes)")
    })

    _ = start_watching()
    expect files_later() == "Taxes/a.jpg" and read_file("route") == listed_corrections().join("\n")
  })
}

test "a download isn't lost if its new copy is deleted as soon as it appears" with scenarios {
  with_two_disks(each(DiskKind.all), () => {
    download("a.jpg", "download")
    process = start_watching()
    scenarios.set_disk_fault(:slow(1s))
    scenarios.wait_for(1m, () => read_file("Pictures/a.jpg") is not none)
    expect read_file("Downloads/a.jpg") == "download"
    scenarios.remove_file("Pictures/a.jpg")
    scenarios.set_disk_fault(:ok)
    expect files_later() == "Downloads/a.jpg" and listed_moves().is_empty()
    expect process.stderr().starts_with("couldn't move")

    wait(1m)
    expect files_later() == "Pictures/a.jpg" and listed_moves() == ["a.jpg -> Pictures/a.jpg"]
    expect listed_corrections().is_empty()
  })
}

test "whatever befalls the other copy of a download, that's moved or its move fails"
    with scenarios {
  set_time_limit(120s)
  (mishap, was_there) = (each(Mishap.all), each(false, true))
  with_two_disks(:reusing_inodes, () => {
    if was_there { write_file("Pictures/a.jpg", "download") }
    wait(day)
    download("a.jpg", "download")
    process = start_watching()
    interfered = during_sort(() => if_in_both(() => befall("Pictures/a.jpg", mishap)))
    if interfered != true { return }

    if read_file("Downloads/a.jpg") == "download" {
      expect process.stderr().starts_with("couldn't move") and listed_moves().is_empty()
    } else {
      place = if read_file("Pictures/a.jpg") == "download" { "a.jpg" } else { "a (2).jpg" }
      expect read_file("Pictures/{place}") == "download"
      expect listed_moves() == ["a.jpg -> Pictures/{place}"]
    }

    wait(2m)
    expect visible_contents().count(text => text == "download") == 1
    expect listed_corrections().is_empty()
  })
}

test "whatever befalls the other copy during an undo, the file is put back or that fails"
    with scenarios {
  set_time_limit(120s)
  (mishap, is_retry) = (each(Mishap.all), each(false, true))
  with_two_disks(:reusing_inodes, () => {
    file_and_stop(["a.jpg"])
    if is_retry {
      chmod("Pictures", 0o500)
      expect undo_with().exit_code == 1 and read_file("Downloads/a.jpg") == "%PDF a.jpg"
      chmod("Pictures", 0o700)
    }

    (printed, interfered) = during_undo(() => if_in_both(() => befall("Downloads/a.jpg", mishap)))
    if interfered != true { return }

    if read_file("Pictures/a.jpg") == "%PDF a.jpg" {
      expect printed.exit_code == 1 and printed.stderr.contains("Pictures/a.jpg")
      expect undo_with().exit_code == 0
    } else {
      expect printed.exit_code == 0
    }

    expect names_in("Pictures").is_empty() and listed_corrections().is_empty()
    expect visible_contents().count(text => text == "%PDF a.jpg") == 1
  })
}

// From the disk alone, nobody can tell whether the mishap came just before the kill or after it.
test "wherever a move is killed, a mishap to the other copy loses nothing that's left"
    with scenarios {
  set_time_limit(120s)
  (mishap, is_undo) = (each(Mishap.delete, :overwrite), each(false, true))
  (source, target) = if is_undo { ("Pictures", "Downloads") } else { ("Downloads", "Pictures") }
  with_two_disks(:reusing_inodes, () => {
    if is_undo { file_and_stop(["a.jpg"]) } else { download("a.jpg", "%PDF a.jpg") }
    process =
      scenarios.start_command(if is_undo { "{undo_command} --name *" } else { watch_command })

    _ = kill_during(:command, process)
    if names_in("./{source}").is_empty() or read_file("{target}/a.jpg") is none { return }

    wait(1s)
    befall("./{target}/a.jpg", mishap)
    if each(false, true) { _ = undo_with() }
    _ = start_watching()
    expect not files_later().contains("/.")
    expect visible_contents().count(text => text == "%PDF a.jpg") == 1
    expect listed_corrections().is_empty()
  })
}

test "a copy that the owner drags on or only touches is still the moved file" with scenarios {
  set_time_limit(120s)
  (is_dragged, was_there) = (each(false, true), each(false, true))
  with_two_disks(:reusing_inodes, () => {
    if was_there { write_file("Pictures/a.jpg", "download") }
    wait(day)
    download("a.jpg", "download")
    _ = start_watching()
    interfered = during_sort(() => if_in_both(() => {
      if is_dragged {
        drag("Pictures/a.jpg", "Taxes/a.jpg")
      } else {
        chmod("Pictures/a.jpg", 0o600)
      }
    }))

    if interfered != true { return }
    wait(2m)

    // An old copy may be dragged away before the sorter comes to it, and is then a file of its own.
    files = files_later()
    expect listed_moves().size == 1
    if is_dragged and was_there and files == "Pictures/a.jpg, Taxes/a.jpg" { return }

    expect files == "{if is_dragged { "Taxes" } else { "Pictures" }}/a.jpg"
    expect listed_corrections().size == if is_dragged { 1 } else { 0 }
  })
}

test "the owner's edit of a new copy is kept, though the download changes too" with scenarios {
  set_time_limit(120s)
  with_two_disks(:reusing_inodes, () => {
    download("a.jpg", "download")
    _ = start_watching()
    interfered = during_sort(() => if_in_both(() => {
      befall("Pictures/a.jpg", :overwrite)
      meddle_with_download(:append)
    }))

    wait(2m)
    if interfered == true {
      expect visible_contents().sorted() == ["download and more", "editedad"]
    }
  })
}
