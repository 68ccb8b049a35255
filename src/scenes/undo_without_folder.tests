// An `undo` that isn't given every folder of the last `watch`.
import file_details
import io
import server/scenarios { run_command, wait }
import ./helpers/commands {
  file_and_stop, listed_corrections, listed_moves, printing, start_watching, stop, undo_with,
  watch_by_extension,
}
import ./helpers/machine {
  DiskKind, download, drag, fetch, files_later, give_own_disk, link, names_in, on_machine,
  watched_names, with_disk, with_two_disks,
}
import ./helpers/pauses { kill_during }

test "undo takes the files in a folder that it isn't given to be there still" with scenarios {
  with_two_disks(:without_birth_times, () => {
    file_and_stop(["a.pdf", "b.jpg"])
    fetch("a.pdf", "second")
    expect run_command("undo Downloads Pictures --name *.jpg")
      == printing(["Pictures/b.jpg -> b.jpg"])
    expect listed_moves("--name *.pdf") == ["a.pdf -> Documents/a.pdf"]

    wait(1m)
    process = start_watching()
    expect files_later() == "Documents/a (2).pdf, Documents/a.pdf, Pictures/b.jpg"
    stop(process)
    expect undo_with("--name *.pdf")
      == printing(["Documents/a.pdf -> a.pdf", "Documents/a (2).pdf -> a (2).pdf"])
  })
}

test "a file that's dragged back and saved stays, though an undo left out its folder"
    with scenarios {
  with_disk(each(DiskKind.all), () => {
    process = start_watching()
    for name in ["a.pdf", "b.pdf"] { fetch(name) }
    drag("Documents/a.pdf", "Taxes/a.pdf")
    wait(3s)
    stop(process)
    drag("Taxes/a.pdf", "Downloads/a.pdf")
    download("a.pdf", "%PDF saved")
    expect run_command("undo Downloads Documents --name b.pdf")
      == printing(["Documents/b.pdf -> b.pdf"])

    wait(6s)
    _ = start_watching()
    expect files_later() == "Downloads/a.pdf, Documents/b.pdf"
  })
}

test "a drag to another disk is a correction, though an undo left out that folder" with scenarios {
  with_disk(each(DiskKind.all), () => {
    give_own_disk("Taxes")
    file_and_stop(["a.pdf", "b.jpg"])
    drag("Documents/a.pdf", "Taxes/a.pdf")
    expect run_command("undo Downloads Documents Pictures --name b.jpg")
      == printing(["Pictures/b.jpg -> b.jpg"])

    wait(6s)
    _ = start_watching()
    expect listed_corrections() == ["Documents -> Taxes  a.pdf (10 bytes)"]
  })
}

test "a download that an undo found missing stays, though it comes back under another name"
    with scenarios {
  with_disk(each(DiskKind.all), () => {
    download("a", "no rule matches")
    file_and_stop(["b.pdf"])
    drag("Downloads/a", "Taxes/a")
    expect run_command("undo Downloads Documents --name b.pdf").exit_code == 0

    drag("Taxes/a", "Downloads/a.jpg")
    _ = start_watching()
    expect files_later() == "Downloads/a.jpg, Documents/b.pdf"
  })
}

test "a drag to a folder that's left out is a correction, though the undo fills its place"
    with scenarios {
  with_two_disks(:without_birth_times, () => {
    file_and_stop(["a.pdf"])
    download("a.pdf", "no rule matches")
    stop(start_watching())
    link("Downloads/a.pdf", "keepsake")
    drag("Downloads/a.pdf", "Pictures/a.pdf")
    expect run_command("undo Downloads Documents --name a.pdf")
      == printing(["Documents/a.pdf -> a.pdf"])

    wait(6s)
    _ = start_watching()
    expect files_later() == "Documents/a.pdf, Pictures/a.pdf"
    expect listed_corrections() == ["Downloads -> Pictures  a.pdf (15 bytes)"]
  })
}

test "undo says that a file is gone if it can't find it, and the next watch looks for itself"
    with scenarios {
  with_two_disks(each(DiskKind.all), () => {
    file_and_stop(["a.pdf"])
    drag("Documents/a.pdf", "Pictures/a.pdf")
    expect run_command("undo Downloads Documents --name a.pdf")
      == printing(["left Documents/a.pdf: gone"])

    wait(1m)
    _ = start_watching()
    expect listed_moves() == ["a.pdf -> Documents/a.pdf  (now Pictures/a.pdf)"]
  })
}

test "wherever a sort is killed, an undo without its folder leaves it for watch to finish"
    with scenarios {
  set_time_limit(120s)
  with_two_disks(:reusing_inodes, () => {
    download("a.jpg", "download")
    if not kill_during(:sort, start_watching()) { return }

    expect run_command("undo Downloads Documents --name b") == printing(["No moves."])
    wait(6s)
    _ = start_watching()
    expect files_later() == "Pictures/a.jpg" and listed_moves() == ["a.jpg -> Pictures/a.jpg"]
    expect listed_corrections().is_empty()
  })
}

// What the owner can do with a.pdf, or with its name.
type Handling = drag_to(Text) | copy_to(Text) | link_to(Text) | rename | save | delete | fetch_again

// Taxes is on another disk. Returns the file's new place.
fn handle(place: (Text, Text), handling: Handling, number: Int) -> (Text, Text) {
  (folder, name) = place
  path: Path = "./{folder}/{name}"
  if handling is :fetch_again {
    if not names_in("Downloads").has("a.pdf") { download("a.pdf", "%PDF again {number}") }
    return place
  }

  if not names_in("./{folder}").has(name) { return place }
  if handling is :drag_to(to) | :copy_to(to) | :link_to(to) and names_in("./{to}").has(name) {
    return place
  }

  match handling {
    :drag_to(to) => {
      drag(path, "./{to}/{name}")
      return (to, name)
    }
    :rename => {
      drag(path, "./{folder}/{number}.pdf")
      return (folder, "{number}.pdf")
    }
    :copy_to(to) => on_machine(() => file_details.copy_new(path, "./{to}/{name}"))
    :link_to(to) => if folder != "Taxes" { link(path, "./{to}/{name}") }
    :save => on_machine(() => io.save(path, "%PDF saved {number}"))
    :delete | :fetch_again => on_machine(() => io.remove(path))
  }

  place
}

// What `watch` makes of the owner's steps, after an undo that's given these folders. The first step
// comes while it's running.
fn outcome_after_undo(folders: Str, steps: [Handling], is_filed: Bool) -> Text {
  var outcome = ""
  with_disk(:without_birth_times, () => {
    give_own_disk("Taxes")
    process = start_watching()
    fetch("b.pdf")
    download("a.pdf", if is_filed { "%PDF" } else { "no rule matches" })
    wait(10s)
    var place: (Text, Text) = (if is_filed { "Documents" } else { "Downloads" }, "a.pdf")
    for number, step in steps {
      place = handle(place, step, number)
      wait(10s)
      if number == 0 { stop(process) }
    }

    expect run_command("undo {folders} --name b.pdf") == printing(["Documents/b.pdf -> b.pdf"])
    wait(6s)
    _ = watch_by_extension()
    outcome = [[files_later()], listed_corrections().sorted(), listed_moves()]
      .flat_map(lines => lines)
      .join("\n")
  })

  outcome
}

test "whatever the owner has done, the folders that an undo leaves out make no difference"
    with scenarios {
  set_time_limit(120s)
  first = each(
    Handling.drag_to("Taxes"),
    :drag_to("Downloads"),
    :copy_to("Downloads"),
    :link_to("Pictures"),
    :save,
  )
  choices: List<Handling> = [
    :drag_to("Downloads"),
    :drag_to("Documents"),
    :drag_to("Pictures"),
    :drag_to("Taxes"),
    :copy_to("Downloads"),
    :link_to("Downloads"),
    :rename,
    :save,
    :delete,
    :fetch_again,
  ]
  (steps, is_filed) = ([first, each(choices), each(choices)], each(false, true))
  expect outcome_after_undo("Downloads Documents", steps, is_filed)
    == outcome_after_undo(watched_names.join(" "), steps, is_filed)
}
