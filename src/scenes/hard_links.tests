// Files that have several names.
import io
import server/scenarios { run_command, wait }
import ./helpers/commands {
  listed_corrections, listed_moves, nothing_to_suggest, printing, start_watching, stop, undo_with,
  watch_by_extension,
}
import ./helpers/machine {
  DiskKind, download, drag, files_later, give_own_disk, link, names_in, on_machine, path_of,
  with_disk, with_two_disks,
}
import ./helpers/pauses { kill_during }

test "filing one name of a download on another disk is no correction" with scenarios {
  folder = each("Downloads", "Taxes")
  with_disk(:with_birth_times, () => {
    give_own_disk("Documents")
    for number in 1..=3 {
      download("invoice-{number}.pdf", "bytes {number}")
      link("Downloads/invoice-{number}.pdf", "./{folder}/invoice-{number} (1).pdf")
    }

    _ = watch_by_extension()
    wait(1m)
    expect names_in("Documents").size == 3 and names_in("./{folder}").size == 3
    expect run_command("corrections") == printing(["No corrections yet."])
    expect run_command("suggest") == nothing_to_suggest
  })
}

test "a drag is recorded where it went, and not where the file has a link" with scenarios {
  with_disk(each(DiskKind.all), () => {
    _ = watch_by_extension()
    download("a.pdf", "7 bytes")
    wait(10s)
    link("Documents/a.pdf", "Pictures/a.pdf")
    wait(3s)
    drag("Documents/a.pdf", "Taxes/a.pdf")
    wait(3s)
    expect listed_corrections() == ["Documents -> Taxes  a.pdf (7 bytes)"]
    expect listed_moves() == ["a.pdf -> Documents/a.pdf  (now Taxes/a.pdf)"]
  })
}

test "of two names that appear while the sorter is off, the one most like the old is the move"
    with scenarios {
  (linked, now_at, corrected_to) = each(
    ("Documents/b.pdf", "Documents/b.pdf", none),
    ("Pictures/b.pdf", "Taxes/a.pdf", some("Taxes")),
    ("Pictures/a.pdf", "Pictures/a.pdf", some("Pictures")),
  )
  with_disk(:with_birth_times, () => {
    process = watch_by_extension()
    download("a.pdf", "7 bytes")
    wait(10s)
    stop(process)
    link("Documents/a.pdf", path_of(linked))
    drag("Documents/a.pdf", "Taxes/a.pdf")

    _ = start_watching()
    expect listed_moves() == ["a.pdf -> Documents/a.pdf  (now {now_at})"]
    expect run_command("corrections") == printing([
      match corrected_to {
        some(folder) => "2027-03-01  Documents -> {folder}  a.pdf (7 bytes)"
        none => "No corrections yet."
      },
    ])
  })
}

test "a download that already has a name in its folder just loses the other, and isn't undone"
    with scenarios {
  with_disk(:with_birth_times, () => {
    download("a.pdf", "7 bytes")
    link("Downloads/a.pdf", "Documents/a.pdf")
    process = watch_by_extension()
    expect files_later() == "Documents/a.pdf" and listed_corrections().is_empty()
    expect listed_moves() == ["a.pdf -> Documents/a.pdf"]

    stop(process)
    expect undo_with("--name a.pdf") == printing(["left Documents/a.pdf: already there"])
  })
}

// One name of a file that has several. Each gets a correction of its own.
data Linked { folder: Text, name: Text, correction: Text? = none }

fn Linked.path(self) -> Path { "./{@folder}/{@name}" }

fn Linked.exists(self) -> Bool { names_in("./{@folder}").has(@name) }

type LinkStep = link_into(Text) | drag_first(Text) | drag_last(Text) | rename_first

test "however many names a file has, just the owner's drags are corrections" with scenarios {
  set_time_limit(120s)
  choices: List<LinkStep> = [
    :link_into("Downloads"),
    :link_into("Taxes"),
    :drag_first("Taxes"),
    :drag_first("Pictures"),
    :drag_last("Documents"),
    :drag_last("Pictures"),
    :rename_first,
  ]
  (steps, is_off) = ([each(choices), each(choices), each(choices)], each(false, true))
  (name, filed_in) = each(("a", "Documents"), ("a.jpg", "Pictures"))
  (second_in, kind) =
    (each("Downloads", "Taxes"), each(DiskKind.with_birth_times, :without_birth_times))
  with_two_disks(kind, () => {
    // The links in `keepsakes` stop any inode from being used twice.
    for folder in ["keepsakes", "Pictures/keepsakes"] {
      on_machine(() => io.make_folders(path_of(folder)))
    }

    download(name, "%PDF")
    var names: List<Linked> = [Linked { folder: filed_in, name }], kept = 0
    names.push(Linked { folder: second_in, name: if second_in == "Taxes" { name } else { "z" } })

    // With no birth times, a second name in Downloads is a download of its own.
    if kind is :without_birth_times and second_in == "Downloads" { return }
    link("Downloads/{name}", names[1].path())
    var process = start_watching()
    wait(10s)
    for number, step in steps {
      at = if step is :drag_last(_) { names.size - 1 } else { 0 }
      before = copy names[at]
      var after = before
      match step {
        :link_into(folder) | :drag_first(folder) | :drag_last(folder) => after.folder = folder
        :rename_first => after.name = "renamed {number}"
      }

      if after.exists() { continue }
      if step is :link_into(_) and before.folder == "Pictures" { continue }
      if is_off { process.signal(:kill) }
      if step is :link_into(_) {
        link(before.path(), after.path())
        names.push(Linked { ..after, correction: none })
      } else {
        if (before.folder == "Pictures") != (after.folder == "Pictures") {
          kept += 1
          link(
            before.path(),
            path_of("{if before.folder == "Pictures" { "Pictures/" } else { "" }}keepsakes/{kept}"),
          )
        }

        drag(before.path(), after.path())
        if after.folder != before.folder {
          after.correction = "{before.folder} -> {after.folder}  {after.name} (4 bytes)"
        }

        names[at] = after
      }

      if is_off { process = start_watching() }
      wait(10s)
    }

    expect listed_corrections().sorted() == names.filter_map(linked => linked.correction).sorted()
    expect names.all(linked => linked.exists())
    (put, place) = ("{filed_in}/{name}", "{names[0].folder}/{names[0].name}")
    expect listed_moves() == ["{name} -> {put}{if place == put { "" } else { "  (now {place})" }}"]
  })
}

test "wherever the sort of a file with other names is cut short, it's no correction"
    with scenarios {
  set_time_limit(120s)
  (name, folder) = each(("a", "Documents"), ("a.jpg", "Pictures"))
  with_two_disks(:with_birth_times, () => {
    download(name, "%PDF")
    for other in ["Downloads/z", "Taxes/{name}"] { link("Downloads/{name}", path_of(other)) }
    if not kill_during(:sort, start_watching()) { return }

    _ = start_watching()
    expect files_later() == "Downloads/z, {folder}/{name}, Taxes/{name}"
    expect listed_corrections().is_empty() and listed_moves() == ["{name} -> {folder}/{name}"]
  })
}
