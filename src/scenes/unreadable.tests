// Files that can't be read for a while, because of a lease or an error.
import file_details
import io
import server/scenarios { read_file, wait, write_file }
import ./helpers/commands { listed_corrections, start_watching, stop }
import ./helpers/faults { Fault, FaultList, Faults, spoil, with_faulty_disk }
import ./helpers/machine { DiskKind, download, drag, files_later, names_in, on_machine }

with Faults = FaultList {}

fn lines_naming(process: scenarios.HostProcess, name: Str) -> List<Text> {
  process.stderr().lines().filter(line => line.contains(name)).map(line => copy line)
}

// Downloads a file, and expects it in Pictures at most two seconds after the settle time.
fn expect_prompt_sorting(name: Str) {
  download(name, name)
  wait(7s)
  expect read_file("Pictures/{name}") == name
}

test "a lease on a filed file holds up no download" with scenarios {
  with_faulty_disk(each(DiskKind.all), () => {
    var process = start_watching()
    download("a.pdf", "%PDF")
    expect files_later() == "Documents/a.pdf"

    process.signal(:kill)
    spoil("Documents/a.pdf", :lease)
    process = start_watching()
    expect_prompt_sorting("b.jpg")

    wait(2m)
    Faults.clear()
    wait(1m)
    expect lines_naming(process, "a.pdf") == [`can't read "Documents/a.pdf": it's busy`]
    expect files_later() == "Documents/a.pdf, Pictures/b.jpg" and listed_corrections().is_empty()
  })
}

test "a download waits out its read errors, and is then sorted" with scenarios {
  with_faulty_disk(each(DiskKind.all), () => {
    process = start_watching()
    download("c.pdf", "%PDF")
    wait(1s)
    spoil("Downloads/c.pdf", :read_error(0))
    wait(5m)
    stop(process)

    _ = start_watching()
    expect_prompt_sorting("d.jpg")
    wait(5m)
    expect files_later() == "Downloads/c.pdf, Pictures/d.jpg"

    Faults.clear()
    wait(1m)
    expect read_file("Documents/c.pdf") == "%PDF" and listed_corrections().is_empty()
  })
}

test "a file that's dragged back while it can't be read stays, and is a correction" with scenarios {
  with_faulty_disk(each(DiskKind.all), () => {
    process = start_watching()
    download("e.pdf", "%PDF")
    expect files_later() == "Documents/e.pdf"

    spoil("Documents/e.pdf", :read_error(0))
    drag("Documents/e.pdf", "Downloads/e.pdf")
    wait(10m)
    Faults.clear()
    wait(1m)
    expect lines_naming(process, "e.pdf") == [
      "sorted e.pdf -> Documents/e.pdf",
      `can't read "Downloads/e.pdf": the system reported an error`,
    ]

    process.signal(:kill)
    _ = start_watching()
    expect files_later() == "Downloads/e.pdf"
    expect listed_corrections() == ["Documents -> Downloads  e.pdf (4 bytes)"]
  })
}

test "whenever and however a download's trouble begins, it only waits until that ends"
    with scenarios {
  set_time_limit(120s)
  fault = each(Fault.lease, :read_error(0), :hanging_read, :stat_error)
  (name, folder) = each(("a.pdf", "Documents"), ("a.jpg", "Pictures"))
  (was_seen, restarts, grows) = (each(false, true), each(false, true), each(false, true))
  with_faulty_disk(each(DiskKind.all), () => {
    var process = start_watching()
    download(name, "%PDF")
    if was_seen { wait(1s) }
    spoil("Downloads/{name}", fault)
    wait(2s)
    if grows {
      on_machine(() => io.open_to_write("Downloads/{name}").add(" more"))
    }

    if restarts {
      wait(10s)
      process.signal(:kill)
      process = start_watching()
    }

    expect_prompt_sorting("other.jpg")
    wait(3m)
    expect files_later() == "Downloads/{name}, Pictures/other.jpg"
    expect lines_naming(process, name).size == 1

    Faults.clear()
    wait(50s)
    expect files_later() == "{folder}/{name}, Pictures/other.jpg"
    expect listed_corrections().is_empty()
  })
}

test "wherever a file is dragged while it can't be read, it stays there" with scenarios {
  set_time_limit(120s)
  first = each("Downloads", "Documents")
  route = [each("Downloads", "Taxes", "unwatched"), each("Downloads", "Taxes")]
  (fault, was_seen) = (each(Fault.lease, :read_error(0)), each(false, true))
  (pause, restarts) = each((0s, false), (1s, false), (1s, true))
  kind = each(DiskKind.all)
  with_faulty_disk(kind, () => {
    on_machine(() => io.make_folders("unwatched"))
    write_file("{first}/a", "%PDF")
    if was_seen { start_watching().signal(:kill) }
    spoil("./{first}/a", fault)
    var process = start_watching(), folder = first
    for next in route {
      if next != folder { drag("./{folder}/a", "./{next}/a") }
      folder = next
      wait(pause)
    }

    if restarts {
      process.signal(:kill)
      process = start_watching()
    }

    wait(1m)
    Faults.clear()
    wait(50s)
    was_dragged = first != "Downloads" or route.any(stop => stop != first)
    expect files_later() == "{if was_dragged { folder } else { "Documents" }}/a"

    // With no birth times, only the opening bytes show that it's the same file.
    is_correction = folder != first and (was_seen or kind is :with_birth_times)
    expect listed_corrections()
      == if is_correction { ["{first} -> {folder}  a (4 bytes)"] } else { List<Text>() }
  })
}

test "a kept file stays, though its new copy or version can't be read at first" with scenarios {
  (fault, is_saved) = (each(Fault.lease, :read_error(0)), each(false, true))
  with_faulty_disk(each(DiskKind.without_birth_times, :with_birth_times), () => {
    write_file("Pictures/a.jpg", "picture")
    _ = start_watching()
    drag("Pictures/a.jpg", "Downloads/b.jpg")
    if is_saved {
      wait(10s)
      download("b.jpg", "edited")
    }

    spoil("Downloads/b.jpg", fault)
    wait(10m)
    Faults.clear()
    wait(1m)
    expect files_later() == "Downloads/b.jpg"
    expect listed_corrections() == ["Pictures -> Downloads  b.jpg (7 bytes)"]
  })
}

test "a filed file that can't be read hasn't gone, for its namesake or for its copy"
    with scenarios {
  fault = each(Fault.lease, :read_error(0), :stat_error)
  with_faulty_disk(each(DiskKind.all), () => {
    write_file("Pictures/a.jpg", "old")
    process = start_watching()
    on_machine(() => file_details.copy_new("Pictures/a.jpg", "Taxes/copy.jpg"))
    wait(1s)
    process.signal(:kill)

    spoil("Pictures/a.jpg", fault)
    download("a.jpg", "new")
    _ = start_watching()
    expect files_later() == "Pictures/a (2).jpg, Pictures/a.jpg, Taxes/copy.jpg"

    Faults.clear()
    wait(1m)
    expect listed_corrections().is_empty()
  })
}

test "a download that couldn't be read is sorted, though its lookalike was filed meanwhile"
    with scenarios {
  with_faulty_disk(each(DiskKind.all), () => {
    for name in ["a", "b"] { write_file("Downloads/{name}", "%PDF") }
    spoil("Downloads/b", :lease)
    _ = start_watching()
    expect files_later() == "Downloads/b, Documents/a"

    Faults.clear()
    wait(50s)
    expect files_later() == "Documents/a, Documents/b" and listed_corrections().is_empty()
  })
}

test "an error deep in a file is logged once, though only a copy runs into it" with scenarios {
  with_faulty_disk(:with_birth_times, () => {
    contents = "x".repeat(300_000)
    download("a.jpg", contents)
    if each(false, true) { write_file("Pictures/a.jpg", contents) }
    spoil("Downloads/a.jpg", :read_error(each(600, 200_000)))
    process = start_watching()
    wait(3m)
    expect names_in("Downloads") == ["a.jpg"]
    expect process.stderr() == "can't read \"Downloads/a.jpg\": the system reported an error\n"

    Faults.clear()
    wait(50s)
    expect files_later() == "Pictures/a.jpg" and listed_corrections().is_empty()
  })
}

test "each spell of trouble is logged, and none starts the settle time again" with scenarios {
  with_faulty_disk(:with_birth_times, () => {
    download("a", "%PDF")
    spoil("Downloads/a", :lease)
    process = scenarios.start_command("watch Downloads Documents Pictures --settle 5m")
    wait(3m)
    Faults.clear()
    wait(1m)
    spoil("Downloads/a", :read_error(0))
    wait(2m)
    expect lines_naming(process, "can't read").size == 2

    Faults.clear()
    wait(50s)
    expect files_later() == "Documents/a"
  })
}
