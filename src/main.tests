// These tests run the real main on a simulated machine.
import bytes
import codec
import file_details
import io
import server/scenarios { read_file, run_command, wait, write_file }
import /src/ledger_file
import ./scenes/helpers/commands {
  failure, file_and_stop, kill_during_batch, listed_corrections, listed_moves, printing,
  start_watching, stop, undo_command, undo_with, watch_command,
}
import ./scenes/helpers/faults { Fault, FaultList, Faults, spoil, with_faulty_disk }
import ./scenes/helpers/machine {
  DiskKind, chmod, day, download, drag, drag_by_copying, fetch, files_later, give_own_disk,
  journal_path, ledger_path, metadata_of, names_in, on_machine, state_folder, visible_contents,
  with_disk, with_machine, with_two_disks,
}
import ./scenes/helpers/pauses { during_sort, during_undo, kill_during }
import ./model { Step, Steps }

with Faults = FaultList {}

test "rules that are wrong or missing are refused" with scenarios {
  with_machine(() => {
    write_file("wrong", "\nname *.pdf")
    expect run_command("preview a --rules wrong")
      == failure("\"wrong\", line 2: expected `and` or `->`")
    expect run_command("preview a --rules missing")
      == failure("\"missing\": no such file or folder")
  })
}

test "a setup that can't work is refused" with scenarios {
  with_machine(() => {
    write_file("old/Pictures/a", "")
    expect run_command("watch Downloads Pictures")
      == failure("a rule sends files to Documents, which isn't one of the folders given")
    expect run_command("watch Downloads Pictures old/Pictures")
      == failure("two of the folders are named Pictures")
    expect run_command("watch Downloads /here/Downloads")
      == failure(`"Downloads" and /here/Downloads are the same folder`)
    expect run_command("watch Downloads Music") == failure(`"Music": no such file or folder`)
    expect run_command("watch Downloads Documents Pictures --state Downloads")
      == failure("the state folder can't be one that's watched")

    write_file("state/ledger", "nonsense")
    expect run_command("watch Downloads Documents Pictures --state state")
      == failure(`"state/ledger" is damaged`)

    _ = start_watching()
    expect run_command("watch Downloads Documents Pictures")
      == failure(`another downsort is using /here/.local/state/downsort`)
  })
}

test "the sorter stops if a watched folder goes away" with scenarios {
  with_machine(() => {
    process = start_watching()
    on_machine(() => io.remove("Taxes"))
    expect process.wait_for_exit(1s) == 1
    expect process.stderr() == failure(`"Taxes" was moved, removed or unmounted`).stderr
  })
}

test "whatever fails, no file is lost or doubled, and no correction made up" with scenarios {
  set_time_limit(120s)
  is_other_disk = each(false, true)
  with_machine(() => {
    if is_other_disk { give_own_disk("Pictures") }
    on_machine(() => io.save("Pictures/a.jpg", "old"))
    download("kept", "%PDF")
    process = start_watching()
    wait(10s)
    drag("Documents/kept", "Downloads/kept")
    download("a.jpg", "new")
    arrived = metadata_of("Downloads/a.jpg").changed

    simulate(() => wait(10s))

    process.signal(:kill)
    wait(1s)

    // A power cut that undoes the rename but keeps its ctime looks just like a drag back.
    looks_dragged_back =
      read_file("Pictures/a (2).jpg") is none and metadata_of("Downloads/a.jpg").changed != arrived
    place = if looks_dragged_back { "Downloads/a.jpg" } else { "Pictures/a (2).jpg" }

    _ = start_watching()
    expect files_later() == [place, "Downloads/kept", "Pictures/a.jpg"].sorted().join(", ")
    expect read_file("Pictures/a.jpg") == "old" and read_file(place) == "new"
    listed = run_command("corrections").stdout
    expect listed.lines().size == 1 and listed.ends_with("Documents -> Downloads  kept (4 bytes)\n")
    expect listed_moves()[1..].join("\n")
      == if looks_dragged_back { "" } else { "a.jpg -> {place}" }
  })
}

// Sorts a.jpg, on one disk and on two, and interferes at each step of that or just after it.
fn interfere_with_move(interfere: concurrent fn()) {
  if each(false, true) { give_own_disk("Pictures") }
  download("a.jpg", "download")
  _ = start_watching()
  if during_sort(interfere) is none { interfere() }
}

test "a file that takes the name during a move isn't overwritten" with scenarios {
  set_time_limit(120s)
  with_machine(() => {
    write_file("Taxes/mine", "mine")
    interfere_with_move(() => on_machine(() => {
      if io.exists("Pictures/a.jpg") { return }
      io.create_new("Pictures/a.jpg", none).add("mine")
      io.remove("Taxes/mine")
    }))

    expect files_later().split_text(", ").map(path => read_file(path))
      == [some("download"), some("mine")]
  })
}

test "a file that the owner drags away during a move ends up only there" with scenarios {
  set_time_limit(120s)
  with_machine(() => {
    interfere_with_move(() => {
      folder = if read_file("Downloads/a.jpg") is none { "Pictures" } else { "Downloads" }
      drag("./{folder}/a.jpg", "Taxes/a.jpg")
    })

    expect files_later() == "Taxes/a.jpg"
    listed = run_command("corrections").stdout
    expect listed.lines().size == 1 and listed.ends_with(" -> Taxes  a.jpg (8 bytes)\n")
  })
}

test "a file that the owner drags to where the sorter is copying it isn't lost" with scenarios {
  set_time_limit(120s)
  with_machine(() => {
    interfere_with_move(() => if read_file("Downloads/a.jpg") is not none {
      drag_by_copying("Downloads/a.jpg", "Pictures/a.jpg")
    })

    expect files_later() == "Pictures/a.jpg" and read_file("Pictures/a.jpg") == "download"
  })
}

type Meddling = delete | drag_to_target | drag_elsewhere | append | replace

fn meddle_with_download(meddling: Meddling) {
  original: Path = "Downloads/a.jpg"
  if read_file("Downloads/a.jpg") is none { return }
  match meddling {
    :delete => on_machine(() => io.remove(original))
    :drag_to_target => drag_by_copying(original, "Pictures/a.jpg")
    :drag_elsewhere => drag(original, "Taxes/a.jpg")
    :append => on_machine(() => io.open_to_write(original).add(" and more"))
    :replace => on_machine(() => io.save(original, "newer"))
  }
}

test "whatever the owner does during a move, the sorter loses nothing that's left" with scenarios {
  set_time_limit(120s)
  (meddling, saves_over_target) = (each(Meddling.all), each(false, true))
  with_machine(() => {
    write_file("Taxes/.mine", "mine")
    interfere_with_move(() => {
      meddle_with_download(meddling)
      if saves_over_target { drag_by_copying("Taxes/.mine", "Pictures/a.jpg") }
      write_file("left", visible_contents().join("\n"))
    })

    wait(10s)
    for contents in (read_file("left") else panic("nobody interfered")).lines() {
      is_old_version = contents == "download" and meddling is :append | :replace
      expect is_old_version or visible_contents().has(contents)
    }
  })
}

test "a download that's written to during its move is still sorted, as it ends up" with scenarios {
  set_time_limit(120s)
  at = each(0, "download".size)
  with_machine(() => {
    interfere_with_move(() => on_machine(() => {
      original: Path = "Downloads/a.jpg"
      if io.exists(original) { io.open_to_write(original).write_at(at, "!") }
    }))

    wait(2m)
    expect files_later() == "Pictures/a.jpg" and listed_corrections().is_empty()
  })
}

test "a download that replaces another during its move isn't lost" with scenarios {
  set_time_limit(120s)
  with_machine(() => {
    download(".newer", "newer")
    interfere_with_move(() => drag("Downloads/.newer", "Downloads/a.jpg"))
    expect files_later()
        .split_text(", ")
        .map(path => read_file(path))
        .count(text => text == "newer")
      == 1
  })
}

test "files and corrections are as a simple model has them" (steps: Steps) with scenarios {
  set_time_limit(120s)
  kind = each(DiskKind.all)
  with_disk(kind, () => model.play(kind, steps))
}

// Random steps seldom keep to one file and one name for long, so this tries all the ways to.
test "any three steps after a file is filed go as the model has them" with scenarios {
  set_time_limit(120s)
  choices: List<Step> = [
    :act(0, :drag(:downloads)),
    :act(0, :drag(:taxes)),
    :act(0, :drag(:pictures)),
    :act(0, :drag(:unwatched)),
    :act(0, :rename(:unused)),
    :act(0, :save),
    :act(0, :delete),
    :download(:a, :pdf),
    :stop_or_start,
  ]
  steps: List<Step> = [:download(:a, :pdf), each(choices), each(choices), each(choices)]
  kind = each(DiskKind.all)
  with_disk(kind, () => model.play(kind, steps))
}

test "any three steps after a download begins go as the model has them" with scenarios {
  set_time_limit(120s)
  name = each(model.Name.a, :b_jpg)
  choices: List<Step> = [
    :download(name, :empty),
    :download(name, :pdf),
    :finish(0),
    :discard(0),
    :act(0, :edit_in_place),
    :stop_or_start,
  ]
  first = Step.begin(name, each(model.Fetcher.all))
  steps: List<Step> = [first, each(choices), each(choices), each(choices)]
  with_disk(:with_birth_times, () => model.play(:with_birth_times, steps))
}

fn lines_naming(process: scenarios.HostProcess, name: Str) -> List<Text> {
  process.stderr().lines().filter(line => line.contains(name)).map(line => copy line)
}

// Downloads a file, and expects it in Pictures at most two seconds after the settle time.
fn expect_prompt_sorting(name: Str) {
  download(name, name)
  wait(7s)
  expect read_file("Pictures/{name}") == name
}

test "a lease on a filed file holds up no download" with scenarios {
  with_faulty_disk(each(DiskKind.all), () => {
    var process = start_watching()
    download("a.pdf", "%PDF")
    expect files_later() == "Documents/a.pdf"

    process.signal(:kill)
    spoil("Documents/a.pdf", :lease)
    process = start_watching()
    expect_prompt_sorting("b.jpg")

    wait(2m)
    Faults.clear()
    wait(1m)
    expect lines_naming(process, "a.pdf") == [`can't read "Documents/a.pdf": it's busy`]
    expect files_later() == "Documents/a.pdf, Pictures/b.jpg" and listed_corrections().is_empty()
  })
}

test "a download waits out its read errors, and is then sorted" with scenarios {
  with_faulty_disk(each(DiskKind.all), () => {
    process = start_watching()
    download("c.pdf", "%PDF")
    wait(1s)
    spoil("Downloads/c.pdf", :read_error(0))
    wait(5m)
    stop(process)

    _ = start_watching()
    expect_prompt_sorting("d.jpg")
    wait(5m)
    expect files_later() == "Downloads/c.pdf, Pictures/d.jpg"

    Faults.clear()
    wait(1m)
    expect read_file("Documents/c.pdf") == "%PDF" and listed_corrections().is_empty()
  })
}

test "a file that's dragged back while it can't be read stays, and is a correction" with scenarios {
  with_faulty_disk(each(DiskKind.all), () => {
    process = start_watching()
    download("e.pdf", "%PDF")
    expect files_later() == "Documents/e.pdf"

    spoil("Documents/e.pdf", :read_error(0))
    drag("Documents/e.pdf", "Downloads/e.pdf")
    wait(10m)
    Faults.clear()
    wait(1m)
    expect lines_naming(process, "e.pdf") == [
      "sorted e.pdf -> Documents/e.pdf",
      `can't read "Downloads/e.pdf": the system reported an error`,
    ]

    process.signal(:kill)
    _ = start_watching()
    expect files_later() == "Downloads/e.pdf"
    expect listed_corrections() == ["Documents -> Downloads  e.pdf (4 bytes)"]
  })
}

test "whenever and however a download's trouble begins, it only waits until that ends"
    with scenarios {
  set_time_limit(120s)
  fault = each(Fault.lease, :read_error(0), :hanging_read, :stat_error)
  (name, folder) = each(("a.pdf", "Documents"), ("a.jpg", "Pictures"))
  (was_seen, restarts, grows) = (each(false, true), each(false, true), each(false, true))
  with_faulty_disk(each(DiskKind.all), () => {
    var process = start_watching()
    download(name, "%PDF")
    if was_seen { wait(1s) }
    spoil("Downloads/{name}", fault)
    wait(2s)
    if grows {
      on_machine(() => io.open_to_write("Downloads/{name}").add(" more"))
    }

    if restarts {
      wait(10s)
      process.signal(:kill)
      process = start_watching()
    }

    expect_prompt_sorting("other.jpg")
    wait(3m)
    expect files_later() == "Downloads/{name}, Pictures/other.jpg"
    expect lines_naming(process, name).size == 1

    Faults.clear()
    wait(50s)
    expect files_later() == "{folder}/{name}, Pictures/other.jpg"
    expect listed_corrections().is_empty()
  })
}

test "wherever a file is dragged while it can't be read, it stays there" with scenarios {
  set_time_limit(120s)
  first = each("Downloads", "Documents")
  route = [each("Downloads", "Taxes", "unwatched"), each("Downloads", "Taxes")]
  (fault, was_seen) = (each(Fault.lease, :read_error(0)), each(false, true))
  (pause, restarts) = each((0s, false), (1s, false), (1s, true))
  kind = each(DiskKind.all)
  with_faulty_disk(kind, () => {
    on_machine(() => io.make_folders("unwatched"))
    write_file("{first}/a", "%PDF")
    if was_seen { start_watching().signal(:kill) }
    spoil("./{first}/a", fault)
    var process = start_watching(), folder = first
    for next in route {
      if next != folder { drag("./{folder}/a", "./{next}/a") }
      folder = next
      wait(pause)
    }

    if restarts {
      process.signal(:kill)
      process = start_watching()
    }

    wait(1m)
    Faults.clear()
    wait(50s)
    was_dragged = first != "Downloads" or route.any(stop => stop != first)
    expect files_later() == "{if was_dragged { folder } else { "Documents" }}/a"

    // With no birth times, only the opening bytes show that it's the same file.
    is_correction = folder != first and (was_seen or kind is :with_birth_times)
    expect listed_corrections()
      == if is_correction { ["{first} -> {folder}  a (4 bytes)"] } else { List<Text>() }
  })
}

test "a kept file stays, though its new copy or version can't be read at first" with scenarios {
  (fault, is_saved) = (each(Fault.lease, :read_error(0)), each(false, true))
  with_faulty_disk(each(DiskKind.without_birth_times, :with_birth_times), () => {
    write_file("Pictures/a.jpg", "picture")
    _ = start_watching()
    drag("Pictures/a.jpg", "Downloads/b.jpg")
    if is_saved {
      wait(10s)
      download("b.jpg", "edited")
    }

    spoil("Downloads/b.jpg", fault)
    wait(10m)
    Faults.clear()
    wait(1m)
    expect files_later() == "Downloads/b.jpg"
    expect listed_corrections() == ["Pictures -> Downloads  b.jpg (7 bytes)"]
  })
}

test "a filed file that can't be read hasn't gone, for its namesake or for its copy"
    with scenarios {
  fault = each(Fault.lease, :read_error(0), :stat_error)
  with_faulty_disk(each(DiskKind.all), () => {
    write_file("Pictures/a.jpg", "old")
    process = start_watching()
    on_machine(() => file_details.copy_new("Pictures/a.jpg", "Taxes/copy.jpg"))
    wait(1s)
    process.signal(:kill)

    spoil("Pictures/a.jpg", fault)
    download("a.jpg", "new")
    _ = start_watching()
    expect files_later() == "Pictures/a (2).jpg, Pictures/a.jpg, Taxes/copy.jpg"

    Faults.clear()
    wait(1m)
    expect listed_corrections().is_empty()
  })
}

test "a download that couldn't be read is sorted, though its twin was filed meanwhile"
    with scenarios {
  with_faulty_disk(each(DiskKind.all), () => {
    for name in ["a", "b"] { write_file("Downloads/{name}", "%PDF") }
    spoil("Downloads/b", :lease)
    _ = start_watching()
    expect files_later() == "Downloads/b, Documents/a"

    Faults.clear()
    wait(50s)
    expect files_later() == "Documents/a, Documents/b" and listed_corrections().is_empty()
  })
}

test "an error deep in a file is logged once, though only a copy runs into it" with scenarios {
  with_faulty_disk(:with_birth_times, () => {
    contents = "x".repeat(300_000)
    download("a.jpg", contents)
    if each(false, true) { write_file("Pictures/a.jpg", contents) }
    spoil("Downloads/a.jpg", :read_error(each(600, 200_000)))
    process = start_watching()
    wait(3m)
    expect names_in("Downloads") == ["a.jpg"]
    expect process.stderr() == "can't read \"Downloads/a.jpg\": the system reported an error\n"

    Faults.clear()
    wait(50s)
    expect files_later() == "Pictures/a.jpg" and listed_corrections().is_empty()
  })
}

test "each spell of trouble is logged, and none starts the settle time again" with scenarios {
  with_faulty_disk(:with_birth_times, () => {
    download("a", "%PDF")
    spoil("Downloads/a", :lease)
    process = scenarios.start_command("watch Downloads Documents Pictures --settle 5m")
    wait(3m)
    Faults.clear()
    wait(1m)
    spoil("Downloads/a", :read_error(0))
    wait(2m)
    expect lines_naming(process, "can't read").size == 2

    Faults.clear()
    wait(50s)
    expect files_later() == "Documents/a"
  })
}

fn drag_back_and_stop() {
  process = start_watching()
  download("a.pdf", "%PDF")
  wait(10s)
  drag("Documents/a.pdf", "Downloads/a.pdf")
  wait(1s)
  stop(process)
}

// Changes each byte of the ledger in turn.
fn expect_damage_to_be_refused() {
  saved = scenarios.read_file_bytes(ledger_path) else panic("the sorter has run")
  for at in 0..saved.size {
    var damaged = copy saved
    damaged[at] ^= 1
    write_file(ledger_path, damaged)
    for command in [
      "corrections",
      "corrections --since 1d",
      "history",
      "suggest",
      "suggest --since 1d",
      "{undo_command} --name *",
      "watch Downloads Documents Pictures",
    ] {
      expect run_command(command) == failure("\"/here/{ledger_path}\" is damaged")
    }

    expect scenarios.read_file_bytes(ledger_path) == damaged
  }
}

test "a ledger with a changed byte is refused, and nothing is touched" with scenarios {
  with_machine(() => {
    drag_back_and_stop()
    download("b.jpg", "picture")
    write_file("Pictures/.downsort-copy-1", "draft")
    expect_damage_to_be_refused()
    expect files_later() == "Downloads/a.pdf, Downloads/b.jpg, Pictures/.downsort-copy-1"
  })
}

test "a ledger with no checksum opens, and gains one" with scenarios {
  with_machine(() => {
    drag_back_and_stop()
    bare = on_machine(() => bytes.encode(ledger_file.load(state_folder) catch e { panic("{e}") }))
    write_file(ledger_path, bare)

    process = start_watching()
    download("b.jpg", "picture")
    expect files_later() == "Downloads/a.pdf, Pictures/b.jpg"
    stop(process)
    expect listed_corrections() == ["Documents -> Downloads  a.pdf (4 bytes)"]
    expect_damage_to_be_refused()
  })
}

// Undoes the sort of a.jpg, on one disk and on two, and interferes at each step or just after.
fn interfere_with_undo(interfere: concurrent fn()) {
  if each(false, true) { give_own_disk("Downloads") }
  file_and_stop(["a.jpg"])
  (_, interfered) = during_undo(interfere)
  if interfered is none { interfere() }
}

test "a file that takes the name during an undo isn't overwritten" with scenarios {
  set_time_limit(120s)
  with_machine(() => {
    write_file("Taxes/mine", "mine")
    interfere_with_undo(() => if read_file("Downloads/a.jpg") is none {
      drag("Taxes/mine", "Downloads/a.jpg")
    })

    expect visible_contents().sorted() == ["%PDF a.jpg", "mine"] and names_in("Pictures").is_empty()
  })
}

test "a file that the owner drags away during an undo ends up only there" with scenarios {
  set_time_limit(120s)
  with_machine(() => {
    interfere_with_undo(() => {
      folder = if read_file("Pictures/a.jpg") is none { "Downloads" } else { "Pictures" }
      drag("./{folder}/a.jpg", "Taxes/a.jpg")
      write_file("route", "{folder} -> Taxes  a.jpg (10 bytes)")
    })

    _ = start_watching()
    expect files_later() == "Taxes/a.jpg" and read_file("route") == listed_corrections().join("\n")
  })
}

// The last version with no history saved this, after it filed old.pdf in Documents.
const ledger_without_history = """
  646f776e736f7274848da8b5c9abed46f4606062c2438012476f6c642e70646685df304f35b36cb2aef7fe476f6c
  642e706466c0796449446f63756d656e7473621b9633856b1b00b55b128400002f07e5b3fcfa02621b9033856b00
  1f19f609472ef250180c6016fd456d646f776e736f7274
  """

test "an earlier version's moves aren't listed or undone" with scenarios {
  with_machine(() => {
    file_and_stop(["old.pdf"])
    write_file(
      ledger_path,
      codec.from_hex(ledger_without_history.replace("\n", "")) else panic("it's hex"),
    )
    expect listed_moves().is_empty() and undo_with("--name *") == printing(["No moves."])

    file_and_stop(["a.pdf", "b.jpg"])
    expect undo_with("--name *")
      == printing(["Documents/a.pdf -> a.pdf", "Pictures/b.jpg -> b.jpg"])
  })
}

test "undo moves nothing if a byte of the ledger has changed" with scenarios {
  set_time_limit(120s)
  with_machine(() => {
    file_and_stop(["a.pdf"])
    expect_damage_to_be_refused()
    expect files_later() == "Documents/a.pdf"
  })
}

test "any three steps before an undo go as the model has them" with scenarios {
  set_time_limit(120s)
  name = each(model.Name.a, :b_jpg)
  choices: List<Step> = [
    :act(0, :drag(:documents)),
    :act(0, :drag(:pictures)),
    :act(0, :drag(:unwatched)),
    :act(0, :rename(:unused)),
    :act(0, :save),
    :download(name, :pdf),
    :stop_or_start,
    :undo,
  ]
  steps: List<Step> = [:download(name, :pdf), each(choices), each(choices), each(choices), :undo]
  kind = each(DiskKind.all)
  with_disk(kind, () => model.play(kind, steps))
}

test "a download isn't lost if its new copy is deleted as soon as it appears" with scenarios {
  with_two_disks(each(DiskKind.all), () => {
    download("a.jpg", "download")
    process = start_watching()
    scenarios.set_disk_fault(:slow(1s))
    scenarios.wait_for(1m, () => read_file("Pictures/a.jpg") is not none)
    expect read_file("Downloads/a.jpg") == "download"
    scenarios.remove_file("Pictures/a.jpg")
    scenarios.set_disk_fault(:ok)
    expect files_later() == "Downloads/a.jpg" and listed_moves().is_empty()
    expect process.stderr().starts_with("couldn't move")

    wait(1m)
    expect files_later() == "Pictures/a.jpg" and listed_moves() == ["a.jpg -> Pictures/a.jpg"]
    expect listed_corrections().is_empty()
  })
}

// What the owner can do to the file at a move's target. A backdated edit keeps its size and time.
type Mishap = delete | replace | overwrite | backdated_edit | truncate

fn befall(path: Path, mishap: Mishap) {
  on_machine(() => match mishap {
    :delete => io.remove(path)
    :replace => io.save(path, "small")
    :overwrite => io.open_to_write(path).write_at(0, "edited")
    :truncate => io.open_to_write(path).resize(1)
    :backdated_edit => {
      modified = metadata_of(path).modified
      io.open_to_write(path).write_at(0, "edited")
      file_details.set_times(path, modified, modified)
    }
  })
}

// Acts only if a.jpg shows in both Downloads and Pictures, and returns whether it does.
fn if_in_both(act: fn()) -> Bool {
  has_both = read_file("Downloads/a.jpg") is not none and read_file("Pictures/a.jpg") is not none
  if has_both {
    wait(10ms)  // A change in the same tick as the sorter's own could leave the same ctime.
    act()
  }

  has_both
}

test "whatever befalls the other copy of a download, that's moved or its move fails"
    with scenarios {
  set_time_limit(120s)
  (mishap, was_there) = (each(Mishap.all), each(false, true))
  with_two_disks(:reusing_inodes, () => {
    if was_there { write_file("Pictures/a.jpg", "download") }
    wait(day)
    download("a.jpg", "download")
    process = start_watching()
    interfered = during_sort(() => if_in_both(() => befall("Pictures/a.jpg", mishap)))
    if interfered != true { return }

    if read_file("Downloads/a.jpg") == "download" {
      expect process.stderr().starts_with("couldn't move") and listed_moves().is_empty()
    } else {
      place = if read_file("Pictures/a.jpg") == "download" { "a.jpg" } else { "a (2).jpg" }
      expect read_file("Pictures/{place}") == "download"
      expect listed_moves() == ["a.jpg -> Pictures/{place}"]
    }

    wait(2m)
    expect visible_contents().count(text => text == "download") == 1
    expect listed_corrections().is_empty()
  })
}

test "whatever befalls the other copy during an undo, the file is put back or that fails"
    with scenarios {
  set_time_limit(120s)
  (mishap, is_retry) = (each(Mishap.all), each(false, true))
  with_two_disks(:reusing_inodes, () => {
    file_and_stop(["a.jpg"])
    if is_retry {
      chmod("Pictures", 0o500)
      expect undo_with().exit_code == 1 and read_file("Downloads/a.jpg") == "%PDF a.jpg"
      chmod("Pictures", 0o700)
    }

    (printed, interfered) = during_undo(() => if_in_both(() => befall("Downloads/a.jpg", mishap)))
    if interfered != true { return }

    if read_file("Pictures/a.jpg") == "%PDF a.jpg" {
      expect printed.exit_code == 1 and printed.stderr.contains("Pictures/a.jpg")
      expect undo_with().exit_code == 0
    } else {
      expect printed.exit_code == 0
    }

    expect names_in("Pictures").is_empty() and listed_corrections().is_empty()
    expect visible_contents().count(text => text == "%PDF a.jpg") == 1
  })
}

// From the disk alone, nobody can tell whether the mishap came just before the kill or after it.
test "wherever a move is killed, a mishap to the other copy loses nothing that's left"
    with scenarios {
  set_time_limit(120s)
  (mishap, is_undo) = (each(Mishap.delete, :overwrite), each(false, true))
  (source, target) = if is_undo { ("Pictures", "Downloads") } else { ("Downloads", "Pictures") }
  with_two_disks(:reusing_inodes, () => {
    if is_undo { file_and_stop(["a.jpg"]) } else { download("a.jpg", "%PDF a.jpg") }
    process =
      scenarios.start_command(if is_undo { "{undo_command} --name *" } else { watch_command })

    _ = kill_during(:command, process)
    if names_in("./{source}").is_empty() or read_file("{target}/a.jpg") is none { return }

    wait(1s)
    befall("./{target}/a.jpg", mishap)
    if each(false, true) { _ = undo_with() }
    _ = start_watching()
    expect not files_later().contains("/.")
    expect visible_contents().count(text => text == "%PDF a.jpg") == 1
    expect listed_corrections().is_empty()
  })
}

test "a copy that the owner drags on or only touches is still the moved file" with scenarios {
  set_time_limit(120s)
  (is_dragged, was_there) = (each(false, true), each(false, true))
  with_two_disks(:reusing_inodes, () => {
    if was_there { write_file("Pictures/a.jpg", "download") }
    wait(day)
    download("a.jpg", "download")
    _ = start_watching()
    interfered = during_sort(() => if_in_both(() => {
      if is_dragged {
        drag("Pictures/a.jpg", "Taxes/a.jpg")
      } else {
        chmod("Pictures/a.jpg", 0o600)
      }
    }))

    if interfered != true { return }
    wait(2m)

    // An old copy may be dragged away before the sorter comes to it, and is then a file of its own.
    files = files_later()
    expect listed_moves().size == 1
    if is_dragged and was_there and files == "Pictures/a.jpg, Taxes/a.jpg" { return }

    expect files == "{if is_dragged { "Taxes" } else { "Pictures" }}/a.jpg"
    expect listed_corrections().size == if is_dragged { 1 } else { 0 }
  })
}

test "the owner's edit of a new copy is kept, though the download changes too" with scenarios {
  set_time_limit(120s)
  with_two_disks(:reusing_inodes, () => {
    download("a.jpg", "download")
    _ = start_watching()
    interfered = during_sort(() => if_in_both(() => {
      befall("Pictures/a.jpg", :overwrite)
      meddle_with_download(:append)
    }))

    wait(2m)
    if interfered == true {
      expect visible_contents().sorted() == ["download and more", "editedad"]
    }
  })
}

fn expect_journal_to_be_refused() {
  refusal =
    failure("\"/here/{journal_path}\" isn't downsort's journal, so move it or use another --state")
  process = start_watching()
  expect process.wait_for_exit(10s) == 1 and process.stderr() == refusal.stderr
  expect undo_with() == refusal
}

test "the owner's own file named journal is refused, and nothing is changed" with scenarios {
  with_machine(() => {
    on_machine(() => io.make_private_folders(state_folder))
    write_file(journal_path, "dear diary")
    download("a.pdf", "%PDF")
    expect_journal_to_be_refused()
    expect names_in(state_folder) == ["journal"] and read_file(journal_path) == "dear diary"
    expect files_later() == "Downloads/a.pdf"

    drag("{state_folder}/journal", "diary")
    _ = start_watching()
    expect files_later() == "Documents/a.pdf"
  })
}

test "whenever the owner puts anything in the journal's place, it's kept" (opening: List<u8>)
    with scenarios {
  set_time_limit(120s)
  contents = concat([each("", "\0\0\0\u{18}ftyp", "\0".repeat(5000)), opening, "dear diary"])
  (is_running, has_run, is_link) = (each(false, true), each(false, true), each(false, true))
  with_machine(() => {
    on_machine(() => io.make_private_folders(state_folder))
    if has_run { file_and_stop(["a.pdf"]) }
    process = if is_running { some(start_watching()) } else { none }
    write_file(if is_link { "diary" } else { journal_path }, contents)
    if is_link {
      on_machine(() => file_details.make_symlink("/here/diary", "{state_folder}/journal"))
    }

    fetch("b.pdf")
    if process is some(running) {
      expect running.stderr().starts_with("couldn't move") and running.stderr().contains("journal")
      stop(running)
    }

    saved = scenarios.read_file_bytes(ledger_path)
    expect_journal_to_be_refused()
    expect names_in(state_folder).has("journal") and scenarios.read_file_bytes(ledger_path) == saved
    expect scenarios.read_file_bytes(if is_link { "diary" } else { journal_path }) == contents
    expect names_in("Downloads") == ["b.pdf"]
  })
}

test "an empty file or a folder named journal is the owner's, if there's no ledger" with scenarios {
  with_machine(() => {
    on_machine(() => io.make_private_folders(state_folder))
    write_file(each("{journal_path}", "{journal_path}/2027"), "")
    expect_journal_to_be_refused()
    expect names_in(state_folder) == ["journal"]
  })
}

test "however much of its own journal a power cut leaves, the sorter goes on" with scenarios {
  set_time_limit(120s)
  with_machine(() => {
    kill_during_batch()
    saved = scenarios.read_file_bytes(journal_path) else panic("a batch was under way")
    var torn = copy saved[..each(0..=min(saved.size, 200))]
    if each(false, true) { torn.grow_to(saved.size, 0) }
    write_file(journal_path, torn)

    _ = start_watching()
    expect files_later() == "Documents/a.pdf, Documents/b.pdf, Documents/c.pdf"
    expect names_in(state_folder) == ["ledger"]
  })
}
