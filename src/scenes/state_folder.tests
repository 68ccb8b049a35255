// The ledger and the journal: damage, earlier versions, and a file of the owner's in their place.
import bytes
import codec
import file_details
import io
import server/scenarios { read_file, run_command, wait, write_file }
import /src/ledger_file
import ./helpers/commands {
  failure, file_and_stop, kill_during_batch, listed_corrections, listed_moves, printing,
  start_watching, stop, undo_command, undo_with,
}
import ./helpers/machine {
  download, drag, fetch, files_later, journal_path, ledger_path, names_in, on_machine, state_folder,
  with_machine,
}

fn drag_back_and_stop() {
  process = start_watching()
  download("a.pdf", "%PDF")
  wait(10s)
  drag("Documents/a.pdf", "Downloads/a.pdf")
  wait(1s)
  stop(process)
}

// Changes each byte of the ledger in turn.
fn expect_damage_to_be_refused() {
  saved = scenarios.read_file_bytes(ledger_path) else panic("the sorter has run")
  for at in 0..saved.size {
    var damaged = copy saved
    damaged[at] ^= 1
    write_file(ledger_path, damaged)
    for command in [
      "corrections",
      "corrections --since 1d",
      "history",
      "suggest",
      "suggest --since 1d",
      "{undo_command} --name *",
      "watch Downloads Documents Pictures",
    ] {
      expect run_command(command) == failure("\"/here/{ledger_path}\" is damaged")
    }

    expect scenarios.read_file_bytes(ledger_path) == damaged
  }
}

test "a ledger with a changed byte is refused, and nothing is touched" with scenarios {
  with_machine(() => {
    drag_back_and_stop()
    download("b.jpg", "picture")
    write_file("Pictures/.downsort-copy-1", "draft")
    expect_damage_to_be_refused()
    expect files_later() == "Downloads/a.pdf, Downloads/b.jpg, Pictures/.downsort-copy-1"
  })
}

test "a ledger with no checksum opens, and gains one" with scenarios {
  with_machine(() => {
    drag_back_and_stop()
    bare = on_machine(() => bytes.encode(ledger_file.load(state_folder) catch e { panic("{e}") }))
    write_file(ledger_path, bare)

    process = start_watching()
    download("b.jpg", "picture")
    expect files_later() == "Downloads/a.pdf, Pictures/b.jpg"
    stop(process)
    expect listed_corrections() == ["Documents -> Downloads  a.pdf (4 bytes)"]
    expect_damage_to_be_refused()
  })
}

test "undo moves nothing if a byte of the ledger has changed" with scenarios {
  set_time_limit(120s)
  with_machine(() => {
    file_and_stop(["a.pdf"])
    expect_damage_to_be_refused()
    expect files_later() == "Documents/a.pdf"
  })
}

// The last version with no history saved this, after it filed old.pdf in Documents.
const ledger_without_history = """
  646f776e736f7274848da8b5c9abed46f4606062c2438012476f6c642e70646685df304f35b36cb2aef7fe476f6c
  642e706466c0796449446f63756d656e7473621b9633856b1b00b55b128400002f07e5b3fcfa02621b9033856b00
  1f19f609472ef250180c6016fd456d646f776e736f7274
  """

test "an earlier version's moves aren't listed or undone" with scenarios {
  with_machine(() => {
    file_and_stop(["old.pdf"])
    write_file(
      ledger_path,
      codec.from_hex(ledger_without_history.replace("\n", "")) else panic("it's hex"),
    )
    expect listed_moves().is_empty() and undo_with("--name *") == printing(["No moves."])

    file_and_stop(["a.pdf", "b.jpg"])
    expect undo_with("--name *")
      == printing(["Documents/a.pdf -> a.pdf", "Pictures/b.jpg -> b.jpg"])
  })
}

fn expect_journal_to_be_refused() {
  refusal =
    failure("\"/here/{journal_path}\" isn't downsort's journal, so move it or use another --state")
  process = start_watching()
  expect process.wait_for_exit(10s) == 1 and process.stderr() == refusal.stderr
  expect undo_with() == refusal
}

test "the owner's own file named journal is refused, and nothing is changed" with scenarios {
  with_machine(() => {
    on_machine(() => io.make_private_folders(state_folder))
    write_file(journal_path, "dear diary")
    download("a.pdf", "%PDF")
    expect_journal_to_be_refused()
    expect names_in(state_folder) == ["journal"] and read_file(journal_path) == "dear diary"
    expect files_later() == "Downloads/a.pdf"

    drag("{state_folder}/journal", "diary")
    _ = start_watching()
    expect files_later() == "Documents/a.pdf"
  })
}

test "whenever the owner puts anything in the journal's place, it's kept" (opening: List<u8>)
    with scenarios {
  set_time_limit(120s)
  contents = concat([each("", "\0\0\0\u{18}ftyp", "\0".repeat(5000)), opening, "dear diary"])
  (is_running, has_run, is_link) = (each(false, true), each(false, true), each(false, true))
  with_machine(() => {
    on_machine(() => io.make_private_folders(state_folder))
    if has_run { file_and_stop(["a.pdf"]) }
    process = if is_running { some(start_watching()) } else { none }
    write_file(if is_link { "diary" } else { journal_path }, contents)
    if is_link {
      on_machine(() => file_details.make_symlink("/here/diary", "{state_folder}/journal"))
    }

    fetch("b.pdf")
    if process is some(running) {
      expect running.stderr().starts_with("couldn't move") and running.stderr().contains("journal")
      stop(running)
    }

    saved = scenarios.read_file_bytes(ledger_path)
    expect_journal_to_be_refused()
    expect names_in(state_folder).has("journal") and scenarios.read_file_bytes(ledger_path) == saved
    expect scenarios.read_file_bytes(if is_link { "diary" } else { journal_path }) == contents
    expect names_in("Downloads") == ["b.pdf"]
  })
}

test "an empty file or a folder named journal is the owner's, if there's no ledger" with scenarios {
  with_machine(() => {
    on_machine(() => io.make_private_folders(state_folder))
    write_file(each("{journal_path}", "{journal_path}/2027"), "")
    expect_journal_to_be_refused()
    expect names_in(state_folder) == ["journal"]
  })
}

test "however much of its own journal a power cut leaves, the sorter goes on" with scenarios {
  set_time_limit(120s)
  with_machine(() => {
    kill_during_batch()
    saved = scenarios.read_file_bytes(journal_path) else panic("a batch was under way")
    var torn = copy saved[..each(0..=min(saved.size, 200))]
    if each(false, true) { torn.grow_to(saved.size, 0) }
    write_file(journal_path, torn)

    _ = start_watching()
    expect files_later() == "Documents/a.pdf, Documents/b.pdf, Documents/c.pdf"
    expect names_in(state_folder) == ["ledger"]
  })
}
