// Puts filed downloads back.
part of sorter

// Returns false if any of the files couldn't be moved.
pub fn undo(setup: Setup, selection: Selection) -> Bool {
  // Nothing is changed while `watch` is running, if a folder is missing, or if the owner has a file
  // named like the journal.
  claim before Sorter.save(_) { may_go_ahead() }
  claim before moves.clean_up(_, _, _) { may_go_ahead() }
  claim never uses moves.move except [Sorter.put_back]

  _lock = ledger_file.lock(setup.state)
  var sorter = Sorter.load(setup)
  given = setup.folder_names()
  sorter.ledger.note_given(given)
  has_every_folder = sorter.ledger.is_covered_by(given)

  // The folders are checked before anything is touched, so this look can't wait for the clean-up.
  known = sorter.apparent_moves()
  now = Clock.now()
  check_folders(setup, known.values().filter(move => selection.has_for_undo(move, now)))
  sorter.clean_up(folder => has_every_folder or given.has(folder))
  sorter.look_for_undo()

  var chosen = if has_every_folder { sorter.ledger.moves() } else { sorter.apparent_moves() }
  chosen.retain((_, move) => move.stage is not :undone and selection.has_for_undo(move, now))
  is_complete = sorter.put_back(chosen, selection)
  sorter.ledger.end_undo(selection)

  // This records how the moves ended.
  sorter.look_for_undo()
  sorter.save()
  is_complete
}

spec fn may_go_ahead() -> Bool {
  ledger_file.lock returned _ and ledger_file.check_folder returned _ and check_folders returned _
}

fn check_folders(setup: Setup, selected: [Move]) {
  for move in selected {
    if not setup.watched.has(move.to.folder) {
      fail error.other(
        "{move.from.name} was moved to {move.to.folder}, which isn't one of the folders given"
      )
    }

    if move.from.folder != setup.downloads.name {
      fail error.other(
        "{move.from.name} came from {move.from.folder}, which isn't the first folder given"
      )
    }
  }
}

fn Sorter.put_back(edit self, chosen: Map<Int, Move>, selection: Selection) -> Bool {
  // It only moves a file that's as the sorter left it, and once the saved ledger knows of the undo.
  claim before moves.move(_, _, target, _) { target.name == (old @setup).downloads.name }

  claim before moves.move(seen, _, _, _) {
    any Sorter.save(sorter) returned _ {
      sorter.saved is some(saved) and any number, _ in chosen { saved.expects_undo(number, seen) }
    }
  }

  var ready = Map<Int, Sighting>()
  for number, move in chosen {
    invariant every done, file in ready { chosen.has(done) and @ledger.expects_undo(done, file) }

    listing = @listings.get(move.to.folder) else continue
    seen = listing.files.get(move.to.name) else continue
    if @ledger.announce_undo(number, seen, selection) { ready[number] = seen }
  }

  @save()
  if chosen.is_empty() { Console.print("No moves.") }

  var batch = Batch.new(@setup.state, @ledger.batch, @setup.watched.values()), is_complete = true
  for number, move in chosen {
    if move.reason_to_leave() is some(reason) {
      Console.print(printf.replace_control_chars("left {move.to}: {reason.words}"))
      continue
    }

    name = {
      seen = ready.get(number) else fail error.other("it can't be read")
      @move_back(move, seen, edit batch)
    } catch e {
      Log.line("downsort: couldn't put back {move.to}: {e}")
      is_complete = false
      continue
    }

    Console.print(printf.replace_control_chars("{move.to} -> {name}"))
  }

  is_complete
}

// Returns the file's name in the downloads folder.
fn Sorter.move_back(edit self, move: Move, seen: Sighting, edit batch: Batch) -> Text {
  errand: Errand = match @ledger.leftover_name(seen.id, move.from.folder) {
    some(leftover) => :resume(leftover, move.from.name)
    none => :put_back(move.from.name)
  }

  source = @setup.watched[move.to.folder]
  make_move(edit @ledger, seen, source, @setup.downloads, errand, edit batch)
}
