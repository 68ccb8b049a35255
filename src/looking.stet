// What a look does, and why in that order. It has three stages:
//
// 1. `gather` finds out what's in the folders, and leaves the ledger as it is.
// 2. `identify` works out which known file each one is, and how the sorter's own moves ended.
// 3. `conclude` takes whatever else has changed for the owner's doing.
part of sorter

// A look by `watch`. `catch_up` gives the downloads folder's events that haven't been noted yet.
fn Sorter.look(edit self, catch_up: fn() -> List<unix.Change>) {
  // Every known file that's no longer in its folder is left alone from now on.
  claim if succeeds {
    last identify(known, found) returned _
      and @ledger.leaves_alone_all_that_left(known, found.files)
  }

  var look = @gather(catch_up)
  identify(edit @ledger, edit look)
  conclude(edit @ledger, look)
}

// A look by `undo`, which may not have been given every folder. What it can't be sure of then is
// put off before anything is concluded from it.
fn Sorter.look_for_undo(edit self) {
  var look = @gather_without_events()
  identify(edit @ledger, edit look)
  @ledger.narrow_to_given(edit look.scope)
  @ledger.defer_doubts(edit look)
  conclude(edit @ledger, look)
}

// The history as it would be if each file that a look doesn't show had gone. That's what `undo`
// goes by, but it's too unsure to record, since the file may be set aside or in another folder.
fn Sorter.apparent_moves(edit self) -> Map<Int, Move> {
  var look = @gather_without_events(), supposed = copy @ledger
  identify(edit supposed, edit look)
  supposed.narrow_to_given(edit look.scope)
  conclude(edit supposed, look)
  supposed.moves()
}

fn Sorter.gather(edit self, catch_up: fn() -> List<unix.Change>) -> Look {
  claim if succeeds { result.scope.deferred.is_empty() }
  claim if succeeds {
    any Folder.list(folder, _, _) returned listing {
      folder.name == @setup.downloads.name
        and @listings.get(folder.name) is some(kept)
        and identical(kept, listing)
    }
  }

  // The ledger is about to rely on the name and the ctime that a move has given a file, so a power
  // cut mustn't be able to take them back.
  @sync_unfinished_moves()
  listings = @list_folders()
  @log_new_troubles(listings)

  // The events come after the listing, which may show the new ctime from a trip that was made
  // meanwhile. Once the ledger had that, the trip's events would seem to be about an earlier file.
  departures = @take_departures(catch_up())

  downloads = @setup.downloads.name
  @due = @due_times(@listings[downloads], listings[downloads], Clock.monotonic())
  @listings = listings
  look_from(@listings, downloads, departures)
}

fn Sorter.gather_without_events(edit self) -> Look {
  @note_missed_events()
  @gather(() => [])
}

fn identify(edit ledger: Ledger, edit look: Look) {
  claim identical(look.scope, old look.scope)

  // Every later step knows a file by its id. One that can't be read has to get that from its entry,
  // before the names that share an id can each be given their own.
  ledger.match_unread(edit look)
  ledger.match_links(edit look.files)

  // These need the entries as they were when the moves were announced. An undo's file is put back
  // in the ledger here, or `conclude` would take that for a drag.
  ledger.resolve_moves(look)
  ledger.resolve_undos(look)
}

fn conclude(edit ledger: Ledger, look: Look) {
  claim if look.scope.deferred.is_empty() {
    ledger.leaves_alone_all_that_left(old ledger, look.files)
  }

  // A download that has been out and back shows only by its ctime, which `observe` overwrites.
  ledger.note_returns(look)
  ledger.observe(look)
}

fn Sorter.sync_unfinished_moves(self) {
  for place in @ledger.unfinished_targets() {
    folder = @setup.watched.get(place.folder) else continue
    io.sync(folder.path)  // `save` is about to sync the folder that the file has left.

    // It may not be there, or may be in trouble, which mustn't hold up the rest.
    reading.open(folder.file(place.name)).sync() catch _ {}
  }
}

fn Sorter.list_folders(self) -> Map<Text, Listing> {
  var listings = Map<Text, Listing>()
  for name, folder in @setup.watched {
    invariant every done, kept in listings {
      any Folder.list(listed, _, _) returned listing {
        listed.name == done and identical(kept, listing)
      }
    }

    // A download that's given a temporary name for a while hasn't been taken away.
    followed = if name == @setup.downloads.name { @ledger.unsorted() } else { Set() }
    listings[name] = folder.list(@listings[name], followed)
  }

  listings
}

// A spell of trouble goes on if its file is edited or moved.
fn Sorter.log_new_troubles(self, listings: Map<Text, Listing>) {
  var troubled = Set<FileId>()
  for _, listing in @listings {
    troubled.extend(listing.troubles.filter_map((name, _) => listing.files.get(name)?.unread_id()))
  }

  for folder, listing in listings {
    for name, trouble in listing.troubles {
      is_known = @listings[folder].troubles.has(name)
        or (listing.files.get(name) is some(seen) and troubled.has(seen.unread_id()))
      if not is_known { Log.line("{trouble.failure}") }
    }
  }
}

// The `late` events may be from before or after the listing, so the next look gets them too.
fn Sorter.take_departures(edit self, late: [unix.Change]) -> Departures {
  var departures = replace(edit @departures, Departures.during_look(late))
  for change in late { departures.note(change) }
  departures
}

fn look_from(listings: Map<Text, Listing>, downloads: Str, take departures: Departures) -> Look {
  scope = Scope { downloads, watched: Set.of(listings.keys()) }
  var look = Look { files: [], scope, time: Clock.now(), departures }
  for folder, listing in listings {
    look.files.append(listing.files.values())
    for name, _ in listing.troubles {
      if not listing.files.has(name) { look.bare_names.add(Place { folder, name }) }
    }

    for name in listing.out_of_reach { look.scope.blind_spots.add(Place { folder, name }) }
  }

  look.scope.blind_spots.add_all(look.bare_names)
  look
}
