// Works out which of the files in a look are ones that the ledger knows, under whatever id or name.
part of ledger

// One look at the folders, set beside what the ledger knew before it.
data Survey {
  scope: Scope,
  now: Moment,
  present: Map<FileId, Sighting>,
  // The original of each file that has just become a copy.
  originals: Map<FileId, FileId>,
  // The original of each of the owner's copies, new or not, that may yet be half of a move.
  spare_copies: Map<FileId, FileId>,
  // The files that are surely still here under a new id, by their old one.
  successors: Map<FileId, Sighting>,
  // The copy that takes the place of each file that has gone, by that file's id.
  heirs: Map<FileId, Sighting>,
}

fn Survey.find(self, id: FileId) -> read Sighting? { @present.get(id) else @successors.get(id) }

// A file that the sorter put where it is can only be traced to one that it was sending there.
spec fn Ledger.is_fair_original(self, seen: Sighting, original: FileId) -> Bool {
  @is_copy(seen, original) and (not @is_sorters_doing(seen) or @expects_move(original, seen.folder))
}

fn Ledger.survey(self, look: Look) -> Survey {
  claim result.now == look.time and identical(result.scope, look.scope)
  claim every id, chosen in result.present { chosen.id == id and look.files.has(chosen) }
  claim every seen in look.files { result.present.has(seen.id) }
  claim every id, _ in result.originals {
    result.present.get(id) is some(seen) and @may_be_new_copy(seen)
  }

  claim every id, heir in result.heirs {
    result.present.get(heir.id) == heir
      and not result.present.has(id)
      and @is_fair_original(heir, id)
  }

  present = @one_sighting_each(look.files)
  originals = @find_originals(present, look.time)
  copies = @with_earlier_copies(present, originals)
  successors = @find_successors(present, originals)
  heirs = @find_heirs(present, originals, copies, successors)

  var spare_copies = copies
  spare_copies.retain((id, original) => {
    present.has(original) and not @entries[original].is_bound_for(present[id].folder)
  })

  Survey { scope: look.scope, now: look.time, present, originals, spare_copies, successors, heirs }
}

// A file is seen twice if it moved during the look. It hasn't left its place as long as it's still
// seen there.
fn Ledger.one_sighting_each(self, files: [Sighting]) -> Map<FileId, Sighting> {
  claim every id, chosen in result { chosen.id == id and files.has(chosen) }
  claim every seen in files { result.has(seen.id) }

  var present = Map<FileId, Sighting>()
  for seen in files {
    if present.get(seen.id) is some(rival) {
      entry = @entries.get(seen.id) else continue
      if entry.nearness_of(seen).rank <= entry.nearness_of(rival).rank { continue }
    }

    present[seen.id] = seen
  }

  present
}

// Finds the files that have just become copies of known ones, and the likeliest original of each.
fn Ledger.find_originals(self, present: Map<FileId, Sighting>, now: Moment) -> Map<FileId, FileId> {
  proved require every id, seen in present { seen.id == id }
  claim every id, original in result {
    present.get(id) is some(seen) and @may_be_new_copy(seen) and @is_fair_original(seen, original)
  }

  written = present.filter_map((_, seen) => if @may_be_new_copy(seen) { some(seen) } else { none })
  prove every seen in written { present.get(seen.id) == seen and @may_be_new_copy(seen) }
  lookalikes = @find_lookalikes(written)
  var originals = Map<FileId, FileId>()
  for seen in written {
    original = @choose_original(seen, lookalikes[seen.fingerprint()], present, now) else continue
    prove present.get(seen.id) == seen and @may_be_new_copy(seen)
    prove @is_fair_original(seen, original)
    if original != seen.id { originals[seen.id] = original }
  }

  originals
}

// Lists the lookalikes of each of these files, which are the known ones with its fingerprint. Only
// src/twins.stet compares whole files.
fn Ledger.find_lookalikes(self, files: [Sighting]) -> Map<Fingerprint, List<FileId>> {
  claim every fingerprint, ids in result {
    every id in ids { @entries.get(id)?.fingerprint == fingerprint }
  }

  claim every id, entry in @entries {
    if result.get(entry.fingerprint) is some(ids) { ids.has(id) }
  }

  var lookalikes = Map<Fingerprint, List<FileId>>()
  for seen in files { lookalikes[seen.fingerprint()] = [] }
  for id, entry in @entries {
    if edit lookalikes.get(entry.fingerprint) is some(ids) { ids.push(id) }
  }

  lookalikes
}

fn Ledger.may_be_new_copy(self, seen: Sighting) -> Bool {
  if seen.facts.size <= 0 or seen.contents is :unread(none) { return false }
  entry = @entries.get(seen.id) else return true
  if entry.is_announced() { return false }

  // With no birth times, a file that keeps moving can get an id that it had several moves ago.
  entry.fingerprint != seen.fingerprint() or (seen.id is :named(_, _) and entry.is_gone())
}

fn Ledger.choose_original(
  self,
  seen: Sighting,
  lookalikes: [FileId],
  present: Map<FileId, Sighting>,
  now: Moment,
) -> FileId? {
  claim if result is some(chosen) { lookalikes.has(chosen) }
  claim if result is some(chosen) and any id in lookalikes { @expects_move(id, seen.folder) } {
    @expects_move(chosen, seen.folder)
  }

  // The sorter's own copy is never taken for the owner's.
  announced = lookalikes.filter(id => @entries[id].is_bound_for(seen.folder))
  if announced.max_by(id => @entries[id].name == seen.facts.name) is some(id) { return id }

  was_unread = @was_unread(seen.id)
  var candidates = List<FileId>()
  for id in lookalikes {
    // A lookalike that was filed while this one waited to be read isn't its original.
    if was_unread and @entries[id].changed is some(moved) and moved > seen.changed { continue }

    // The lookalike of a fresh download beside it is just another download. If that one has gone,
    // this is the same file with a new id, as after a rename on a disk that keeps no birth times.
    if @entries[id].standing is not :fresh or @entries[id].folder != seen.folder {
      candidates.push(id)
    } else if not present.has(id) {
      return none
    }
  }

  // The likeliest has just gone, is what this is a link to, was expected here, and is a first name.
  candidates.max_by(id => {
    entry = @entries[id]
    is_linked = seen.has_links and id.inode() == seen.inode()
    nearness = entry.nearness_of(seen).rank
    (entry.last_seen(now), not present.has(id), is_linked, nearness, not id.is_link())
  })
}

// Adds the copies that earlier looks found, if they haven't moved since.
fn Ledger.with_earlier_copies(
  self,
  present: Map<FileId, Sighting>,
  originals: Map<FileId, FileId>,
) -> Map<FileId, FileId> {
  proved require every id, seen in present { seen.id == id }
  claim every id, original in result {
    originals.get(id) == original
      or (present.get(id) is some(seen) and @is_fair_original(seen, original))
  }

  var copies = originals
  for id, entry in @entries {
    :copied(original) = entry.standing else continue
    if present.get(id)?.folder == entry.folder and not originals.has(id) { copies[id] = original }
  }

  copies
}

// A new copy is surely the same file if the sorter made it, or if it has the same inode, as after a
// rename on a disk that keeps no birth times.
fn Ledger.find_successors(
  self,
  present: Map<FileId, Sighting>,
  originals: Map<FileId, FileId>,
) -> Map<FileId, Sighting> {
  var successors = Map<FileId, Sighting>()
  for id, original in originals {
    seen = present[id]
    is_renamed = original is :named(inode, _) and inode == seen.inode()
    if is_renamed or @entries[original].is_bound_for(seen.folder) { successors[original] = seen }
  }

  successors
}

// A copy whose original has gone is that file, moved between disks. Of several, it's the newest.
fn Ledger.find_heirs(
  self,
  present: Map<FileId, Sighting>,
  originals: Map<FileId, FileId>,
  copies: Map<FileId, FileId>,
  successors: Map<FileId, Sighting>,
) -> Map<FileId, Sighting> {
  claim every original, heir in result {
    not present.has(original)
      and any id, chosen in copies { chosen == original and present.get(id) == heir }
  }

  // Most looks find none, and can skip listing every file's place.
  if copies.all((_, original) => present.has(original)) { return Map() }

  occupants = Map.of_pairs(present.map((id, seen) => (seen.place(), id)))
  var heirs = Map<FileId, Sighting>()
  for id, original in copies {
    if present.has(original) { continue }
    (seen, entry) = (present[id], @entries[original])
    if successors.get(original) is some(successor) {
      if successor.id == id { heirs[original] = seen }
      continue
    }

    // An earlier copy is no part of the sorter's move.
    if entry.is_announced() and not originals.has(id) { continue }

    place = entry.expected_place()

    // A known file can only be in the place of a deferred one if an undo has put it there.
    was_saved_over = seen.folder != place.folder
      and occupants.get(place) is some(occupant)
      and (entry.is_gone() or not @is_unmoved(present[occupant]))
    is_newest = if heirs.get(original) is some(rival) {
      rank(seen, original) > rank(rival, original)
    } else {
      true
    }

    if is_newest and not was_saved_over { heirs[original] = seen }
  }

  heirs
}

// A link to the original comes last, since the original's removal has just set its ctime.
fn rank(heir: Sighting, original: FileId) -> (Bool, FileTime) {
  (heir.inode() != original.inode(), heir.changed)
}

// Finds the known files that may have left the downloads folder, and are now among its files again.
fn Ledger.find_returns(self, look: Look) -> List<FileId> {
  departed = look.departures.names()
  if departed.is_empty() and look.departures.is_complete { return [] }

  // A move sets the ctime. If that's the same, the event was about an earlier file of this name.
  var ids = Set<FileId>(), copies = Set<Fingerprint>(), positions = Map<Text, Size>()
  for at, seen in look.files {
    if seen.folder != look.scope.downloads { continue }
    positions[seen.facts.name] = at
    if @entries.get(seen.id)?.changed == seen.changed { continue }
    ids.add(seen.id)
    if seen.facts.size > 0 { copies.add(seen.fingerprint()) }
  }

  @entries.filter_map((id, entry) => {
    may_have_left = departed.has(entry.name)
      or (not look.departures.is_complete
        and positions.get(entry.name) is some(at)
        and entry.is_only_touched(look.files[at]))
    if may_have_left and (ids.has(id) or copies.has(entry.fingerprint)) { some(id) } else { none }
  })
}

// Whether nothing has changed but the ctime, which is the only trace of a move out and back. A
// write would have set the modification time to match.
fn Entry.is_only_touched(self, seen: Sighting) -> Bool {
  @changed is some(earlier)
    and seen.changed != earlier
    and seen.changed != seen.modified
    and @fingerprint.fits(seen)
}

fn Ledger.is_unmoved(self, seen: Sighting) -> Bool {
  @entries.get(seen.id) is some(entry) and entry.is_at(seen) and not entry.is_gone()
}

// Finds the files that may be an editor's new versions of known ones, and the likeliest old version
// of each. All that the two have in common is a name.
fn Ledger.find_saves(self, survey: Survey) -> Map<FileId, FileId> {
  arrivals = survey.present.filter_map((id, seen) => {
    if @is_unmoved(seen) or @has_correction(id) { none } else { some(seen) }
  })

  var namesakes = Map.of(arrivals, seen => (seen.facts.name, List<FileId>()))
  for id, entry in @entries {
    if edit namesakes.get(entry.name) is some(ids) { ids.push(id) }
  }

  var saves = Map<FileId, FileId>()
  for seen in arrivals {
    came_from = @entries.get(survey.originals.get(seen.id) else seen.id)
    candidates = namesakes[seen.facts.name].filter(
      id => @entries[id].may_be_saved_as(seen, came_from, survey.find(id), survey.now)
    )
    saves[seen.id] = candidates.max_by(id => @entries[id].folder == seen.folder) else continue
  }

  saves
}

// `came_from` is what's known of the new file, and `survivor` is this one if it's still there.
fn Entry.may_be_saved_as(
  self,
  seen: Sighting,
  came_from: Entry?,
  survivor: Sighting?,
  now: Moment,
) -> Bool {
  // The only known file that can be a new version is the editor's temporary one, beside the old.
  if came_from is some(known) and not known.is_gone() {
    if known.folder != @folder or seen.folder != @folder or survivor is not none { return false }
  }

  // Some editors keep the old version as a backup, beside the new.
  if survivor is some(backup) { return backup.folder == seen.folder and backup.id != seen.id }
  not @is_gone() or (seen.folder == @folder and @is_recent(seen.arrived_by(now)))
}

// Returns the names under which a new file may be an edited version of a placed one.
fn Ledger.note_vacated_names(edit self, survey: Survey) -> Set<Text> {
  claim identical(@entries, old @entries)

  (downloads, now) = (survey.scope.downloads, survey.now)
  var names = Set<Text>()
  for _, seen in survey.present {
    if seen.folder != downloads { continue }
    since = @vacated.get(seen.facts.name) else continue
    if seen.arrived_by(now) - since <= replacement_time { names.add(seen.facts.name) }
  }

  // A deferred file may have one of these names.
  if survey.scope.deferred.is_empty() {
    @vacated.retain((_, since) => now - since <= replacement_time)
  }

  for id, entry in @entries {
    if not entry.is_put_away() or survey.scope.deferred.has(id) { continue }

    // A file that's still in sight wasn't replaced, unless it's the backup that an editor left.
    if survey.find(id) is some(seen) {
      if seen.folder != downloads or seen.facts.name == entry.name { continue }
    }

    // A file from another folder may have been dragged back and saved since the last look. After
    // this one its name is free again, for an owner who deletes a file and fetches it afresh.
    names.add(entry.name)
    if entry.expected_folder() == downloads { @vacated[entry.name] = now }
  }

  names
}

// With no birth times, a placed file that's renamed and edited has only its inode left to show.
fn Ledger.vacated_inodes(self, survey: Survey) -> Set<Int> {
  var inodes = Set<Int>()
  for id, entry in @entries {
    if id is :named(inode, _) and entry.is_put_away() and survey.find(id) is none {
      inodes.add(inode)
    }
  }

  inodes
}

// Finds the files that may be edited versions of placed ones, and so can't be taken for downloads.
fn Ledger.find_suspects(self, survey: Survey, names: Set<Text>) -> Set<FileId> {
  inodes = @vacated_inodes(survey)
  var suspects = Set<FileId>()
  for id, seen in survey.present {
    if seen.folder != survey.scope.downloads { continue }
    name = seen.facts.name
    is_in_vacancy = names.has(name) or (id is :named(inode, _) and inodes.has(inode))
    if is_in_vacancy and @entries.get(id)?.name != name { suspects.add(id) }
  }

  suspects
}
