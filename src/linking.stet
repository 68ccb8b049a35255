// Gives each name of a file that has hard links an id of its own. The rest of the ledger then takes
// them for separate files, and a new link for a copy.
part of ledger

pub fn Ledger.match_links(self, edit files: List<Sighting>) {
  linked = @find_linked(files)
  if linked.is_empty() { return }
  targets = @targets()
  for file, positions in linked {
    ids = @match_names(file, positions.map(at => files[at].place()), targets)
    for at in positions { files[at].id = ids[files[at].place()] }
  }
}

// The positions of the names of each file that has several, or has had.
fn Ledger.find_linked(self, files: [Sighting]) -> Map<FileId, List<Size>> {
  var known = Set<FileId>(), linked = Map<FileId, List<Size>>()
  for id, entry in @entries {
    if id.is_link() or entry.is_copied_away { known.add(id.file()) }
  }

  for at, seen in files {
    if seen.id is :unread(_, _) or (known.is_empty() and not seen.has_links) { continue }
    file = seen.id.file()
    if seen.has_links or known.has(file) { linked.get_or_insert(file, []).push(at) }
  }

  linked
}

// Works out which of a file's known names each of these is.
fn Ledger.match_names(
  self,
  file: FileId,
  places: [Place],
  targets: Map<FileId, Place>,
) -> Map<Place, FileId> {
  var known = List<FileId>()
  while @entries.has(file.link(known.size)) { known.push(file.link(known.size)) }

  // Most are where they were, or where the sorter has put them.
  var matched = Map<Place, FileId>(), missing = List<FileId>()
  here = Set.of(places)
  for id in known {
    entry = @entries[id]
    place = entry.seen_place()
    if targets.get(id) is some(target)
        and here.has(target)
        and (@attempts[id].is_done() or not here.has(place)) {
      matched[target] = id
    } else if entry.is_gone() or entry.is_copied_away {
      continue
    } else if not here.has(place) {
      missing.push(id)
    } else if not matched.has(place) {
      matched[place] = id
    }
  }

  // A name that has left one place is the new one that's nearest to it, or else the first.
  var unmatched = places.filter(place => not matched.has(place))
  has_live_name = not matched.is_empty() or not missing.is_empty()
  for least in [Nearness.same_folder, :same_name, :elsewhere] {
    for id in copy missing {
      entry = @entries[id]
      at = unmatched.find_where(
        place => entry.nearness(place.folder, place.name).rank >= least.rank
      ) else continue

      matched[unmatched.remove(at)] = id
      missing.retain(other => other != id)
    }
  }

  // Beside a name that's still here, any other is a new link, unless it's back where it had been.
  var gone = known.filter_map(id => @gone_name(id))
  var count = known.size
  for place in unmatched {
    // The likeliest is one that was in this place, and then the last to go.
    likeliest = gone.find_max_by(name => (name.place == place, name.since))
    if likeliest is some(at) and (not has_live_name or gone[at].place == place) {
      matched[place] = gone.remove(at).id
    } else {
      matched[place] = file.link(count)
      count += 1
    }
  }

  matched
}

// A name that has gone, and may come back.
data GoneName { id: FileId, place: Place, since: Moment }

fn Ledger.gone_name(self, id: FileId) -> GoneName? {
  entry = @entries[id]
  :gone(since) = entry.standing else return none
  if entry.is_copied_away { none } else { GoneName { id, place: entry.seen_place(), since } }
}
