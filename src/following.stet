// Keeps track of what becomes of each file that the sorter has filed.
part of ledger

fn Ledger.follow_moves(edit self, survey: Survey) {
  for (number, news) in @find_news(survey) { @history[number].take_in(news) }
}

fn Ledger.find_news(self, survey: Survey) -> List<(Int, News)> {
  var newcomers = Map<Place, FileId>(), found = List<(Int, News)>()
  for id, seen in survey.present {
    if not @is_unmoved(seen) { newcomers[seen.place()] = id }
  }

  // A copy is no heir if another file has taken its original's place, but it's all that's left.
  copies = Map.of_pairs(survey.originals.map((id, original) => (original, id)))
  for number, move in @history {
    if move.stage is not :filed or survey.scope.passes_over(move.file, move.place) { continue }
    if survey.present.get(move.file) is some(seen) and move.is_unchanged_in(seen) { continue }

    is_watched = survey.scope.watched.has(move.place.folder)
    if not is_watched and move.presence is :present { found.push((number, :unwatched)) }
    if @find_file(move, survey, newcomers) is some(seen) {
      found.push((number, :seen(seen)))
    } else if copies.get(move.file) is some(id) {
      found.push((number, :seen(survey.present[id])))
    } else if is_watched and move.presence is not :missing(_) {
      found.push((number, :missing(survey.now)))
    }
  }

  found
}

// Finds the file itself, an editor's new version of it, or else the copy that has taken its place.
fn Ledger.find_file(self, move: Move, survey: Survey, newcomers: Map<Place, FileId>) -> Sighting? {
  heir: read Sighting? = survey.heirs.get(move.file)
  var itself: Sighting? = none
  if heir is some(seen) and move.is_of(seen) { itself = seen }
  if survey.present.get(move.file) is some(seen) {
    // With no birth times, another file can get its id.
    is_edited = move.presence is not :missing(_)
      and seen.place() == move.place
      and not survey.originals.has(seen.id)
    if move.is_of(seen) or is_edited { itself = seen }
  }

  if itself is some(seen) and not is_backup(seen.place(), move.place) { return seen }
  if newcomers.get(move.place) is some(id) and @is_new_version(survey.present[id], move, survey) {
    return survey.present[id]
  }

  itself else heir
}

fn is_backup(place: Place, original: Place) -> Bool {
  place.folder == original.folder
    and (place.name.starts_with("{original.name}.") or place.name.ends_with(".bak"))
}

fn Ledger.is_new_version(self, seen: Sighting, move: Move, survey: Survey) -> Bool {
  if move.presence is :missing(since) and seen.arrived_by(survey.now) - since > replacement_time {
    return false
  }

  // The only known file that can be one is the editor's temporary file, beside the old version.
  id = survey.originals.get(seen.id) else seen.id
  known = @entries.get(id) else return true
  known.is_gone()
    or id == move.file
    or (known.folder == seen.folder and not @history.any((_, other) => other.file == id))
}

// Takes the files' new ids by their old ones.
fn Ledger.follow_new_ids(edit self, new_ids: Map<FileId, FileId>) {
  for _, edit move in @history {
    if move.stage is :filed and new_ids.get(move.file) is some(id) { move.file = id }
  }
}
