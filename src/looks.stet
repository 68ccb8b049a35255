// What one look at the watched folders has found. src/looking.stet says what's done with it.
import ./departures { Departures }
import ./sightings { FileId, Place, Sighting }

pub data Look {
  files: List<Sighting>,
  scope: Scope,
  time: Moment,
  bare_names: Set<Place> = Set(),  // where nothing but a file's name can be read
  departures: Departures = Departures.new(),
}

// What a look can speak for.
pub data Scope {
  downloads: Text,
  watched: Set<Text>,
  blind_spots: Set<Place> = Set(),  // There may be a file in each that it couldn't examine.
  deferred: Set<FileId> = Set(),    // The ledger leaves these as they were, for a later look.
}

pub fn Scope.shows(self, place: Place) -> Bool {
  @watched.has(place.folder) and not @blind_spots.has(place)
}

// Whether the look has nothing to say of a file that was last seen at this place.
pub fn Scope.passes_over(self, id: FileId, place: Place) -> Bool {
  @blind_spots.has(place) or @deferred.has(id)
}
