// Says which files in a folder have a partial companion, during a long run of questions. Firefox's
// have random names, so only a listing finds them, and that's too slow to make for every file.
import io
import ./partials

// A companion that has been there for a second has to count. This leaves half of that for the rest
// of a file's last check.
const max_listing_age = 500ms

pub type Companions { folder: Path, awaited: Set<Text> = Set(), listed_at: MonotonicTime? = none }

pub fn Companions.new(folder: Path) -> Companions { Companions { folder } }

pub fn Companions.is_awaited(edit self, name: Str) -> Bool {
  now = Clock.monotonic()
  is_recent = @listed_at is some(time) and now - time < max_listing_age
  if not is_recent {
    @awaited = partials.awaited_names(io.list_names(@folder))
    @listed_at = now
  }

  @awaited.has(name)
}
