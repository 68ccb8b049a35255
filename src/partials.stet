// Tells unfinished downloads from finished ones, by the names in their folder.

// What browsers and download managers add to the name of a file that they're still fetching, or to
// that of a control file beside it.
pub const suffixes: List<Text> = [
  ".part", ".crdownload", ".download", ".opdownload", ".partial", ".filepart", ".tmp",
  ".aria2", ".ytdl", ".!qB", ".!ut",
]

const firefox_tag_size = 8

pub fn is_temporary(name: Str) -> Bool {
  name.starts_with(".") or name.ends_with("~") or suffixes.any(suffix => name.ends_with(suffix))
}

// Returns the names that a partial companion among `names` is waiting to take.
pub fn awaited_names(names: [Text]) -> Set<Text> {
  claim every name in names { is_accounted_for(name, suffixes, result) }

  var awaited = Set<Text>()
  for name in names { add_final_names(edit awaited, name) }

  awaited
}

pub spec fn is_accounted_for(name: Str, endings: [Text], awaited: Set<Text>) -> Bool {
  every suffix in endings {
    if name.strip_suffix(suffix) is some(final_name) { awaited.has(final_name) }
  }
}

fn add_final_names(edit awaited: Set<Text>, name: Str) {
  claim is_accounted_for(name, suffixes, awaited)
  claim every earlier in old awaited { awaited.has(earlier) }

  awaited.extend(without_firefox_tag(name))
  for at, suffix in suffixes {
    invariant is_accounted_for(name, suffixes[..at], awaited)

    if name.strip_suffix(suffix) is some(final_name) { awaited.add(final_name) }
  }
}

// Firefox fetches report.pdf into a file such as report.Xk3_a9Qz.pdf.part. Any part of that length
// could be the random one, so there's a name for each.
fn without_firefox_tag(name: Str) -> List<Text> {
  tagged = name.strip_suffix(".part") else return []
  parts = tagged.split('.').list()
  var names = List<Text>()
  for at in 1..parts.size {
    if parts[at].size == firefox_tag_size { names.push((parts[..at] + parts[at + 1..]).join(".")) }
  }

  names
}

// An empty file always counts as a placeholder, since its companion may be about to appear, or have
// a name that says nothing about it.
pub fn looks_finished(name: Str, size: Int, awaited: Set<Text>) -> Bool {
  size > 0 and not is_temporary(name) and not awaited.has(name)
}
