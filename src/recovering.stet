// Recovery from a kill or a power cut in the middle of a move.
part of moves

// Clears away the drafts, and the originals set aside, that an earlier run left when it was
// stopped. `name_of` says what an original was called, or none if it's to be left for a later run.
pub fn clean_up(folder: Folder, watched: [Folder], name_of: fn(io.Stat) -> Text?) {
  claim never uses files except [
    files.read,
    io.sync,
    io.sync_parent,
    io.rename_new,
    remove_set_aside,
    remove_draft,
  ]

  // An original is only removed if another file has just been found to hold the same bytes.
  claim before remove_set_aside(source, name) {
    name.starts_with(aside_prefix)
      and last twins.find(original, _, _) returned some(_)
      and original == source.file(name)
  }

  for name in io.list_names(folder.path) {
    if name.strip_prefix(draft_prefix) is some(tag) {
      remove_draft(folder, tag) catch e { Log.line("couldn't remove an unfinished copy: {e}") }
    }

    if not name.starts_with(aside_prefix) or not is_set_aside(folder, name) { continue }
    if twins.find(folder.file(name), watched, none) is not none {
      remove_set_aside(folder, name)
    } else if io.stat_no_follow(folder.file(name)) is some(stat) and name_of(stat) is some(former) {
      restore(folder, name, former)
      Log.line("couldn't move {former} from {folder.name}: its copy has gone or changed")
    }
  }
}
