// The two hidden files that a move can have for a while: the draft of a copy, and an original
// that's set aside just before it's removed.
part of moves

const aside_prefix = ".downsort-moved-"
const draft_prefix = ".downsort-copy-"

// Describes the file that's being moved, so that no other file can pass for it.
fn file_tag(inode: Int, size: Int, modified: FileTime) -> Text { "{inode}-{size}-{modified}" }

fn remove_draft(folder: Folder, tag: Str) {
  claim never uses files except [io.remove]
  claim before io.remove(removed, _) { removed == folder.file("{draft_prefix}{tag}") }

  io.remove(folder.file("{draft_prefix}{tag}"), durable: false)
}

fn aside_name(inode: Int, size: Int, modified: FileTime) -> Text {
  "{aside_prefix}{file_tag(inode, size, modified)}"
}

fn is_set_aside(folder: Folder, name: Str) -> Bool {
  io.stat_no_follow(folder.file(name)) is some(stat)
    and name == aside_name(stat.inode, stat.size, stat.modified)
}

fn remove_set_aside(folder: Folder, name: Str) {
  claim before io.remove(removed, _) { removed == folder.file(name) }

  io.remove(folder.file(name))
}

// Gives a file that was set aside its name again, with a number if that has been taken.
fn restore(folder: Folder, aside: Str, name: Str) {
  var number = 1
  loop {
    to = folder.file(numbered_name(name, number))
    number += 1
    io.rename_new(folder.file(aside), to) catch io.Error { reason: :exists, .. } { continue }
    return
  }
}
