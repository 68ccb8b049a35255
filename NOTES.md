# Notes

## Open questions
None.

## Rules that must always hold
1. A file that I've moved by hand is never sorted again.
2. Only finished downloads move. A file stays put while its partial companion exists.
3. No move overwrites anything, and no file is lost, even if the power fails. While a file still shows
   in the folder that it's leaving, nothing that I do to the other copy loses it.
4. Only my own moves count as corrections, and never the sorter's, however many names the file has.
5. A suggested rule agrees with every recorded correction that it matches, however old.
6. A file that can't be read holds up no other, and a lease or a read error is never taken for my move.
7. Nothing is sorted, undone, listed or suggested from a damaged ledger.
8. Undo moves only files that the sorter itself put there, and never one that I've moved by hand.
9. No undo overwrites or loses a file, or counts as a correction, even if the power fails.
10. The history lists each of the sorter's moves once, and nothing else. It may lag behind a crash
    until the next look, by `watch` or `undo`.
11. With `--since`, each suggested rule has enough recent examples, and no older correction is listed.
12. `--since` forgets nothing. Without it, `corrections` and `suggest` go by every correction.
13. downsort never deletes or replaces a file of mine to keep its own records.
14. Leaving a folder out of an `undo` doesn't change what the next `watch` makes of the moves that I'd
    made before it.

## Other rules
- Only regular files that can be read are sorted. Folders, links, empty files, hidden files and names
  that end in `~` or a suffix listed in src/partials.stet always stay.
- A download that was abandoned under its final name, with no companion, counts as finished. So does
  one that stalls for the settle time where Linux can't say who has it open, as on a network disk.
- Any move from one watched folder to another is a correction, whether or not the sorter filed that
  file. A move to an unwatched folder isn't, but if the file comes back, it stays. Dates are in UTC.
- A move is only a correction if the file is known to be the same one. So it isn't if the file was
  also saved by an editor since the last look, or edited at all on a disk that keeps no birth times.
  Nor is it if the file gets a new identity, as on another disk, while it's empty or has been out of
  sight for over five seconds. Any earlier correction then stands until the file's next.
- A copy whose original is deleted is a move, however much later, since a slow move between disks
  looks just the same. The copy has to keep the original's modification time, though that may be
  rounded down to two seconds, and no other file may take the original's place. Of several copies,
  only the newest counts. So if `wget` fetches a filed file again, and I then delete the filed one,
  that's a correction.
- Each name of a file with hard links counts as a file of its own, with its own correction. Only the
  first to be seen is ever sorted, except on a disk that keeps no birth times. A link that I make later
  counts as a copy, so deleting the original is then a move to it, unless there's a real copy too.
- A file's later correction replaces its earlier one. An editor's save makes a new file, so one that
  takes a corrected file's name as it goes counts as the same file.
- Renaming a file within its folder isn't moving it. But a download that I have no permission to read
  for a while seems to have left, and so does one that has a temporary name for a while on a disk that
  keeps no birth times. Both then stay.
- A file that the sorter has never seen, dragged into the downloads folder from an unwatched one, is
  sorted, once. Drag it back and it stays.
- These moves aren't noticed, in spite of rule 1, so the file is sorted unless another rule keeps it:
  - a download that leaves and returns before the sorter has ever seen it
  - one that leaves and returns while the sorter is off, and is also renamed or edited
  - a file that's edited out of its sight and also gets a new identity there, as by a move between
    disks or an editor's save
  - a file that's copied back without its modification time, as by plain `cp`
- When a file may have been moved by hand, it stays. That covers:
  - a copy of a known file, with its size, its first 512 bytes and its modification time to two
    seconds, as when `wget` fetches the same file twice
  - a new file with the name of a filed or kept one that went missing since the last look, which may
    have been before the sorter was turned off. A file goes missing when it's deleted, saved by an
    editor, or moved to another disk or an unwatched folder. It doesn't when it's only renamed or
    moved on its own disk, even as the backup that an editor left
  - an unsorted download whose ctime alone changed while the sorter was off or the kernel was dropping
    events. A move out and back does that, but so does `chmod`, a hard link or an extended attribute
  - a new file with the former name of a kept download, since that may be an editor's backup. Here
    and above, a kept download's name is free again five seconds after that look
  - a download whose move failed, or was cut short by a kill or a power cut, if its ctime has changed
    by the next look
  - on a disk that keeps no birth times, a new file with the inode of such a file, or with the inode
    and name of any known one
- If a folder on another disk already has the same bytes under the same name, that counts as the
  moved file, and no second copy is made. A copy to another disk loses its extended attributes.
- A copy to another disk is hidden until it's whole. If the original is deleted, or moved to another
  disk, in the moment when both can be seen, the copy stays. So does a copy that I've changed.
- If I delete, replace or edit the other copy while both can be seen, the move fails. If I only drag it
  to another watched folder, or change its mode, it's still the moved file. That goes by its size and
  times, so it can miss an edit that keeps its size and is backdated within a tick of the disk's clock.
- An original is hidden for an instant before it's removed. If a kill or a power cut leaves it so, the
  next `watch` or `undo` removes it if a watched folder has the same bytes. Otherwise it gets its name
  back, with a number if that's taken, even if I deleted or edited the copy on purpose meanwhile.
- Linux can't check a file and rename it in one step. Whatever has a download's name after the instant
  between the two is moved, even if it has just been put there. On a disk with neither exclusive
  renames nor hard links, a file that takes the target's name in that instant could be replaced.
- A lease or a read error is noticed when the sorter needs the file: at the start, when it changes, and
  just before its move. It's tried again within 40 seconds, or as soon as it changes. A lease is never
  waited for, and a read counts as failed after a second and a half.
- That bound is on each read, so two files whose reads hang can delay a download by over two seconds.
  A copy that hangs partway, or a hanging `stat`, costs as long as the disk takes to give up.
- A move on one disk only reads the first 512 bytes, so an error further on doesn't stop it.
- If I move a file while it can't be read, the correction is recorded once it can, from where it was
  before the trouble. On a disk with no birth times, there's none if the sorter had never read it.
- A file in the target folder that can't be read, or is open for writing, is never taken for a copy, so
  the download gets a number.
- A move that fails is logged, and tried again each minute. Nothing moves while the ledger can't be
  saved. A ledger that's cut short or has a changed byte is refused and never replaced. One from a
  version with no checksum is believed if it decodes, and gains one as soon as `watch` starts. That
  version then refuses it.
- If I put a file named `journal` in the state folder while `watch` is running, each move fails until
  I've taken it away. The commands that only list things don't mind it.
- The ledger forgets no file, at about 100 bytes each, and no move, at about 170. A correction also
  holds the file's first 512 bytes, so only its owner can read the ledger.
- Watched folders need different names. If one is given a new name, its files all stay where they
  are. Only those that had a correction get one, in its place, from the old name to the new. It's
  dated when that was noticed, so it's recent for `--since`.
- `preview` waits a second for a lease. It gives an error for a file whose folder it can't list, since
  that may hold a companion.
- `watch` exits with 1 if a watched folder goes away, or if another is using its state folder.
- A rule is only suggested if it would put right enough corrections that the current rules get wrong.
  Rules on words in the name come first, then extensions, opening bytes, and extensions with sizes.
  Within a kind, the one that most of those share comes first. With `--since`, only recent ones count,
  for that order too.
- The program reads only its rules, its state folder and what its command line names, except that
  `preview` lists the names in each file's folder.
- `undo` needs both folders of each selected move, even one that's already undone: the one where the
  file was put, and as DOWNLOADS the one that it came from. If it isn't given every folder of the
  last `watch`, it says `gone` of a file that it can't find, but records nothing of that file, or of any
  that may be a copy or a new version of it. `history` and `corrections` show those after the next
  `watch`. With a ledger from an earlier version, every `undo` does that until `watch` has run.
- After an `undo` is cut short, the next with the same options also takes the moves that it had left,
  even if they're now too old for `--since`. `watch` doesn't finish them, and a copy that the undo had
  already made in Downloads stays there beside its original.
- An undone file stays in Downloads if its ctime changes before `undo` ends or, if that's cut short,
  before the next look. So does one that I drag there while an undo of it is waiting, and that's no
  correction.
- In the history, a new file that takes a filed one's place within five seconds, or between two looks,
  is an editor's save. If the old one is still in sight, the line follows that instead, unless it's
  named like a backup (`a.pdf.orig`, `a.bak`). A file that's both dragged and saved between two looks
  is `(gone)`.
- `--name` doesn't match folders' names. `--since` can't be negative, and selects any move or
  correction that's exactly that old, or dated in the future.
- An old correction still rules out a suggestion under `--since`, and isn't shown as the reason. Moving
  its file again lifts that, but deleting the file doesn't.
- Earlier versions refuse a ledger that this one has saved.
- A move whose record a crash has lost gets no line if I move, change or delete its file before the
  next look. An undo whose record is lost then doesn't show as `(undone)`.
