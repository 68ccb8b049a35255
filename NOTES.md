# Notes

## Open questions
None.

## Rules that must always hold
Where the program is known to break one, "Known limits" below says so.

1. A file that I've moved by hand is never sorted again.
2. Only finished downloads move. A file stays put while its partial companion exists.
3. downsort never overwrites or loses a file of mine, in a sort, in an undo or to keep its own records,
   even if the power fails. While a file still shows in the folder that it's leaving, nothing that I do
   to the other copy loses it.
4. Only my own moves count as corrections, however many names the file has. A sort or an undo never
   does, even if the power fails, and nor does a lease or a read error.
5. A suggested rule agrees with every recorded correction that it matches, however old. `--since`
   forgets none, but only the recent ones are listed, or count toward the examples that a rule needs.
6. A file that can't be read holds up no other.
7. Nothing is sorted, undone, listed or suggested from a damaged ledger.
8. Undo moves only files that the sorter itself put there, and never one that I've moved by hand.
9. The history lists each of the sorter's moves once, and nothing else. It may lag behind a crash
   until the next look at the folders, by `watch` or `undo`.
10. Leaving a folder out of an `undo` doesn't change what the next `watch` makes of the moves that I'd
    made before it.

## Other rules
### What's sorted
- Only regular files that can be read are sorted. Folders, links, hidden files and names that end in
  `~` or a suffix listed in src/partials.stet always stay.
- A download that was abandoned under its final name, with no companion, counts as finished. So does
  one that stalls for the settle time where Linux can't say who has it open, as on a network disk or
  for another user's file.
- Renaming a file within its folder isn't moving it. But a download that I have no permission to read
  for a while seems to have left, and so does one that has a temporary name for a while on a disk that
  keeps no birth times. Both then stay.
- When a file may have been moved by hand, it stays, and nothing is logged. That covers:
  - a copy of a known file, with its size, its first 512 bytes and its modification time to two
    seconds, as when `wget` fetches the same file twice
  - a new file with the name of a filed or kept one that went missing since the last look, which may
    have been before the sorter was turned off. A file goes missing when it's deleted, saved by an
    editor, or moved to another disk or an unwatched folder. It doesn't when it's only renamed or
    moved on its own disk, even as the backup that an editor left
  - a new file with the former name of a kept download, since that may be an editor's backup. Here
    and above, a kept download's name is free again five seconds after that look
  - an unsorted download whose ctime alone changed while the sorter was off or the kernel was dropping
    events, as by a move out and back, but also by `chmod`
  - a download whose move failed, or was cut short by a kill or a power cut, if its ctime has changed
    by the next look
  - on a disk that keeps no birth times, a new file with the inode of such a file, or with the inode
    and name of any known one

### Corrections
- Any move from one watched folder to another is a correction, whether or not the sorter filed that
  file. A move to an unwatched folder isn't, but if the file comes back, it stays. Dates are in UTC.
- A move is only a correction if the file is known to be the same one. So it isn't if the file was
  also saved by an editor since the last look, or edited at all on a disk that keeps no birth times.
  Nor is it if the file gets a new identity, as on another disk, while it's empty or has been out of
  sight for over five seconds.
- A file's correction stands until its next replaces it, even if the file is deleted. An editor's save
  makes a new file, so one that takes a corrected file's name as it goes counts as the same file.
- A copy whose original is deleted is a move, however much later, since a slow move between disks
  looks just the same. The copy has to keep the original's modification time, though that may be
  rounded down to two seconds, and no other file may take the original's place. Of several copies,
  only the newest counts. So if `wget` fetches a filed file again, and I then delete the filed one,
  that's a correction.
- Each name of a file with hard links counts as a file of its own, with its own correction. Only the
  first to be seen is ever sorted, except on a disk that keeps no birth times. A link that I make later
  counts as a copy, so deleting the original is then a move to it, unless there's a real copy too.
- When one of those names has gone since the last look and others have appeared, the one most like it
  is my move: one in the same folder, then one with the same name, and then the first in the order of
  my folders. So that can be wrong if I both link and move a file between two looks.
- If a watched folder is given a new name, its files all stay where they are. Only those that had a
  correction get one, in its place, from the old name to the new, and dated when that was noticed.

### Suggestions
- A rule is only suggested if it would put right enough corrections that the current rules get wrong.
  Rules on words in the name come first, then extensions, opening bytes, and extensions with sizes.
  Within a kind, the one that most of those share comes first. With `--since`, only recent ones count
  for that order.
- An old correction that rules out a suggestion isn't shown as the reason.

### Moving a file
- A companion counts up to the last moment before the move. One with Firefox's random name, such as
  `report.Xk3_a9Qz.pdf.part`, is only sure to count once it has been there for a second.
- A move that fails is logged, and tried again each minute. Nothing moves while the ledger can't be
  saved.
- If a folder on another disk already has the same bytes under the same name, that counts as the
  moved file, and no second copy is made. One that can't be read, or is open for writing, never counts,
  so the download gets a number.
- A copy to another disk keeps the file's mode and modification time, and loses its extended attributes.
  It's hidden until it's whole. If the original is deleted, or moved to another disk, in the moment
  when both can be seen, the copy stays. So does a copy that I've changed.
- If I delete, replace or edit the other copy while both can be seen, the move fails. If I only drag it
  to another watched folder, or change its mode, it's still the moved file.
- An original is hidden for an instant before it's removed. If a kill or a power cut leaves it so, the
  next `watch` or `undo` removes it if a watched folder has the same bytes. Otherwise it gets its name
  back, with a number if that's taken, even if I deleted or edited the copy on purpose meanwhile.

### Files that can't be read
- A lease or a read error is noticed when the sorter needs the file: at the start, when it changes, and
  just before its move. It's tried again within 40 seconds, or as soon as it changes. A lease is never
  waited for, and a read counts as failed after a second and a half.
- A move on one disk only reads the first 512 bytes, so an error further on doesn't stop it.
- If I move a file while it can't be read, the correction is recorded once it can, from where it was
  before the trouble. On a disk with no birth times, there's none if the sorter had never read it.
- `preview` waits a second for a lease. It gives an error for a file whose folder it can't list, since
  that may hold a companion.

### History and undo
- In the history, a new file that takes a filed one's place within five seconds, or between two looks,
  is an editor's save. If the old one is still in sight, the line follows that instead, unless it's
  named like a backup (`a.pdf.orig`, `a.bak`). A file that's both dragged and saved between two looks
  is `(gone)`.
- `--name` matches any file name on a line, and no folder's. `--since` can't be negative, and selects
  any move or correction that's exactly that old, or dated in the future.
- After a kill, the move that was under way may only be listed after the next look, and after a power
  cut so may the last few. A move whose record a crash has lost gets no line if I move, change or
  delete its file before that look. An undo whose record is lost then doesn't show as `(undone)`.
- `undo` says `changed` of any file with a new ctime, as after a move out and back, `chmod`, a hard link
  or an extended attribute. If a crash has lost the record of a move's own ctime, one within half a
  second of that move counts as the sorter's, and any other as mine.
- `undo` needs both folders of each selected move, even one that's already undone: the one where the
  file was put, and as DOWNLOADS the one that it came from. If it isn't given every folder of the
  last `watch`, it says `gone` of a file that it can't find, but records nothing of that file, or of any
  that may be a copy or a new version of it. `history` and `corrections` show those after the next
  `watch`. With a ledger from an earlier version, every `undo` does that until `watch` has run.
- After an `undo` is cut short, the next with the same options also takes the moves that it had left,
  even if they're now too old for `--since`. `watch` doesn't finish them, and a copy that the undo had
  already made in Downloads stays there beside its original.
- An undone file stays in Downloads if its ctime changes before `undo` ends or, if that's cut short,
  before the next look. So does one that I drag there while an undo of it is waiting, and that's no
  correction.

### The state folder
- `watch` exits with 1 if a watched folder goes away, or if another is using its state folder.
- The ledger forgets no file, at about 100 bytes each, and no move, at about 170. A correction also
  holds the file's first 512 bytes, so only its owner can read the ledger.
- A ledger that's cut short or has a changed byte is refused and never replaced. One from a version
  with no checksum is believed if it decodes, and gains one as soon as `watch` starts. Earlier versions
  may refuse a ledger that this one has saved.
- A file named `journal` there is taken for downsort's own, and removed, if it starts as every journal
  does. Once there's a ledger, that includes what a power cut could leave of that start: only the first
  few of those 15 bytes or none, and then nothing but zeros. So an empty one counts. If I put any other
  there while `watch` is running, each move fails until I've taken it away.
- The program reads only its rules, its state folder and what its command line names, except that
  `preview` lists the names in each file's folder.

## Known limits
### A file that I've moved is sorted, against rule 1
- The sorter has never seen it, and I drag it into Downloads from an unwatched folder. It's sorted
  once, and stays if I drag it back.
- It's made in a watched folder, such as Taxes, and dragged to Downloads before the sorter has seen it.
- It leaves Downloads and returns before the sorter has ever seen it.
- It leaves and returns while the sorter is off, and is also renamed or edited.
- It's edited out of the sorter's sight and also gets a new identity there, as by a move between disks
  or an editor's save. That includes a kept download that's renamed and saved while the sorter is off.
- It's copied back without its modification time, as by plain `cp`.
- A kill has left it both in Downloads and on another disk, and I move the first out and back.
- The ledger is missing, which counts as a first run, with no warning.

### An unfinished download is moved, against rule 2
- Only the listed suffixes mark a partial file, and only in that case. So `a.pdf.wkdownload` and
  `b.pdf.PART` can be filed, and `c.jpg.crswap` is no companion.
- A finished part of a larger download is filed, such as the first of two streams that yt-dlp will merge.
- Linux can't check a file and rename it in one step. Whatever has a download's name after the instant
  between the two is moved, even if it has just been put there, which can break rule 1 too.

### A file could be lost, against rule 3
- On a disk with neither exclusive renames nor hard links, a file that takes the target's name in that
  same instant could be replaced.
- The check of the other copy goes by its size and times, so it can miss an edit that keeps its size and
  is backdated within a tick of the disk's clock.
- A Firefox partial file with a random name, in the target folder, doesn't keep a download from taking
  its final name there. Firefox may then replace that download.

### A correction is recorded for a move that I didn't make, against rule 4
- A filed file has a copy in another watched folder, and I have no permission to read the original for
  a while. A lease does it too, if the original was edited and renamed while the sorter was off.
- I delete a file whose copy I've since rewritten, or that I've rewritten since it was copied.
- I delete a file that has a lookalike, with its size, time and first 512 bytes but other contents.
- I copy a file to another watched folder, and move the original to an unwatched one.

### A download waits, or stays for good
- Against rule 6, two files whose reads hang can delay a download by over two seconds, and a copy that
  hangs partway, or a hanging `stat`, costs as long as the disk takes to give up.
- One watched folder that can't be listed stops all sorting until it can be. That's logged.
- If the folder above a watched one is renamed, `watch` logs `will try again` and doesn't exit.
- A download that's renamed within Downloads during a look can stay for good, as a few of 500 do when
  a shell loop renames them.
- So does what's unsorted in Downloads, after an `undo` that selects no move and has another folder
  first, which can break rule 10, or a `watch` of another folder with the same state folder.

### Copies to another disk
- One that's cut short by a kill, or by Ctrl-C in `undo`, can leave a large hidden file, named
  `..downsort-copy-…`, until the same move is tried again.
- If Downloads is read-only, a download is copied and stays, with no line in the history. If I drag
  that copy away, another is made a minute later.
- A sparse file fills out.

### Rules and suggestions
- A pattern only matches a name whose accents are encoded in the same way.
- A drag that also renames a file is learned under the new name, which no download may have.
- `suggest` counts a word twice if a name has it twice, which can put two rules in the wrong order.
- Once a folder is renamed, `suggest` can still offer its old name, from the corrections of deleted files.
- `suggest` takes minutes on 40,000 corrections with varied names.

### Listing
- With a folder named `journal` in the state folder, `history`, `corrections` and `suggest` exit with
  1, and with a named pipe they hang.
