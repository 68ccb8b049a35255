# Reviews
Since mended: the first review's bugs 1 and 3, the second's bugs 1 and 2, and the deleted `journal`. The
owner has made rules of NOTES.md's two questions. The other findings stand.

## 2027-01-07, at cfa1667
I ran the built program on ext4 and tmpfs. Unless a case says otherwise, the rules are
`name *.jpg -> Pictures` and `name *.pdf -> Documents`, the folders are Downloads, Documents, Pictures
and Taxes on one disk, and each file has a few bytes of its own.

### Bugs, worst first
**1. A download that's moved out and straight back is sometimes sorted.**
- Input: put 500 PDFs in Downloads and start `watch`. A second later, run there:
  `for f in *.pdf; do mv "$f" ../Taxes/; mv "../Taxes/$f" .; done`
- Right: all 500 stay, by SPEC.md and rule 1. None of NOTES.md's exceptions applies, since the sorter
  was on and had seen them all.
- Seen: one or two were sorted to Documents in each of three runs, one with Taxes on another disk.
  A run with 200 was right.
- With one file: beside 50,000 that match no rule, `z.jpg` is waiting out `--settle 12s`. Create
  another file, and 0.3 s later move `z.jpg` to Taxes, and after 30 ms back. It was sorted in one run
  of two. Every trip that I saw missed was too quick for a mouse.

**2. A download that's renamed within Downloads is sometimes never sorted.**
- Input: put 500 `.jpeg` files in Downloads and start `watch`. Two seconds later, run there:
  `for f in *.jpeg; do mv "$f" "${f%.jpeg}.jpg"; done`
- Right: all go to Pictures, as they do if `watch` is off during the loop. NOTES.md says "Renaming a
  file within its folder isn't moving it."
- Seen: 4 stayed, even after a restart. Nothing was logged, and `preview` says `-> Pictures` for them.
  Of 200, 2 stayed (four runs), and of 2,000, 43 (two runs). Runs with 50 and 100 were right.
- With one file: beside 50,000 that match no rule, create another file, and 0.3 s later rename `z.jpeg`
  to `z.jpg`. It stayed in both runs.

**3. With hard links, corrections are recorded for moves that nobody made.**
- Input: Documents is on another disk. For N from 1 to 3, Downloads has `invoice-N.pdf` and a hard
  link to it, `invoice-N (1).pdf`, as a duplicate finder leaves them. Start `watch`, and touch nothing.
- Right: `No corrections yet.`, by rule 4, as when Documents is on the same disk.
- Seen: one name of each is filed, and `corrections` lists `Documents -> Downloads  invoice-N.pdf` for
  all three. `suggest` then offers `name invoice*.pdf -> Downloads`. If the other link is in Taxes,
  the correction is `Documents -> Taxes`.
- A real move can also get the wrong folder, on one disk. Let `a.pdf` be filed, run
  `ln Documents/a.pdf Pictures/`, and a second later `mv Documents/a.pdf Taxes/`. That should give
  `Documents -> Taxes`. It gave `Documents -> Pictures`, and `history` said `(now Pictures/a.pdf)`.

**4. An `undo` with its folders in the wrong order can stop downloads from ever being sorted.**
- Input: run `watch` once and stop it. Download `new.pdf`. Run `undo Documents Downloads --name zzz`,
  or with any option that selects no move. Then start `watch` with its usual folders.
- Right: `new.pdf` goes to Documents, since nobody moved it and nothing was undone. That `undo` should
  be refused, as NOTES.md has it when a move is selected, or else change nothing.
- Seen: `undo` printed `No moves.` and exited with 0. `watch` then left `new.pdf`, and logged nothing.

**5. `suggest` takes minutes on a large library that was sorted by hand.**
- Input: 40,000 PDFs in Documents, each named with five words and a number. The words come from a
  list of 20,000, the Nth with weight 1/N, like those of real titles. Run `watch` and stop it, move each
  file at random to Taxes or Pictures, and run it again. Then run `suggest`.
- Right: an answer in seconds.
- Seen: 127 s and 147 s in two runs. It took 0.4 s for 2,000 and 9 s for 10,000, and 30 s when all
  40,000 went to Taxes. Few owners will have so many.

### For the owner to decide
I saw each of these. Most are deliberate, but they could hurt.
- **Moved by hand, and still sorted,** in spite of SPEC.md: a file dragged in from an unwatched folder,
  one brought back by plain `cp`, and a kept one that's renamed and saved while the sorter is off.
- **A missing ledger is taken for a first run,** with no warning, so files that you dragged back are
  sorted again.
- **Only the listed suffixes mark a partial file,** and in just that case. `bytes %PDF -> Documents`
  filed `a.pdf.wkdownload` and `b.pdf.PART`, and `c.jpg` moved with `c.jpg.crswap` beside it. Nothing
  had them open, as with a paused download.
- **A download can stay for good with no word of why:** after a `chmod` while the sorter is off, or if
  its filed namesake was deleted while it was off.
- **A lookalike counts as a copy.** `b.pdf` had the size, time and first 512 bytes of the filed `a.pdf`,
  but other contents, as files from one archive may. It stayed. Deleting `a.pdf` then recorded
  `Documents -> Downloads  b.pdf`, and `history` said that `a.pdf` was now `Downloads/b.pdf`.
- **Archiving a file counts as deleting it.** After `cp -p Documents/a.pdf Taxes/`, moving the original
  to the unwatched `Documents/old/` recorded `Documents -> Taxes`.
- **A deleted file's correction lasts for ever.** It blocks a suggestion under `--since` (NOTES.md's
  first question). And once its folder is renamed, `suggest` still offers a rule for the old name.
- **If the folder above a watched one is renamed,** `watch` logs `will try again` and keeps running,
  where NOTES.md has it exit when a watched folder goes away.

### Tried, and right
- `--since` on recent and older corrections, and thirteen odd TIMEs and an empty one, which all three
  listing commands take or refuse alike. Six kinds of damage to the ledger.
- Sorting and undoing, on one disk and two, with names that are taken, 255 bytes long, not UTF-8 or
  full of control characters, and with times from 1938 to the far future. A link, a folder or the same
  bytes under the target's name.
- 1,500 downloads each in the manner of Firefox, Chrome and curl. A download beside four busy writers.
- 1,000 drags in a loop, to Taxes and back to Downloads, on one disk and two. Three ways of saving, and
  a rename, on 1,000 kept files. Sorting and undoing 10,000 lookalikes.

I didn't try kills, power cuts, leases, read errors, permissions or a disk with no birth times.

## 2027-01-07, a second review, at 12c61e5
This looked mostly at what the first didn't try, with the same rules and folders. Kills at a given
system call, and errors, were injected by `strace`. For permissions I ran the program without the
capabilities that let root ignore them. I didn't try the first review's bugs again.

### Bugs, worst first
**1. Deleting the old copy of a file that you've downloaded again can lose both.**
- Input: Documents is on another disk, and has a 2 GB `a.pdf` dated yesterday. Start `watch` with the
  default settle time, and let the same bytes arrive as `Downloads/a.pdf`. Six seconds later, run
  `rm Documents/a.pdf; ls Downloads`, which still shows `a.pdf`.
- Right: the download is in one of the folders, by rule 3. Nobody deleted it.
- Seen: all four folders were empty, in five runs of five, from ext4 to tmpfs and the other way. The
  log said `sorted a.pdf -> Documents/a.pdf`, and `history` says `(gone)`. On one disk it's right.
- The risk lasts while the two files are being compared. That took two seconds here with both in
  memory, and would take longer on a slow disk. Replacing or editing `Documents/a.pdf` in that time
  also lost the download's bytes.
- `undo` does it too, against rule 9. Let that file be filed, and run `undo` with Documents read-only,
  which fails and leaves a copy in Downloads. Make Documents writable and run it again, and a second
  later delete that copy. It printed `Documents/a.pdf -> a.pdf` and exited with 0, and both were gone.
- With no old copy and a small file, a script that deleted the sorter's new copy as soon as it appeared,
  while the original was still in Downloads, lost both in five runs of five.

**2. An `undo` that leaves out a folder can get a file sorted that you moved by hand.**
- Input: let `a.pdf` and `b.pdf` be filed, drag `a.pdf` to Taxes, and stop `watch`. Drag it to Downloads
  and save it there, as by `sed -i`. Run `undo Downloads Documents --name b.pdf`, which NOTES.md allows,
  and then `watch` with all four folders.
- Right: `a.pdf` stays, as it does without the `undo`. NOTES.md keeps "a new file with the name of a
  filed or kept one that went missing since the last look".
- Seen: it was sorted to Documents.
- It can also lose a correction. With Taxes on another disk, let `a.pdf` and `b.jpg` be filed, stop
  `watch`, and drag `a.pdf` to Taxes. Run `undo Downloads Documents Pictures --name b.jpg`, and `watch`
  six seconds later. `corrections` printed `No corrections yet.` Without the `undo` it lists the drag.

**3. A file that can't be read for a while is taken for your move, if it has a copy.**
- Input: let three invoices be filed. With `watch` running, and a second apart, run
  `cp -p Documents/* Taxes/`, `chmod 0 Documents/*` and `chmod 644 Documents/*`.
- Right: `No corrections yet.`, by rule 4. Nothing was moved or deleted.
- Seen: three corrections `Documents -> Taxes`, and `suggest` offers `name invoice*.pdf -> Taxes`.
- A lease does it too, against rule 6. Let `a.pdf` be filed, `cp -p` it to Taxes, and stop `watch`.
  Append to the original, rename it to `b.pdf`, and hold a write lease on it as `watch` starts. That
  recorded `Documents -> Taxes`, and `history` said `(now Taxes/a.pdf)`, even 42 s after the lease had
  ended. Without the lease there's no correction, and it says `(now Documents/b.pdf)`.

**4. A copy that you've rewritten still counts as a move when its original is deleted.**
- Input: let `form.pdf` be filed. With `watch` running, and some seconds apart, run
  `cp -p Documents/form.pdf Taxes/mine.pdf`, `echo other text > Taxes/mine.pdf` and
  `rm Documents/form.pdf`. That's filling in a copy of a form, and throwing the blank one away.
- Right: no correction, and `(gone)`. NOTES.md says "The copy has to keep the original's modification
  time", and this one has kept neither that nor its size or bytes.
- Seen: `Documents -> Taxes  mine.pdf`, and `(now Taxes/mine.pdf)`. Rewriting the original instead, before
  deleting it, gave the same.

**5. A copy to another disk that's cut short can leave a large hidden file for good.**
- Input: Documents is on another disk. Let a 2 GB `a.pdf` be filed, stop `watch`, run `undo`, and press
  Ctrl-C while it copies. Then start `watch`.
- Right: the unfinished copy is removed, as it is when `watch` itself is stopped by SIGTERM.
- Seen: 485 MB stayed in Downloads as `..downsort-copy-….saving~`, and nothing mentioned it. `kill -9`
  of `watch` as it copied left 865 MB in Documents, through a restart, another download and an `undo`,
  once I'd deleted the download or dragged it to Taxes. It only went when the same move was tried again.

**6. After a kill between disks, a download that you move out and back is sorted.**
- Input: Documents is on another disk. Kill `watch` when `a.pdf` is in both Downloads and Documents (at
  its fifth `renameat2`). Move the one in Downloads to an unwatched folder and back, and start `watch`.
- Right: it stays, by rule 1, and NOTES.md keeps a download whose move "was cut short by a kill or a
  power cut, if its ctime has changed". It does stay if the kill comes before the copy can be seen.
- Seen: it was removed from Downloads, and `history` lists it as sorted. The moment is a short one.

**7. `suggest` counts a word twice if a name has it twice.**
- Input: drag `N-acme-acme.pdf` for N from 1 to 3, and `N-bill.pdf` for N from 4 to 7, to Taxes.
- Right: `name *bill*.pdf` comes first, since NOTES.md puts first the one that most corrections share.
- Seen: `name *acme*.pdf` came first, with three examples. Both rules are sound.

### For the owner to decide
I saw each of these too.
- **A file named `journal` in the state folder is deleted without a word,** whatever it holds. That's
  lost data if `--state` names a folder that has other things in it.
- **A drag that also renames is learned under the new name.** Moving three `invoice-N.pdf` to
  `Taxes/paid-N.pdf` suggests `name paid*.pdf`, which matches no download. And a scan that's moved to
  `Pictures/holiday.pdf` doesn't rule out `name scan*.pdf -> Taxes`.
- **One run of `watch` on another folder,** such as Desktop, with the same state folder, leaves what's
  unsorted in Downloads there for good, even under new rules. With a state folder each, it's right.
- **A finished part of a larger download is filed.** `v.f137.mp4` moved while `v.f140.m4a.part` was
  being written, which is how yt-dlp names the two streams that it's about to merge.
- **If Downloads is read-only,** a download for another disk is copied and stays, with no history line.
  Drag that copy to Taxes, and a minute later there's another in Documents.
- **One watched folder that can't be listed stops all sorting** until it can be. That's logged.
- **A sparse file fills out on another disk:** one of 1 GB that took no space then took all of that.
- **Accents have to be encoded alike.** `name résumé*` doesn't match that name with combining accents.

### Tried, and right
- A kill, and then an I/O error, at each write, rename, removal and sync of one sort and one undo: about
  950 runs, on one disk and two, with and without birth times or exclusive renames. None lost a file or
  made a correction. With no exclusive renames, one kill left both names, as a power cut is known to.
  Between such disks 25 runs left a second copy. I don't count those, since my injected error also hid
  the one for another disk, which Linux gives first.
- Seven kinds of drag or deletion after a kill at each step, which found only bugs 5 and 6.
- Eight other cases with real leases, each on one disk and two and with and without birth times. Read
  errors at the start of a file and partway through its copy, and a copy that's too large to write.
- A read-only target or state folder, and a retried undo. Two sorters that file 600 downloads, with the
  same 300 names, into one folder. Three folders and the ledger restored by `cp -a`.
- A ledger cut at every length, or filled with zeros. Odd `--settle` times and 19 odd rules. 199 suggested
  rules on odd names and bytes, pasted into the rules and checked by `preview`.

I didn't try power cuts, reads that hang, changes of the clock, or a real network or FAT disk.
