# Reviews

## 2027-01-07, at cfa1667
I ran the built program on ext4 and tmpfs. Unless a case says otherwise, the rules are
`name *.jpg -> Pictures` and `name *.pdf -> Documents`, the folders are Downloads, Documents, Pictures
and Taxes on one disk, and each file has a few bytes of its own.

### Bugs, worst first
**1. A download that's moved out and straight back is sometimes sorted.**
- Input: put 500 PDFs in Downloads and start `watch`. A second later, run there:
  `for f in *.pdf; do mv "$f" ../Taxes/; mv "../Taxes/$f" .; done`
- Right: all 500 stay, by SPEC.md and rule 1. None of NOTES.md's exceptions applies, since the sorter
  was on and had seen them all.
- Seen: one or two were sorted to Documents in each of three runs, one with Taxes on another disk.
  A run with 200 was right.
- With one file: beside 50,000 that match no rule, `z.jpg` is waiting out `--settle 12s`. Create
  another file, and 0.3 s later move `z.jpg` to Taxes, and after 30 ms back. It was sorted in one run
  of two. Every trip that I saw missed was too quick for a mouse.

**2. A download that's renamed within Downloads is sometimes never sorted.**
- Input: put 500 `.jpeg` files in Downloads and start `watch`. Two seconds later, run there:
  `for f in *.jpeg; do mv "$f" "${f%.jpeg}.jpg"; done`
- Right: all go to Pictures, as they do if `watch` is off during the loop. NOTES.md says "Renaming a
  file within its folder isn't moving it."
- Seen: 4 stayed, even after a restart. Nothing was logged, and `preview` says `-> Pictures` for them.
  Of 200, 2 stayed (four runs), and of 2,000, 43 (two runs). Runs with 50 and 100 were right.
- With one file: beside 50,000 that match no rule, create another file, and 0.3 s later rename `z.jpeg`
  to `z.jpg`. It stayed in both runs.

**3. With hard links, corrections are recorded for moves that nobody made.**
- Input: Documents is on another disk. For N from 1 to 3, Downloads has `invoice-N.pdf` and a hard
  link to it, `invoice-N (1).pdf`, as a duplicate finder leaves them. Start `watch`, and touch nothing.
- Right: `No corrections yet.`, by rule 4, as when Documents is on the same disk.
- Seen: one name of each is filed, and `corrections` lists `Documents -> Downloads  invoice-N.pdf` for
  all three. `suggest` then offers `name invoice*.pdf -> Downloads`. If the other link is in Taxes,
  the correction is `Documents -> Taxes`.
- A real move can also get the wrong folder, on one disk. Let `a.pdf` be filed, run
  `ln Documents/a.pdf Pictures/`, and a second later `mv Documents/a.pdf Taxes/`. That should give
  `Documents -> Taxes`. It gave `Documents -> Pictures`, and `history` said `(now Pictures/a.pdf)`.

**4. An `undo` with its folders in the wrong order can stop downloads from ever being sorted.**
- Input: run `watch` once and stop it. Download `new.pdf`. Run `undo Documents Downloads --name zzz`,
  or with any option that selects no move. Then start `watch` with its usual folders.
- Right: `new.pdf` goes to Documents, since nobody moved it and nothing was undone. That `undo` should
  be refused, as NOTES.md has it when a move is selected, or else change nothing.
- Seen: `undo` printed `No moves.` and exited with 0. `watch` then left `new.pdf`, and logged nothing.

**5. `suggest` takes minutes on a large library that was sorted by hand.**
- Input: 40,000 PDFs in Documents, each named with five words and a number. The words come from a
  list of 20,000, the Nth with weight 1/N, like those of real titles. Run `watch` and stop it, move each
  file at random to Taxes or Pictures, and run it again. Then run `suggest`.
- Right: an answer in seconds.
- Seen: 127 s and 147 s in two runs. It took 0.4 s for 2,000 and 9 s for 10,000, and 30 s when all
  40,000 went to Taxes. Few owners will have so many.

### For the owner to decide
I saw each of these. Most are deliberate, but they could hurt.
- **Moved by hand, and still sorted,** in spite of SPEC.md: a file dragged in from an unwatched folder,
  one brought back by plain `cp`, and a kept one that's renamed and saved while the sorter is off.
- **A missing ledger is taken for a first run,** with no warning, so files that you dragged back are
  sorted again.
- **Only the listed suffixes mark a partial file,** and in just that case. `bytes %PDF -> Documents`
  filed `a.pdf.wkdownload` and `b.pdf.PART`, and `c.jpg` moved with `c.jpg.crswap` beside it. Nothing
  had them open, as with a paused download.
- **A download can stay for good with no word of why:** after a `chmod` while the sorter is off, or if
  its filed namesake was deleted while it was off.
- **A lookalike counts as a copy.** `b.pdf` had the size, time and first 512 bytes of the filed `a.pdf`,
  but other contents, as files from one archive may. It stayed. Deleting `a.pdf` then recorded
  `Documents -> Downloads  b.pdf`, and `history` said that `a.pdf` was now `Downloads/b.pdf`.
- **Archiving a file counts as deleting it.** After `cp -p Documents/a.pdf Taxes/`, moving the original
  to the unwatched `Documents/old/` recorded `Documents -> Taxes`.
- **A deleted file's correction lasts for ever.** It blocks a suggestion under `--since` (NOTES.md's
  first question). And once its folder is renamed, `suggest` still offers a rule for the old name.
- **If the folder above a watched one is renamed,** `watch` logs `will try again` and keeps running,
  where NOTES.md has it exit when a watched folder goes away.

### Tried, and right
- `--since` on recent and older corrections, and thirteen odd TIMEs and an empty one, which all three
  listing commands take or refuse alike. Six kinds of damage to the ledger.
- Sorting and undoing, on one disk and two, with names that are taken, 255 bytes long, not UTF-8 or
  full of control characters, and with times from 1938 to the far future. A link, a folder or the same
  bytes under the target's name.
- 1,500 downloads each in the manner of Firefox, Chrome and curl. A download beside four busy writers.
- 1,000 drags in a loop, to Taxes and back to Downloads, on one disk and two. Three ways of saving, and
  a rename, on 1,000 kept files. Sorting and undoing 10,000 lookalikes.

I didn't try kills, power cuts, leases, read errors, permissions or a disk with no birth times.
