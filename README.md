# downsort

Watches a downloads folder on Linux, waits until each download has finished, and files it by its
name, size and opening bytes. A file that you move by hand stays where you put it, and when you keep
making the same correction, downsort suggests a rule for it.

## Running it
Build it with `stet build -o tmp/downsort`, and put that file on your PATH.

    mkdir -p ~/.config/downsort ~/Downloads ~/Pictures ~/Videos ~/Documents/Taxes
    cat > ~/.config/downsort/rules <<'END'
    # The first rule that matches wins. If none does, the file stays.
    name *.iso -> Downloads
    name *.jpg *.jpeg "screen shot*" -> Pictures
    bytes "\x89PNG" -> Pictures
    bytes ftyp at 4 and size >= 20MB -> Videos
    bytes %PDF -> Documents
    END
    downsort watch ~/Downloads ~/Pictures ~/Videos ~/Documents ~/Documents/Taxes

The first folder is the one that's sorted, **including what's already in it.** To see beforehand
what the rules would choose, run `downsort preview ~/Downloads/*`. All of the folders are watched,
though not their subfolders, and rules name each by the last part of its path. `watch` logs its moves
to standard error, and runs until it's stopped. Restart it after you edit the rules. `preview` says
`(unfinished)` for a file that's empty, has a temporary name or has a companion in its folder. It
reports each file that's missing or can't be read on standard error, goes on, and then exits with 1.

A download has finished when it isn't empty, has no temporary name and no partial companion (such as
`.part`, `.crdownload` or `.aria2`), isn't open for writing, and hasn't changed for five seconds
(`--settle`). If its new name is taken it gets a number, as in `report (2).pdf`. A companion counts
up to the last moment before the move. One with Firefox's random name, such as
`report.Xk3_a9Qz.pdf.part`, is only sure to count once it has been there for a second.

A file that can't be read, because of another program's lease or a read error, stays where it is and
holds up no other. The log names it once, and it's sorted within a minute of being readable again,
unless you've moved it meanwhile.

Drag a file back, or into another watched folder, and that's a correction, even if downsort was off
at the time. `downsort corrections` lists them, and after three of a kind (`--examples`):

    $ downsort suggest
    # To adopt a rule, put it at the top of your rules.

    name invoice*.pdf -> Taxes
      # 2027-01-06  Documents -> Taxes  invoice-1.pdf (7 bytes)
      # 2027-01-06  Documents -> Taxes  invoice-2.pdf (7 bytes)
      # 2027-01-06  Documents -> Taxes  invoice-3.pdf (7 bytes)

If a file has hard links, downsort follows each name by itself. **When one name has gone since its last
look and others have appeared, it takes the one most like it for your move:** one in the same folder,
then one with the same name, and then the first in the order of your folders. So it can be wrong if you
both link and move a file between two looks, as while it's off.

If your habits have changed, give either command `--since TIME`, such as `30d` or `2h30m`. A correction
is recent if downsort noticed it within that time, so a move made while it was off dates from its next
look. `corrections --since 30d` lists only the recent ones, and `suggest --since 30d` counts and lists
only those. Nothing is forgotten, and **a rule that an older correction disagrees with is still not
suggested.** `corrections` alone shows that one, and moving its file again replaces it.

## History and undo
`downsort history` lists the sorter's moves in the order made, with times in UTC:

    2027-01-06 14:02  report.pdf -> Documents/report (2).pdf
    2027-01-06 14:05  a.pdf -> Documents/a.pdf  (now Taxes/2026.pdf)

A line may also end in `(undone)`, or in `(gone)` if the file is in no watched folder. That's as of
the sorter's last look. `--since 10m` selects the moves made within that time, and `--name "*.jpg"`
those where any file name on the line matches, as in a rule. After a kill, the one move that was under
way may only be listed once `watch` or `undo` has run, and after a power cut so may the last few.

To take back a bad sort, stop `watch`, and give `undo` the same folders and at least one of those
options:

    $ downsort undo ~/Downloads ~/Pictures ~/Videos ~/Documents ~/Documents/Taxes --since 1h
    Documents/report (2).pdf -> report.pdf
    left Documents/a.pdf: moved by hand

Each file goes back under the name that it had, with a number if that's taken or has a companion. It's
then a download again, for the next `watch` to sort, and that's no correction. A file is left if it
was `already there` before the move, is `gone`, was `moved by hand`, or has been `changed`. One that's
open for writing, has a companion, or can't be read or moved is named on standard error, the exit is
1, and a later `undo` can retry it. You can leave out a folder that no selected move went to, and the
next `watch` still finds what you've moved there or from there. After a kill or a power cut, the same
command finishes the job.

**`changed` means renamed or edited, and also that downsort can't tell whether you moved the file.**
A move out and back between two looks, as while the sorter is off, leaves only a new ctime. So does
`chmod`, a hard link or an extended attribute, and after any of them the file is left. If a crash has
lost the record of a move's own ctime, one within half a second of that move counts as the sorter's,
and any other as yours.

## State
What it remembers is in `~/.local/state/downsort`. `--rules`, `--state` and the XDG variables choose
other places. If the ledger there is damaged, every command but `preview` says so, touches
nothing and exits with 1.

While it moves files it also keeps a `journal` there. If you have something of that name, `watch` and
`undo` say so, change nothing and exit with 1. **A file is taken for downsort's own, and removed, if
it starts as every journal does.** Once there's a ledger, that includes what a power cut could leave
of that start: a file with only the first few of those 15 bytes or none, and then nothing but zeros.
So an empty one counts.

## Rules
A rule is one or more conditions joined by `and`, then `->` and a folder.

| Condition | Met if |
|-|-|
| `name PATTERN...` | the whole name matches one of the patterns, in any case. `*` and `?` are wildcards, and a backslash makes the next character plain |
| `size < 20MB` | the size compares so, with `<`, `<=`, `>` or `>=`. 1kB is 1,000 bytes, and 1KiB is 1,024 |
| `bytes TEXT`, `bytes TEXT at N` | those bytes are at the start, or at offset N, within the first 512 |

Put quotes around a word that has spaces or is a keyword. Inside them, `\x89`, `\"` and `\\` are
escapes.

## What's proved, and what isn't
The proofs are about what downsort does with what it sees. That Linux tells it the truth is assumed.
Reading your rules and options, matching a rule to a file, and all that's printed are only tested.
Each rule below is proved only in part. NOTES.md has the exceptions and the known limits.

**A file that you moved is never sorted again.** downsort finds moves by comparing each look at the
folders with its ledger, which is its record of the files that it has seen. Proved: once a look finds
that a known file has left its folder, the ledger never again allows it to be sorted, except by an
undo (below), and only files that it allows are sorted. An `undo` that leaves out a folder may instead
keep the file on record where it was, for the next `watch` to find missing. Only tested: which files
those are, remembering and recognizing the same file after a restart, an editor's save or a move
between disks, and noticing one that leaves and comes straight back, however quickly.

**Only finished downloads move.** Proved: a file is only sorted if the same pass listed it in the
downloads folder as not empty, with no temporary name, and with no companion that's its name plus a
known suffix. Its move is aimed at the folder that the rules choose. Before each rename, the file has
been checked again for a companion, a writer, and another size or ctime (the time of its last change
of any kind). Only tested: that it waits the whole settle time and arrives in that folder, the list of
suffixes, that the last check comes after any copying and asks for the right companions, and that it
finds Firefox's random names within a second. Linux can't report a writer on a network disk, or for
another user's file, and such a file moves all the same.

**No move overwrites or loses a file.** That includes an undo's. Proved: apart from its notes in the
state folder, a move writes only by renames and copies that fail if the name is taken. It goes on to
hide the original only once the target was found to hold it too, and between disks only once that's
synced. It removes the original only if, with that hidden, it has checked again that another file
holds the same bytes. The same goes for an original that a kill has left hidden. It removes nothing
else but a hidden draft, or its own unchanged copy while the original still exists. Only tested: the
checks that say so, which compare two files or go by a file's identity, size and times, giving a
hidden original its name back, and surviving kills, power cuts and failing disks.

**Only your own moves are corrections.** Proved: the sorter announces each of its moves in the saved
ledger before making it. Finding a file where an announced move would leave it, even as a new copy, is
never a correction. Each correction is of a file that was found outside the folder where it belonged,
or of a copy whose original has gone from there. That doesn't prove that you moved it: another file
that looks like a copy can be taken for your move, and telling a file's hard links apart is only
tested.

**Your moves are recorded.** Proved: if one look sees a file in a watched folder, and the next reads
it unchanged in just one other, it gets a correction, unless the sorter was moving it there itself.
No correction is ever dropped, though one may be replaced. Only tested, for this rule and the last:
moves between disks, what counts as a copy, which of several counts as the move, that only the same
file's later correction replaces one, and that an announcement is kept for as long as its move may
have been made.

**Undo only takes back what the sorter put there.** Proved: it only moves a file that it saw where a
move in the history put it, with the identity and ctime on record, and only after saving the ledger
with that undo announced. Once the history is told of a new ctime for a file, which any move by hand
gives it, that move can never be undone. The only file that an undo makes sortable is one in the
folder that the move came from, that resembles the moved file. It saves and moves nothing before it
has the lock and has passed the check of its folders. Only tested: that check, the selection, the
reasons, that each look tells the history of the right file, what resembles it, which ctime an
unfinished move or undo made itself, that an undo is never a correction, and finishing one after a
kill, a power cut or an error at each step.

**The history lists each move once.** Proved: only the sorter's announcement of a move adds to the
ledger's history. Once a look has found that the move was made, it's never dropped, its time and
names never change, and if it's undone it stays so. Only tested: that each move gets just one line,
deciding whether it was made, and what has become of its file.

**A file that can't be read waits, and nothing else does.** Proved: a file is only moved after a
read of opening bytes has succeeded in that move, and a correction is only of a file that has been
read. Only tested: that other downloads go ahead in time, the log, and following a file while it
can't be read. Leases are tried for real, and read errors only on the simulated disk.

**A suggestion agrees with your corrections.** Proved: a suggested rule agrees with every recorded
correction that it matches, however old. Its examples are just those corrections, less any from before
`--since`, and your current rules get at least `--examples` of them wrong. Only tested: that the
command hands all of your corrections to this check, and that it finds a suggestion at all.

**`--since` selects just the recent corrections.** Proved: the selection has each one that's no older
than that, in the same order, and no other. Without the option it has them all. Only tested: that each
command selects by your TIME and the clock, and that a correction keeps its date until the file's next.

**A damaged ledger is refused.** Proved: the check passes a ledger in the form that's saved, and
fails it if any one byte differs. Only tested: that it fails one that's cut short, that each command
goes through it, and that ledgers from before it still open. A missing ledger counts as a first run, so
files that you dragged back are then sorted again.

**Your own `journal` is kept.** Proved: `watch` and `undo` check that name before they touch a file,
and a file there is only removed or replaced right after another check has found it to be a journal.
Only tested: those checks.

**That a finished download does get sorted** is only tested, and one that you rename while `watch` is
running can be left for good.

In the tests, the real program runs on a simulated machine beside a plain model, which knows where
each file should be, which moves were corrections, which of those are recent, and what `history` and
`undo` should print. The steps are downloads, placeholders, partial files, drags, renames, edits,
saves, deletions, undos and restarts, with names that repeat, two disks, and with and without birth
times. The model turns the sorter on before a step that NOTES.md says it can't follow, so those cases,
and your own copies of a file, only have examples. Other tests try the short trips and renames that a
file can make between two looks or during one, and let you or a browser interfere with either copy at
each step of a move. Others link and drag the names of one file, and compare an `undo` that leaves out
folders with one that doesn't. The scripts in test/ run the built program on real disks.

Checked when `watch` starts: every rule's folder is watched, and no two folders have the same name.

package.stet has to say `may read anything`, since `preview` lists the folder above each file.
test/reach.py fails if the compiler finds any other use of that.
