# downsort

Watches a downloads folder on Linux, waits until each download has finished, and files it by its
name, size and opening bytes. A file that you move by hand stays where you put it, and when you keep
making the same correction, downsort suggests a rule for it.

## Running it
Build it with `stet build -o tmp/downsort`, and put that file on your PATH.

    mkdir -p ~/.config/downsort ~/Downloads ~/Pictures ~/Videos ~/Documents/Taxes
    cat > ~/.config/downsort/rules <<'END'
    # The first rule that matches wins. If none does, the file stays.
    name *.iso -> Downloads
    name *.jpg *.jpeg "screen shot*" -> Pictures
    bytes "\x89PNG" -> Pictures
    bytes ftyp at 4 and size >= 20MB -> Videos
    bytes %PDF -> Documents
    END
    downsort watch ~/Downloads ~/Pictures ~/Videos ~/Documents ~/Documents/Taxes

The first folder is the one that's sorted, **including what's already in it.** To see beforehand
what the rules would choose, run `downsort preview ~/Downloads/*`. All of the folders are watched,
though not their subfolders, and rules name each by the last part of its path. `watch` logs its moves
to standard error, and runs until it's stopped. Restart it after you edit the rules. `preview` says
`(unfinished)` for a file that's empty, has a temporary name or has a companion in its folder. It
reports each file that's missing or can't be read on standard error, goes on, and then exits with 1.

A download has finished when it isn't empty, has no temporary name and no partial companion (such as
`.part`, `.crdownload` or `.aria2`), isn't open for writing, and hasn't changed for five seconds
(`--settle`). If its new name is taken it gets a number, as in `report (2).pdf`. A companion counts
up to the last moment before the move. One with Firefox's random name, such as
`report.Xk3_a9Qz.pdf.part`, is only sure to count once it has been there for a second.

A file that can't be read, because of another program's lease or a read error, stays where it is and
holds up no other. The log names it once, and it's sorted within a minute of being readable again,
unless you've moved it meanwhile.

Drag a file back, or into another watched folder, and that's a correction, even if downsort was off
at the time. `downsort corrections` lists them, and after three of a kind (`--examples`):

    $ downsort suggest
    # To adopt a rule, put it at the top of your rules.

    name invoice*.pdf -> Taxes
      # 2027-01-06  Documents -> Taxes  invoice-1.pdf (7 bytes)
      # 2027-01-06  Documents -> Taxes  invoice-2.pdf (7 bytes)
      # 2027-01-06  Documents -> Taxes  invoice-3.pdf (7 bytes)

What it remembers is in `~/.local/state/downsort`. `--rules`, `--state` and the XDG variables choose
other places. If the ledger there is damaged, `watch`, `corrections` and `suggest` say so, touch
nothing and exit with 1.

## Rules
A rule is one or more conditions joined by `and`, then `->` and a folder.

| Condition | Met if |
|-|-|
| `name PATTERN...` | the whole name matches one of the patterns, in any case. `*` and `?` are wildcards, and a backslash makes the next character plain |
| `size < 20MB` | the size compares so, with `<`, `<=`, `>` or `>=`. 1kB is 1,000 bytes, and 1KiB is 1,024 |
| `bytes TEXT`, `bytes TEXT at N` | those bytes are at the start, or at offset N, within the first 512 |

Put quotes around a word that has spaces or is a keyword. Inside them, `\x89`, `\"` and `\\` are escapes.

## What's proved, and what isn't
The proofs are about what downsort does with what it sees. That Linux tells it the truth is assumed.

**A file that you moved is never sorted again.** Proved: once a look at the folders finds that a
known file has left its folder, the ledger never again allows it to be sorted, and only files that
it allows are moved. Recognizing the same file after a restart, an editor's save or a move between
disks is only tested, and so is noticing one that leaves and comes back between two looks.

**Only finished downloads move.** Proved: a file is only moved if the same pass listed it in the
downloads folder as not empty, with no temporary name, and with no companion that's its name plus a
known suffix. It goes to the folder that the rules choose. A pass only picks files that are due, and
one that's new or has changed isn't due for the settle time. Before each rename, the file has been
checked again for a companion, a writer, and another size or ctime. Only tested: the list of
suffixes, that this check comes after any copying and asks for the right companions, and that it
finds Firefox's random names within a second.

**No move overwrites or loses a file.** Proved: a move writes only by renames and copies that fail
if the name is taken. It goes on to remove the original only once the target was found to hold it
too, and between disks only once that's synced. It removes nothing but a hidden draft, a file that
it has just set aside, or its own copy while the original still exists. Only tested: the checks that
say so, which compare two files or ask which file has a name, and surviving kills, power cuts and
failing disks.

**Only your own moves are corrections.** Proved: the saved ledger announces each of the sorter's
moves before it's made. Finding a file where an announced move would leave it, even as a new copy,
is never a correction. Each correction is of a file that was found outside the folder where it
belonged, or of a copy whose original has gone from there, and a file's first is only for a move out
of a folder that's still watched. Any other known file that has left such a folder, and is read and found
unchanged in one other, gets a correction, unless the last look had missed it. None is ever dropped,
though one may be replaced. Only tested: that it's the same file's later correction that replaces it,
what counts as a copy, which of several counts as the move, and that the ledger keeps an
announcement for as long as the move may have been made.

**A file that can't be read waits, and nothing else does.** Proved: a file is only moved after a
read of opening bytes has succeeded in that move, and a correction is only of a file that has been
read. Only tested: that other downloads go ahead in time, the log, and following a file while it
can't be read. Leases are tried for real, and read errors only on the simulated disk.

**A suggestion agrees with your corrections.** Proved: a suggested rule agrees with every recorded
correction that it matches, and its examples are just those corrections. Matching, printing a rule
and finding a suggestion at all are only tested.

**A damaged ledger is refused.** Proved: the check passes a ledger in the form that's saved, and
fails it if any one byte differs. That each command goes through that check, and that ledgers from
before it still open, is only tested.

**That a finished download does get sorted** is only tested. The real program runs on a simulated
machine beside a plain model, which knows where each file should be and which moves were
corrections. The steps are downloads, placeholders, partial files, drags, renames, edits, saves,
deletions and restarts, with names that repeat, two disks, and with and without birth times. The
model turns the sorter on before a step that NOTES.md says it can't follow, so those cases, and your
own copies of a file, only have examples. Other tests try the short trips and renames that a file
can make between two looks, and let you or a browser interfere at each step of a move. The scripts in
test/ run the built program on real disks.

Checked when `watch` starts: every rule's folder is watched, and no two folders have the same name.
