# downsort

downsort keeps a downloads folder tidy on Linux. It waits until each download has finished, and then
moves it to a folder that your rules choose by its name, size or first bytes. A file that you move by
hand stays where you put it, and if you keep making the same correction, downsort suggests a rule.

## Try it
Run this from the project's folder. It builds downsort, and then files one download in a scratch folder.

    stet build -o tmp/downsort
    export PATH="$PWD/tmp:$PATH"
    cd "$(mktemp -d)"
    mkdir Downloads Documents Pictures
    cat > rules <<'END'
    name *.jpg *.png -> Pictures
    name *.pdf -> Documents
    END
    downsort watch Downloads Documents Pictures --rules rules --state state &
    echo "My report" > Downloads/report.pdf
    sleep 8
    kill $!
    ls Documents

After about five seconds `watch` reports its move, and then `ls` shows the file in its new folder:

    sorted report.pdf -> Documents/report.pdf
    report.pdf

## Sort your own downloads
Put the built program on your PATH and your rules in `~/.config/downsort/rules`, and name your folders:

    downsort watch ~/Downloads ~/Pictures ~/Videos ~/Documents ~/Documents/Taxes

The first folder is the one that's sorted, **including what's already in it.** All of the folders are
watched, though not their subfolders. Rules name each by the last part of its path, so those names have
to differ, and every rule's folder has to be given. `watch` logs to standard error, and runs until it's
stopped. Restart it after you edit the rules.

To see beforehand what the rules would choose, run `downsort preview ~/Downloads/*`. It says
`(unfinished)` for a file that's empty, has a temporary name or has a companion. It reports each file
that's missing or can't be read on standard error, goes on, and then exits with 1.

A download has finished when it isn't empty, isn't open for writing, and hasn't changed for five seconds
(`--settle`). It also can't have a temporary name, or a *companion*, which is a downloader's partial file
beside it, such as `report.pdf.part`. If its new name is taken it gets a number, as in `report (2).pdf`.
A file that can't be read is logged once, and is sorted within a minute of being readable again, unless
you've moved it meanwhile.

downsort keeps its record of your files, the *ledger*, in `~/.local/state/downsort`. `--rules`,
`--state`, `XDG_CONFIG_HOME` and `XDG_STATE_HOME` choose other places. If the ledger is damaged, every
command but `preview` says so, touches nothing and exits with 1. `watch` and `undo` do the same if you
have something of your own there named `journal`, since they need that name.

## Rules
A rule is one or more conditions joined by `and`, then `->` and a folder.

    # The first rule that matches wins. If none does, the file stays.
    name *.iso -> Downloads
    name *.jpg *.jpeg "screen shot*" -> Pictures
    bytes "\x89PNG" -> Pictures
    bytes ftyp at 4 and size >= 20MB -> Videos
    bytes %PDF -> Documents

| Condition | Met if |
|-|-|
| `name PATTERN...` | the whole name matches one of the patterns, in any case. `*` and `?` are wildcards, and a backslash makes the next character plain |
| `size < 20MB` | the size compares so, with `<`, `<=`, `>` or `>=`. 1kB is 1,000 bytes, and 1KiB is 1,024 |
| `bytes TEXT`, `bytes TEXT at N` | those bytes are at the start, or at offset N, within the first 512 |

Put quotes around a word that has spaces or is a keyword. Inside them, `\x89`, `\"` and `\\` are
escapes.

## Corrections and suggestions
If you drag a file back, or into another watched folder, that's a correction, even if downsort was off
at the time. `downsort corrections` lists them. After three of a kind (`--examples`), there's a rule:

    $ downsort suggest
    # To adopt a rule, put it at the top of your rules.

    name invoice*.pdf -> Taxes
      # 2027-01-06  Documents -> Taxes  invoice-1.pdf (7 bytes)
      # 2027-01-06  Documents -> Taxes  invoice-2.pdf (7 bytes)
      # 2027-01-06  Documents -> Taxes  invoice-3.pdf (7 bytes)

If your habits have changed, give either command `--since TIME`, such as `30d` or `2h30m`, to count and
list only the corrections that downsort noticed within that time. **A rule that an older correction
disagrees with is still not suggested.** Moving that file again replaces its correction.

## History and undo
`downsort history` lists the moves that downsort has made, in order and with times in UTC:

    2027-01-06 14:02  report.pdf -> Documents/report (2).pdf
    2027-01-06 14:05  a.pdf -> Documents/a.pdf  (now Taxes/2026.pdf)

A line may also end in `(undone)`, or in `(gone)` if the file was in no watched folder when downsort last
checked. `--since 10m` selects moves by their time, and `--name "*.jpg"` by a pattern, as in a rule.

To take back a bad sort, stop `watch`, and give `undo` the same folders and at least one of those options:

    $ downsort undo ~/Downloads ~/Pictures ~/Videos ~/Documents ~/Documents/Taxes --since 1h
    Documents/report (2).pdf -> report.pdf
    left Documents/a.pdf: moved by hand

Each file goes back under the name that it had, with a number if that's taken or has a companion, and the
next `watch` sorts it afresh. A file is left if it was `already there` before the move, is `gone`, was
`moved by hand`, or has been `changed`. That last means renamed or edited, or that downsort can't tell
whether you moved it. A file that's open for writing, has a companion, or can't be read or moved is named
on standard error, and `undo` exits with 1. Run the same command again to retry it, or after a crash.

## What's proved, and what's only tested
The compiler proves the statements below for every run, assuming that Linux reports the truth. Each
covers only part of a rule, and NOTES.md lists the cases where a rule is known to fail.

- **A file that you moved stays put.** It's proved that whenever `watch` finds that a file it knows
  has left its folder, it never sorts that file again, unless you undo its sort. Recognizing the same
  file after a restart, an editor's save, a change of disks or a quick trip out and back is only
  tested. So is what an `undo` that lacks a folder leaves for the next `watch` to find.
- **Only finished downloads move.** It's proved that a sorted file was just listed as not empty, with
  no temporary name and no companion that's its name plus a known suffix. It's aimed at the folder
  that the rules choose, and is first read and checked again for a companion, a writer and changes.
  The full wait, the list of suffixes, Firefox's random names, and that the last check follows any
  copying and looks for the right companions are only tested.
- **No move overwrites or loses a file.** It's proved that a sort or an undo only renames or copies a
  file to a name that's free, and only removes an original after a check has found the same bytes in
  another file. It removes nothing else but its own copies. The checks themselves are only tested, and
  so is surviving kills, power cuts and failing disks.
- **Corrections are your moves.** It's proved that downsort saves a note of each move before making
  it, and never takes a file that's where that note says for a correction. Each correction is of a
  file that was found in another folder, or of a copy whose original has gone. A known file that's
  next read unchanged in just one other watched folder gets one, unless downsort was moving it there.
  None is dropped, though it may be replaced. Keeping the note for long enough, telling copies and
  hard links apart, and which correction is replaced are only tested.
- **Suggestions agree with you.** It's proved that a suggested rule agrees with every correction that
  it matches, and that your current rules get enough of its examples wrong. It's also proved that
  `--since` picks just the recent corrections. That the commands pass on all of your corrections and
  the right time, and that a suggestion is found at all, are only tested.
- **Undo takes back only downsort's moves.** It's proved that `undo` only moves a file that it finds
  where the history put it, with no change on record, and that only downsort's own moves enter the
  history. A move that's known to have been made keeps its line. Selecting the moves, following their
  files, giving each just one line, and that an undo is never a correction are only tested.
- **downsort's own files do no harm.** It's proved that the ledger's check fails if any one byte has
  changed, and that a `journal` is only removed or replaced after a check has found it to be
  downsort's. The journal's check is only tested, as are ledgers that are cut short or old, and that
  every command checks the ledger.

Everything else is only tested, including reading and matching your rules, all that's printed, and
that a finished download does get sorted. Most tests, in src/scenes/, run the whole program on a
simulated machine, some beside a plain model of what should happen. The scripts in test/ run it on
real disks, but power cuts and read errors are only simulated. To check it all, run `stet prove` and
`stet test --scripts`.
