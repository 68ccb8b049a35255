# downsort

Watches a downloads folder on Linux, waits until each download has finished, and files it by its
name, size and opening bytes. A file that you move by hand stays where you put it, and when you keep
making the same correction, downsort suggests a rule for it.

## Running it
Build it with `stet build -o tmp/downsort`, and put that file on your PATH.

    mkdir -p ~/.config/downsort ~/Downloads ~/Pictures ~/Videos ~/Documents/Taxes
    cat > ~/.config/downsort/rules <<'END'
    # The first rule that matches wins. If none does, the file stays.
    name *.iso -> Downloads
    name *.jpg *.jpeg "screen shot*" -> Pictures
    bytes "\x89PNG" -> Pictures
    bytes ftyp at 4 and size >= 20MB -> Videos
    bytes %PDF -> Documents
    END
    downsort watch ~/Downloads ~/Pictures ~/Videos ~/Documents ~/Documents/Taxes

The first folder is the one that's sorted, **including what's already in it.** To see beforehand
what the rules would choose, run `downsort preview ~/Downloads/*`. All of the folders are watched,
though not their subfolders, and rules name each by the last part of its path. `watch` logs its moves
to standard error, and runs until it's stopped. Restart it after you edit the rules.

A download has finished when it isn't empty, has no temporary name and no partial companion (such as
`.part`, `.crdownload` or `.aria2`), isn't open for writing, and hasn't changed for five seconds
(`--settle`). If its new name is taken it gets a number, as in `report (2).pdf`.

Drag a file back, or into another watched folder, and that's a correction, even if downsort was off
at the time. `downsort corrections` lists them, and after three of a kind (`--examples`):

    $ downsort suggest
    # To adopt a rule, put it at the top of your rules.

    name invoice*.pdf -> Taxes
      # 2027-01-06  Documents -> Taxes  invoice-1.pdf (7 bytes)
      # 2027-01-06  Documents -> Taxes  invoice-2.pdf (7 bytes)
      # 2027-01-06  Documents -> Taxes  invoice-3.pdf (7 bytes)

What it remembers is in `~/.local/state/downsort`. `--rules`, `--state` and the XDG variables choose
other places.

## Rules
A rule is one or more conditions joined by `and`, then `->` and a folder.

| Condition | Met if |
|-|-|
| `name PATTERN...` | the whole name matches one of the patterns, in any case. `*` and `?` are wildcards |
| `size < 20MB` | the size compares so, with `<`, `<=`, `>` or `>=`. 1kB is 1,000 bytes, and 1KiB is 1,024 |
| `bytes TEXT`, `bytes TEXT at N` | those bytes are at the start, or at offset N, within the first 512 |

Put quotes around a word that has spaces or is a keyword. Inside them, `\x89`, `\"` and `\\` are escapes.

## What's proved, and what isn't
Proved:
- Once a look at the folders finds that a known file has left its folder, the ledger never again
  allows it to be sorted, and only files that it allows are moved. Recognizing the same file after a
  restart, an editor's save or a move between disks is only tested.
- A file isn't scheduled to move if it was listed as empty, with a temporary name or with a companion,
  and a name plus a known suffix always counts as a companion. Listing the folder, keeping to that
  schedule, Firefox's random names and open writers are only tested.
- A move writes only by renames and copies that fail if the name is taken. It goes on to remove the
  original only after a copy has succeeded or been found. That it copies, compares and removes the
  right files is only tested.
- A suggested rule agrees with every recorded correction that it matches, and its examples are just
  those corrections. Matching, printing a rule and finding a suggestion at all are only tested.

Only tested, on a simulated machine: kills, power cuts and failing disks lose no file and make up no
correction, and the owner or a browser can interfere at any step of a move. The scripts in test/ run
the built program on real disks. NOTES.md says which moves it can't see.
