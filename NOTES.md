# Notes

## Open questions
- **Is a file that's dragged into the downloads folder from an unwatched one "moved by hand"?** If
  the sorter has never seen it, it looks just like a download that a program finished elsewhere and
  then moved in. It's sorted, once. Drag it back and it stays.
- **Is renaming a file moving it?** Not if it stays in its folder, since downloaders do that too.
- **How many corrections are "repeated"?** Three, unless `--examples` says otherwise.
- **What if one file is corrected twice?** The later correction replaces the earlier one. Otherwise
  one slip of the mouse would rule out, for good, every suggestion that matches that file.

## Rules that must always hold
1. A file that I've moved by hand is never sorted again.
2. Only finished downloads move. A placeholder stays put while its partial companion exists.
3. No move overwrites anything, and no file is lost, even if the power fails.
4. Only my own moves count as corrections, and never the sorter's.
5. A suggested rule agrees with every recorded correction that it matches.
