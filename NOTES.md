# Notes

## Open questions about the spec
- Is the lower-case spelling that Windows's flags give a short name "its long name or its alias"? It's taken to be neither, as in catching up. So if `MAIN.PLT` is listed as `main.plt`, that spelling only matches its alias in any case, and picks an earlier file that has the same alias, if damage has made one.

## Rules that must always hold
1. An alias never equals another file's long or short name in that folder, whatever their case.
2. Clashing aliases take the lowest unused number.
3. A long name is ignored if its slots are incomplete or its checksum disagrees with the short entry.
4. Choosing an alias takes at most one pass over the directory, even among thousands of similar names. That pass is made when the directory is read.
5. A file keeps the name that I gave it. Changing one file never harms another, and a refused change alters nothing.
6. Cleaning up after the cutter never loses a file.
7. No bytes on a disk can crash the package.
8. A name that's listed for just one file, as its long name or its alias, always means that file when I give it exactly as listed. So does an alias that's listed for just one file, even if it's another's long name.
9. No add, rename or choice of mine gives an alias that DOS would take for a device.
10. Catching up changes no short entry, and gives a long name only to the job that had it in the copy.
11. A name that's given back is no other file's name, and finds that job.
12. Catching up again with the same copy changes nothing.
13. Choosing a job's alias never costs it its long name, its details or its slots, and the new alias finds that job.
14. Choosing an alias never brings an ignored long name back.
15. Catching up never takes a long name that has been given a new checksum since the copy was saved, unless another file has that name too.
16. If the count of hidden slots is 0, reading a folder and writing it back changes no slot but those marked deleted.
17. A job that comes back under another long name is always in the report of what changed.

## Other rules
- The format is VFAT, with 8.3 aliases. The limits are VFAT's too: 255 UTF-16 units in a name, and 65,536 slots in a directory.
- VFAT's checksum is all that ties a long name to its file, with the limit that README.md gives.
- A name can't be empty, hold a character below U+0020 or any of `" * / : < > ? \ |`, or end in a dot or a space. So `Mill Rd.` is refused, and `Mill Rd.plt` isn't. As in VFAT, the control characters from U+007F to U+009F are allowed.
- Names are compared in upper case, one UTF-16 unit at a time. Accents count, and names aren't normalized. `ı` and `i` are one letter, since both have the capital `I`.
- A new name is refused if it's another file's long name or alias, in any case. Files that are already there never get new aliases to make way for it.
- A name that fits 8.3 in upper case is its own alias, and has a long name only if that's needed to keep its case.
- The exception is a name whose part before the dot is a DOS device, in any case and with any extension or none: `CON`, `PRN`, `AUX`, `NUL`, `CLOCK$`, `COM1` to `COM9` or `LPT1` to `LPT9`. It gets the lowest unused number, as in `CON~1.PLT`, and keeps its long name even if that's all capitals, so it needs two slots.
- A file that already has a device's name as its alias keeps it until it's renamed or given another, and is found by it. The simulated cutter accepts such names.
- A name that had to be changed in more than its case gets a number even before it clashes. `Oak Rd.plt` is `OAKRD~1.PLT`, which leaves `OAKRD.PLT` for a file that's really called that.
- An alias is ASCII. It drops spaces, accents and the punctuation that a short name can't hold, spells out letters such as ß and Æ in either case, and has `_` for other letters or if nothing is left.
- The extension is what follows the last dot, unless that has a space in it or only dots come before it.
- The stem shortens as the number grows: `SPRING~9`, `SPRIN~10`.
- A rename chooses the alias and the slots afresh, and the file's old ones count as unused.
- An alias that I choose is also refused as taken if it's another file's long name. The ticket names only aliases, but rule 1 outranks it. It may be the job's own long name.
- An alias that I choose is put in capitals as names are compared, so `ıce` gives `ICE`.
- A job already has an alias if that differs only in case. It's then left as it is, even if it's stored or listed in lower case. Asking for it is still refused if it's a bad name or another file's alias too, but not for being another file's long name, since that makes no new clash. That long name's exact spelling goes on meaning the other file, unless it's the alias as listed too.
- A job's old alias stays in use if it's also that job's long name, as with `Elm.plt`.
- If an ignored long name would fit the alias that I choose, its slots are freed. Any other is left for tidying.
- Choosing an alias keeps a long name that isn't shown, and one that another file has too. Tidying then settles who keeps a shared one, by the aliases as they are by then.
- The slots of an ignored long name count as free, even before tidying. Files are never moved to join free runs.
- If the cutter gives a file another's long name in any case, tidying drops it from the other, and from then on it means the cutter's file in every spelling. Of two files with the same long name in any case, the first keeps it.
- A long name on disk that no file may have, such as `../boot`, isn't shown. The file goes by its alias, and keeps those slots.
- Short names are read as code page 437, whichever one they were written in, with Windows's lower-case flags, and a byte that no name may hold is shown as U+FFFD.
- A volume label, `.` and `..` keep their slots, but aren't files and don't take names.
- The end mark's own slot and whatever follows it are dropped, and written back as zeros.
- `count_hidden_slots` takes bytes of any size, and doesn't count part of a slot at their end.
- In the report and in catching up, a long name that a job or the copy "shows" is one that's stored in slots of its own. A short name isn't one, even if Windows's flags list it in lower case, and nor is a name that no file may have.
- A name that's given back gets the very bytes that its slots have in the copy, apart from the checksum. So it takes as many slots as it did, even if another system gave it a spare one.
- A job that has another long name by now keeps that one, unless tidying drops it. If that's a name that no file may have, it keeps its slots, so there's no room for the old one.
- A file that lost a name in catching up is reported as it was before. A job that did or didn't get its name back is reported as it's listed afterwards.
- Each catching up reports the names that it couldn't give back, even if an earlier one did too.
