# Notes

## Rules that must always hold
1. An alias never equals another file's long or short name in that folder, whatever their case.
2. Clashing aliases take the lowest unused number.
3. A long name is ignored if its slots are incomplete or its checksum disagrees with the short entry, and choosing an alias never brings it back.
4. Choosing an alias takes at most one pass over the directory, even among thousands of similar names. That pass is made when the directory is read.
5. A file keeps the name that I gave it. Changing one file never harms another, and a refused change alters nothing.
6. Tidying and catching up change no short entry, so they never lose a file.
7. No bytes on a disk can crash the package.
8. A name that's listed for just one file, as its long name or its alias, always means that file when I give it exactly as listed. So does an alias that's listed for just one file, even if it's another's long name.
9. No add, rename or choice of mine gives an alias that DOS would take for a device.
10. Choosing a job's alias never costs it its long name, its details or its slots, and the new alias finds that job.
11. Catching up gives a long name only to the job that had it in the copy. That name is then no other file's, and finds that job.
12. Catching up never takes a long name that has been given a new checksum since the copy was saved, unless another file has that name too.
13. Catching up again with the same copy changes nothing.
14. If the count of hidden slots is 0, reading a folder and writing it back changes no slot but those marked deleted.
15. A job that comes back under another long name is always in the report of what changed.

## Other rules
### Names
- A name can't be empty, hold a character below U+0020 or any of `" * / : < > ? \ |`, or end in a dot or a space.
- Names are compared in upper case, one UTF-16 unit at a time. Accents count.
- A name picks the first file of the first of these kinds that has one: its alias is spelled exactly so, its long name is, its alias matches in any case, its long name does. The cutter goes by the first and the third.
- A new name is refused if it's another file's long name or alias, in any case. A file's alias changes only when that file is renamed or given another, even if it's a device's name.
- In a short name, a byte that no name may hold is shown as U+FFFD.
- Windows's flags can list `MAIN.PLT` as `main.plt`. That spelling is neither a long name nor an exact alias, in finding a file, in the report or in catching up.
- A long name on disk that no file may have, such as `../boot`, isn't shown, and counts as none in the report and in catching up. The file goes by its alias, but keeps those slots.

### The alias that a file is given
- A name that fits 8.3 in upper case is its own alias, and has a long name only if that's needed to keep its case.
- Any other name gets a number, even before it clashes, so `Oak Rd.plt` is `OAKRD~1.PLT`. The stem shortens as the number grows: `SPRING~9`, `SPRIN~10`.
- A name also gets a number, and a long name, if its part before the dot is a DOS device in any case: `CON`, `PRN`, `AUX`, `NUL`, `CLOCK$`, `COM1` to `COM9` or `LPT1` to `LPT9`. The simulated cutter accepts such short names.
- An alias is ASCII. It drops spaces, accents and the punctuation that a short name can't hold, spells out letters such as ß and Æ in either case, and has `_` for other letters or if nothing is left.
- The extension is what follows the last dot, unless that has a space in it or only dots come before it.
- A rename chooses the alias and the slots afresh, and the file's old ones count as unused.

### An alias that I choose
- It's put in capitals as names are compared, so `ıce` gives `ICE`, and is never shortened or numbered. A job that shows no long name goes by it.
- It's refused for the first of these that applies. It's `:missing` if there's no such job. It's a `:bad_name` if it doesn't fit 8.3, is a device's name, or has a character other than A to Z, a digit or one of ``!#$%&'()-@^_`{}~``. It's `:name_taken` if it's another file's alias, or is another file's long name and isn't the job's alias already.
- It uses up its number, if it's one such as `COUNTY~3.PLT`. The old alias is then free, unless it's also the job's long name.
- A job already has an alias if that differs only in case, and is then left just as it's stored. If that alias is another file's long name too, the long name's exact spelling goes on meaning the other file, unless it's also the alias as listed.
- The job keeps even a long name that isn't shown, or that another file has too. If an ignored long name would fit the new alias, its slots are freed, and any other is left for tidying.

### Slots
- The slots of an ignored long name count as free, even before tidying. Files are never moved to join free runs.
- A volume label, `.` and `..` keep their slots, but aren't files and don't take names.
- The end mark is the first slot whose first byte is 0. It and all after it are dropped, and written back as zeros. `count_hidden_slots` counts those of them that aren't marked deleted (0xE5) or all zeros. It takes bytes of any size, and doesn't count part of a slot at their end.

### The report of what changed
- A file is compared only with the one whose short entry is in the same slot of the copy. They're the same job if their short names agree byte for byte. Otherwise they're the same job, `renamed`, if the first cluster, size, date and time agree and that cluster isn't 0. Every other file is `deleted` or `new`.
- A job that has kept its short name is `changed` if any of its details differ, or if it shows a long name and the copy doesn't show exactly that spelling for it. Losing its long name is no change.
- The report is in the order of the short entries, with deleted before new in one slot. `before` is as the copy lists a job, and `after` as the folder does.

### Tidying and catching up
- A long name that's also its own file's alias is never dropped in tidying.
- A new file has inherited its long name if that's spelled exactly like the one that the copy shows in its slot, and has the same checksum as in the copy.
- A job doesn't get its name back if that's by then another file's long name or alias in any case (`:taken`), or else if any of the slots that it had isn't free (`:no_room`). Either way, it keeps the short name that it has now.
- A name that's given back gets the very slots and bytes that it has in the copy, apart from the checksum. So it takes as many slots as it did, even if another system gave it a spare one.
- A job that has another long name by now keeps that one, unless tidying drops it. If that's a name that isn't shown, there's no room for the old one.
- Each list is in the order of the slots. A file that lost a name is reported as it was before, and a job that did or didn't get its name back as it's listed afterwards. A name that can't be given back is reported each time.
