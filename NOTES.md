# Notes

## Rules that must always hold
1. An alias never equals another file's long or short name in that folder, whatever their case.
2. Clashing aliases take the lowest unused number.
3. A long name is ignored if its slots are incomplete or its checksum disagrees with the short entry, and choosing an alias never brings it back.
4. Choosing an alias takes at most one pass over the directory, even among thousands of similar names. That pass is made when the directory is read.
5. A file keeps the name that I gave it. Changing one file never harms another, and a refused change alters nothing.
6. Tidying and catching up change no short entry, so they never lose a file.
7. No bytes on a disk can crash the package.
8. A name that's listed for just one file, as its long name or its alias, always means that file when I give it exactly as listed. So does an alias that's listed for just one file, even if it's another's long name.
9. No add, rename or choice of mine gives an alias that DOS would take for a device.
10. Choosing a job's alias never costs it its long name, its details or its slots, and the new alias finds that job.
11. Catching up gives a long name only to the job that had it in the copy. That name is then no other file's, and finds that job.
12. Catching up never takes a long name that has been given a new checksum since the copy was saved, unless another file has that name too.
13. Catching up again with the same copy changes nothing.
14. If the count of hidden slots is 0, reading a folder and writing it back changes no slot but those marked deleted.
15. A job that comes back under another long name is always in the report of what changed.

## Other rules
### Names
- A name has 1 to 255 UTF-16 units. It can't hold a character below U+0020 or any of `" * / : < > ? \ |`, or end in a dot or a space.
- Names are compared in upper case, one UTF-16 unit at a time. Accents count, and names aren't normalized. `ı` and `i` are one letter, since both have the capital `I`.
- A new name is refused if it's another file's long name or alias, in any case. A file's alias changes only when that file is renamed or given another, even if it's a device's name.
- Short names are read as code page 437, whichever one they were written in, and a byte that no name may hold is shown as U+FFFD.
- Windows's flags can list `MAIN.PLT` as `main.plt`. That spelling is neither a long name nor an exact alias, in finding a file, in the report or in catching up.
- A long name on disk that no file may have, such as `../boot`, isn't shown, and counts as none in the report and in catching up. The file goes by its alias, but keeps those slots.

### The alias that a file is given
- A name that fits 8.3 in upper case is its own alias, and has a long name only if that's needed to keep its case.
- Any other name gets a number, even before it clashes, so `Oak Rd.plt` is `OAKRD~1.PLT`. The stem shortens as the number grows: `SPRING~9`, `SPRIN~10`.
- A name also gets a number, and a long name, if its part before the dot is a DOS device in any case: `CON`, `PRN`, `AUX`, `NUL`, `CLOCK$`, `COM1` to `COM9` or `LPT1` to `LPT9`. Only the simulated cutter gives a file such a short name.
- An alias is ASCII. It drops spaces, accents and the punctuation that a short name can't hold, spells out letters such as ß and Æ in either case, and has `_` for other letters or if nothing is left.
- The extension is what follows the last dot, unless that has a space in it or only dots come before it.
- A rename chooses the alias and the slots afresh, and the file's old ones count as unused.

### An alias that I choose
- It's put in capitals as names are compared, so `ıce` gives `ICE`. It may be the job's own long name.
- A job already has an alias if that differs only in case, and is then left just as it's stored. If that alias is another file's long name too, the long name's exact spelling goes on meaning the other file, unless it's also the alias as listed.
- The job keeps even a long name that isn't shown, or that another file has too. If an ignored long name would fit the new alias, its slots are freed, and any other is left for tidying.

### Slots
- The slots of an ignored long name count as free, even before tidying. Files are never moved to join free runs.
- A volume label, `.` and `..` keep their slots, but aren't files and don't take names.
- `count_hidden_slots` takes bytes of any size, and doesn't count part of a slot at their end.

### Catching up
- A name that's given back gets the very bytes that its slots have in the copy, apart from the checksum. So it takes as many slots as it did, even if another system gave it a spare one.
- A job that has another long name by now keeps that one, unless tidying drops it. If that's a name that isn't shown, there's no room for the old one.
- A file that lost a name is reported as it was before, and a job that did or didn't get its name back as it's listed afterwards. A name that can't be given back is reported each time.
