# Notes

## Open questions about the spec
- **Which format?** SPEC.md describes VFAT without naming it, so the bytes are VFAT's, and so are the limits: 255 UTF-16 units in a name, and 65,536 slots in a directory.
- **Does "eight-character names" allow an extension?** It's taken to mean 8.3, as in `SPRING~1.PLT`.
- **Does an alias get a number before it clashes?** Here, as in VFAT, it does whenever the name had to be changed in more than its case. `Oak Rd.plt` is `OAKRD~1.PLT`, which leaves `OAKRD.PLT` for a file that's really called that.
- **Does each alias need a pass of its own?** "Must take one directory pass" is taken as a limit. The pass is made when the directory is read, and every alias after that is chosen from what it found.
- **Is VFAT's checksum enough?** If the cutter deletes `SPRING~1.PLT` and then creates `JOB2013.PLT` in its slot, the checksums agree, so the new file is listed as `Springfield Township.plt`, even after tidying. The slots can't show that. The office would have to keep its own list of aliases, and compare.
- **Should files after an end mark be kept?** One damaged byte can make an end mark, and the files after it are then silently erased by `to_bytes`. `from_bytes` could refuse such a disk, but it would also refuse sound ones that have old slots there.
- **Does the cutter run DOS?** `Con.plt` gets the alias `CON.PLT`, and likewise for `AUX`, `NUL`, `PRN`, `COM1` and `LPT1`. DOS would take those for devices. They could be given a number, as in `CON~1.PLT`.
- **Are all disks in code page 437?** In another, two short names can read as one name in two cases. Russian `СОК.PLT` and `ТОК.PLT` are listed as `æÄè.PLT` and `ÆÄè.PLT`, and removing the second by that alias removes the first. Their long names work. An exact spelling could be made to win, or the caller could name the code page.
- **Are `ı` and `i` one letter?** Both have the capital `I`, so `Kırık Yolu.plt` and `Kirik Yolu.plt` are one name here. The second is refused, and if another system wrote both, tidying drops the second's long name and reports it. They could be kept apart, as Turkish does.

## Rules that must always hold
1. An alias never equals another file's long or short name in that folder, whatever their case.
2. Clashing aliases take the lowest unused number.
3. A long name is ignored if its slots are incomplete or its checksum disagrees with the short entry.
4. Choosing an alias takes at most one pass over the directory, even among thousands of similar names.
5. A file keeps the name that I gave it. Changing one file never harms another, and a refused change alters nothing.
6. Cleaning up after the cutter never loses a file.
7. No bytes on a disk can crash the package.

## Other rules
- A name can't be empty, hold a character below U+0020 or any of `" * / : < > ? \ |`, or end in a dot or a space. So `Mill Rd.` is refused, and `Mill Rd.plt` isn't. As in VFAT, the control characters from U+007F to U+009F are allowed.
- Names are compared in upper case, one UTF-16 unit at a time. Accents count, and names aren't normalized.
- A new name is refused if it's another file's long name or alias. Files that are already there never get new aliases to make way for it.
- A name that fits 8.3 in upper case is its own alias, and has a long name only if that's needed to keep its case.
- An alias is ASCII. It drops spaces, accents and the punctuation that a short name can't hold, spells out letters such as ß and Æ in either case, and has `_` for other letters or if nothing is left.
- The extension is what follows the last dot, unless that has a space in it or only dots come before it.
- The stem shortens as the number grows: `SPRING~9`, `SPRIN~10`.
- A rename chooses the alias and the slots afresh, and the file's old ones count as unused.
- The slots of an ignored long name count as free, even before tidying. Files are never moved to join free runs.
- If the cutter gives a file another's long name, that name means the cutter's file, and tidying drops it from the other. Of two files with the same long name, the first keeps it.
- A long name on disk that no file may have, such as `../boot`, isn't shown. The file goes by its alias, and keeps those slots.
- Other systems' short names are read as code page 437, with Windows's lower-case flags, and a byte that no name may hold is shown as U+FFFD. If damage has left two files with one short name, it means the first, which can be renamed.
- A volume label, `.` and `..` keep their slots, but aren't files and don't take names.
- Whatever follows the end mark is dropped, and written back as zeros.
