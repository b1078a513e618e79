# Notes

## Open questions about the spec
- **Which format?** SPEC.md describes VFAT without naming it, so the bytes are VFAT's, and so are the limits: 255 UTF-16 units in a name, and 65,536 slots in a directory.
- **Does "eight-character names" allow an extension?** It's taken to mean 8.3, as in `SPRING~1.PLT`.
- **Does an alias get a number before it clashes?** Here, as in VFAT, it does whenever the name had to be changed in more than its case. `Oak Rd.plt` is `OAKRD~1.PLT`, which leaves `OAKRD.PLT` for a file that's really called that.

## Rules that must always hold
1. An alias never equals another file's long or short name in that folder, whatever their case.
2. Clashing aliases take the lowest unused number.
3. A long name is ignored if its slots are incomplete or its checksum disagrees with the short entry.
4. Choosing an alias takes one pass over the directory, even among thousands of similar names.
5. A file keeps the name that I gave it. Changing one file never harms another, and a refused change alters nothing.
6. Cleaning up after the cutter never loses a file.
7. No bytes on a disk can crash the package.
