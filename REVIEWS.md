# Reviews

## 2027-01-07, after `set_alias`
**I found no bug.** The gaps below are all named in README.md or NOTES.md, or follow from a rule there, but each could hurt a user.

### What I tried
All of it went through a program that imports the package, and isn't committed.
- A Python model of the rules, with Python's own Unicode and code page 437. It agreed on every answer and byte in 6,000 random sessions, which had every call, odd names, damage, old copies, and aliases picked to fit an ignored long name's checksum.
- The cutter against that model, on disks of 64 to 65,536 slots. They had names that differ only in case, at the edges of its blocks and of each core's share, and early end marks.
- Ten patterns of names, with Cyrillic, Japanese, emoji and about 250 units among them, in 65,536 slots. Choosing every alias took at most 21 ms, about as long as renaming, and every job kept its name, details and slots.
- Every character from U+0020 to U+FFFF as a chosen alias, disks that were cut short, and README.md's three examples.

There was no real cutter or other FAT driver to compare with.

### For the owner to decide, worst first
The folder is the ticket's, with `County Road 12.plt`, `County Road 21.plt`, `Elm.plt` and `MILL.PLT`.

1. **Catching up can take the long name of a job whose alias you chose.** Keep a copy, choose `CR12.PLT` for `County Road 12.plt`, change its size, and catch up with that copy. The job is reported as deleted and new. Its own long name is taken away as "inherited", and it's listed as `CR12.PLT`. Plain tidying keeps the name. For a job with no cluster, which is `add`'s default, the choice alone is enough. The ticket says that choosing never costs a job its long name, but also that the other calls don't change. This is NOTES.md's open question, and a copy that's kept after the choice avoids it.
2. **A job can be erased while the count of hidden slots is 0.** Set the first byte of slot 8, which is `MILL.PLT`, to 0x00. The job isn't listed, `count_hidden_slots` gives 0, and `to_bytes` zeroes its cluster and size. The count leaves out the damaged slot itself, as it was asked to, so it misses the folder's last job. With a copy, the job is reported as deleted.
3. **A chosen alias lets the cutter take a job's long name.** Choose `E1.PLT` for `Elm.plt`. The cutter can now create `ELM.PLT`, which it would have refused before. The office then lists both files, and `remove("Elm.plt")` removes the cutter's, although it's the other that's listed with that spelling. Tidying or catching up first drops `Elm.plt` from the job, and reports it. Any long name that fits 8.3 is open to this once its job has another alias.
4. **A job that the cutter both renames and saves over loses its long name, and `catch_up` doesn't name it.** Keep a copy, rename `COUNTY~1.PLT` to `DONE1.PLT` on the cutter, and change its size. Catching up reports 2 orphan slots and nothing else. `changes_since` has it as deleted and new, so README.md's example wouldn't bill for it.
5. **A new file can pass for a deleted job.** The cutter deletes `COUNTY~1.PLT`, and creates an empty file of that name. It's reported as changed, and is still `County Road 12.plt` after catching up.
6. **A rename undoes a chosen alias.** After choosing `CR12.PLT`, even renaming the job to the name that it has makes it `COUNTY~1.PLT` again. The ticket asks for that, but correcting a typo in a long name then changes the cutter's panel.

Thousands of files with the very same name are as slow as names that were chosen to collide, whose cost the owner has accepted. On a damaged disk of 16,384 slots that are all 0xF6, giving each file an alias took 11 s, and renaming each took 10 s.
