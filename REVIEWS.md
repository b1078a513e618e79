# Reviews

## 2027-01-07, a second look
**I found no bug.** The code hasn't changed since the review below, so I looked where that didn't. Its six gaps still stand.

### What I tried
All of it went through programs that import the package, and aren't committed.
- **Other builds.** One script of 224,000 calls, with odd names, damage and folders of up to 65,536 slots, gave the same answers and bytes in a native build on 1, 3 and 4 cores, a development build, JavaScript and WebAssembly.
- **Every change of one byte** in the first ten slots of the ticket's folder, 81,600 in all. Each was followed by `count_hidden_slots`, `changes_since` and `catch_up`.
- **10,000 round trips,** following which job each file really was, with no model of the rules. No file was lost, and no alias clashed. Each long name that was lost was reported, unless its job had no cluster (gap 2). A new file kept an old job's name only in the earlier review's gap 5.
- **Folders in the style of other systems,** made by hand: a volume label, subfolders, Windows's hashed aliases and lower-case flags, a Mac's `._` files, and code pages 850 and 932.
- **Speed and memory.** Eleven patterns of names filled a folder that grew for each job, and then caught up with every job renamed. Eight disks of 65,536 slots had junk, ignored long names or one name throughout. No step took over 50 ms. Memory didn't grow over a million rounds of adding, choosing an alias and removing. The benchmarks meet README.md's times.
- **64 callers at once,** in tasks and on threads, caught up with one shared copy, and got the same answers as they did in turn.
- slow/importer.sh, which the gate doesn't run, passes.

There was still no real cutter or other FAT driver to compare with.

### For the owner to decide, worst first
Each follows from a rule or a limit in README.md or NOTES.md. The folder is the ticket's, as below, with a size of 100 for each job, and the office has kept a copy. Bytes are counted from 0.

1. **Damage can change a job's long name with no warning, although the copy has the right one.** Set byte 1 to `3`. `County Road 12.plt` is now listed as `County Road 13.plt`, and its real name finds nothing. The hidden count is 0, `changes_since` and `catch_up` report nothing, and the next copy has the wrong name too. The checksum doesn't cover a long name's letters, and a job that has another long name keeps it. About half of the one-byte changes to long-name slots went unreported like this. Setting byte 32 to 0x41 cuts the name to `County Road 1`, and catching up then frees the rest as one orphan slot.
2. **A job that's added with the default details can't get its name back.** Call `add("Oak Road.plt")` before keeping the copy, and rename `OAKROA~1.PLT` to `DONE1.PLT` on the cutter. The job has no cluster, so it's reported as deleted and new. `catch_up` frees its long name, and has it in neither `restored` nor `not_restored`.
3. **A job can be erased while the count of hidden slots is 0, even if it isn't the damaged one.** Set the first byte of slot 7 to 0x00, which gives a count of 1. Then create `NEW.PLT` on the cutter. It takes slot 7, and puts the end mark on `MILL.PLT` in slot 8. The count is now 0, and writing zeroes that job's cluster and size. `changes_since` has it as deleted.
4. **Damage to a short entry looks like the cutter's work.** Set byte 64 to `B`. The job is reported as renamed to `BOUNTY~1.PLT`, so README.md's example bills for it. Or set byte 75 to 0x28, which makes the job a volume label. It's reported as deleted with a hidden count of 0, and catching up frees its long name. Its cluster and size stay on the disk.
5. **A new file can pass for a renamed job.** The cutter deletes `COUNTY~1.PLT` and creates `PROOF.PLT`, which then gets the old job's cluster, size, date and time. It's reported as that job, renamed, and catching up names it `County Road 12.plt`. I set those details by hand, since the simulated cutter's files are empty. It would take a cutter that reuses clusters and has no clock, and a file of the same size.
6. **Tidying without a copy can leave a deleted job's name on a new file.** The cutter deletes `COUNTY~1.PLT` and creates `JOB2016.PLT`, which has the same checksum. After `tidy`, that's listed as `County Road 12.plt`. `catch_up` puts it right.
7. **A name can pick the wrong one of two files that another system wrote.** With `Kırık Yolu.plt` and then `Kirik Yolu.plt` on the disk, catching up drops the second's long name and reports it. `remove("Kirik Yolu.plt")` then removes the first. In code page 932, `ソ.plt` and `ポ.plt` are both listed with the alias `â�.PLT`, which always means the first. Their long names work.

Names aren't normalized, so `Côte.plt` can be added twice, once with its accent as a separate character. The two look alike in a list.

## 2027-01-07, after `set_alias`
**I found no bug.** The gaps below are all named in README.md or NOTES.md, or follow from a rule there, but each could hurt a user.

### What I tried
All of it went through a program that imports the package, and isn't committed.
- A Python model of the rules, with Python's own Unicode and code page 437. It agreed on every answer and byte in 6,000 random sessions, which had every call, odd names, damage, old copies, and aliases picked to fit an ignored long name's checksum.
- The cutter against that model, on disks of 64 to 65,536 slots. They had names that differ only in case, at the edges of its blocks and of each core's share, and early end marks.
- Ten patterns of names, with Cyrillic, Japanese, emoji and about 250 units among them, in 65,536 slots. Choosing every alias took at most 21 ms, about as long as renaming, and every job kept its name, details and slots.
- Every character from U+0020 to U+FFFF as a chosen alias, disks that were cut short, and README.md's three examples.

There was no real cutter or other FAT driver to compare with.

### For the owner to decide, worst first
The folder is the ticket's, with `County Road 12.plt`, `County Road 21.plt`, `Elm.plt` and `MILL.PLT`.

1. **Catching up can take the long name of a job whose alias you chose.** Keep a copy, choose `CR12.PLT` for `County Road 12.plt`, change its size, and catch up with that copy. The job is reported as deleted and new. Its own long name is taken away as "inherited", and it's listed as `CR12.PLT`. Plain tidying keeps the name. For a job with no cluster, which is `add`'s default, the choice alone is enough. The ticket says that choosing never costs a job its long name, but also that the other calls don't change. This is NOTES.md's open question, and a copy that's kept after the choice avoids it.
2. **A job can be erased while the count of hidden slots is 0.** Set the first byte of slot 8, which is `MILL.PLT`, to 0x00. The job isn't listed, `count_hidden_slots` gives 0, and `to_bytes` zeroes its cluster and size. The count leaves out the damaged slot itself, as it was asked to, so it misses the folder's last job. With a copy, the job is reported as deleted.
3. **A chosen alias lets the cutter take a job's long name.** Choose `E1.PLT` for `Elm.plt`. The cutter can now create `ELM.PLT`, which it would have refused before. The office then lists both files, and `remove("Elm.plt")` removes the cutter's, although it's the other that's listed with that spelling. Tidying or catching up first drops `Elm.plt` from the job, and reports it. Any long name that fits 8.3 is open to this once its job has another alias.
4. **A job that the cutter both renames and saves over loses its long name, and `catch_up` doesn't name it.** Keep a copy, rename `COUNTY~1.PLT` to `DONE1.PLT` on the cutter, and change its size. Catching up reports 2 orphan slots and nothing else. `changes_since` has it as deleted and new, so README.md's example wouldn't bill for it.
5. **A new file can pass for a deleted job.** The cutter deletes `COUNTY~1.PLT`, and creates an empty file of that name. It's reported as changed, and is still `County Road 12.plt` after catching up.
6. **A rename undoes a chosen alias.** After choosing `CR12.PLT`, even renaming the job to the name that it has makes it `COUNTY~1.PLT` again. The ticket asks for that, but correcting a typo in a long name then changes the cutter's panel.

Thousands of files with the very same name are as slow as names that were chosen to collide, whose cost the owner has accepted. On a damaged disk of 16,384 slots that are all 0xF6, giving each file an alias took 11 s, and renaming each took 10 s.
