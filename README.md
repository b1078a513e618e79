# longnames
A Stet package that reads and writes a VFAT directory. It stores each long file name in a chain of disguised 32-byte slots, and gives the file a unique 8.3 alias that an old machine, such as a sign shop's vinyl cutter, can read. It works on the directory's bytes, and leaves the disk and the files' contents to you.

Add it to a project with `stet add PATH shop/longnames`, and then:

```stet
import shop/longnames { Details, Directory }
import shop/longnames/cutter

fn main() {
  var folder = Directory.new(512)  // It has 512 slots.
  job = folder.add("Springfield Township.plt", Details { first_cluster: 2, size: 4096 })
  Console.print(job.alias)  // SPRING~1.PLT
  Console.print(folder.add("Springfield Road.plt").alias)  // SPRING~2.PLT

  // The cutter deletes a job, and leaves its long name behind.
  var disk = folder.to_bytes()
  cutter.delete(edit disk, "SPRING~1.PLT")

  folder = Directory.from_bytes(disk)
  Console.print("{folder.tidy().orphan_slots} slots freed")  // 2 slots freed
  Console.print(folder.add("Springfield Fair.plt").alias)  // SPRING~1.PLT
}
```

demo/main.stet is a longer example.

| Call | What it does |
|-|-|
| `Directory.new(capacity)`, `Directory.from_bytes(bytes)`, `to_bytes()` | Make, read and write a directory. |
| `longnames.count_hidden_slots(bytes)` | Counts the slots from the end mark on that hold something, which writing would erase. |
| `entries()`, `find(name)` | List the files, or find one. Any call takes a long name or an alias, in any case. |
| `add(name, details)` | Gives a file an alias, and the first run of free slots that's long enough. |
| `rename(name, new_name)`, `remove(name)`, `set_details(name, details)` | Change one file. |
| `set_alias(name, alias)` | Gives a file the alias that you choose, and keeps its long name. |
| `tidy()` | Cleans up after the cutter. Call it, or `catch_up`, whenever the cutter has had the disk. |
| `changes_since(saved)` | Reports the files that are deleted, new, changed or renamed since a copy was saved. |
| `catch_up(saved)` | Tidies with the help of that copy, and gives the jobs their long names back. |
| `grow_to(capacity)` | Makes more room, after a change has failed with `:no_room`. |
| `cutter.list`, `rename`, `delete`, `create` | Simulate the cutter, on raw bytes. It sees only short entries. |

One damaged byte can make an end mark. The files from there on aren't listed, and `to_bytes` gives zeros in their place. So each time that you read a folder, and before you write it back, call `count_hidden_slots` on the bytes that you read. Of the first end mark's own slot and those after it, it counts each one whose first byte isn't 0xE5 and whose 32 bytes aren't all zero. It gives 0 if there's no end mark. **A count above 0 is a reason to keep a copy of the disk,** since a repair tool may be able to save those files. It doesn't prove damage, because a sound disk can have old slots there too. Asking about the bytes from `to_bytes` is too late, and always gives 0.

The cutter, another system, another code page or damage can leave files whose names differ only in case, such as `Elm.plt` and `ELM.PLT`, or `æÄè.PLT` and `ÆÄè.PLT`. In the office, every call picks the first file of the first of these kinds that has one:
1. Its alias is spelled exactly as you gave it.
2. Its long name is spelled exactly as you gave it.
3. Its alias matches in any case.
4. Its long name matches in any case.

The cutter sees no long names, so it goes by 1 and 3. Two files that are listed with the very same spelling can't be told apart by it, so rename the one that's picked to reach the other.

The checksum is one byte, so about one in 256 of the cutter's renames goes unnoticed, and the file keeps its long name. And if the cutter deletes a file and creates another in its slot before you tidy, the new file gets the old one's long name about once in 256 times, and always if it has the same short name. With a saved copy, as below, the rename is reported, and a new file with another short name loses the name that it inherited. NOTES.md has the smaller rules.

## Choosing what the cutter shows
On the cutter's panel, COUNTY~1.PLT is easy to take for COUNTY~2.PLT. `set_alias` gives a job the alias that you want, and returns the job as it's then listed.

```stet
import shop/longnames { Details, Directory }
import shop/longnames/cutter

fn main() {
  var folder = Directory.new(512)
  _ = folder.add("County Road 12.plt", Details { first_cluster: 2 })
  _ = folder.add("County Road 21.plt", Details { first_cluster: 3 })

  job = folder.set_alias("County Road 12.plt", "cr12.plt")
  Console.print("{job.name} is {job.alias}")  // County Road 12.plt is CR12.PLT
  _ = folder.set_alias("COUNTY~2.PLT", "CR21.PLT")
  Console.print(cutter.list(folder.to_bytes()).join(" "))  // CR12.PLT CR21.PLT
}
```

Type the alias in any case. It's stored in capitals, and is never shortened or numbered for you. The job keeps its long name, its details and its slots, so this works in a full folder. A job that shows no long name goes by its new alias, and an ignored long name doesn't come back. Asking for the alias that a job already has changes nothing.

The call fails with the first of these that applies:
- `:missing`, if there's no such job.
- `:bad_name`, if the alias doesn't fit 8.3, is a device's name such as `CON.PLT`, or has a character other than A to Z, a digit or one of ``!#$%&'()-@^_`{}~``.
- `:name_taken`, if it's another file's alias, or if it's another file's long name and isn't the job's alias already. So while `Elm.plt` is `E1.PLT`, no other job can be `ELM.PLT`.

The old alias is free for another file, unless it's also the job's long name, and a chosen one such as `COUNTY~3.PLT` uses up that number. A later `rename` chooses the alias afresh. Against an earlier copy, the job is reported as if the cutter had renamed it, so **keep a new copy after you choose,** as the limits below explain.

## A round trip with a copy
Each time that you write the folder, keep a copy of it. When the disk comes back, ask what happened, and then catch up in place of tidying. Neither call changes the copy, and its capacity needn't be the folder's.

```stet
import shop/longnames { Details, Directory, count_hidden_slots }
import shop/longnames/cutter

fn main() {
  var folder = Directory.new(512)
  _ = folder.add("Oak Road.plt", Details { first_cluster: 2, size: 100 })
  _ = folder.add("Springfield Township.plt", Details { first_cluster: 3, size: 100 })
  kept = folder.to_bytes()  // The office keeps these bytes, and writes them to the disk.

  var disk = copy kept
  cutter.delete(edit disk, "OAKROA~1.PLT")
  cutter.rename(edit disk, "SPRING~1.PLT", "DONE1.PLT")

  if count_hidden_slots(disk) > 0 { Console.print("Some jobs may be hidden, and not deleted.") }
  saved = Directory.from_bytes(kept)
  folder = Directory.from_bytes(disk)
  for change in folder.changes_since(saved) {
    Console.print(match change {
      :deleted(file) => "Deleted: {file.name}"  // Oak Road.plt
      :new(file) => "New: {file.name}"
      :changed(job) => "Changed: {job.before.name}, now {job.after.name}"
      :renamed(job) => "Bill for: {job.before.name}"  // Springfield Township.plt
    })
  }

  report = folder.catch_up(saved)
  for job in report.restored { Console.print("{job.alias} has its name back") }  // DONE1.PLT
  for item in report.not_restored { Console.print("{item.name}: {item.reason.name}") }
  disk = folder.to_bytes()  // This is the next copy, too.
}
```

`changes_since` compares the files whose short entries are in the same slot of both, since the cutter never moves one. Long names play no part in which files are the same job.
- With the same short name, byte for byte, they're the same job. It's `changed` if any of its details differ, or if it shows a long name and the copy doesn't show exactly that spelling for it. Otherwise it isn't reported, even if it has lost its long name.
- With different short names they're the same job, `renamed`, if the first cluster, size, date and time agree and that cluster isn't 0.
- Every other file of the copy is `deleted`, and every other file of the folder is `new`.

The report is in the order of the short entries, with deleted before new in one slot. A changed or renamed job has `before`, as the copy lists it, and `after`, as the folder does.

`catch_up` never fails. It takes three steps, and reports each in slot order:
1. A new file loses its long name if that's spelled exactly like the one that the copy shows in its slot, and has the same checksum as in the copy (`lost_inherited_names`).
2. The folder is tidied (`tidied`).
3. Each job that shows a long name in the copy, and none now, gets it back in the slots that it had, and keeps the short name that it has now (`restored`). It goes by its alias instead (`not_restored`) if the name is by then another file's long name or alias in any case (`:taken`), or else if any of those slots isn't free (`:no_room`).

**The limits:**
- A job that was both renamed and saved over, or renamed with no cluster, counts as deleted and new.
- A file that's made in a deleted job's slot under its short name counts as that job.
- One damaged byte can give a job another long name, as `County Road 13.plt` for `County Road 12.plt`. Catching up leaves the job the name that it has now, since a real rename can give the very same bytes. `changes_since` has the old name in `before`, so compare that with `after`, and rename the job if it's wrong.
- Jobs behind a damaged end mark count as deleted, so count the hidden slots first.
- Your own changes since the copy was saved look like anyone else's, so catch up before you make any.
- So if you choose an alias for a job with no cluster, or for one that's also saved over, it counts as deleted and new against an earlier copy. It usually keeps its long name. But about one chosen alias in 256 has the old one's checksum, and then looks like the cutter's file, so step 1 takes the name. A copy that's kept after the choice avoids that.

## Speed
`from_bytes` makes one pass over the slots, and keeps an index of the names, the numbers that are taken and the free runs. After that, finding or changing a file needs no pass, and takes about half a microsecond even among thousands of similar names. So keep a Directory open, and don't read it again for each change. The cutter has only the bytes, so each of its calls searches them, and stops early only at an exact spelling.

`changes_since` and `catch_up` read every slot, and `catch_up` makes the index again.

On a directory with more than 8,192 slots in use, `from_bytes` and `entries` share their work among the processor's cores, and above 16,384 so does the cutter. The answers are the same on any number of cores. `STET_CORES=1` keeps a program to one.

| Benchmark | What it times | On a shared machine with four cores |
|-|-|-|
| bench/archive.stet | 12,000 jobs, and then ten rounds between the office and the cutter | 60 to 95 ms, over a third of it in the cutter, and 19 MB. On one core, 140 to 190 ms and 16 MB |
| bench/add_remove.stet | Filling all 65,536 slots, one file at a time | Under 15 ms |
| bench/catch_up.stet | 65,536 slots with every job renamed, or none | Under 15 ms for `changes_since`, and 15 to 40 ms for `catch_up` |
| bench/set_alias.stet | Choosing an alias for every job in 65,536 slots | Under 20 ms for 16,384 similar names, and about as long as renaming them |
| bench/odd.stet | Tiny folders, other alphabets, growth and damage | 2 µs for three jobs in 16 slots |

## What's proved
These hold for any bytes, names and series of calls, on any number of cores. The claims are on the calls in longnames.stet. They speak of the slots alone, in the words of files.stet, rules.stet, jobs.stet and recovery.stet, and proofs/ has the lemmas.

- **No crashes.** No call of the package can panic, short of running out of memory, so a program that says `must not panic` can make them all. Reading, listing, finding, changing, tidying, comparing with a copy and catching up always end. Your own code will panic if it gives a capacity outside 0 to 65,536, or attributes with the volume label's bit, 0x08. Check a value that you work out with `SlotCount.of` or `Attributes.of`.
- **Unique aliases.** After an add or a rename, neither of the file's names is another file's long name or alias, in any case. If no alias in a folder is another file's name, no call of a Directory can make one so.
- **Readable aliases.** The alias that an add or a rename gives is 8.3 and in capitals, and has only the ASCII characters that a short name may hold. It's never a name that DOS takes for a device, such as `CON.PLT`.
- **The lowest number.** In an add or a rename, a name that fits 8.3 is its own alias, unless it's a device's. Any other gets the lowest number whose alias isn't a file's long or short name. Which letters come before the number and after the dot is only tested.
- **Refusals.** An add or a rename is refused just when the name isn't allowed, it's another file's, or there's no room. A file is missing just when none has that name. A refused change alters nothing.
- **Room.** A file goes in the first run of free slots that's long enough.
- **Reading back.** A file that's added or renamed is found by either name, spelled as it was given and with its details. `from_bytes` gives back the slots that `to_bytes` wrote.
- **Choosing an alias.** `set_alias` is refused just for the reasons above, in that order. A refusal changes nothing, and nor does asking for the alias that a job has. Otherwise the job gets just that alias, in capitals, which finds it and is no other file's name. The job keeps its slots and details, and every other file's slots are left alone. The call itself loses, changes and brings back no long name, but see the gap below.
- **Hidden slots.** `count_hidden_slots` counts just the slots that are described above. If it gives 0, reading the folder and writing it back changes no slot but those marked deleted. That doesn't prove that there's no damage, which can mark a job deleted too.
- **Other files.** Adding, renaming, removing and `set_details` leave every other file's slots and names alone, and a volume label's slot too.
- **Listing and finding.** `entries` has every file once, in order. `find` picks a file in the order above, and `rename`, `set_alias`, `remove` and `set_details` take the file that it gives. So a name that's listed for just one file, as its long name or its alias, means that file if it's given as listed. That leaves out the lower-case spelling that Windows's flags give a file with no long name, so use its alias. A long name is shown just when all of its slots are there, in order, with VFAT's checksum of the short entry, and it's a name that a file may have.
- **Tidying** changes no short entry, so it loses no file. It frees the slots of ignored long names. It also drops and reports each long name that's another file's alias or an earlier file's long name, unless that's the file's own alias too. It changes nothing else.
- **What changed.** `changes_since` reports just what the rules above say, once each and in order, with each file as it's listed. If another long name comes back in a job's place, the report always has that job as the copy lists it.
- **Catching up** changes no short entry, and makes none. A file gets a long name only if it's the job that had it in the copy, and then it's spelled as it was and in the same slots. That name is no other file's, in any case, and finds that job.
- **Catching up reports each long name that it takes or gives.** Step 1 takes a name just when a new file has the one that the copy shows in its slot, with the same checksum. Step 2 takes only names that another file had too, and frees those that were already ignored without listing them. Apart from those and the jobs in `restored`, every file's long name is as it was. Each job that still lacks its name is in `not_restored`, with that name and a reason that's true.
- **A long name with a new checksum is kept** in catching up, unless another file has that name too.
- **Once is enough.** Catching up again with the same copy changes no slot.
- **No pass to pick a number.** That takes fewer than ten looks at a table, however large the folder is, and finding or changing a file never makes the index again. That a whole call is quick is only tested. The proof limits how many slots a search checks, but by the fullest bucket of the index's hash table, which could hold every file. It also leaves out the search for room, and any loop that reads the slots another way. Nothing is proved about the speed of `from_bytes`, `grow_to`, `tidy`, `changes_since` or `catch_up`.

**The gap in comparing with a copy.** In these rules, "the same job" and "a new file" mean what `changes_since` takes them to be, and that can be wrong, as the limits above say. So it isn't proved that a real job keeps its long name over a round trip. A job that's taken for a new file can lose its name, and isn't in `not_restored`. That can happen after the cutter's rename, or if you chose an alias with the old one's checksum. A file that's taken for a deleted job can get that job's name.

The claims and the code share two tables, which are only tested: Unicode's capitals, for every unit, and code page 437.

## What's only tested
- Similar names keep the buckets short: 5,000 of them put no more than 12 in one. Names that were chosen to collide can make a search as long as a pass, and they're easy to make: adding 8,192 that differ only in `[` and `{` takes seconds. Damage that gives thousands of files one name does the same.
- The letters of an alias, which reason a bad name is given, the number of slots that `tidy` says it freed, and the case that Windows's flags give a short name.
- In catching up: the order of the lists, that `tidied` is just what `tidy` would report, which of two jobs gets a name that both had, and that `:taken` comes before `:no_room`.
- That `set_alias` frees an ignored long name only if it would have come back.
- The bytes that no reader here looks at, such as the padding after a name.
- The cutter's answers. So on the cutter it's only tested that an alias means the file that's listed with it.

These tests cover those, and the proved rules too.
- comparison.tests keeps a directory open through random changes, odd names and damage, and compares every answer and byte with those of plain.tests, which has no index. It also takes every kind of step at the sizes where the work starts to be shared among cores. And on disks whose names differ only in case, it checks that each call, the cutter's too, changes the file whose name it was given. It sends copies on random trips too, and compares what changed and how they catch up. And it catches up after random changes of the office's own, and checks that no change of one byte gives a job another long name without a report.
- model.tests does the like with a second plain version, which was written from the rules.
- test/full_size.stet runs 5,000 similar names, and a directory of 65,536 slots, in which it also catches up with every job renamed, chooses every job's alias, and damages every long name. test/archive.sh runs the archive benchmark on real threads, and checks a digest of its answers.
- slow/importer.sh adds the package to a program that says `must not panic`, and proves that. The gate doesn't run it.

The bytes are checked against examples that were worked by hand, and not against a real cutter or another FAT driver.
