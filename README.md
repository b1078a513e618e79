# longnames
A sign shop names its jobs after townships and roads, but its old vinyl cutter understands only names such as `SPRING~1.PLT`. This Stet package keeps a folder that both can use. It stores each job's long name as VFAT does, and gives the job a unique short alias for the cutter. When the disk comes back, it tells you what the cutter did, and gives the jobs their long names back.

It works on the bytes of one directory, which is a row of 32-byte slots. Reading and writing the disk and the files' contents is left to you.

## The round trip
Add the package to a project with `stet add PATH shop/longnames`. This program then takes three jobs to the cutter and back.

```stet
import shop/longnames { Details, Directory, count_hidden_slots }
import shop/longnames/cutter

fn main() {
  // 1. Add the jobs, to a folder of 512 slots.
  var folder = Directory.new(512)
  for i, name in ["Oak Road.plt", "Springfield Township.plt", "Springfield Road.plt"] {
    job = folder.add(name, Details { first_cluster: u32(i + 2), size: 100 })
    Console.print("{job.name} is {job.alias} on the cutter.")
  }

  // 2. Keep a copy of the bytes that you write to the disk.
  kept = folder.to_bytes()

  // 3. Send the disk to the cutter. This one is simulated.
  var disk = copy kept
  cutter.delete(edit disk, "OAKROA~1.PLT")
  cutter.rename(edit disk, "SPRING~1.PLT", "DONE1.PLT")

  // 4. Count the hidden slots, in the bytes that came back.
  if count_hidden_slots(disk) > 0 {
    Console.print("Some jobs may be hidden, so back up this disk first.")
    return
  }

  // 5. See what changed.
  saved = Directory.from_bytes(kept)
  folder = Directory.from_bytes(disk)
  for change in folder.changes_since(saved) {
    Console.print(match change {
      :deleted(file) => "{file.name} was deleted."
      :new(file) => "{file.name} is new."
      :changed(job) => "{job.before.name} has changed, and is listed as {job.after.name}."
      :renamed(job) => "{job.before.name} was renamed to {job.after.alias}."
    })
  }

  // 6. Catch up. Then write the folder to the disk, and keep those bytes as the next copy.
  report = folder.catch_up(saved)
  for job in report.restored { Console.print("{job.alias} is {job.name} again.") }
  for item in report.not_restored { Console.print("{item.job.alias} can't be {item.name}.") }
  disk = folder.to_bytes()
  Console.print("The cutter now shows {cutter.list(disk).join(" and ")}.")
}
```

It prints:

```text
Oak Road.plt is OAKROA~1.PLT on the cutter.
Springfield Township.plt is SPRING~1.PLT on the cutter.
Springfield Road.plt is SPRING~2.PLT on the cutter.
Oak Road.plt was deleted.
Springfield Township.plt was renamed to DONE1.PLT.
DONE1.PLT is Springfield Township.plt again.
The cutter now shows DONE1.PLT and SPRING~2.PLT.
```

**Give each job its real details.** The cutter can't see long names, so a job that it renames loses its own. The job is then recognized by its slot, first cluster, size, date and time.

**Count the hidden slots each time that you read a disk.** One damaged byte can mark the end of the folder too early. The jobs after it aren't listed, and writing the folder back erases them. A count above 0 doesn't prove damage, but it's a reason to back up the disk, since a repair tool may be able to save those jobs.

**Catch up before you make changes of your own.** It never fails, and it reports three steps:
1. A new file loses a long name that it has inherited from the job that was in its slot (`lost_inherited_names`).
2. The folder is tidied (`tidied`). That frees the long names that the cutter left behind, and takes a long name from a file if it's another's alias or an earlier file's long name.
3. Each job that has lost its long name gets it back (`restored`), unless the name or its slots are now taken (`not_restored`).

## The calls
A Directory's calls take a file's long name or its alias, in any case. NOTES.md has the exact rules, and demo/main.stet shows a trip without a copy.

| Call | What it does |
|-|-|
| `Directory.new(capacity)`, `Directory.from_bytes(bytes)`, `to_bytes()` | These make, read and write a folder. |
| `entries()`, `find(name)` | These list the files, or find one. |
| `add(name, details)` | It gives a new file an alias, and the first run of free slots that's long enough. |
| `rename(name, new_name)`, `remove(name)`, `set_details(name, details)` | These change one file. |
| `set_alias(name, alias)` | It gives a job an alias that you choose, such as `CR12.PLT` for `County Road 12.plt`, even in a full folder. A later `rename` picks the alias afresh. |
| `grow_to(capacity)` | It makes more room, after a change has failed with `:no_room`. |
| `count_hidden_slots(bytes)` | It counts the slots that writing back would erase. Give it the bytes that you read, since those from `to_bytes` always give 0. |
| `changes_since(saved)`, `catch_up(saved)` | These compare with a copy of any capacity, and leave that as it is. |
| `tidy()` | It cleans up after the cutter if you have no copy, but gives no name back. |
| `cutter.list`, `rename`, `delete`, `create` | These simulate the cutter, on raw bytes. |

## Limits
**Sizes.** A folder has at most 65,536 slots, and a name has at most 255 UTF-16 units. Your own code will panic if it gives a capacity outside 0 to 65,536, or attributes with the volume label's bit, 0x08. Check a value that you work out with `SlotCount.of` or `Attributes.of`.

**A job can be mistaken for another file.**
- A job that was both renamed and saved over, or renamed with no cluster, counts as deleted and new. It doesn't get its name back, and isn't in `not_restored`.
- A new file in a deleted job's slot passes for that job, and can get its long name, if it has the job's short name, or its cluster, size, date and time.
- Your own changes look like anyone else's, so keep a new copy after you choose an alias. Against an older one, the job counts as renamed. If it has no cluster or was also saved over, it counts as deleted and new, and about one time in 256 catching up takes its long name.
- A checksum of one byte is all that ties a long name to its file. So a job keeps its long name through about one in 256 of the cutter's renames. A file that the cutter makes in a deleted job's slot inherits the name as often, and always if it has the same short name. `tidy` can't see either.

**Damage can look like something else.**
- Damage to a job's short entry, which is the slot that the cutter reads, looks like the cutter's work. So the job can be reported as renamed or deleted, and the count of hidden slots can still be 0.
- Jobs that are hidden by an early end are reported as deleted.
- One damaged byte can turn `County Road 12.plt` into `County Road 13.plt`. The job is reported as changed, but keeps the new name, since a real rename can give the same bytes. Compare `before` with `after`, and rename the job if it's wrong.

**Names can be hard to tell apart.**
- Names aren't normalized, so two can look alike, as `Côte.plt` does with its accent as part of the letter or as a separate character. And `ı` and `i` are one letter, since both have the capital `I`.
- Short names are read as code page 437, so two from another code page can be listed with the same alias.
- The cutter, another system or damage can leave names that differ only in case, and the exact spelling then picks the file. If two files have the very same spelling, rename the one that's picked to reach the other.

**Some names are slow.** Names that were chosen to collide can make a search as long as a pass over the folder. Adding 8,192 that differ only in `[` and `{` takes seconds, and damage that gives thousands of files one name does the same.

## Speed
`from_bytes` makes one pass over the slots, and builds an index. Finding or changing a file then takes about half a microsecond, even among thousands of similar names. So keep a Directory open, and don't read it again for each change. `changes_since`, `catch_up` and the cutter's calls search the slots each time.

Above 8,192 slots in use, `from_bytes` and `entries` use several cores, and above 16,384 so does the cutter. `STET_CORES=1` keeps a program to one.

| Benchmark | What it times | On a shared machine with four cores |
|-|-|-|
| bench/archive.stet | 12,000 jobs, and ten trips to the cutter | 60 to 95 ms and 19 MB, or 140 to 190 ms on one core |
| bench/add_remove.stet | Filling all 65,536 slots, one file at a time | Under 15 ms |
| bench/catch_up.stet | 65,536 slots with every job renamed, or none | Under 15 ms to compare, and up to 40 ms to catch up |
| bench/set_alias.stet | Choosing aliases for 16,384 similar names | Under 20 ms |
| bench/odd.stet | Tiny folders, other alphabets, growth and damage | 2 µs for three jobs in 16 slots |

## What's proved
These hold for any bytes, names and series of calls, on any number of cores. The claims are on the calls in longnames.stet.

- **No call can panic,** short of running out of memory, so a program that says `must not panic` can make them all. Reading, listing, finding, changing, tidying, comparing and catching up always end.
- **Aliases are unique.** After an add or a rename, neither of the file's names is another file's, in any case. If no alias in a folder is another file's name, no call of a Directory makes one so.
- **The cutter can read each alias that an add or a rename gives.** It's 8.3, in ASCII capitals, and isn't a device's name such as `CON.PLT`. A name that fits 8.3 is its own alias, unless it's a device's, and any other gets the lowest unused number.
- **A change is refused just when it has to be,** because the file is missing, the name isn't allowed or is another file's, or there's no room. It then alters nothing. A file goes in the first run of free slots that's long enough.
- **A file reads back as you gave it,** by either name and with its details. `from_bytes` gives back the slots that `to_bytes` wrote.
- **Changing one file leaves the others alone,** and a volume label too. A job whose alias you choose is found by it, and keeps its long name, details and slots. The choice brings back no ignored long name.
- **Every file is listed once, and a name picks its file** in the order that NOTES.md gives, for every call of a Directory. So a long name or an alias that's listed for just one file means that file, if it's given as listed. A long name is shown just when its slots are whole, its checksum agrees and a file may have that name.
- **If the count of hidden slots is 0,** reading the folder and writing it back changes no slot but those marked deleted. The count is of just the slots that NOTES.md describes.
- **Tidying and catching up lose no file,** since they change no short entry. Steps 1 and 2 take just the long names that are described above and in NOTES.md.
- **The report of changes follows NOTES.md's rules,** with each change once and in order. A job that comes back under another long name is always in it.
- **Catching up gives a long name only to the job that had it.** The name is spelled as it was, is no other file's, and finds that job. Each shown name that it takes or gives is reported, and so is each job that still lacks its name, with a true reason. It keeps a name that has a new checksum, unless another file has that too. Catching up again changes no slot.
- **Picking an alias's number takes fewer than ten looks at a table,** and finding or changing a file never builds the index again.

In these proofs, "the job" and "a new file" mean what `changes_since` takes them to be, and the limits above say when that's wrong. So it isn't proved that a real job keeps its long name over a round trip.

## What's only tested
- The speed of a whole call is only tested. The proof limits the slots that a search for a name checks, but by the fullest bucket of a hash table, which could hold every file. A test shows that 5,000 similar names put at most 12 in one.
- Some details of the answers are only tested. They are the letters of an alias, which reason a bad name is given, the number of slots that `tidy` says it freed, and the case that Windows's flags give a short name.
- In catching up, only tests check the order of the lists, that `tidied` is just what `tidy` would report, which of two jobs gets a name that both had, and that `:taken` comes before `:no_room`.
- Only tests check that `set_alias` frees an ignored long name just if it would have come back.
- The simulated cutter's answers are only tested, as are the bytes that no reader here looks at, such as padding.
- The claims and the code share two tables, which are only tested: Unicode's capitals, and code page 437.

comparison.tests and model.tests compare every answer and byte with two plain versions of the package, through random changes and damage. harm.tests checks, without those, that no job is harmed. The scripts in test/ run the largest folder, real threads and the example above. slow/importer.sh proves a program that imports the package and says `must not panic`, but the gate doesn't run it.

The bytes are checked against examples that were worked by hand, and not against a real cutter or another FAT driver.
