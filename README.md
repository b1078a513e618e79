# longnames
A Stet package that reads and writes a VFAT directory. It stores each long file name in a chain of disguised 32-byte slots, and gives the file a unique 8.3 alias that an old machine, such as a sign shop's vinyl cutter, can read. It works on the directory's bytes, and leaves the disk and the files' contents to you.

Add it to a project with `stet add PATH shop/longnames`, and then:

```stet
import shop/longnames { Details, Directory }
import shop/longnames/cutter

fn main() {
  var folder = Directory.new(512)  // It has 512 slots.
  job = folder.add("Springfield Township.plt", Details { first_cluster: 2, size: 4096 })
  Console.print(job.alias)  // SPRING~1.PLT
  Console.print(folder.add("Springfield Road.plt").alias)  // SPRING~2.PLT

  // The cutter deletes a job, and leaves its long name behind.
  var disk = folder.to_bytes()
  cutter.delete(edit disk, "SPRING~1.PLT")

  folder = Directory.from_bytes(disk)
  Console.print("{folder.tidy().orphan_slots} slots freed")  // 2 slots freed
  Console.print(folder.add("Springfield Fair.plt").alias)  // SPRING~1.PLT
}
```

demo/main.stet is a longer example.

| Call | What it does |
|-|-|
| `Directory.new(capacity)`, `Directory.from_bytes(bytes)`, `to_bytes()` | Make, read and write a directory. |
| `entries()`, `find(name)` | List the files, or find one. Any call takes a long name or an alias, in any case. |
| `add(name, details)` | Gives a file an alias, and the first run of free slots that's long enough. |
| `rename(name, new_name)`, `remove(name)`, `set_details(name, details)` | Change one file. |
| `tidy()` | Cleans up after the cutter. Call it whenever the cutter has had the disk. |
| `grow_to(capacity)` | Makes more room, after a change has failed with `:no_room`. |
| `cutter.list`, `rename`, `delete`, `create` | Simulate the cutter, on raw bytes. It sees only short entries. |

The checksum is one byte, so about one in 256 of the cutter's renames goes unnoticed, and the file keeps its long name. NOTES.md has the smaller rules.

## Speed
`from_bytes` makes one pass over the slots, and keeps an index of the names, the numbers that are taken and the free runs. After that, finding or changing a file needs no pass, and takes about half a microsecond even among thousands of similar names. So keep a Directory open, and don't read it again for each change. The cutter has only the bytes, so each of its calls searches them.

On a directory with more than 8,192 slots in use, `from_bytes` and `entries` share their work among the processor's cores, and above 16,384 so does the cutter. The answers are the same on any number of cores. `STET_CORES=1` keeps a program to one.

| Benchmark | What it times | On a shared machine with four cores |
|-|-|-|
| bench/archive.stet | 12,000 jobs, and then ten rounds between the office and the cutter | 60 to 95 ms, over a third of it in the cutter, and 19 MB. On one core, 140 to 190 ms and 16 MB |
| bench/main.stet | Filling all 65,536 slots, one file at a time | Under 15 ms |
| bench/odd.stet | Tiny folders, other alphabets, growth and damage | 2 µs for three jobs in 16 slots |

## What's proved
- No bytes or names can make the cutter panic, short of running out of memory. The same goes for checking a name, abbreviating it, and reading or writing one file's slots.
- A listed file's long name is ignored unless all of its slots are there, in order, with the short entry's checksum. The checksum's formula is only tested.
- An add, a rename or a removal that's refused changes no slot. A removal changes only the slots of the entry that it returns.
- Tidying changes no short entry, so it loses no file.

## What's only tested
Nothing about the index is proved yet. So it's only tested that a Directory's calls never panic, that a name is refused just when it's taken, that an alias is unique and has the lowest unused number, and that adding a file leaves the others' slots alone. A program that says `must not panic` can't be released with those calls.

Also tested are that names read back as they were given, the spelling of aliases, the choice of the first free run, renaming, which slots and long names `tidy` drops, and the cutter's answers.
- comparison.tests keeps a directory open through random changes, odd names and damage, and compares every answer and byte with those of plain.tests, which has no index. The index is also compared with one that's made afresh.
- model.tests does the like with a second plain version, which was written from the rules.
- Adds and renames in the tests check that neither of the new names is another file's.
- test/full_size.stet runs 5,000 similar names, and a directory of 65,536 slots. test/archive.sh runs the archive benchmark on real threads, and checks a digest of its answers.

The bytes are checked against examples that were worked by hand, and not against a real cutter or another FAT driver.
