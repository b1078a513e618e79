# longnames
A Stet package that reads and writes a VFAT directory. It stores each long file name in a chain of disguised 32-byte slots, and gives the file a unique 8.3 alias that an old machine, such as a sign shop's vinyl cutter, can read. It works on the directory's bytes, and leaves the disk and the files' contents to you.

Add it to a project with `stet add PATH shop/longnames`, and then:

```stet
import shop/longnames { Details, Directory }
import shop/longnames/cutter

fn main() {
  var folder = Directory.new(512)  // It has 512 slots.
  job = folder.add("Springfield Township.plt", Details { first_cluster: 2, size: 4096 })
  Console.print(job.alias)  // SPRING~1.PLT
  Console.print(folder.add("Springfield Road.plt").alias)  // SPRING~2.PLT

  // The cutter deletes a job, and leaves its long name behind.
  var disk = folder.to_bytes()
  cutter.delete(edit disk, "SPRING~1.PLT")

  folder = Directory.from_bytes(disk)
  Console.print("{folder.tidy().orphan_slots} slots freed")  // 2 slots freed
  Console.print(folder.add("Springfield Fair.plt").alias)  // SPRING~1.PLT
}
```

demo/main.stet is a longer example.

| Call | What it does |
|-|-|
| `Directory.new(capacity)`, `Directory.from_bytes(bytes)`, `to_bytes()` | Make, read and write a directory. |
| `entries()`, `find(name)` | List the files, or find one. Any call takes a long name or an alias, in any case. |
| `add(name, details)` | Gives a file an alias, and the first run of free slots that's long enough. |
| `rename(name, new_name)`, `remove(name)`, `set_details(name, details)` | Change one file. |
| `tidy()` | Cleans up after the cutter. Call it whenever the cutter has had the disk. |
| `grow_to(capacity)` | Makes more room, after a change has failed with `:no_room`. |
| `cutter.list`, `rename`, `delete`, `create` | Simulate the cutter, on raw bytes. It sees only short entries. |

The checksum is one byte, so about one in 256 of the cutter's renames goes unnoticed, and the file keeps its long name. NOTES.md has the smaller rules.

## Speed
`add` makes one pass over the slots. In bench/main.stet, it takes about 0.6 ms to add the last of 16,384 similar names, which fills the largest directory. Adding them all takes about 5 s. The slowest way to fill it is with 65,536 short names, in about 35 s.

## What's proved
- No bytes, names or series of calls can make the package panic, short of running out of memory.
- A long name is ignored unless all of its slots are there, in order, with the short entry's checksum. The checksum's formula is only tested.
- The pass that chooses an alias reports a name as taken just when it finds that among the files' long and short names. Otherwise a numbered alias gets the lowest number that it reads from none of them. Comparing two names, and reading the number from one, are only tested.
- That pass reads no more chains than there are slots, and looks for a number in at most twice as many names.
- Adding a file changes no slot of another file, or of a volume label. An add, a rename or a removal that's refused changes nothing.
- Tidying changes no short entry, so it loses no file.

## What's only tested
The rest is tested, including that names read back as they were given, the spelling of aliases, the choice of the first free run, renaming, which long names `tidy` drops, and the cutter.
- model.tests takes random steps, mixed with the cutter's and with damage, and compares the bytes after each with those of a plain version.
- Every add and rename in the tests checks that neither of the new names is another file's.
- test/full_size.stet runs 5,000 similar names, and a directory of 65,536 slots.

The bytes are checked against examples that were worked by hand, and not against a real cutter or another FAT driver.
