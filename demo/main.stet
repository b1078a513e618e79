// A day at the sign shop. The office saves some jobs, the cutter's operator renames one and deletes
// another, and the office gets the disk back.
import longnames { Directory }
import longnames/cutter

fn print_files(heading: Str, directory: Directory) {
  Console.print(heading)
  for entry in directory.entries() { Console.print("  {entry.alias.pad_end(12)}  {entry.name}") }
}

fn main() {
  var office = Directory.new(32)
  for name in [
    "Springfield Township.plt",
    "Springfield Road North.plt",
    "Springfield Road South.plt",
    "Côte-des-Neiges.plt",
    "Elm.plt",
  ] {
    _ = office.add(name)
  }

  print_files("The office saves five jobs:", office)

  var disk = office.to_bytes()
  cutter.delete(edit disk, "SPRING~2.PLT")
  cutter.rename(edit disk, "COTE-D~1.PLT", "DONE.PLT")
  Console.print("The cutter deletes one and renames one:")
  for name in cutter.list(disk) { Console.print("  {name}") }

  office = Directory.from_bytes(disk)
  Console.print("Tidying frees {office.tidy().orphan_slots} slots.")
  _ = office.add("Springfield Fair.plt")
  print_files("A new job takes the lowest unused number:", office)
}
