#!/bin/sh
# A program that says `must not panic` can add the package and make every call.
#
# That asks more than the package's own proof does. An importer can't use a `proved require` that
# calls ordinary code, even by way of a spec function, so this fails if one ever does.
#
# Run it from the top of the project. It takes about three minutes with nothing cached.
set -e
package=$PWD
folder=$(mktemp -d)
trap 'rm -rf "$folder"' EXIT
cd "$folder"
cp "$package/package.stet" .
mkdir src
cat > src/main.stet <<'END'
must not panic

import shop/longnames { Details, Directory, SlotCount, count_hidden_slots }
import shop/longnames/cutter

fn make_every_call(bytes: [u8], name: Str, new_name: Str, capacity: SlotCount) -> List<u8> {
  var directory = Directory.from_bytes(bytes) catch _ { Directory.new(capacity) }
  Console.print("{count_hidden_slots(bytes)} hidden")
  directory.grow_to(capacity)
  _ = directory.add(name) catch refusal { Console.print("{refusal}") }
  _ = directory.rename(name, new_name) catch _ {}
  directory.set_details(new_name, Details { size: 1 }) catch _ {}
  _ = directory.set_alias(new_name, name) catch refusal { Console.print("{refusal}") }
  if directory.find(new_name) is some(entry) { Console.print(entry.alias) }
  _ = directory.remove(name) catch _ {}
  _ = directory.tidy()
  for entry in directory.entries() { Console.print(entry.name) }

  var disk = directory.to_bytes()
  cutter.create(edit disk, name) catch _ {}
  cutter.rename(edit disk, name, new_name) catch _ {}
  cutter.delete(edit disk, new_name) catch _ {}
  for alias in cutter.list(disk) { Console.print(alias) }

  var returned = Directory.from_bytes(disk) catch _ { Directory.new(capacity) }
  Console.print("{returned.changes_since(directory).size} changes")
  for item in returned.catch_up(directory).not_restored { Console.print(item.reason.name) }
  disk
}

fn main() {
  disk = make_every_call([], "Oak Road.plt", "Elm Road.plt", 8)
  _ = make_every_call(disk, "OAK.PLT", "Ash Road.plt", 16)
}
END
stet add "$package" shop/longnames
stet prove --thorough
