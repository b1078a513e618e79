// Fills a folder for the benchmarks.
import longnames { Details, Directory, max_slots }

// Adds jobs to the largest directory until one doesn't fit, and returns it with their number. Each
// job has a cluster of its own.
pub fn fill(name_of: fn(Int) -> Text) -> (Directory, Int) {
  var folder = Directory.new(max_slots), count = 0
  loop {
    details = Details { first_cluster: u32(count + 2) }
    _ = folder.add(name_of(count), details) catch :no_room(_) { return (folder, count) }
    count += 1
  }
}
