import ./longnames { Details, Directory, Versions }
import ./samples { short_entry, unused }
import ./shop { after_cutter, county_jobs, five_jobs, listed_as, with_byte }

fn report(folder: Directory, saved: Directory) -> List<Text> {
  folder.changes_since(saved).map(change => match change {
    :deleted(file) => "deleted {file.name}"
    :new(file) => "new {file.name}"
    :changed(job) => "changed {job.before.name}"
    :renamed(job) => "renamed {job.before.name} to {job.after.alias}"
  })
}

test "a folder that's as it was saved has no changes, whatever its capacity" {
  var folder = five_jobs()
  folder.grow_to(each(16, 64))
  expect report(folder, five_jobs()).is_empty() and report(five_jobs(), folder).is_empty()
}

test "deleted and renamed jobs are reported as each folder lists them" {
  saved = five_jobs()
  folder = after_cutter(saved, [
    "rename SPRING~1.PLT DONE1.PLT",
    "rename MILL.PLT DONE2.PLT",
    "delete OAKROA~1.PLT",
  ])

  expect folder.changes_since(saved) == [
    :deleted(listed_as(saved, "Oak Road.plt")),
    :renamed(Versions {
      before: listed_as(saved, "Springfield Township.plt"),
      after: listed_as(folder, "DONE1.PLT"),
    }),
    :renamed(Versions {
      before: listed_as(saved, "MILL.PLT"),
      after: listed_as(folder, "DONE2.PLT"),
    }),
  ]
}

test "a file that has inherited a deleted job's long name is still new" {
  saved = five_jobs()
  folder = after_cutter(saved, ["delete SPRING~1.PLT", "create JOB2013.PLT"])
  heir = listed_as(folder, "Springfield Township.plt")
  expect heir.alias == "JOB2013.PLT"
  expect folder.changes_since(saved)
    == [:deleted(listed_as(saved, "Springfield Township.plt")), :new(heir)]
}

test "a rename that keeps the checksum is reported" {
  expect report(after_cutter(five_jobs(), ["rename SPRING~1.PLT JOB2013.PLT"]), five_jobs())
    == ["renamed Springfield Township.plt to JOB2013.PLT"]
}

test "jobs that have swapped short names are both renamed" {
  folder = after_cutter(five_jobs(), [
    "rename SPRING~1.PLT T",
    "rename SPRING~2.PLT SPRING~1.PLT",
    "rename T SPRING~2.PLT",
  ])

  expect report(folder, five_jobs()) == [
    "renamed Springfield Township.plt to SPRING~2.PLT",
    "renamed Springfield Road.plt to SPRING~1.PLT",
  ]
}

test "a file that has a job's old short name in another slot is new" {
  expect report(
    after_cutter(five_jobs(), ["rename ELM.PLT DONE1.PLT", "create ELM.PLT"]),
    five_jobs(),
  ) == ["renamed Elm.plt to DONE1.PLT", "new ELM.PLT"]
}

test "the report is in the order of the short entries, and not of the first slots" {
  var folder = after_cutter(five_jobs(), ["rename SPRING~1.PLT DONE1.PLT"])
  _ = folder.tidy()
  expect report(after_cutter(folder, ["create TEST.PLT"]), five_jobs())
    == ["new TEST.PLT", "renamed Springfield Township.plt to DONE1.PLT"]
}

test "a job that was saved over is changed, or deleted and new if it was also renamed" {
  saved = five_jobs()
  folder = with_byte(saved, 7, 28, 200)
  after = listed_as(folder, "Springfield Road.plt")
  expect after.details.size == 200
  expect folder.changes_since(saved)
    == [:changed(Versions { before: listed_as(saved, "Springfield Road.plt"), after })]
  expect report(after_cutter(folder, ["rename SPRING~2.PLT DONE1.PLT"]), saved)
    == ["deleted Springfield Road.plt", "new DONE1.PLT"]
}

test "a rename is only seen if the job has a cluster" {
  cluster = each(u32(0), 0x1_0000)
  var saved = five_jobs()
  saved.set_details("OAKROA~1.PLT", Details { first_cluster: cluster, size: 100 })
  expect report(after_cutter(saved, ["rename OAKROA~1.PLT DONE1.PLT"]), saved).join(", ")
    == if cluster == 0 {
      "deleted Oak Road.plt, new DONE1.PLT"
    } else {
      "renamed Oak Road.plt to DONE1.PLT"
    }
}

// Byte 11 has the attributes, 12 to 19 have no details, and the rest have the others.
test "every detail makes a job changed, and all but its attributes hide a rename" {
  offset = each(11..32)
  folder = with_byte(five_jobs(), 10, offset, 0x07)
  expect report(folder, five_jobs()).join(", ")
    == if 12 <= offset < 20 { "" } else { "changed MILL.PLT" }
  expect report(after_cutter(folder, ["rename MILL.PLT DONE1.PLT"]), five_jobs()).join(", ")
    == if offset < 20 { "renamed MILL.PLT to DONE1.PLT" } else { "deleted MILL.PLT, new DONE1.PLT" }
}

test "short names are compared byte for byte" {
  expect report(with_byte(five_jobs(), 10, 10, 't'), five_jobs())
    == ["renamed MILL.PLT to MILL.PLt"]
}

test "a job that comes back under another long name is changed, and keeps that name" {
  saved = county_jobs()
  var folder = copy saved
  if each(false, true) {
    _ = folder.rename("County Road 12.plt", "County Road 13.plt")
  } else {
    folder = with_byte(saved, 0, 1, '3')
  }

  before = listed_as(saved, "County Road 12.plt")
  after = listed_as(folder, "County Road 13.plt")
  expect folder.changes_since(saved) == [:changed(Versions { before, after })]

  disk = folder.to_bytes()
  _ = folder.catch_up(saved)
  expect folder.to_bytes() == disk
}

test "a job is changed if its long name differs only in case, or has been cut short" {
  (offset, byte, name) = each((1, u8('c'), "county Road 12.plt"), (0, 0x41, "County Road 1"))
  saved = county_jobs()
  folder = with_byte(saved, 1, offset, byte)
  expect folder.changes_since(saved)
    == [:changed(Versions { before: saved.entries()[0], after: listed_as(folder, name) })]
}

test "a job is changed if it shows a long name, and showed none in the copy" {
  saved = with_byte(county_jobs(), 0, each(0, 1), '/')
  expect report(county_jobs(), saved) == ["changed COUNTY~1.PLT"]
}

test "a job that has lost its long name is no change, and gets it back" {
  var folder = with_byte(county_jobs(), 0, 0, 0xe5)
  expect report(folder, county_jobs()).is_empty()
  expect folder.catch_up(county_jobs()).restored == [county_jobs().entries()[0]]
}

// Byte 1 is the name's first letter, and byte 30 is padding.
test "a long name that can't be shown, or is only padded differently, is no change" {
  expect report(with_byte(county_jobs(), 6, each(1, 30), '/'), county_jobs()).is_empty()
}

test "an ignored long name is no change" {
  var folder = five_jobs()
  _ = folder.add("Ash Lane.plt")
  expect report(with_byte(folder, 5, 0, 0xe5), five_jobs()) == ["new Ash Lane.plt"]
}

test "a file that's made in a deleted job's slot under its short name counts as that job" {
  expect report(after_cutter(five_jobs(), ["delete ELM.PLT", "create ELM.PLT"]), five_jobs())
    == ["changed Elm.plt"]
}

test "jobs behind an end mark, or past the folder's capacity, are deleted" {
  cut_short = Directory.from_bytes(five_jobs().to_bytes()[..9 * 32])
  folder = if each(false, true) { cut_short } else { with_byte(five_jobs(), 8, 0, 0) }
  expect report(folder, five_jobs()) == ["deleted Elm.plt", "deleted MILL.PLT"]
  expect report(five_jobs(), folder) == ["new Elm.plt", "new MILL.PLT"]
}

test "a volume label isn't a file, in either folder" {
  labeled = Directory.from_bytes(short_entry("SIGNS      ", 0x08) + unused(1))
  folder = Directory.from_bytes(short_entry("SIGNS      "))
  expect report(folder, labeled) == ["new SIGNS"] and report(labeled, folder) == ["deleted SIGNS"]
  expect report(labeled, Directory.new(0)).is_empty()
}
