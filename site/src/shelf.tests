import json
import ./helpers/samples { draft, shelf_of }

test "the same design is the same job, and different ones may share a name" {
  var shelf = Shelf()
  :added(first) = shelf.keep(draft("Dashes", 251), 1000) else panic("there's room")
  expect shelf.keep(draft("Other", 251), 2000) == :already_kept(first)
  expect shelf.keep(draft("Dashes", 252), 3000) is :added(_)
  expect shelf.jobs.map(job => (job.number, job.name)) == [(3000, "Dashes"), (1000, "Dashes")]
}

test "a 31st job is refused, but one of the 30 is still found" {
  var shelf = shelf_of(30)
  expect shelf.keep(draft("New", 200), 0) == :full and shelf == shelf_of(30)
  expect shelf.keep(draft("New", 301), 0) == :already_kept(shelf.jobs[29])
  shelf.remove(7)
  expect shelf.keep(draft("New", 200), 0) is :added(_)
}

test "a job that's removed and kept again has a new number, even if the clock has gone back" {
  var shelf = Shelf()
  _ = shelf.keep(draft("Dashes", 251), 1000)
  shelf.remove(1000)
  _ = shelf.keep(draft("Dashes", 251), 500)
  expect shelf.jobs.map(job => job.number) == [1001]
}

expect json.try_decode<Shelf>(json.encode(shelf_of(3))) == shelf_of(3)
