import sim
import system { FakeDisk }
import ./fixtures { bred, sample, sample_disk, wild }

with Fs, Disk, FileInfo, FileControl = sample_disk()

fn saved() -> Records { Studbook.open("sample").collection.records }

test "a change is saved, and so is undoing it" {
  var book = Studbook.open("sample")
  book.apply(:put_plant(wild(10, "A")))
  expect saved() == book.collection.records and saved().plants.size == 10
  book.undo()
  expect saved() == book.collection.records and saved() == sample().records
  expect book.undo() fails Refusal { reason: "There's nothing to undo." }
}

test "a change that's refused, or can't be saved, changes nothing" {
  var book = Studbook.open("sample")
  expect book.apply(:put_plant(bred(1, 3, none))) fails Refusal { .. }
  Fs.free_bytes = 0
  expect book.apply(:put_plant(wild(10, "A"))) fails Refusal { .. }
  expect saved() == book.collection.records and saved() == sample().records
}

test "every plant that was accepted outlasts a failing disk and a power cut" {
  var book = Studbook.open("sample")
  simulate(
    () => for number in 10..13 {
      book.apply(:put_plant(wild(number, "A"))) catch Refusal(_) {}
    }
  )

  Disk.restart(Sim.below(9))
  found = saved()
  expect book.collection.records.plants.all(plant => found.plants.has(plant))
}
