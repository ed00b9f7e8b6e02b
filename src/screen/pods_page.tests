import ../fixtures { sample }
import ../folders { sample_disk }
import ./driver { Driver }
import ./keys { down, right }

with Fs, Disk, FileInfo, FileControl = sample_disk()

test "a pollination is followed through to a seedling, and the table keeps up" {
  var screen = Driver.new()
  screen.press("lp\r")
  expect screen.highlighted.contains("pod") and screen.shows("Saved pod 5.")
  screen.press("4")
  expect screen.shows("5 Mandai Pink × Pda. Tan Chay Yan pollinated 2027-01-22 has it set?")
  screen.press("s")
  expect screen.highlighted.contains("2027-05-08 is it ripe?")
  screen.press("grSeedling\r1")
  expect screen.highlighted.contains("✓seed")
  screen.press("2")
  expect screen.shows("Seedling Mandai Pink × Pda. Tan Chay Yan")
}

test "a failed pod frees the cross for another try, until the third" {
  var screen = Driver.new()
  screen.press("p\r4f1p\r4f1")
  expect screen.highlighted.contains("●!now") and screen.shows("despite 2 failures")
  screen.press("p\r4fr")
  expect screen.shows("This pod hasn't given seed.")
  screen.press("1")
  expect screen.highlighted.contains("✗fail") and screen.shows("keeps failing")
  screen.press("4d\r1")
  expect screen.highlighted.contains("●!now")
}

test "a past attempt is entered with its outcome" {
  var screen = Driver.new()
  screen.press("4a")
  screen.press_in(:seed, "mandai")
  screen.press_in(:pollen, "mandai")
  screen.press_in(:pollinated, "2019-05-04")
  screen.press_in(:outcome, "{right.repeat(3)}\r")
  screen.press("1")
  expect screen.shows("Attempts: 2019-05-04 failed")
}

test "a pod that's due is first in the list, and is counted until she has checked it" {
  var screen = Driver.new()
  expect screen.shows("1 pod to check")
  screen.press("4")
  expect screen.highlighted.contains("2027-01-04 is it ripe? DUE")
  screen.press("g")
  expect not screen.shows("to check")
}

test "saving a pod's form as it opened changes nothing" {
  var screen = Driver.new()
  screen.press("4" + "e\r{down}".repeat(4))
  expect screen.app.dialog is none and screen.app.collection().records == sample().records
}

test "a pod's dates have to be in order, and on the calendar" {
  (ripening_days, reason) = each(("13", "can't be after"), ("9999999", "end of the calendar"))
  var screen = Driver.new()
  screen.press("p")
  screen.fill([(:ripening_days, ripening_days)])
  expect screen.shows(reason) and screen.app.collection().records == sample().records
}

test "an outcome that can't be saved isn't shown as recorded" {
  var screen = Driver.new()
  Fs.free_bytes = 0
  screen.press("4g")
  expect screen.shows("Not saved") and screen.highlighted.contains("swelling")
}

test "finished pods and a cross's attempts are listed from the latest back, however they're entered" {
  var screen = Driver.new()
  screen.go_to("Pda. Tan Chay Yan", "Ple. Miss Joaquim")
  for date in ["2026-12-01", "2025-01-20"] {
    screen.press("p")
    screen.press_in(:outcome, right.repeat(3))
    screen.fill([(:pollinated, date)])
  }

  screen.press("4")
  rows = screen.text.lines().filter(line => line.contains("×"))
  expect rows.filter_map(row => row.trim().cut(' ').0.to_int()) == [3, 4, 5, 2, 1, 6]

  screen.press("1")
  expect screen.highlighted.starts_with("✗fail")
  expect screen.shows("Attempts: 2026-12-01 failed, 2026-07-12 failed, 2025-01-20 failed")
  screen.press("r")
  expect screen.shows("Suggested now") and screen.shows("Attempts: none")
}
