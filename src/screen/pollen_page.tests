import ../fixtures { day, sample }
import ../folders { sample_disk }
import ./driver { Driver }
import ./keys { down }

with Fs, Disk, FileInfo, FileControl = sample_disk()

test "storing pollen opens a cross, but only if it keeps until the seed parent flowers" {
  var screen = Driver.new()

  // V. dearei flowers from 1 July, which is 174 days away.
  screen.press("jjjjjlls")
  screen.fill([(:keeping_days, "173")])
  expect screen.shows("V. dearei × Ple. hookeriana") and screen.shows("won't keep until")
  screen.press("3e")
  screen.fill([(:keeping_days, "174")])
  expect screen.shows("Ple. hookeriana 2027-01-08 174 days 174 days left")
  screen.press("1")
  expect screen.highlighted.trim() == "◆ Jul"
}

test "the day after its keeping time, a packet gives way to the next fresh pollen" {
  var screen = Driver.new()
  screen.app.today = day("2027-04-08")
  screen.press("jjj]]")
  expect screen.highlighted.trim() == "◆ now"
  screen.app.today = day("2027-04-09")
  screen.press("")
  expect screen.highlighted.trim() == "● Sep"
}

test "the list of pollen says that a packet is good on just the days that the table uses it" {
  (date, state, cell) = each(
    ("2026-10-09", "not yet collected", "● now"),
    ("2027-04-08", "last day", "◆ now"),
    ("2027-04-09", "expired", "● Sep"),
  )

  var screen = Driver.new()
  screen.app.today = day(date)
  screen.press("jjj]]")
  expect screen.highlighted.trim() == cell
  screen.press("3")
  expect screen.shows("V. sanderiana 2026-10-10 180 days {state}")
}

test "deleting a packet withdraws the crosses that needed it" {
  var screen = Driver.new()
  screen.press("3{down}d\r")
  expect screen.shows("V. dearei 2026-08-15 120 days expired") and not screen.shows("sanderiana")
  screen.press("1]]")
  expect screen.highlighted.trim() == "·"
}

test "pollen needs a plant, a date that has come, and a keeping time that she states" {
  (donor, collected, days, reason) = each(
    ("", "", "30", "Name the plant"),
    ("mandai", "8 Jan", "30", "Write the date like 2027-01-08."),
    ("mandai", "2027-01-09", "30", "2027-01-09 hasn't come yet."),
    ("mandai", "", "", "Give the keeping time"),
    ("mandai", "", "-1", "Give the keeping time"),
  )

  var screen = Driver.new()
  screen.press("3a")
  screen.press_in(:donor, donor)
  screen.press_in(:collected, collected)
  screen.press_in(:keeping_days, "{days}\r")
  expect screen.shows(reason) and screen.app.collection().records == sample().records
}

fn friends_cross(today: Str) -> Driver {
  var screen = Driver.new(today: today)
  screen.go_to("Mandai Pink", "Friend")
  screen
}

test "a friend's plant is never in flower, so its cross lasts only as long as its packet" {
  var screen = Driver.new()
  screen.press("aFriend")
  screen.press_in(:grown, " ")
  screen.fill([(:species, "Vanda coerulea"), (:months, "Jan")])
  screen.press("3a")
  screen.fill([(:donor, "Friend"), (:keeping_days, "1")])
  expect screen.shows("Friend 2027-01-08 1 day 1 day left")

  screen = friends_cross("2027-01-08")
  expect screen.shows("Suggested now, with pollen stored on 2027-01-08 (1 day to spare).")
  expect screen.shows("pollen{" ·".repeat(12)} │")
  expect friends_cross("2027-01-09").shows("(0 days to spare)")
  screen = friends_cross("2027-01-10")
  expect screen.shows("Not suggested: the stored pollen is past its keeping time.")
}
