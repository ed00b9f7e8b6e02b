import io
import ../fixtures { sample }
import ../folders { label_ancestry, sample_disk, saved_events, saved_records }
import ../records { Records }
import ./driver { Driver }
import ./keys { down, escape, page_down }

with Fs, Disk, FileInfo, FileControl = sample_disk()

test "the example in README.md runs as it's shown" {
  var screen = Driver.new()
  screen.press(down)
  expect screen.highlighted == "● now  3%" and screen.shows("╭ Pda. Tan Chay Yan × Mandai Pink ─")
  screen.press("p\r")
  expect screen.shows("Saved pod 5.")
  expect label_ancestry("Pod 5")
    == "1/4 Papilionanthe teres, 1/4 Vanda dearei, 1/8 Papilionanthe hookeriana, "
      + "1/8 Vanda insignis, 1/4 unknown parentage"

  reminders = saved_events().map(event => "{event.day} {event.summary}")
  expect reminders.has("20270122 Pod 5 on Pda. Tan Chay Yan: has it set?")
  expect reminders.has("20270508 Pod 5 on Pda. Tan Chay Yan: is it ripe?")
  screen.press("4")
  expect screen.highlighted.contains("2027-01-22 has it set?")

  screen.press("2")
  screen.add_plant("Blue Vanda", [(:species, "Vanda coerulea"), (:months, "Jan-Mar")])
  screen.go_to("Blue Vanda", "Blue Vanda")
  expect screen.shows("╭ Blue Vanda × Blue Vanda ─")
}

test "the help fits on one screen" {
  var screen = Driver.new()
  screen.press("?")
  expect screen.shows("suggested, with fresh pollen") and screen.shows("(pods.ics)")
  expect screen.shows("○ Mar") and screen.shows("m mark or unmark") and screen.shows("d unmarks")
}

test "every page's name, the pods to check and the date fit on the top row" {
  expect Driver.new().shows("4 Pods 5 Plan ? Help 1 pod to check 2027-01-08")
}

test "every page and form can be drawn at any size" (columns: u8, rows: u8) {
  var screen = Driver.new(size: (Int(columns), Int(rows) / 4))
  for keys in ["5", "1]m", page_down, "\r", "\rp", "{escape}2", "e", "{escape}3", "4", "5", "?"] {
    screen.press(keys)
  }

  expect screen.app.page is :help
}

// A question holds a packet's position, and a form an id, which an undo could take away.
test "the records can't change under an open question" {
  var screen = Driver.new()
  (keys, highest_pod_number) = each(("]s\r3", u32(0)), ("p\r4", u32(5)), ("2aZed\r", u32(0)))
  screen.press(keys)
  recorded = saved_records()
  screen.press("du")
  expect screen.app.dialog is not none and saved_records() == recorded
  screen.press("\r")
  expect saved_records() == Records { ..sample().records, highest_pod_number }
}

test "an empty list has nothing to edit or delete" {
  io.make_folders("new")
  var screen = Driver.new("new")
  screen.press("{each(2..=4)}edg\r")
  expect screen.app.dialog is none and screen.shows("a add")
}
