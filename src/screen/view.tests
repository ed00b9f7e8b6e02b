import ../fixtures { sample_disk }
import ./driver { Driver }

with Fs, Disk, FileInfo, FileControl = sample_disk()

test "the help fits on one screen" {
  var screen = Driver.new()
  screen.press("?")
  expect screen.shows("suggested, with fresh pollen") and screen.shows("(pods.ics)")
}
