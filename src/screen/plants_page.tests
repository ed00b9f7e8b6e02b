import ../fixtures { sample_disk }
import ./driver { Driver, down }

with Fs, Disk, FileInfo, FileControl = sample_disk()

test "plants are listed by name, with the ancestry of the one that's selected" {
  var screen = Driver.new()
  expect screen.shows("Mandai Pink Ple. Miss Joaquim × unknown May, Nov-Jan")
  screen.press(down)
  expect screen.highlighted.contains("Josephine") and screen.highlighted.contains("not grown")
  expect screen.shows("Ancestry: 1/2 Papilionanthe teres, 1/2 Vanda insignis")
}
