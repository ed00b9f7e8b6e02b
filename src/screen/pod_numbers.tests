// A pod's number: what the form offers and accepts, and where it's shown.
import io
import ../fixtures { attempt, sample }
import ../folders {
  event_days, event_uids, label_ancestry, sample_disk, save_records, saved_events, saved_records,
}
import ../pod { Pod, PodNumber }
import ../records { Records }
import ./driver { Driver, Field }
import ./keys { down, end, home, right }

with Fs, Disk, FileInfo, FileControl = sample_disk()

fn Driver.open_form(edit self) {
  @go_to("Mandai Pink", "Ple. Miss Joaquim")
  @press("p")
}

fn Driver.pollinate(edit self, number: Str) {
  @open_form()
  @fill([(:pod_number, number)])
}

fn Driver.copy_in_seed_pod(edit self, number: Str) {
  @press("4a")
  @press_in(:outcome, right.repeat(2))
  @fill([
    (:seed, "Ple. teres"),
    (:pollen, "Ple. hookeriana"),
    (:pollinated, "2025-03-10"),
    (:pod_number, number),
  ])
}

// Reads the number in the form, which it opens and closes.
fn Driver.offer(edit self) -> Text {
  @open_form()
  number: Text = @field(:pod_number)
  @press("\x1b")
  number
}

fn files() -> List<Text> {
  ["collection.json", "labels.html", "pods.ics"].map(name => io.read_text("sample/{name}"))
}

test "each page's form offers the next number, and blank means that one too" {
  var screen = Driver.new()
  screen.go_to("Mandai Pink", "Ple. Miss Joaquim")
  opening = each("p", "4a", "m5\r")
  screen.press(opening)
  if opening == "4a" {
    screen.press_in(:seed, "mandai")
    screen.press_in(:pollen, "joaquim")
  }

  expect screen.shows("Pod number 5 ")
  screen.press("\r")
  expect screen.shows("Saved pod 5.")
  screen.press("u")
  screen.pollinate(each("", "  "))
  expect screen.shows("Saved pod 5.") and saved_records().pods[4].number == PodNumber(5)
}

test "a pod goes by its tag's number everywhere, and the next goes on from it" {
  var screen = Driver.new()
  screen.pollinate("120")
  expect screen.shows("Saved pod 120.") and label_ancestry("Pod 120") is not none
  screen.press("4")
  expect screen.shows("120 Mandai Pink × Ple. Miss Joaquim") and screen.shows("Pod 120, pollinated")
  expect event_days() == ["20270104", "20270116", "20270122", "20270502", "20270508"]
  summaries = saved_events().map(event => event.summary)
  expect summaries[2] == "Pod 120 on Mandai Pink: has it set?"
  expect summaries[4] == "Pod 120 on Mandai Pink: is it ripe?"
  expect screen.offer() == "121"
  screen = Driver.new()
  expect screen.offer() == "121"
}

test "old attempts are copied in under lower numbers, also after reopening" {
  var screen = Driver.new()
  screen.pollinate("120")
  screen.copy_in_seed_pod("57")
  screen.go_to("Ple. teres", "Ple. hookeriana")
  expect screen.highlighted.contains("✓seed") and label_ancestry("Pod 57") is not none
  expect event_uids().size == 5 and screen.offer() == "121"
  screen = Driver.new()
  screen.copy_in_seed_pod("58")
  expect screen.shows("Saved pod 58.") and screen.offer() == "121"
}

test "another pod's number is refused with its cross, and just the number has to be changed" {
  (typed, name) = each(
    ("3", "V. dearei × V. sanderiana"),
    ("003", "V. dearei × V. sanderiana"),
    ("1", "Pda. Tan Chay Yan × Ple. Miss Joaquim"),
  )

  var screen = Driver.new()
  before = files()
  screen.pollinate(typed)
  expect screen.shows(name) and screen.shows("Pod number {typed} ") and files() == before
  screen.fill([(:pod_number, " 007 ")])
  expect screen.shows("Saved pod 7.")
  screen.press("4")
  expect screen.shows("7 Mandai Pink × Ple. Miss Joaquim") and screen.offer() == "8"
}

test "anything but a whole number from 1 to 999999 is refused" {
  typed = each(
    "0",
    "-4",
    "5.5",
    "12a",
    "1000000",
    "000",
    "+7",
    "1 2",
    "1,200",
    "1e3",
    "４２",
    "4294967303",
    "18446744073709551623",
  )

  var screen = Driver.new()
  before = files()
  screen.pollinate(typed)
  expect screen.shows("a whole number from 1 to 999999.") and screen.shows("Pod number {typed} ")
  expect files() == before
}

test "no amount of leading zeros counts, and nor does any kind of space" {
  var screen = Driver.new()
  screen.pollinate(each("0000000000000000000000000042", "\u{a0}42\u{3000}"))
  expect screen.shows("Saved pod 42.")
}

test "the largest number is shown in full, and the one that's offered after it is accepted" {
  var screen = Driver.new()
  screen.press("4")
  screen.pollinate("999999")
  screen.press("4")
  expect screen.shows("999999 Mandai Pink × Ple. Miss Joaquim") and screen.offer() == "1000000"
  screen.pollinate("1000001")
  expect screen.shows("from 1 to 999999.")
  screen.fill([(:pod_number, each("1000000", " 01000000", ""))])
  expect screen.shows("Saved pod 1000000.")
  screen.pollinate("1000000")
  expect screen.shows("Pod 1000000 is already on record:")
  expect screen.shows("│ Mandai Pink × Ple. Miss Joaquim │")
}

test "a long number is shown in full as soon as it's added on the Pods page" {
  var screen = Driver.new()
  screen.copy_in_seed_pod("999999")
  expect screen.shows("999999 Ple. teres × Ple. hookeriana gave seed")
}

test "a long number is shown in full as soon as it's scrolled into sight" {
  var records = sample().records
  for number in 5..40 {
    records = records.after(:add_pod(attempt(number, 1, 2, :failed)))
  }

  save_records(records)
  var screen = Driver.new()
  screen.copy_in_seed_pod("999999")
  screen = Driver.new()
  screen.press("4")
  expect not screen.shows("999999")
  screen.press(end)
  expect screen.shows("999999 Ple. teres × Ple. hookeriana gave seed")
}

test "undo takes a numbered pollination back, and the offer with it" {
  var screen = Driver.new()
  screen.pollinate("1200")
  screen.press("u4")
  expect not screen.shows("1200") and label_ancestry("Pod 1200") is none
  expect not saved_events().any(event => event.summary.starts_with("Pod 1200"))
  expect saved_records() == sample().records
  expect screen.offer() == "5"
  screen.pollinate("120")
  expect screen.offer() == "121"
}

test "editing a pod leaves its number and its events' UIDs alone" {
  var screen = Driver.new()
  screen.pollinate("120")
  ids = event_uids()
  screen.press("4e")
  expect screen.shows("Pollinated on 2027-01-08") and not screen.shows("Pod number")
  screen.fill([(:pollinated, "2027-01-05")])
  expect screen.shows("Saved pod 120.") and event_uids() == ids
  expect event_days() == ["20270104", "20270116", "20270119", "20270502", "20270505"]
}

test "a deleted pod's number is refused, also after reopening" {
  number = each("120", "57")
  var screen = Driver.new()
  screen.pollinate("120")
  if number == "57" { screen.pollinate(number) }
  screen.press("4d\r")
  screen = Driver.new()
  before = files()
  screen.pollinate(number)
  expect screen.shows("Pod {number} was deleted") and files() == before
}

test "if there's no next number, she can still give one that she skipped" {
  records = sample().records.after(:add_pod(attempt(9, 1, 2, :failed)))
  save_records(Records { ..records, highest_pod_number: 0xffff_ffff })

  var screen = Driver.new()
  screen.open_form()
  screen.press_in(:pod_number, "\r")
  expect screen.shows("There's no number left")
  screen.fill([(:pod_number, "7")])
  expect screen.shows("Saved pod 7.")
}

// The numbers are small, so that they often clash.
type Tag = Int where 0 <= it <= 12
type Act = give(Tag) | leave_blank | delete(u8) | undo | reopen
type Acts = List<Act> where it.size <= 16

test "a number is accepted just if no pod has had it, and no other pod's record changes" (
  acts: Acts,
) {
  // This has every number that a pod has had, after each change that can still be undone.
  var history: List<List<Int>> = [[1, 2, 3, 4]], screen = Driver.new()
  for act in acts {
    (used, before) = (copy history[history.size - 1], saved_records())
    match act {
      :give(_) | :leave_blank => {
        number = if act is :give(tag) { tag } else { (used.max() else 0) + 1 }
        screen.press("1p")
        typed: Text = if act is :give(_) { "{number}" } else { "" }
        screen.fill([(:pod_number, typed)])
        if number == 0 or used.has(number) {
          expect screen.app.dialog is not none and saved_records() == before
          screen.press("\x1b")
          continue
        }

        pods = saved_records().pods
        expect pods[..pods.size - 1] == before.pods
        expect pods[pods.size - 1].number == PodNumber(u32(number))
        history.push(used + [number])
      }
      :delete(row) => {
        if before.pods.is_empty() { continue }
        screen.press("4{home}{down.repeat(Int(row % 6))}d\r")
        history.push(used)
      }
      :undo => {
        screen.press("u")
        if history.size > 1 { _ = history.pop() }
      }
      :reopen => (history, screen) = ([used], Driver.new())
    }
  }
}

test "a deleted pod's number isn't used again, but an undone pollination's is" {
  var screen = Driver.new()
  screen.press("4{down}d")
  expect screen.shows("Delete the record of pod 4?")
  screen.press("\r")

  screen = Driver.new()
  parents = [(Field.seed, "mandai"), (Field.pollen, "joaquim")]
  screen.press("4a")
  screen.fill(parents)
  expect screen.shows("Saved pod 5.")
  screen.press("ua")
  screen.fill(parents)
  expect screen.shows("Saved pod 5.")
  screen.press("d\r".repeat(4))
  expect screen.app.collection().records.pods.is_empty()
  screen.press("a")
  screen.fill(parents)
  expect screen.shows("Saved pod 6.")
}

type Chore = pollinate | delete(u8) | mark_failed(u8) | undo | reopen
type Chores = List<Chore> where it.size <= 20

test "a new pod comes after every pod that there has been, unless that one was undone" (
  chores: Chores,
) {
  // This has the highest number so far, after each change that can still be undone.
  var highest: List<Int> = [4], screen = Driver.new()
  for chore in chores {
    so_far = highest[highest.size - 1]
    match chore {
      :pollinate => {
        screen.press("1p\r")
        expect screen.shows("Saved pod {so_far + 1}.")
        highest.push(so_far + 1)
      }
      :delete(row) | :mark_failed(row) => {
        if screen.app.collection().records.pods.is_empty() { continue }
        key = if chore is :delete(_) { "d\r" } else { "f" }
        screen.press("4{home}{down.repeat(Int(row % 6))}{key}")
        highest.push(so_far)
      }
      :undo => {
        screen.press("u")
        if highest.size > 1 { _ = highest.pop() }
      }
      :reopen => (highest, screen) = ([so_far], Driver.new())
    }
  }
}
