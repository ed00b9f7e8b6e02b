import ./fixtures { day, id, lists_checks, sample, wild }
import ./plant { Name, Plant }
import ./pod { PodNumber }
import ./records { Records }

test "the calendar has the checks that are left on each pod, by date" {
  lines = render(sample(), day("2027-01-08").start_of_day() + 1500ms).lines()
  expect lines[3..10].join("\n") == """
    BEGIN:VEVENT
    UID:orchid-pod-3-ripeness
    DTSTAMP:20270108T000001Z
    DTSTART;VALUE=DATE:20270104
    SUMMARY:Pod 3 on V. dearei: is it ripe?
    DESCRIPTION:V. dearei × V. sanderiana\\, pollinated on 2026-09-06
    END:VEVENT
    """
  expect lines.filter_map(line => line.strip_prefix("DTSTART;VALUE=DATE:")).join(" ")
    == "20270104 20270116 20270502"
}

test "the file has each check of any pods, whatever their plant is called" (
  drawn: List<Pod>,
  name: Name,
) {
  pods = List.filled_by(drawn.size, at => {
    Pod { ..drawn[at], number: PodNumber(u32(at)), seed_parent: id(1), pollen_parent: id(1) }
  })

  plant = Plant { ..wild(1, "A"), name }
  file = render(Collection.of(Records { plants: [plant], pods }), Moment.epoch())
  expect lists_checks(file, pods)

  // A calendar app keeps only one of the events that share an id.
  ids = file.lines().filter(line => line.starts_with("UID:"))
  expect Set.of(ids).size == file.lines().count(line => line == "BEGIN:VEVENT")
}

// Each event's UID, and which pod and check it's for.
fn identities(pod: Pod) -> List<(Text, Text)> {
  plants = Set.of([pod.seed_parent, pod.pollen_parent]).keys().map(id => wild(Int(u32(id)), "A"))
  file = render(Collection.of(Records { plants, pods: [pod] }), Moment.epoch())
  var found = List<(Text, Text)>(), uid = ""
  for line in file.lines() {
    if line.starts_with("UID:") { uid = line }
    if line.starts_with("SUMMARY:") {
      found.push((uid, "{pod.number}{line.cut_last(':').1 else ""}"))
    }
  }

  found
}

test "two events have the same id just if they're the same check of the same pod" (
  pod: Pod,
  other: Pod,
  is_correction: Bool,
) {
  later = if is_correction { Pod { ..other, number: pod.number } } else { other }
  for (uid, check) in identities(Pod { ..pod, status: :pollinated }) {
    for (later_uid, later_check) in identities(later) {
      expect (uid == later_uid) == (check == later_check)
    }
  }
}

test "a name can't break out of its line" {
  expect escape("a;b,c\\\nEND") == `a\;b\,c\\` + "\u{fffd}END"
}

test "a folded line is short, and unfolds to what it was" (extra: u8) {
  line = "x".repeat(Int(extra)) + "卓锦万代兰".repeat(12)
  expect fold(line).lines().all(part => part.size <= 75)
  expect fold(line).replace("\r\n ", "") == "{line}\r\n"
}
