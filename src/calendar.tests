import ./fixtures { cross, day, flowering, id, sample, wild }
import ./plant { Name, Plant }
import ./pod { PodNumber }
import ./readers { CalendarEvent, lists_checks, read_events }
import ./records { Records }

const today = Date { year: 2027, month: 1, day: 8 }

test "the calendar has the checks that are left on each pod, by date" {
  file = render(sample(), today, today.start_of_day() + 1500ms)
  expect file.lines()[3..10].join("\n") == """
    BEGIN:VEVENT
    UID:orchid-pod-3-ripeness
    DTSTAMP:20270108T000001Z
    DTSTART;VALUE=DATE:20270104
    SUMMARY:Pod 3 on V. dearei: is it ripe?
    DESCRIPTION:V. dearei × V. sanderiana\\, pollinated on 2026-09-06
    END:VEVENT
    """
  expect read_events(file).map(event => event.day) == ["20270104", "20270116", "20270502"]
}

test "the file has each check of any pods, whatever their plant is called" (
  drawn: List<Pod>,
  name: Name,
) {
  pods = List.filled_by(drawn.size, at => {
    Pod { ..drawn[at], number: PodNumber(u32(at)), seed_parent: id(1), pollen_parent: id(1) }
  })

  plant = Plant { ..wild(1, "A"), name }
  file = render(Collection.of(Records { plants: [plant], pods }), today, Moment.epoch())
  found = read_events(file)
  expect lists_checks(found, pods)

  // A calendar app keeps only one of the events that share an id.
  expect Set.of(found.map(event => event.uid)).size == found.size
}

fn events_of_pod(pod: Pod) -> List<CalendarEvent> {
  plants = Set.of([pod.seed_parent, pod.pollen_parent]).keys().map(id => wild(Int(u32(id)), "A"))
  read_events(render(Collection.of(Records { plants, pods: [pod] }), today, Moment.epoch()))
}

test "two events have the same id just if they're the same check of the same pod" (
  pod: Pod,
  other: Pod,
  is_correction: Bool,
) {
  later = if is_correction { Pod { ..other, number: pod.number } } else { other }
  for first in events_of_pod(Pod { ..pod, status: :pollinated }) {
    for second in events_of_pod(later) {
      expect (first.uid == second.uid) == (first.pod_check() == second.pod_check())
    }
  }
}

test "a wanted cross's event names both plants and the step, with its dates" {
  plants = [flowering(1, "Mar"), Plant { ..flowering(2, "Feb"), keeping_days: 10 }]
  records = Records { plants, wanted: [cross(1, 1), cross(1, 2), cross(2, 1)] }
  lines = render(Collection.of(records), today, Moment.epoch()).replace("\r\n ", "").lines()
  expect lines[3..].join("\n") == """
    BEGIN:VEVENT
    UID:orchid-cross-1-2
    DTSTAMP:19700101T000000Z
    DTSTART;VALUE=DATE:20270219
    SUMMARY:Collect pollen for Plant 1 × Plant 2
    DESCRIPTION:Plant 1 × Plant 2: Collect pollen from 2027-02-19 to 2027-02-28\\, for use on 2027-03-01
    END:VEVENT
    BEGIN:VEVENT
    UID:orchid-cross-1-1
    DTSTAMP:19700101T000000Z
    DTSTART;VALUE=DATE:20270301
    SUMMARY:Pollinate Plant 1 × Plant 1
    DESCRIPTION:Plant 1 × Plant 1: Pollinate on 2027-03-01\\, with fresh pollen
    END:VEVENT
    END:VCALENDAR
    """
}

test "marks leave the pods' events alone, and no two events share an id" {
  var records = sample().records
  records.plants += [flowering(11, "all year"), flowering(12, "all year")]
  for edit plant in records.plants { plant.keeping_days = 365 }
  ids = records.plants.map(plant => plant.id)
  records.wanted = ids.flat_map(seed => ids.map(pollen => Cross { seed, pollen }))

  file = render(Collection.of(records), today, Moment.epoch())
  expect file.starts_with(render(sample(), today, Moment.epoch()).trim_suffix("END:VCALENDAR\r\n"))

  // Nine plants are grown. Two of their crosses have a pod on the plant, and one has given seed.
  uids = read_events(file).map(event => event.uid)
  expect uids.size == 3 + 9 * 9 - 3 and Set.of(uids).size == uids.size
}

test "a name can't break out of its line" {
  expect escape("a;b,c\\\nEND") == `a\;b\,c\\` + "\u{fffd}END"
}

test "a folded line is short, and unfolds to what it was" (extra: u8) {
  line = "x".repeat(Int(extra)) + "卓锦万代兰".repeat(12)
  expect fold(line).lines().all(part => part.size <= 75)
  expect fold(line).replace("\r\n ", "") == "{line}\r\n"
}
