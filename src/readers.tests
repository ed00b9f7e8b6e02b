// Reads calendars and fractions back from their text, with none of the code that writes them.
import time { Date }
import ./pod { Pod }

// `day` is as the file has it, such as "20270108".
pub data CalendarEvent { uid: Text, day: Text, summary: Text }

pub fn calendar_day(date: Date) -> Text { "{date}".replace("-", "") }

pub fn read_events(calendar: Str) -> List<CalendarEvent> {
  unfolded = calendar.replace("\r\n ", "")
  unfolded.split_text("\r\nBEGIN:VEVENT").list()[1..].map(event => CalendarEvent {
    uid: property(event, "UID:"),
    day: property(event, "DTSTART;VALUE=DATE:"),
    summary: property(event, "SUMMARY:"),
  })
}

fn property(event: Str, prefix: Str) -> Text {
  values = event.lines().filter_map(line => line.strip_prefix(prefix))
  [value] = values else panic("there isn't just one {prefix} in {event}")
  value
}

// The pod and the question, as in "3 is it ripe?", or none if the event isn't a pod's.
pub fn CalendarEvent.pod_check(self) -> Text? {
  rest = try @summary.strip_prefix("Pod ")
  "{rest.cut(' ').0}{rest.cut_last(':').1 else ""}"
}

// Whether the events have just the checks that are left on these pods.
pub fn lists_checks(events: [CalendarEvent], pods: [Pod]) -> Bool {
  var expected = List<Text>()
  for pod in pods {
    if pod.status is :pollinated {
      expected.push("{calendar_day(pod.first_check)} {pod.number} has it set?")
    }

    if pod.status is :pollinated | :swelling {
      expected.push("{calendar_day(pod.ripe)} {pod.number} is it ripe?")
    }
  }

  found = events.filter_map(event => "{event.day} {try event.pod_check()}")
  found.sorted() == expected.sorted()
}

// Reads "3/8" or "1". A float is exact for the few generations that tests have.
pub fn read_fraction(text: Str) -> F64? {
  (above, below) = text.cut('/')
  (try above.to_float()) / (try (below else "1").to_float())
}
