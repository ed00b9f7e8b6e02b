// The pods to check, as an iCalendar file (RFC 5545) that a phone's calendar can import.
import printf
import zone
import ./collection { Collection }
import ./pod { Check, Pod }

const max_line_bytes = 75

data Event { pod: Pod, check: Check }

// Returns the checks that are left on these pods, by date.
fn events(pods: [Pod]) -> List<Event> {
  claim every event: Event {
    result.has(event) == (pods.has(event.pod) and event.pod.awaits(event.check))
  }

  // No pod is left to split open unseen, and she isn't sent to one that has gone.
  claim every pod in pods {
    if pod.status is :pollinated | :swelling {
      result.has(Event { pod, check: Check { date: pod.ripe, purpose: :ripeness } })
    }
  }

  claim every event in result { event.pod.status is :pollinated | :swelling }

  pods
    .flat_map(pod => pod.checks().map(check => Event { pod, check }))
    .sorted_by(event => event.check.date)
}

pub fn render(collection: Collection, now: Moment) -> Text {
  var lines: List<Text> = ["BEGIN:VCALENDAR", "VERSION:2.0", "PRODID:-//Orchid Crossing Table//EN"]
  for event in events(collection.records.pods) {
    lines += event_lines(event.pod, event.check, collection, now)
  }

  lines.push("END:VCALENDAR")
  lines.map(line => fold(line)).join("")
}

// An event with a date and no end lasts all that day.
fn event_lines(pod: Pod, check: Check, collection: Collection, now: Moment) -> List<Text> {
  summary = "Pod {pod.number} on {collection.name(pod.seed_parent)}: {check.purpose.question}"
  cross = collection.cross_name(pod.seed_parent, pod.pollen_parent)
  [
    "BEGIN:VEVENT",
    // Nothing in this can be corrected, so importing again replaces an event and doesn't add one.
    "UID:orchid-pod-{pod.number}-{check.purpose.name}",
    "DTSTAMP:{zone.Zone.new_utc().format("%Y%m%dT%H%M%SZ", now)}",
    "DTSTART;VALUE=DATE:{"{check.date}".replace("-", "")}",
    "SUMMARY:{escape(summary)}",
    "DESCRIPTION:{escape("{cross}, pollinated on {pod.pollinated}")}",
    "END:VEVENT",
  ]
}

fn escape(text: Str) -> Text {
  printf.replace_control_chars(text).replace(`\`, `\\`).replace(";", `\;`).replace(",", `\,`)
}

// A long line carries on after a line break and a space.
fn fold(line: Str) -> Text {
  var folded = "", used = 0
  for char in line.chars {
    if used + char.utf8_size() > max_line_bytes {
      folded.add("\r\n ")
      used = 1
    }

    folded.push_char(char)
    used += char.utf8_size()
  }

  folded + "\r\n"
}
