// The pods to check and the plan's steps, as an iCalendar file (RFC 5545) that a phone's calendar
// can import.
import printf
import time { Date }
import zone
import ./collection { Collection }
import ./plan { Action }
import ./plant { Cross }
import ./pod { Check, Pod }

const max_line_bytes = 75

data Event { pod: Pod, check: Check }

// Returns the checks that are left on these pods, by date.
fn events(pods: [Pod]) -> List<Event> {
  claim every event: Event {
    result.has(event) == (pods.has(event.pod) and event.pod.awaits(event.check))
  }

  // No pod is left to split open unseen, and she isn't sent to one that has gone.
  claim every pod in pods {
    if pod.status is :pollinated | :swelling {
      result.has(Event { pod, check: Check { date: pod.ripe, purpose: :ripeness } })
    }
  }

  claim every event in result { event.pod.status is :pollinated | :swelling }

  pods
    .flat_map(pod => pod.checks().map(check => Event { pod, check }))
    .sorted_by(event => event.check.date)
}

pub fn render(collection: Collection, today: Date, now: Moment) -> Text {
  var lines: List<Text> = ["BEGIN:VCALENDAR", "VERSION:2.0", "PRODID:-//Orchid Crossing Table//EN"]
  for event in events(collection.records.pods) {
    lines += check_lines(event.pod, event.check, collection, now)
  }

  for entry in collection.plan(today) {
    if entry.step is :act(action) { lines += step_lines(entry.cross, action, collection, now) }
  }

  lines.push("END:VCALENDAR")
  lines.map(line => fold(line)).join("")
}

fn check_lines(pod: Pod, check: Check, collection: Collection, now: Moment) -> List<Text> {
  summary = "Pod {pod.number} on {collection.name(pod.seed_parent)}: {check.purpose.question}"
  cross = collection.cross_name(pod.cross())
  uid = "orchid-pod-{pod.number}-{check.purpose.name}"
  event_lines(uid, check.date, summary, "{cross}, pollinated on {pod.pollinated}", now)
}

fn step_lines(cross: Cross, action: Action, collection: Collection, now: Moment) -> List<Text> {
  name = collection.cross_name(cross)
  summary = match action {
    :collect(_) => "Collect pollen for {name}"
    :pollinate(_) => "Pollinate {name}"
  }

  uid = "orchid-cross-{cross.seed}-{cross.pollen}"
  event_lines(uid, action.first_day(), summary, "{name}: {action}", now)
}

// An event with a date and no end lasts all that day. Nothing in `uid` may be open to correction,
// so that importing again replaces an event and doesn't add one.
fn event_lines(uid: Str, date: Date, summary: Str, description: Str, now: Moment) -> List<Text> {
  [
    "BEGIN:VEVENT",
    "UID:{uid}",
    "DTSTAMP:{zone.Zone.new_utc().format("%Y%m%dT%H%M%SZ", now)}",
    "DTSTART;VALUE=DATE:{"{date}".replace("-", "")}",
    "SUMMARY:{escape(summary)}",
    "DESCRIPTION:{escape(description)}",
    "END:VEVENT",
  ]
}

fn escape(text: Str) -> Text {
  printf.replace_control_chars(text).replace(`\`, `\\`).replace(";", `\;`).replace(",", `\,`)
}

// A long line carries on after a line break and a space.
fn fold(line: Str) -> Text {
  var folded = "", used = 0
  for char in line.chars {
    if used + char.utf8_size() > max_line_bytes {
      folded.add("\r\n ")
      used = 1
    }

    folded.push_char(char)
    used += char.utf8_size()
  }

  folded + "\r\n"
}
