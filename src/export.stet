// The files that are made from the records.
import time { Date }
import ./calendar
import ./collection { Collection }
import ./labels

// They're written in this order.
pub table Export | file_name: Str {
  calendar       | "pods.ics"
  labels         | "labels.html"
}

// A save to such a path refuses a link, which might lead to the records.
pub fn Export.path(self, folder: Path) -> Path {
  folder.inside(@file_name) else panic("the folder has a name, since it has been opened")
}

pub fn Export.render(self, collection: Collection, today: Date, now: Moment) -> Text {
  match self {
    :calendar => calendar.render(collection, today, now)
    :labels => labels.render(collection).into_text()
  }
}
