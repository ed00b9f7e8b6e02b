// The keys, and how to read the table.
import extra/term_ui as ui
import ./styles

const marks = """
  ● now   suggested, with fresh pollen     pod   a pod is on the plant
  ◆ Mar   suggested, with stored pollen  ✓seed   it has given seed
  ●!now   suggested, but it has failed   ✗fail   it has failed three times
  ·       no pollen when it's needed       25%   the parents' kinship
  ○ Mar   possible if you collect pollen     ★   a cross that you want
  """

const kinship = """
  Kinship is how inbred the seedlings would be: 50% for a plant with itself,
  25% for siblings or a parent and its offspring, and 12.5% for half siblings.
  """

const table_keys = """
  arrows or h j k l  move      PgUp PgDn [ ]  move by a screenful
  n  the row's next suggestion     r  the reverse cross     /  find by name
  p  enter a pollination           s  store the pollen parent's pollen
  m  mark or unmark a wanted cross. The plan (5) lists each one's next step:
     there, Enter records the step and d unmarks the cross.
  a  add a plant               Enter  every share, forebear and attempt
  """

const other_keys = """
  1 2 3 4 5  open a page   u  undo     q  quit (each change is saved at once)
  w  write the labels (labels.html) and calendar (pods.ics), as each change does
  """

pub fn show() {
  ui.scroll("help", () => {
    section("In the table", "{marks}\n\n{kinship}")
    section("Keys in the table", table_keys)
    section("Keys on every page", other_keys)
  })
}

fn section(title: Str, body: Str) {
  ui.text("\n{title}", style: styles.heading)
  ui.text(body)
}
