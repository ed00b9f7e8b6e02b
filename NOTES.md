# Notes

## Open questions
None.

## Rules that must always hold
1. An orchid's ancestry adds up to exactly one, and half of it comes from each parent. Parentage
   that I don't know is one share of its own, wherever an ancestry is shown, and is never spread
   among the species.
2. No plant becomes its own ancestor, however I correct my records.
3. A cross is suggested only when both plants flower in the same month, or I've already collected
   pollen that's within the keeping time I stated, both today and on the day I'd use it.
4. If I store pollen on any day of a window, with its plant's figure, the table then suggests that
   cross by the promised day.
5. Every pod that's still on a plant is in my calendar, and the labels on disk match my records, or
   the screen says which file is behind.
6. What the screen shows as recorded has been saved. A file that can't be read is left alone, and
   opening a folder without its records destroys nothing in it.
7. A new pod is saved under the number that I gave, or isn't saved at all, and never changes or
   replaces another pod's record. Its number never comes to mean another pod, unless I undo that
   pollination.
8. No key that I press in a form changes a record, until I accept the form.
9. A new pod or packet never gets another plant's days by itself.

## Other rules

### Plants and ancestry
- A plant is a wild species or has parents, but not both. With neither, it's wholly unknown.
- No two plants share a name, whatever the case. Species that differ only in case or spacing are one
  species, and one that's just the word "unknown" counts as blank, whether it's typed or saved.
- A plant can't be deleted while a plant, a pod, a packet or a wanted cross refers to it.
- Fractions are exact. Percentages are rounded, so they may not add up to 100.
- Where an ancestry doesn't fit, the smallest species are pooled in one share. If that isn't enough,
  the Plants page's panel grows, up to twelve rows, and the unknown share's line in the table's
  summary wraps, up to four. Past that, a percentage takes the fraction's place. A label and the
  full report list every share exactly.
- Kinship is the coefficient of kinship. Wild plants, even of one species, and unknown parents count
  as unrelated.

### The table
- The rows are the plants that she grows. The columns are those, and any other plant that has a
  packet of pollen on record. A plant may be crossed with itself, and a reverse cross is judged and
  marked separately.
- A plant that she grows is in flower for the whole of each month that's listed, every year.
- Pollen that keeps for N days is good from the day it's collected through the Nth day after.
  Pollinating doesn't use a packet up, so she deletes it when it's empty.
- A suggestion is for the earliest day. Fresh pollen wins a tie, and then the packet that runs out
  first.
- Flowering is said not to overlap only if both parents have months on record. Otherwise the reason
  names the parent that has none, the seed parent first, unless the pollen parent has a packet or
  isn't grown.
- The table doesn't know which genera can cross, and shows close kinship without ruling it out.

### The plan
- A plant's figure may be blank, and the plan never guesses it. Changing it alters no packet.
- Any cross can be marked. A mark is saved and undone like any change, and stays until she removes
  it. An old file has no marks and no figures.
- A cross's next step is the first of these that applies:
  1. None, if its pod is on the plant, it has given seed or failed three times, or she doesn't grow
     the seed parent. The first of those is given as the reason.
  2. Collect, if pollen that's collected today or later, from a grown plant in flower, would last by
     its figure until a day of use that's sooner than the table suggests, or the table suggests
     nothing. The day of use is the earliest. The window is those days of the pollen parent's last
     flowering month before it that aren't past, and whose pollen would last.
  3. Pollinate, on the day and with the pollen that the table suggests.
  4. None, with the table's reason, and the fewest days that would do if only the figure is missing
     or too short.
- A leap day counts. Where it makes the figure a day too short, the window is a year later, and the
  fewest days are those of a year without one.
- Any cross's summary and full report give its window, or its fewest days, whether it's marked or not.
- The plan is in order of the step's first day, the seed parent's name and the pollen parent's.
  Crosses with no step come last. The selection stays with its cross when the order changes.
- Enter in the plan opens the step's form dated today, even before the step's first day. `d` unmarks
  without asking.

### Pods
- Any pollination can be recorded, suggested or not, and each counts as one attempt. Neither it nor
  a packet can be dated in the future.
- A pod needs a pollen parent on record. If she uses one stand-in plant for several pods, their
  seedlings are shown as related.
- A pod is checked twice: for setting, and for ripeness. The form offers 14 days for the first. A
  check stays due until she records what she found.
- A new pod may have the next number, whatever its size, or any from 1 to 999999 that isn't used.
  Editing a pod can't change its number.
  - The next number is the one after the highest that any pod has had, and a blank means that one.
    Any other is typed in digits alone, where leading zeros and spaces around it don't count.
  - Every number up to the highest is used, except those that she skipped in the form and hasn't
    given since. So a gap in an old file, or below a pod that was added by hand, counts as a deleted
    pod's. If another pod has the number, whatever its outcome, the refusal names its cross.
  - collection.json keeps the highest and the skipped numbers, so restoring a backup puts them back
    too. A file that doesn't give them goes on from its highest pod.

### Forms and keys
- Part of a name stands for the one plant that has it. The form shows which, and doesn't ask her to
  confirm. The word "unknown" counts as blank, unless it's a plant's whole name.
- The first thing that she types or pastes replaces a number or a date, each time that she comes to
  its field. After a key that moves the cursor or deletes, it edits instead. A key that the field
  ignores doesn't start an edit, and flowering months count as words.
- A new pod or packet is offered the days of the plant that its form names at that moment.
  - A pod's are the ripening time of its seed parent's last entered pod, or else 120. A packet's are
    its plant's figure, or else that plant's last packet's days, or else a blank. While the form
    names no single plant, they're 120 or a blank.
  - Once she has typed or deleted in them, they're hers, even if they come out the same. Moving the
    cursor doesn't count. Days that are hers, or are saved, stay when the plant is changed.
- Alt with a key never changes a record, closes a form or a box, or quits. In a field, Alt-B and
  Alt-F move by words, and Alt-D and Alt-Backspace delete them.
- Undo goes back as far as the start of the session, and selects the record that it puts back.

### Files
- A change saves the records first, then the calendar, and then the labels.
  - If it's reported as not saved, the earlier records are written back. Should the disk fail then
    too, the file holds the records from either before or after that change.
  - If the program stops between the files, the last two catch up when the collection is next
    opened. An edit made by hand to either isn't noticed, and is overwritten. Neither is written
    through a symbolic link.
- Only one copy of the program can have a folder open. If collection.json comes to hold other
  records while it's open, or can't be read, changes and undo are refused until she opens it again.
  Until then, the labels and the calendar go by the records on the screen. If the file is deleted,
  the next change writes hers back.
- Without collection.json, a labels.html or pods.ics that can't be read stops the opening too. A
  folder or a link there doesn't, since it's never written over.
- There's a label for each plant that she grows, and for each pod that hasn't failed.
- A wanted cross's event lasts all of its step's first day, and no other event has its UID. So the
  id of a plant that has been in a wanted cross isn't used again, unless she undoes the marking. Two
  collections may have the same UIDs.
