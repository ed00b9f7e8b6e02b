# Notes

## Open questions
None.

## Rules that must always hold
1. An orchid's ancestry adds up to exactly one, and half of it comes from each parent.
2. Parentage that I don't know is one share of its own, wherever an ancestry is shown, and is never
   spread among the species.
3. No plant becomes its own ancestor, however I correct my records.
4. A cross is suggested only when both plants flower in the same month, or I have pollen that's
   within the keeping time I stated, both today and on the day I'd use it.
5. Every pod that's still on a plant is in my calendar.
6. What the screen shows as recorded has been saved, and a file that can't be read is left alone.
7. The labels on disk match my records, or the screen says that they don't.
8. A pod's number never comes to mean another pod, unless I undo that pollination.
9. If I store pollen on any day of a window, with its plant's figure, the table then suggests that
   cross by the promised day.
10. Pollen that I haven't collected never makes a cross suggested.
11. Entering a new pollination never changes or replaces another pod's record.
12. A new pod is saved under the number that I gave, or isn't saved at all.
13. No key that I press in a form changes a record, until I accept the form.
14. A new pod or packet never gets another plant's days by itself.
15. Opening a folder without its records destroys nothing in it.

## Other rules
- A plant is in flower for the whole of each month that's listed, every year. Today is the
  computer's local date, unless `--today` gives another.
- The rows are the plants that she grows. The columns are those, and any other plant that has a
  packet of pollen on record. A plant may be crossed with itself.
- A suggestion is for the earliest day. Fresh pollen wins a tie, and then the packet that runs out
  first.
- A cross isn't suggested while its pod is on the plant, once it has given seed, or after three
  failures. The reverse cross is judged by itself.
- Flowering is said not to overlap only if both parents have months on record. Otherwise the reason
  names the parent that has none, the seed parent first, unless the pollen parent has a packet or
  isn't grown.
- The table doesn't know which genera can cross, and shows close kinship without ruling it out.
- She states a keeping time for each packet, and it has to last until the day of use.
- Pollen that keeps for N days is good from the day it's collected through the Nth day after.
  Pollinating doesn't use a packet up, so she deletes it when it's empty.
- A plant's *figure* is how many days its pollen keeps. It may be blank, and the plan never guesses
  it. Changing it alters no packet.
- Any cross can be marked as wanted, and its reverse is a separate one. A mark is saved and undone
  like any change, and stays until she removes it. An old file has no marks and no figures.
- A cross's next step is the first of these that applies:
  1. None, if its pod is on the plant, it has given seed or failed three times, or she doesn't grow
     the seed parent. The first of those is given as the reason.
  2. Collect, if pollen that's collected today or later, from a grown plant in flower, would last by
     its figure until a day of use that's sooner than the table suggests, or the table suggests
     nothing. The day of use is the earliest. The window is those days of the pollen parent's last
     flowering month before it that aren't past, and whose pollen would last.
  3. Pollinate, on the day and with the pollen that the table suggests.
  4. None, with the table's reason, and the fewest days that would do if only the figure is missing
     or too short.
- A leap day counts. Where it makes the figure a day too short, the window is a year later, and the
  fewest days are those of a year without one.
- A cell with no chance shows `○` and the month of use if its step is to collect, but isn't a
  suggestion. Any cross's summary and full report give its window, or its fewest days.
- The plan is in order of the step's first day, the seed parent's name and the pollen parent's.
  Crosses with no step come last. The selection stays with its cross when the order changes.
- Enter in the plan opens the step's form dated today, even before the step's first day. `d` unmarks
  without asking.
- The calendar has an all-day event on the first day of each wanted cross's step, as of the day that
  it's written. It isn't written again just because the date has changed.
- A cross's event keeps one UID through any step or renaming, and no other event has it. So the id
  of a plant that has been in a wanted cross isn't used again, unless she undoes the marking.
- Two collections can't share a calendar, since they may have the same UIDs.
- Any pollination can be recorded, suggested or not, and each counts as one attempt. Neither it nor
  a packet can be dated in the future.
- A pod needs a pollen parent on record. If she uses one stand-in plant for several pods, their
  seedlings are shown as related.
- A new pod is offered the number after the highest that any pod has had, and blank means that one.
  That's kept in collection.json, so restoring a backup puts it back too. A file that doesn't give
  it goes on from its highest pod.
- She may type another number, from 1 to 999999, in digits alone. Leading zeros and spaces around it
  don't count. The offered one is accepted whatever its size. Editing a pod can't change its number.
- A number that another pod has is refused, whatever its outcome, and the refusal names its cross. A
  deleted pod's is refused too, even if she deleted the pod to free it.
- Below the highest number, only those that she skipped in the form are free, and collection.json
  lists them. Any other gap counts as a deleted pod's, as in an old file, whose pods were numbered
  in turn, or below a pod that was added by hand.
- A pod is checked twice: for setting, and for ripeness. The form offers 14 days for the first. A
  check stays due until she records what she found.
- A new pod's form shows and saves the ripening time of the last entered pod of the seed parent that
  it names at that moment, or else 120. A new packet's has its plant's figure, or else that plant's
  last packet's days, or else a blank. While a form names no single plant, it has 120 or a blank.
- Once she has typed or deleted something in those days, they're hers, even if they come out the
  same, and changing the plant leaves them alone. Moving the cursor doesn't count. A saved pod or
  packet keeps its days when its plant is changed.
- If a change is reported as not saved, the earlier records are written back. Should the disk fail
  then too, the file holds the records from either before or after that change.
- A change is saved even if the calendar or the labels can't be written. Rule 5 then lapses for
  pods.ics, and every page names each file that's behind until it has been written.
- The records are saved first, then the calendar, and then the labels. If the program stops in
  between, those two catch up when the collection is next opened. An edit made by hand to either
  isn't noticed, and is overwritten.
- A change to 3,000 plants with 500 marks takes under a second.
- pods.ics and labels.html aren't written through a symbolic link.
- Kinship is the coefficient of kinship, which is the seedlings' inbreeding coefficient. Wild plants,
  even of one species, and unknown parents count as unrelated.
- Fractions are exact. Percentages are rounded, so they may not add up to 100.
- Where an ancestry doesn't fit, the smallest species are pooled in one share. If that isn't enough,
  the Plants page's panel grows, up to twelve rows, and the unknown share's line in the table's
  summary wraps, up to four. Past that, a percentage takes the fraction's place. A label and the
  full report list every share exactly.
- A plant is a wild species or has parents, but not both. With neither, it's wholly unknown.
- A species that's just the word "unknown", in any case or spacing, counts as blank, whether it's
  typed or already saved. Any other text is a species.
- In a form, part of a name stands for the one plant that has it. The form shows which, and doesn't
  ask her to confirm. The word "unknown" counts as blank, unless it's a plant's whole name.
- Alt with a key never changes a record, closes a form or a box, or quits. In a field it may move or
  delete by words.
- Typing replaces a number or a date each time that she comes to its field, even one that she typed.
  A key that the field ignores doesn't start an edit. Flowering months count as words.
- No two plants share a name, whatever the case. Species names that differ only in case or spacing
  are one species.
- A plant can't be deleted while a plant, a pod, a packet or a wanted cross refers to it.
- There's a label for each plant that she grows, and for each pod that hasn't failed.
- Undo goes back as far as the start of the session, and selects the record that it puts back.
- Without collection.json, opening is refused if labels.html or pods.ics is a file that can't be
  read, or that differs at all from an empty collection's. A folder or a link there doesn't count,
  since it's never written over.
- Only one copy of the program can have a folder open. If collection.json comes to hold other
  records while it's open, or can't be read, changes and undo are refused until she opens it again.
  Until then, the labels and the calendar go by the records on the screen. If the file is deleted,
  the next change writes hers back.
