# Orchid Crossing Table

A full-screen terminal program for an orchid collector. It sets her seed parents against her pollen
parents, and shows when each cross can be made, what fraction of it would come from each wild
species, and how closely the two plants are related. It also plans the crosses that she wants, and
says when to collect their pollen.

```text
1 Crosses 2 Plants 3 Pollen 4 Pods 5 Plan ? Help      1 pod to check  2027-01-08
pollen parent → 1/7     Mandai     Pda.       Ple.       Ple.       Ple.
seed parent ↓ 2/7       Pink       Tan Chay … hookeriana Miss Joaq… teres
Mandai Pink             ● now 50%  ● now  3%  ● now 13%  ● now 25%  ● May 13%
Pda. Tan Chay Yan       ● now  3%  ● now 50%  ● now      ●!now  6%  ·     13%
Ple. hookeriana           pod 13%  ● now      ● now 50%  ● now 25%  ● Mar
Ple. Miss Joaquim       ● now 25%  ● now  6%  ● now 25%  ● now 50%  ● Mar 25%
Ple. teres              ● May 13%  ·     13%  ● Mar      ● Mar 25%  ● Mar 50%
V. dearei               ·          ● Jul 25%  ·          ● Jul      ·
V. sanderiana           ·          ·          ·          ● Sep      ·
● fresh  ◆ stored  ○ collect  ! failed  · no chance  ★ wanted (m)  % kinship
╭ Pda. Tan Chay Yan × Mandai Pink ─────────────────────────────────────────────╮
│ Suggested now, with fresh pollen.                                            │
│                                                                              │
│    1/4    25%  Papilionanthe teres                   J F M A M J J A S O N D │
│    1/4    25%  Vanda dearei                     seed ● ● · · · · ● ● · · · · │
│    1/8  12.5%  Papilionanthe hookeriana       pollen ● · · · ● · · · · · ● ● │
│    1/8  12.5%  Vanda insignis                                                │
│    1/4    25%  unknown parentage                                             │
│ Kinship 3.1%: relatives                                                      │
│ Shared forebears: Ple. teres                                                 │
│ Attempts: none                                                               │
╰──────────────────────────────────────────────────────────────────────────────╯
p pollinate  s store pollen  enter more  n next  / find  w write  u undo  q quit
```

## Running it

    stet build
    tmp/main ~/orchids

That starts an empty collection in a new folder. To try the sample that's shown above:

    cp -r sample tmp/sample
    tmp/main tmp/sample --today 2027-01-08

Move with the arrows, and press `?` for the keys and marks. Pages 2 to 4 list the plants, the stored
pollen and the pods. Add a forebear or a friend's plant like any other, with "Grown" turned off.

When you move to a field for a number or a date, the first thing that you type or paste replaces
what's there. To edit it instead, first press a key that moves the cursor or deletes. A new pod's
ripening time and a new packet's keeping time follow the plant that the form names, until you type
or delete in them.

Esc closes a form. In a field, Alt-B and Alt-F move by words, and Alt-D and Alt-Backspace delete
them. A terminal sends Alt as an Esc before the key, so Esc and a second key count as Alt with that
key if they come within 50 ms, or are both typed while the program is busy. The form then stays
open.

The last field of a new pollination's form is its pod number. It offers the next one, and you can
type the number on the flower's tag instead, from 1 to 999999, in any order. A number is refused if
another pod has it, or had it and was deleted. So take back a mistyped number with `u`, which frees
it, and not with `d`.

Press `m` in the table to mark a cross as wanted. Page 5 lists those crosses with their next steps:
to collect pollen within a window of days, or to pollinate. Enter there opens the step's form, and
`d` unmarks. For a window, the pollen parent needs a *figure*, which is the last field of its form:
how many days its pollen keeps. A cell that shows `○` isn't suggested, but collecting pollen would
make it possible in that month.

| File in the folder | What it is | When it's written |
|-|-|-|
| collection.json | the records | at each change |
| labels.html | pedigree labels, to print from a browser | on opening, at each change or undo, and on `w` |
| pods.ics | the pods to check and the plan's steps, to import into a calendar | the same |

If labels.html or pods.ics can't be written, the change is still saved and the other file is still
written. Every page then says which is out of date, until it has been written.

If collection.json is missing, and either of the other two differs from an empty collection's, the
program changes no file and exits with status 1. Put the records back, or move those two away to
start afresh.

A calendar app has its own copy, so import pods.ics again there. Each of a pod's two events keeps
its UID through any correction or undo, and a wanted cross's event through any step or renaming, so
an import can replace it. The steps are as of the day that the file was written. Finished checks and
crosses with no step are just left out of the file, and an import won't remove them. So import each
collection into a calendar of its own, which you can empty first.

## What's proved

The numbers are those of the rules in NOTES.md. A proof is about the calls that return, so none of
them rules out a crash.

**Ancestry (1).** An ancestry's fractions add up to exactly one, however deep the pedigree. A
wild plant is all one species, or all unknown if its species counts as blank. A bred plant, or a
proposed cross, has half from each of its recorded parents, and a missing parent's half is the
unknown share. A list of shares has each source once, with exactly its own fraction. A short list
may pool species in one row, but never the unknown share. Counting the word "unknown" as blank,
matching two spellings of a species, the order of the species, the pooled row's name, printing the
fractions and fitting them on the screen are only tested.

**Loops (2).** No plant in an open collection is its own ancestor. That's checked at each change and
when the file is read, and the check is proved to refuse only a flaw that's really there: a loop, a
repeated id or a parent that isn't on record. Records with none of those are accepted, unless two
plants share a name, two pods share a number, a cross is marked twice, or a pod, a packet or a mark
names no plant.

**Suggestions (3).** These hold for any two plants on record. Only a plant that she grows counts
as flowering.
- A cross is suggested only for a day on which the seed parent flowers, and either the pollen parent
  does too, or a packet of its pollen is within its keeping time both today and on that day. So
  a plant's figure, or pollen that she has yet to collect, never makes one suggested.
- If there's such a day, the cross is suggested for the earliest one, unless its pod is on the plant,
  it has given seed or it has failed three times. Then it's never suggested.
- The table's rows are the plants that she grows, and its columns are those and the plants whose
  pollen is stored.

The search for that day is also proved to prefer fresh pollen, and then the packet that runs out
first. Passing that choice of pollen on to the screen, putting the advice in the right cell, wording
it and finding today's date are only tested.

**The plan (4).** It lists each wanted cross once, with the step that NOTES.md gives it.
- The step is to collect just when pollen that keeps for the plant's figure would allow the cross
  sooner than the table suggests, or where the table finds no chance. No earlier day of use is
  missed, however far off it is.
- A window is exactly the days that aren't past, and whose pollen would last, in the pollen parent's
  last flowering month before the day of use.
- If she stores pollen on any of those days with the plant's figure, and the plants and pods stay as
  they are, then from that day through the promised one the table suggests the cross, for no later
  than it promised.
- Where the table finds no chance and the figure gives no window, the plan gives the shortest
  keeping time that would do, if any would.

The plan's order, its wording, filling in its forms, and the table's `○` and summary are only
tested.

**The calendar and the labels (5).**
- On opening and after each change or undo, pods.ics and labels.html have each been written from the
  open records, or else a problem has been noted. `w` tries both files, and reports success only if
  both were written.
- The checks that are listed for the calendar are just those that are left: the first check of each
  pod whose outcome is still "pollinated", and the ripening day of each that's on a plant.

What's in the two files is only tested: that every check and step gets its event, the UIDs, which
plants and pods get a label, and what it says. So is showing a problem on the screen.

**Saving (6).**
- The open records change only after those same records have been saved to collection.json in the
  open folder. That the file reads back the same is only tested.
- A change alters just the record or mark that it names, and undo puts back the records from before
  it. A change that fails leaves the open records as they were. That a form or a key asks for the
  change that she meant is only tested.
- The next plant's id is one that isn't in use, and wasn't in a cross that has been unmarked.
- If collection.json can't be read on opening, or its records are refused, no file is saved. Only a
  missing file counts as an empty collection.
- If it's missing, opening saves over no plain file unless it has just read those same bytes from
  it. That an empty collection does open, and the refusal's message and status, are only tested.
- The file is read again before each change or undo, and is saved over only if it still holds the
  open records, or has gone. What another program writes during the save itself can still be lost.

**Pod numbers (7).** A number counts as *used* if a pod has it, or had it and was deleted. So
does any other below the next number that she didn't skip in the form, such as a gap in an old file
or below a pod that was added by hand, even if no pod ever had it.
- If the form for a new pollination is accepted, it asks to add a pod under the number that's typed
  in it, or the next number if that's blank. Adding a pod leaves every other pod's record as it was,
  and no two pods share a number. The form for an edit keeps its pod's number.
- A new pod may have the next number, or any from 1 to 999999 that isn't used, and no other.
- No deletion or other change frees a used number, and those that she skips stay free.
- The next number is above that of every pod on record. No deletion or other change lowers it, and
  it rises only to the one after a new pod's.
- Undo puts back the next number and the used ones as they were.

The rules on used numbers, the next number and plants' ids are proved of the code that works out a
change. That they're then saved as it left them, and are the same after reopening, is only tested.
So is the form's part: that each page opens it with the next number, and that it lets every valid
number through and passes its change on. The refusals' wording and showing the number are only
tested too.

**Offered days (9).** If a form is accepted while its days are still the offer, a new pod gets the
ripening time of an earlier pod of its own seed parent, or 120 if there's none. A new packet gets
its own plant's figure, or the days of one of that plant's packets. Which of those is chosen, that
the form shows it, and when the days stop being the offer are only tested.

**References.** Every pod, packet, mark, row and column of an open collection names a plant on
record. That the screens look up no other id, which would be a crash, is only tested.

## What's only tested

Kinship and shared forebears are compared with a slow, plain version on generated input, as are
ancestry, loops, timing, next steps and pod numbers. Generated records are saved and read back, and
generated pods are found again in the calendar's text. The screens, forms and labels are tested by
examples, and by random keys, after each of which all three files on disk are checked. That no key
in a form changes a record (8) is tested by random keys too, and every ASCII key and the usual
others are tried with Alt in each page, form and box. Typing in a field and the days on offer are
compared with plain models. Saving is tested against a failing disk, a power cut, a second copy of
the program, and a link in place of the calendar or the labels. A script drives the built program on
3,000 plants, 5,000 pods and 500 marks, and checks the fractions on every plant's label, and that a
change takes under a second.
