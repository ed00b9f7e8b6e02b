# Orchid Crossing Table

This is a full-screen terminal program that helps an orchid collector choose which plants to cross.
For each pair, it shows when the cross can be made, what fraction of it would come from each wild
species, and how closely the two plants are related. You record your plants, stored pollen and
pollinations, and it writes pedigree labels and a calendar of the pods to check.

## Make your first cross

Build the program, and open a copy of the sample collection. `--today` fixes the date, so that you
see what's shown here. Without it, the program uses your computer's date.

    stet build
    cp -r sample tmp/
    tmp/main tmp/sample --today 2027-01-08

**1. Choose a cross.** Each row is a seed parent, which will carry the pod, and each column is a
pollen parent. Press the Down arrow once, to select Pda. Tan Chay Yan × Mandai Pink. Its cell says
`● now  3%`, because both plants are in flower and their kinship is 3%. The panel below says more.

```text
1 Crosses 2 Plants 3 Pollen 4 Pods 5 Plan ? Help      1 pod to check  2027-01-08
pollen parent → 1/7     Mandai     Pda.       Ple.       Ple.       Ple.
seed parent ↓ 2/7       Pink       Tan Chay … hookeriana Miss Joaq… teres
Mandai Pink             ● now 50%  ● now  3%  ● now 13%  ● now 25%  ● May 13%
Pda. Tan Chay Yan       ● now  3%  ● now 50%  ● now      ●!now  6%  ·     13%
Ple. hookeriana           pod 13%  ● now      ● now 50%  ● now 25%  ● Mar
Ple. Miss Joaquim       ● now 25%  ● now  6%  ● now 25%  ● now 50%  ● Mar 25%
Ple. teres              ● May 13%  ·     13%  ● Mar      ● Mar 25%  ● Mar 50%
V. dearei               ·          ● Jul 25%  ·          ● Jul      ·
V. sanderiana           ·          ·          ·          ● Sep      ·
● fresh  ◆ stored  ○ collect  ! failed  · no chance  ★ wanted (m)  % kinship
╭ Pda. Tan Chay Yan × Mandai Pink ─────────────────────────────────────────────╮
│ Suggested now, with fresh pollen.                                            │
│                                                                              │
│    1/4    25%  Papilionanthe teres                   J F M A M J J A S O N D │
│    1/4    25%  Vanda dearei                     seed ● ● · · · · ● ● · · · · │
│    1/8  12.5%  Papilionanthe hookeriana       pollen ● · · · ● · · · · · ● ● │
│    1/8  12.5%  Vanda insignis                                                │
│    1/4    25%  unknown parentage                                             │
│ Kinship 3.1%: relatives                                                      │
│ Shared forebears: Ple. teres                                                 │
│ Attempts: none                                                               │
╰──────────────────────────────────────────────────────────────────────────────╯
p pollinate  s store pollen  enter more  n next  / find  w write  u undo  q quit
```

**2. Record the pollination.** Press `p`. The form already has both parents, today's date, the days
until the pod's two checks, and the number 5 to write on the flower's tag. You could move to any of
these with Tab and change it. Press Enter, and the program says "Saved pod 5."

**3. Find its label.** Open tmp/sample/labels.html in a browser to print it. The last label reads:

    Pod 5
    Pda. Tan Chay Yan × Mandai Pink
    1/4 Papilionanthe teres, 1/4 Vanda dearei, 1/8 Papilionanthe hookeriana,
    1/8 Vanda insignis, 1/4 unknown parentage
    Pollinated 2027-01-08

**4. Find its reminders.** Import tmp/sample/pods.ics into a calendar app, and you'll find these:

    2027-01-22  Pod 5 on Pda. Tan Chay Yan: has it set?
    2027-05-08  Pod 5 on Pda. Tan Chay Yan: is it ripe?

Press `4` to see each pod's next check in the program too. When you've looked at a pod, select it
there and press `s` if it's swelling, `g` if it gave seed, or `f` if it failed.

**5. Add a plant.** Press `2` and then `a`. Type `Blue Vanda` as its name, and use Tab to give
`Vanda coerulea` as its wild species and `Jan-Mar` as its flowering months. Press Enter, and it has a
row and a column in the table on page `1`. For a hybrid, give its parents in place of a species, and
leave an unknown one blank. Add a parent that you don't own first, with "Grown" turned off.

Each change is saved at once. Press `u` to undo, `?` for all the keys and marks, and `q` to quit.

## Keep your own collection

Run `tmp/main ~/orchids` to start an empty collection in a new folder, and press `a` to add a plant.

The table suggests a cross if both plants flower in the same month, or if you have pollen that will
keep until the seed parent flowers. Press `s` there to store the pollen parent's pollen, and say how
long it keeps. A cross isn't suggested while its pod is on the plant, once it has given seed, or
after three failures.

Press `m` in the table to mark a cross that you want. The plan on page `5` gives its next step, which
is to pollinate, or to collect pollen within a window of days. For a window, the pollen parent needs
a *figure*, which is "Pollen keeps (days)" in its form. A cell that shows `○` isn't suggested, but
collecting pollen would make the cross possible in that month.

Your records are in the folder's collection.json. The program writes labels.html and pods.ics from
them on opening, at each change or undo, and when you press `w`.
- If either can't be written, the change is still saved and the other is still written. Every page
  then says which is out of date, until it has been written.
- If collection.json is missing, and either of the other two differs from an empty collection's, the
  program changes no file and exits with status 1. Put it back, or move those two away.
- The calendar also has the plan's steps, as of the day that it was written. Import it again after a
  change. An event keeps its UID through any correction, undo or new step, so an import can replace
  it. An import won't remove finished events, so give each collection a calendar of its own, which
  you can empty first.

## Limits

- Quitting doesn't warn you if collection.json has been deleted.
- Undo doesn't say what it took back, and there's no redo.
- Plants' names that differ only in spacing are different plants.
- A species that's typed as "unknown parentage" is a species. Leave an unknown one blank.
- A mistyped year such as 1026 is accepted.
- collection.json can't be a link that leads out of its folder.
- A deleted pod's number can't be used again, so take back a mistyped one with `u`.
- Esc and a second key count as Alt with that key, and leave a form open, if they come within 50 ms
  or while the program is busy.

## What's proved, and what's only tested

A proof covers every input, but none here rules out a crash. The numbers are those of the rules in
NOTES.md.

| Subject | Proved | Only tested |
|-|-|-|
| Ancestry (1) | The fractions add up to exactly one, with half from each parent. A missing parent's half is the unknown share, which is never pooled with a species. | Matching species' spellings, and printing the fractions |
| Loops (2) | No plant in an open collection is its own ancestor, and sound parentage passes that check. | The refusal's wording |
| Suggestions (3) | A cross is suggested just when this page says it is, and for the earliest day. | Putting that in the right cell, and finding today's date |
| The plan (4) | Each wanted cross gets the step that NOTES.md gives it. Pollen that's stored in a window, with the plant's figure, has the cross suggested by the promised day, if the plants and pods stay as they are. | The plan's order |
| Calendar and labels (5) | Both are written from the open records, or a problem is noted. The calendar is given just the pods' checks that are left. | The text of both files, and showing the problem |
| Saving (6) | A change takes effect only once it's saved, alters only the record that it names, and is taken back by undo. Records that are found unreadable or changed aren't saved over. Opening without them saves over no plain file that differs. | That the file reads back the same, also after a failing disk or a power cut |
| Pod numbers (7) | The form asks for the number that you typed. It's accepted just if it's free, and no change but undo frees a used one. | That used numbers are saved, and stay used after reopening |
| Offered days (9) | Days that are still the form's offer come from that plant's own records, or are the usual 120 for a pod. | Which of them are offered, and when the offer ends |

Kinship and shared forebears are only tested. So are the screens and keys, including the rule that no
key in a form changes a record (8). The tests use examples, random keys and slow, plain models. A
script checks that a change takes under a second with 3,000 plants, 5,000 pods and 500 marks.

To check all of this, run `stet prove --thorough` and `stet test --thorough --scripts`.
