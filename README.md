# Orchid Crossing Table

A full-screen terminal program for an orchid collector. It sets her seed parents against her pollen
parents, and shows when each cross can be made, what fraction of it would come from each wild
species, and how closely the two plants are related.

```text
1 Crosses  2 Plants  3 Pollen  4 Pods  ? Help         1 pod to check  2027-01-08
pollen parent → 1/7     Mandai     Pda.       Ple.       Ple.       Ple.
seed parent ↓ 2/7       Pink       Tan Chay … hookeriana Miss Joaq… teres
Mandai Pink             ● now 50%  ● now  3%  ● now 13%  ● now 25%  ● May 13%
Pda. Tan Chay Yan       ● now  3%  ● now 50%  ● now      ●!now  6%  ·     13%
Ple. hookeriana           pod 13%  ● now      ● now 50%  ● now 25%  ● Mar
Ple. Miss Joaquim       ● now 25%  ● now  6%  ● now 25%  ● now 50%  ● Mar 25%
Ple. teres              ● May 13%  ·     13%  ● Mar      ● Mar 25%  ● Mar 50%
V. dearei               ·          ● Jul 25%  ·          ● Jul      ·
V. sanderiana           ·          ·          ·          ● Sep      ·
● fresh pollen  ◆ stored pollen  ! failed before  · no chance  % kinship
╭ Pda. Tan Chay Yan × Mandai Pink ─────────────────────────────────────────────╮
│ Suggested now, with fresh pollen.                                            │
│                                                                              │
│    1/4    25%  Papilionanthe teres                   J F M A M J J A S O N D │
│    1/4    25%  Vanda dearei                     seed ● ● · · · · ● ● · · · · │
│    1/8  12.5%  Papilionanthe hookeriana       pollen ● · · · ● · · · · · ● ● │
│    1/8  12.5%  Vanda insignis                                                │
│    1/4    25%  unknown parentage                                             │
│ Kinship 3.1%: relatives                                                      │
│ Shared forebears: Ple. teres                                                 │
│ Attempts: none                                                               │
╰──────────────────────────────────────────────────────────────────────────────╯
p pollinate  s store pollen  enter more  n next  / find  w write  u undo  q quit
```

## Running it

    stet build
    tmp/main ~/orchids

That starts an empty collection in a new folder. To try the sample that's shown above:

    cp -r sample tmp/sample
    tmp/main tmp/sample --today 2027-01-08

Move with the arrows, and press `?` for the keys and marks. Pages 2 to 4 list the plants, the stored
pollen and the pods. Add a forebear or a friend's plant like any other, with "Grown" turned off.

| File in the folder | What it is | When it's written |
|-|-|-|
| collection.json | the records | at each change |
| labels.html | pedigree labels, to print from a browser | when you press `w` |
| pods.ics | the pods to check, to import into a calendar | on opening, at each change and when you press `w` |

If pods.ics can't be written, the change is still saved, and every page says that the calendar is
out of date until it has been. A calendar app has its own copy, so import the file again there.

## What's proved

- An ancestry's fractions add up to exactly one, however deep the pedigree. In a cross, each
  species' share is the mean of the parents' shares, and so is the unknown share. Looking up the
  right parents and printing the fractions are only tested.
- No plant in an open collection is its own ancestor. A loop is checked for at each change and when
  the file is read. That sound parentage is always accepted is only tested.
- A cross is suggested only for a day on which the seed parent flowers, and either the pollen parent
  does too, or a packet of its pollen is within its keeping time both today and on that day. It's
  never suggested while its pod is on the plant, or once it has given seed.
- An untried cross is always suggested if two plants that she grows flower together (before the year
  9999), or the seed parent is in flower and a packet is good today. Suggesting a packet for a later
  month, picking the earliest day, and putting the advice in the right cell are only tested.
- The calendar's events include the ripening day of each pod that's on a plant, and nothing for a
  finished pod. Writing them to the file is only tested.
- The open records change only after a save has succeeded. That the file reads back the same is only
  tested.

## What's only tested

Kinship, ancestry, loops and timing are compared with slow, plain versions on generated input. The
screens, forms, labels and undo are tested by examples and random keys, and saving against a failing
disk, a power cut and a second copy of the program. A script drives the built program on 3,000
plants and 5,000 pods, and checks the fractions on every plant's label.
