# Reviews

## 2027-01-08, at 3c3b756

I read the code, and drove the built program in a terminal, mostly at 80 by 24. I tried:
- Pod numbers at each limit, with signs, zeros, wide digits and pasted text, out of order, taken,
  deleted, undone and after reopening, and 90 pollinations and 30 undos in one burst of keys.
- Correcting a pod, a loop of parents, the plan, odd dates, huge keeping times, names with markup or
  Chinese, and screens down to 1 by 1.
- A collection.json that's empty, cut short, missing, a link or replaced while open, a linked folder,
  a second copy of the program, and Singapore's time zone.
- 3,000 plants, 5,000 pods and 500 marks. A change took 0.2 to 0.9 s, by the pedigree.

I saw no crash, no lost record, and no wrong ancestry or pod number. Both bugs are in what a form
offers. The wrong figure can be seen in the form, but nothing says that it's wrong.

### Bugs
Each starts from the sample, with `--today 2027-01-08`.

**1. A seed parent that's typed in doesn't get its own ripening time, so its reminder is wrong.**
- Input: press `p` on Mandai Pink × Ple. Miss Joaquim, set "Ripe after" to 60, and accept. On the
  Pods page press `a`, type Mandai Pink and Ple. teres as the parents, and accept.
- Right: 60 days, and "is it ripe?" on 2027-03-09. NOTES.md says that the form offers "that seed
  parent's last figure, or 120", and `p` does offer 60.
- Seen: 120 days, and pod 6's reminder is on 2027-05-08, two months late. From then on `p` offers
  120 for Mandai Pink too.
- The other way round: after the first pod, press `p` on Mandai Pink's row, and change the seed
  parent to V. sanderiana, which has had no pod. It's saved with Mandai Pink's 60 days, and not 120.

**2. A plant that's typed in the pollen form doesn't get its own keeping time.**
- Input: give V. dearei a figure of 30 days. Press `s` in V. sanderiana's column, change the plant to
  V. dearei, and accept.
- Right: 30 days. NOTES.md says that the pollen form offers the plant's figure, "or else that plant's
  last packet's".
- Seen: the packet is saved with V. sanderiana's 180 days, and Mandai Pink × V. dearei is suggested
  with "180 days to spare".
- With `a` on the Pollen page, typing V. dearei offers nothing. That does no harm, since a blank is
  refused.

### For the owner to decide
I saw each of these. NOTES.md or README.md allows them, but they could hurt.

1. **Should an old attempt set the ripening time that's offered?** "Last" means last entered. Save
   today's pod on Mandai Pink with 60 days, and copy in its failed attempt of 2025-03-10 as pod 57,
   leaving the form's 120. The next `p` offers 120. Copying in the studbook can so replace every
   plant's figure.
2. **Should a deleted pod's number be free to type?** This is the open question in NOTES.md. Say that
   the program's pod 5 has tag 120. Editing can't renumber it, so she deletes it and enters it as
   120. The real number 5 in her paper studbook is then refused for good. Undo is no way out once
   she has quit.
3. **Should a number that no pod ever had be refused?** Add pod 120 to the sample's file by hand, and
   type 57 in the form. It says "Pod 57 was deleted", which is untrue, and 5 to 119 are all lost.
4. **Should typing replace the offered number?** With 59 on offer, tabbing to the field and typing
   120 saves pod 59120. Unless she undoes that before quitting, the offers go on from 59121.
5. **Should opening a folder without collection.json empty the other two files?** It overwrites
   labels.html and pods.ics at once, without a word, though they may be all that's left of the
   records.
6. **Should part of a name be enough?** With only V. coerulea alba on record, "V. coerulea" stands
   for that plant. The form shows it, but doesn't ask.
7. **Should more words count as unknown?** A wild species of "unknown parentage", the program's own
   term, becomes a species. Its label reads "1/2 Unknown parentage", apart from the unknown share.

## 2027-01-08, at 4b1c813

A second review of the same code, looking where the first didn't. I drove the built program, and
tried:
- The table and the calendar against a day-by-day model with exact kinship, on 60 random collections,
  many of them at a month's end or a leap day. All 9,475 cells and 1,312 steps' dates agreed.
- Page keys inside forms and the delete box, Alt and Ctrl keys, pastes in and out of a form, ways of
  writing months and dates, raising a seedling, and no color.
- A collection.json with a byte-order mark, CRLF, Latin-1, a repeated, misspelled or extra field, or
  a second copy after it or around it. Each was read rightly, or refused and left alone.
- The folder moved away and back while open, no terminal, a closed terminal, midnight with a form
  open, and 20 kills during a burst of saves.
- 100 keys in a row on each page with 3,000 plants (at most 1.4 s), and 100 changes (19 s, 170 MB).

I found one bug, and saw no crash. I didn't try the first review's two bugs again.

### Bug
**Alt and a letter, pressed in a form, throws the form away and changes a record behind it.** Alt-F
and Alt-D are a terminal's usual keys for moving past a word and deleting one, and the fields do take
Ctrl-W and Ctrl-U. Each input starts from the sample, with `--today 2027-01-08`. Send Alt-F as the
bytes `ESC f`, or by `tmux send-keys M-f`.
- Input: on the Pods page press `a`, type Mandai Pink, and press Home and then Alt-F.
- Right: the cursor moves or nothing happens, and no record changes. She's typing in a form that she
  hasn't accepted, and it isn't about pod 3. That pod is still on its plant, so it belongs in the
  calendar (rule 5).
- Seen: the form closes, and pod 3, which was swelling and due, is saved as **failed**. Its label and
  its reminder are gone. The message is "Saved pod 3."
- The same happens while editing pod 3 with `e`. There her edit is lost too, and the message is the
  one that she'd get had it been saved.
- On the Pollen page press `e`, Home and Alt-D, type V. teres, and press Enter. The form gives way
  to the delete box, which ignores her typing and takes the Enter. V. dearei's packet is deleted,
  with the message "Saved."
- Mark a cross, press Enter on it in the plan, and press Alt-D. It's unmarked, with "Saved."
- Alt-B and Alt-Backspace close a form too, and lose what she has typed.
- `u` puts the record back, but only if she notices before she quits.

### For the owner to decide
I saw each of these. NOTES.md allows them, but they could hurt.

1. **Should quitting warn that collection.json has gone?** Delete it while the program is open. `w`
   reports success and `q` quits without a word, though the records on the screen were the last
   copy. The next opening is empty, and empties the labels as well. Only a change writes them back.
2. **Should undo say what it took back?** Press `g` on pod 3, go to the table, and press `u`. It says
   only "Undid the last change.", doesn't open the Pods page, and there's no redo. So one `u` too
   many can drop a record that she never sees go.
3. **Should spacing tell two plants apart?** It doesn't for species. But "V. dearei" with two spaces,
   or with a no-break space as pasted from a web page, is saved as a second plant. The latter looks
   just like the first in the list.
4. **Should a date centuries ago be refused?** A pollination on 1026-12-01, a slip for 2026, is saved,
   and its reminders go in the calendar for 1026 and 1027. The program does show it as due.
