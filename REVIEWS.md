# Reviews

## 2027-01-08, at 3c3b756

I read the code, and drove the built program in a terminal, mostly at 80 by 24. I tried:
- Pod numbers at each limit, with signs, zeros, wide digits and pasted text, out of order, taken,
  deleted, undone and after reopening, and 90 pollinations and 30 undos in one burst of keys.
- Correcting a pod, a loop of parents, the plan, odd dates, huge keeping times, names with markup or
  Chinese, and screens down to 1 by 1.
- A collection.json that's empty, cut short, missing, a link or replaced while open, a linked folder,
  a second copy of the program, and Singapore's time zone.
- 3,000 plants, 5,000 pods and 500 marks. A change took 0.2 to 0.9 s, by the pedigree.

I saw no crash, no lost record, and no wrong ancestry or pod number. Both bugs are in what a form
offers. The wrong figure can be seen in the form, but nothing says that it's wrong.

### Bugs
Each starts from the sample, with `--today 2027-01-08`.

**1. A seed parent that's typed in doesn't get its own ripening time, so its reminder is wrong.**
- Input: press `p` on Mandai Pink × Ple. Miss Joaquim, set "Ripe after" to 60, and accept. On the
  Pods page press `a`, type Mandai Pink and Ple. teres as the parents, and accept.
- Right: 60 days, and "is it ripe?" on 2027-03-09. NOTES.md says that the form offers "that seed
  parent's last figure, or 120", and `p` does offer 60.
- Seen: 120 days, and pod 6's reminder is on 2027-05-08, two months late. From then on `p` offers
  120 for Mandai Pink too.
- The other way round: after the first pod, press `p` on Mandai Pink's row, and change the seed
  parent to V. sanderiana, which has had no pod. It's saved with Mandai Pink's 60 days, and not 120.

**2. A plant that's typed in the pollen form doesn't get its own keeping time.**
- Input: give V. dearei a figure of 30 days. Press `s` in V. sanderiana's column, change the plant to
  V. dearei, and accept.
- Right: 30 days. NOTES.md says that the pollen form offers the plant's figure, "or else that plant's
  last packet's".
- Seen: the packet is saved with V. sanderiana's 180 days, and Mandai Pink × V. dearei is suggested
  with "180 days to spare".
- With `a` on the Pollen page, typing V. dearei offers nothing. That does no harm, since a blank is
  refused.

### For the owner to decide
I saw each of these. NOTES.md or README.md allows them, but they could hurt.

1. **Should an old attempt set the ripening time that's offered?** "Last" means last entered. Save
   today's pod on Mandai Pink with 60 days, and copy in its failed attempt of 2025-03-10 as pod 57,
   leaving the form's 120. The next `p` offers 120. Copying in the studbook can so replace every
   plant's figure.
2. **Should a deleted pod's number be free to type?** This is the open question in NOTES.md. Say that
   the program's pod 5 has tag 120. Editing can't renumber it, so she deletes it and enters it as
   120. The real number 5 in her paper studbook is then refused for good. Undo is no way out once
   she has quit.
3. **Should a number that no pod ever had be refused?** Add pod 120 to the sample's file by hand, and
   type 57 in the form. It says "Pod 57 was deleted", which is untrue, and 5 to 119 are all lost.
4. **Should typing replace the offered number?** With 59 on offer, tabbing to the field and typing
   120 saves pod 59120. Unless she undoes that before quitting, the offers go on from 59121.
5. **Should opening a folder without collection.json empty the other two files?** It overwrites
   labels.html and pods.ics at once, without a word, though they may be all that's left of the
   records.
6. **Should part of a name be enough?** With only V. coerulea alba on record, "V. coerulea" stands
   for that plant. The form shows it, but doesn't ask.
7. **Should more words count as unknown?** A wild species of "unknown parentage", the program's own
   term, becomes a species. Its label reads "1/2 Unknown parentage", apart from the unknown share.
