# Notes

## Open questions
- **Is the keeping time one figure, or one for each packet of pollen?** It differs between genera,
  so she states it for each packet. The program never makes one up.
- **Is pollen that's good today enough?** Taken as no: it also has to last until the seed parent
  next flowers, or the suggestion couldn't be carried out.
- **How do past attempts change what's practical?** A cross isn't suggested while its pod is on the
  plant, once it has given seed, or after three failures. The reverse cross is judged by itself.

## Rules that must always hold
1. An orchid's ancestry adds up to exactly one, and half of it comes from each parent.
2. Parentage that I don't know stays a share of its own, and is never spread among the species.
3. No plant becomes its own ancestor, however I correct my records.
4. A cross is suggested only when both plants flower in the same month, or I have pollen that's
   within the keeping time I stated, both today and on the day I'd use it.
5. Every pod that's still on a plant is in my calendar.
6. What the screen shows as recorded has been saved, and a file that can't be read is left alone.
