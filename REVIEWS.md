# Reviews

All four bugs below have since been fixed, and so has case 4. Case 13 is fixed for a lot that the
batch has a reading from. README.md gives case 1 as a limit. The other cases are still open.

## 2027-01-09, of fbb210e

One bug, in entering struck readings again. I found none in sizes, asks, scraps, holds or totals.

**Tried,** on the built page in Chromium:

- 173 generated kitchens with mixed scales, tolerances and scraps, against a model written apart
  from the code. That was 1,535 readings, with 128 scraps, 212 rescues, 93 holds and 237 strikes.
  Every size, ask, hold, verdict, lot's stock and sheet's total agreed.
- Double clicks, two tabs, a reload, full storage, and an approval that ends at midnight in Malaysia.
- Backups that were cut short, doubled or edited, and emptying the kitchen and getting it back.
- Odd numbers and dates, and names with quotes, markup and formulas, through to the search and CSV.
- 1,800 sheets with 3,000 lots, where no step took over 1.5 s. A 1,400 kg plan on a phone, and an A4
  print with long suppliers and certificates.

Each case below starts from the sample kitchen, and any batch is 20 kg of Sos Cili.

### Bug: entering a struck reading again can clear another lot's reading

**Input.** 4,000 g of chili paste goes in from CP-2611, and is mistyped as 400. Record 5000 from
CP-2618. Strike out both, to reach the slip. Then choose CP-2618, and enter its 5000 again first.

**Right answer.** "Struck out, and not entered again" lists only the 400 g of CP-2611, and the form
starts on CP-2611. That's the lot that's in the kettle with no reading, and SPEC.md says that the
sheet lists every lot.

**What it did.** It says that "5,000 g of Chili paste, lot CP-2618" hasn't been entered again, though
it just was. CP-2611's reading is gone from the list, and the form starts on CP-2618. Type the 4000
there, record 6000, 3000, 1600 and 400, and finish. The sheet has 9,000 g of CP-2618, no row for
CP-2611 and no warning, and a search for CP-2611 finds no batch. The lot shows only in the sheet's
note of struck readings. Entering the readings in their first order works.

### For the owner to decide

I saw each of these. They follow README.md or fall in a gap that it leaves, but could hurt someone.

1. **A top-up that's already in can be asked for again.** Record 9000 from CP-2611, 6600, and 900
   from CP-2618. The 9000 was really from two lots, so strike out all three. Enter 4000 from CP-2611,
   5000 from CP-2618, and 6600. The 5000 has cleared the 900 from the list, so the page says "Top up
   Chili paste 900 g. Zero the scale, then pour." Should the cook say which reading is being replaced?
2. **A search misses an approved lot whose readings were all struck out.** Complete a batch, record
   5000 from CP-2618 under "More went in", strike it out and finish. The sheet notes the struck
   reading, but a search for CP-2618 finds nothing. Should a recall find it, as one that may be in?
3. **A corrected end date warns no one.** Finish a batch, and then change the sugar's last valid day
   to before the pour. The sheet shows the old date, with no warning. A restore of an earlier backup
   would bring the old date back, and its question doesn't name that. Only "Withdrawn" does either.
4. **The chosen lot is forgotten.** Choose CP-2618, and then reload, or look at Stock and come back.
   The form is on CP-2611 again, so a cook who has poured meanwhile may record the wrong lot.
5. **A recount between a strike and its new reading takes the pour off twice.** Record 9000, and
   mistype the sugar's 6000 as 600. Strike it out, recount GU-0412 to the 44,000 g that's there, and
   enter 6000. Stock has 38,000 g. The page warns of this only if the recount came before the strike.
6. **A renewal that's entered early withholds good lots.** The vinegar's approval has 12 days left.
   Save next year's certificate, valid from the day after, and the batch is held with no vinegar.
7. **A scrap beyond the tolerance is left, with no word of it,** though the ticket asks for every
   one. With a largest scrap of 100 g, a lot of 9,045 g is used up, but for 9,046 g the ask is 9,000 g.
8. **A restore changes the largest scrap without saying so,** as from 100 g to 0.
9. **Two tabs that record at the same instant lose one reading,** and neither says so. That happened
   in six tries of six, by script. One person is unlikely to manage it.

The owner has already accepted these, and they're as README.md says: a batch can be finished after
its lot is withdrawn, an unreadable kitchen gives way to the sample, and an edited backup can have a
sheet that's stamped "In proportion" and isn't.

## 2027-01-09, second review, of d47b43b

Three more bugs. Two need the browser's storage to be full, and one is in "More went in". The code
hasn't changed since the review above, so its bug and its nine cases are still open.

**Tried,** on the built page in Chromium, with mouse, touch and key events:

- Storage that's filled by the kitchen's own sheets, on a phone, a tablet and in two tabs. Killing
  the browser just after a reading, and losing the network once the page is open.
- Kitchens and backups that were made by two earlier builds, e52b06b and 28e3ad3. Their sheets and
  open batches kept their figures.
- 6,300 random steps across all the screens, which filed 40 sheets. Nothing panicked, no filed sheet
  changed, no reading lost a gram, and each kitchen came back whole after a reload.
- Dragging, adding and removing a recipe's lines, dates typed key by key, Back with a question open,
  and double presses at seven screen sizes.
- Eight locales, Jawi and Chinese names, a print from dark mode, and a batch that runs overnight.

Each case below starts from the sample kitchen, and any batch is 20 kg of Sos Cili.

### Bug 1: on a phone, a reading that isn't saved gets no warning that the cook can see

**Input.** Use a touch screen of 390 by 844, with storage that's nearly full. I restored 2,348
sheets, which left room for one reading. Filling localStorage with other keys after the first
reading does the same. Start, and record 9000, 6000, 3000 and 1600. Then reload.

**Right answer.** The cook sees "This browser couldn't save the latest change" as soon as the 6000
isn't saved. Nothing else says that what's in the kettle could be forgotten.

**What it did.** Each reading was accepted as usual, with the warning out of sight, 125 pixels above
the screen. The page scrolls to the next pour, and the warning first comes into view on the finished
sheet. After the reload, three readings are gone, there's no warning at all, and the page says
"Sugar 6,000 g. Zero the scale, then pour." That sugar is already in. It's out of sight on a tablet
of 820 by 1,180 too.

### Bug 2: once a save has failed, a tab misses another's withdrawal, and can't save again

**Input.** Record the same four readings with the same full storage, on any screen. In a second tab,
withdraw Salt from Garam Pantai, which saves with no warning. In the first tab, delete 900 old
sheets to make room, record 400 of salt and finish.

**Right answer.** GP-77 isn't offered, and the batch is held, as happens when there's room. SPEC.md
says that only lots with a current approval are offered. With room made, the batch can be saved, as
happens with one tab.

**What it did.** It offered GP-77 as halal, and gave a sheet for 59 bottles with no warning of the
lot. The first tab went on saying that it couldn't save, but not that it was out of date, and saved
nothing more. Deleting the old sheets in the second tab, with no withdrawal, also leaves the first
unable to save. A reload then loses the finished sheet, and asks for the sugar again.

### Bug 3: "More went in" sends the cook to a recount that asks for the wrong weight

**Input.** Record 9000, which leaves 400 g of CP-2611 on the list. The rest of the tub goes in, and
is really 600 g. Enter that under "More went in", which says "CP-2611 has only 400 g left. Recount it
under Stock." The recount says "Enter what's really there", so enter 0, and go back.

**Right answer.** Following the page gets the 600 g on the sheet, and leaves the lot at 0. The
recount at the scale's reading does ask for "what it really had before this pour".

**What it did.** CP-2611 is no longer in the form's list, so the pour can't be recorded. The form
says to stop the batch if anything else went in, and offers CP-2618, which is the wrong lot. If
500 g went in and 700 g is really left, the same steps take the pour off twice, and Stock has 200 g.
If 300 g is left, the cook is sent to recount it again.

### For the owner to decide

I saw each of these. They go on from the nine above.

10. **A restore changes the kettle's size without saying so.** Download a backup, change the kettle
    to 21 kg, and restore. Record 9000 and 6600, and the 22 kg rescue "Fits the 30 kg kettle". Should
    the question name the kettle, as it does the scales? This one could overfill a real kettle.
11. **A search doesn't say that older sheets were deleted.** Delete the only sheet that has CP-2611,
    and a search for it says "No results", under "find every batch that it went into". The question
    before deleting doesn't mention a backup, or that the sheet warns of a withdrawn lot.
12. **An overnight batch can look as if it used an expired approval.** Pour the vinegar on its last
    valid day, and finish the next. The sheet and the CSV are dated a day after its "Valid until",
    and the readings have only times, so nothing shows an auditor that the pour was in date.
13. **A lot that's listed as empty isn't under "More went in".** Use up CP-2611 with its scrap, and
    then scrape in a little more. The only approved chili paste that's offered is CP-2618.
14. **A supplier's or a certificate's recall can't be searched for.** "Gula Utara" and "SAMPLE-103"
    find no batch, though the sheet has both. Nor does a lot that's named only in a stop's reason.
