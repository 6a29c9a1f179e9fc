# Reviews

## 2027-01-09, of fbb210e

One bug, in entering struck readings again. I found none in sizes, asks, scraps, holds or totals.

**Tried,** on the built page in Chromium:

- 173 generated kitchens with mixed scales, tolerances and scraps, against a model written apart
  from the code. That was 1,535 readings, with 128 scraps, 212 rescues, 93 holds and 237 strikes.
  Every size, ask, hold, verdict, lot's stock and sheet's total agreed.
- Double clicks, two tabs, a reload, full storage, and an approval that ends at midnight in Malaysia.
- Backups that were cut short, doubled or edited, and emptying the kitchen and getting it back.
- Odd numbers and dates, and names with quotes, markup and formulas, through to the search and CSV.
- 1,800 sheets with 3,000 lots, where no step took over 1.5 s. A 1,400 kg plan on a phone, and an A4
  print with long suppliers and certificates.

Each case below starts from the sample kitchen, and any batch is 20 kg of Sos Cili.

### Bug: entering a struck reading again can clear another lot's reading

**Input.** 4,000 g of chili paste goes in from CP-2611, and is mistyped as 400. Record 5000 from
CP-2618. Strike out both, to reach the slip. Then choose CP-2618, and enter its 5000 again first.

**Right answer.** "Struck out, and not entered again" lists only the 400 g of CP-2611, and the form
starts on CP-2611. That's the lot that's in the kettle with no reading, and SPEC.md says that the
sheet lists every lot.

**What it did.** It says that "5,000 g of Chili paste, lot CP-2618" hasn't been entered again, though
it just was. CP-2611's reading is gone from the list, and the form starts on CP-2618. Type the 4000
there, record 6000, 3000, 1600 and 400, and finish. The sheet has 9,000 g of CP-2618, no row for
CP-2611 and no warning, and a search for CP-2611 finds no batch. The lot shows only in the sheet's
note of struck readings. Entering the readings in their first order works.

### For the owner to decide

I saw each of these. They follow README.md or fall in a gap that it leaves, but could hurt someone.

1. **A top-up that's already in can be asked for again.** Record 9000 from CP-2611, 6600, and 900
   from CP-2618. The 9000 was really from two lots, so strike out all three. Enter 4000 from CP-2611,
   5000 from CP-2618, and 6600. The 5000 has cleared the 900 from the list, so the page says "Top up
   Chili paste 900 g. Zero the scale, then pour." Should the cook say which reading is being replaced?
2. **A search misses an approved lot whose readings were all struck out.** Complete a batch, record
   5000 from CP-2618 under "More went in", strike it out and finish. The sheet notes the struck
   reading, but a search for CP-2618 finds nothing. Should a recall find it, as one that may be in?
3. **A corrected end date warns no one.** Finish a batch, and then change the sugar's last valid day
   to before the pour. The sheet shows the old date, with no warning. A restore of an earlier backup
   would bring the old date back, and its question doesn't name that. Only "Withdrawn" does either.
4. **The chosen lot is forgotten.** Choose CP-2618, and then reload, or look at Stock and come back.
   The form is on CP-2611 again, so a cook who has poured meanwhile may record the wrong lot.
5. **A recount between a strike and its new reading takes the pour off twice.** Record 9000, and
   mistype the sugar's 6000 as 600. Strike it out, recount GU-0412 to the 44,000 g that's there, and
   enter 6000. Stock has 38,000 g. The page warns of this only if the recount came before the strike.
6. **A renewal that's entered early withholds good lots.** The vinegar's approval has 12 days left.
   Save next year's certificate, valid from the day after, and the batch is held with no vinegar.
7. **A scrap beyond the tolerance is left, with no word of it,** though the ticket asks for every
   one. With a largest scrap of 100 g, a lot of 9,045 g is used up, but for 9,046 g the ask is 9,000 g.
8. **A restore changes the largest scrap without saying so,** as from 100 g to 0.
9. **Two tabs that record at the same instant lose one reading,** and neither says so. That happened
   in six tries of six, by script. One person is unlikely to manage it.

The owner has already accepted these, and they're as README.md says: a batch can be finished after
its lot is withdrawn, an unreadable kitchen gives way to the sample, and an edited backup can have a
sheet that's stamped "In proportion" and isn't.
