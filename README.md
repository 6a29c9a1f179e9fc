# Sauce Batch Weigh-Out

This is a weighing guide for a halal sauce kitchen, where nothing can be taken back out of the
kettle. It asks for each ingredient in turn, offers only lots that the kitchen has approved, and
takes the scale's reading. If you pour too much, it rescues the batch, by finding the smallest
larger one that's in proportion and asking for the top-ups. At the end, a sheet lists every lot that
went in and how many bottles to prepare.

It's a web page with no server, written in Stet. Everything is kept in one browser, so download a
backup under Kitchen now and then.

## Start it

    stet run --watch    # serves it at http://127.0.0.1:8080, and needs Node 22.15 or later
    stet release        # writes the site to site/dist

A host has to serve it at the top of its site, and answer other paths with index.html.

## Weigh a batch

The page opens on a sample kitchen, so you can follow this with no scale. Each pour there also has
readings to try.

1. Leave the plan at 20 kg of Sos Cili, and press "Start weighing".
2. The page asks for 9,000 g of chili paste. Type 9000, and press "Record".
3. It asks for 6,000 g of sugar. Type 6600, as if your hand had slipped. It says "600 g over. The
   batch will grow to 22 kg." Record that.
4. The chili paste now needs 900 g more, but lot CP-2611 has only 400 g left. Record 400, and then
   record the 500 that the page asks for from CP-2618.
5. Record 3300 of vinegar, 1760 of garlic and 440 of salt, which are their new targets.
6. Press "Finish the batch". Its sheet is stamped "In proportion", and has 22,000 g from six lots.
   The bottles to prepare are "65 × 340 g", which is "64 full, and one with 240 g".

You can print the sheet. Under Sheets, you can search for a lot to find its batches, or download
them all as CSV. "Set up your own" empties the sample, for your own kettle, halal list, lots and
recipes.

## What's proved, and what's only tested

These are proved for every input. Their claims are in site/src/rules and site/src/app.stet.

- **A rescue is the smallest that will do,** to the gram, and nothing ever has to come out. The
  targets add up to the batch's size, and each is less than a gram from its exact share.
- **A correction never overfills the kettle.** A batch is held exactly when the rules below say so.
- **Every ask can be weighed.** Each ingredient's scale and tolerance, and the grams of each ask and
  scrap, are as the rules below say. In a batch that isn't held, whatever is due has an approved lot
  to come from, and its ask is accepted as a reading.
- **A cook who pours just what's asked finishes** any batch that isn't held, with no further rescue,
  and never passes the fill line. That's so long as no approval runs out meanwhile, and no one
  changes the stock, the halal list or the kettle.
- **Only approved lots are offered, and each one with a step left is.** Short of a restore, only
  unticking under the same number frees a withdrawn lot.
- **A finished batch is in proportion,** within the fill line, and has no reading from a lot that
  was unapproved at the time. The bottles for a weight hold all of it, and none is empty.
- **Good work isn't refused.** The kitchen's own steps for starting, recording, recounting,
  finishing and stopping refuse only what the rules below say, and a refusal changes nothing.
- **A scale's reading gives the size, the amounts and the stock that were worked out as it was
  typed,** if the day and the kitchen haven't changed. Striking any reading out straight afterward
  puts the size, the pours and the lot back as they were.
- **The grams add up.** A reading takes just its own grams from its own lot, and names that lot and
  any approval. The rows for the sheet and the CSV have each lot with a reading that stands, and add
  up to the batch's weight. A batch's warnings are just those below, and each is on a row of the
  CSV.
- **A strike doesn't undo a recount, and a reading clears no other lot's struck one.** A reading or
  a strike ends only its own ingredient's choice of lot, and no everyday change to the stock, the
  halal list, the recipes or the settings touches a choice.
- **A restore tells of the sheets, withdrawals and scales** that it would lose or change, and never
  lowers the next batch number. A backup with a reading from no lot is refused.
- **No everyday step loses a sheet or a reading.** Emptying the kitchen, restoring and deleting
  sheets each wait for a yes, and deleting takes just the sheets from before the day. Every save
  goes through one function, and no screen can go around the kitchen's steps to change a pour or
  what a lot has left.

The proofs go by the readings that stand, which are those that were typed and not struck out. So a
pour that's never entered again counts for nothing, though it may be in the kettle. They're about
the rules' functions, and not what a screen passes to them. They don't cover arithmetic that
overflows, which stops its step, and they don't stop store.stet from replacing the whole stock and
halal list.

**The gauge's "up to" and the planner's largest batch aren't proved to be the largest.** It's proved
that the weight shown isn't held, and that a step more is held, can't start, or is past the stock or
the kettle. That step is the scale's on the gauge, and 100 g in the planner. With any scales but a
single 1 g one, the planner's batch is also proved to start.

**All the rest is only tested.**

- That covers everything that the page draws or says, and each form. It includes the gauge's zones,
  which lot a form is on, which lots "More went in" lists, whether the planner offers a batch when
  it should, a sheet's size and tolerances, and which weight its bottles are counted from.
- It covers reading what's typed, telling whether two names or certificate numbers are the same,
  searching, writing the CSV, and saying that a restore would lose the open batch.
- It covers saving, a backup's file, opening older kitchens, and working in two tabs. That includes
  refusing a step that another tab has overtaken, or any from a tab that's out of date.

The page has only been tried in Chromium, and Stet's pages are experimental. Phones and tablets were
emulated, with no keyboard on the screen. The printed layout was only checked by eye, apart from the
width of the table of proportions.

## The rules

### Scales and tolerances

- Under Kitchen, you set the kettle scale's step to 1, 2, 5, 10, 20, 50 or 100 g. You may add one
  small scale, with a finer step, that takes 100 to 30,000 g in whole steps. A batch and its sheet
  keep the scales that it began with.
- An ingredient goes on the small scale if its target at the planned size is no more than that
  takes, and stays there through any rescue. Each pour names its scale, unless there's only a 1 g
  one.
- A recipe has a tolerance of 0 to 5%, and an ingredient may have its own instead. In grams it's
  rounded down, but is never under one step. The planner and the sheet show each step and tolerance,
  and mark those that were widened to a step, even one of 1 g. On a phone, each ingredient there
  takes two lines, as do the headings, and a long name wraps.

### Starting, rescues and holds

- A plan outlasts a look at another screen, but not a reload.
- A batch starts if the kettle is free, it wouldn't be held, and each target is five steps or more.
  With a step coarser than 1 g, the planner offers only a largest batch that can start, which may be
  well under what the kettle allows.
- A batch keeps its size until an ingredient goes beyond its tolerance. It then grows to the least
  size at which each overpoured ingredient is no more than its exact share, and none is above its
  target and tolerance. An overpour is measured from the exact target, and not from the ask.
- A batch is held, and nothing is asked for, in three cases: it wouldn't fit with each pour to come
  at the top of its tolerance, approved lots have less than all that's due, or a reading from an
  unapproved lot stands. So it can be held for one step that it could do without. You can then
  receive a lot, fix a mistyped reading or stop the batch.

### Asks and scraps

- What's due is rounded to the nearest step, and down on a tie. An ask is at least one step, and no
  more than the scale takes or the lot has. If it's only part of what's due, the page says why.
- The gauge shows whether a reading is short, on target, rescuable or too much. If an ask leaves
  more to pour, it alone is on target, and the next zone reads "Over the ask". A partial ask that's
  already within the tolerance says so, and keeps the usual range.
- A scrap is the last of a lot. Under Kitchen, you set the largest, from 0 to 500 g, where 0 turns
  scraps off. A change applies at once, to an open batch too. If an ask or a top-up would leave that
  much or less of its lot's whole steps, it takes those too. The page says that this uses up the
  lot, and how many grams that adds to the usual ask.
- A scrap is left whole, with no word of it, if it would pass the tolerance or be too much for the
  small scale. The cook may leave any scrap behind, since it changes no target, range or rescue.

### Readings

- A reading is recorded as it was typed, even if it can't be rescued. It's refused only if its lot
  has too little, the lot's approval isn't as the cook was told, the batch is already over 2,000 kg,
  or it's from a scale and isn't whole steps. It may be more than the small scale takes.
- "More went in" records any whole grams that weren't asked for, even while a batch is held. It
  lists the lots of the recipe's ingredients, approved or not. If anything else went in, stop the
  batch and give that as the reason.
- It lists an empty lot only if this batch has a reading from it, struck out or not. Any other empty
  lot first needs a recount under Stock, to what it had before the pour.

### Lots and stock

- A lot counts only for its whole steps. With less than a step left, it isn't offered for that pour,
  but it's still approved and keeps its grams.
- A form starts on the lot of that ingredient's earliest struck reading that's still listed, or else
  the lot that's already open, or else the oldest. That's worked out afresh after a reload, so press
  the lot to make it your choice.
- A choice lasts until you choose again, record or strike out a reading of that ingredient, or end
  the batch. It's saved with the batch, so every tab and backup has it. If the lot stops being
  offered, no scale's reading can be recorded until you choose another, or it's offered again.
- A recount sets one lot, and is refused if that lot has changed meanwhile. Under Stock, it asks
  what's there now. If a reading is more than its lot has, the form offers a recount that asks what
  the lot had before this pour, and keeps your lot and grams.

### Mistyped readings

- Only the latest reading can be struck out, though that can be repeated. It stays on the sheet, and
  is listed at the kettle under "Struck out, and not entered again". That doesn't stop the batch
  from being finished, since it may be that nothing went in.
- A new reading takes its own lot's earliest off that list, if it has one, and no other. One that's
  entered again and struck out again is still its lot's earliest. "None went in" takes any one off,
  after a question, and changes nothing else.
- A strike gives the grams back to their lot, unless that has been recounted since. The new reading
  still comes off, so the page then says to first recount the lot as it was before the pour.

### The halal list

- An approval is for one ingredient from one supplier, and lasts through its last day, by the
  device's clock. Everything needs one, even water. Nothing is checked with JAKIM or anyone else. An
  entry that has had lots stays on the list, so that it can be withdrawn. The list points out an
  approval from 30 days before it ends.
- Unticking "Withdrawn" under the same number undoes a withdrawal, and capitals don't make a number
  different. Once a withdrawn entry is saved under another number, ticked or not, that product's
  lots so far stay withheld for good, and their batches keep the warning. Later lots follow the
  entry, so enter the new certificate first.
- What counts is a lot's approval when its reading is typed. An unapproved lot's grams come off the
  lot and count in the weight, and its row says "Not approved". The batch can't be finished while
  that reading stands, even if the lot is approved later.
- A batch warns of each lot that was recorded unapproved or is now withdrawn, even in a struck
  reading, since that lot may be in the batch. The warning shows at the kettle, on the sheet, in the
  list of sheets and in the CSV. A withdrawal after the pour doesn't stop the batch, since that's
  for the halal supervisor to decide.

### Sheets

- A batch can be finished once nothing is due and it isn't held, and can be stopped at any time. A
  stopped batch keeps its lots used, and its sheet says that it's not for bottling. Only a batch
  that never had a reading gets no sheet.
- A sheet keeps the size that it was filed with, even under an earlier rule for rescues, and has the
  tolerances of that size. A lot whose approval was edited between two of its pours has a row for
  each version.
- The kettle and the bottles go by weight, with no allowance for what boils off. A last bottle
  that's only part filled is counted. The sheet draws the bottles if there are 160 or fewer.
- In the CSV, a lot with a warning and only struck readings gets a row of 0 g. A code or name that a
  spreadsheet would change, such as lot 0412, has a `'` before it.

### Backups and restores

- A restore replaces everything, but never lowers the next batch number. A batch that's open in the
  backup takes the next number if its own has been used. Emptying the kitchen starts again from 1.
- Its question names each withdrawal that would be lost, counts the sheets, says if the open batch
  would go, and names each scale that would change. If another tab changes any of those meanwhile,
  the yes is refused.
- A new kitchen has a 1 g step, no small scale and a largest scrap of 0. So does any kitchen, backup
  or sheet that was saved without those settings.
- A saved kitchen or a backup is refused if a pour names an approval that wasn't current or is for
  another ingredient, or a bottled sheet has an unapproved lot. It's also refused if its lots aren't
  numbered in order, a recipe repeats an ingredient, or a reading, recipe or setting is out of
  range.

### Saving, and other tabs

- Escape closes a form, as Cancel does. A reading, strike, stop, count, approval or recipe edit is
  refused if another tab has changed what it was about, and that closes its form too.
- While anything is unsaved, a warning stays at the top of every screen, clear of the ask and any
  form, and no form says "Saved." You can go on weighing. Once there's room, the next change saves
  everything.
- If another tab saves meanwhile, this one is out of date, and the two aren't merged. It says so at
  once, offers no lot, and refuses every change until it's reloaded. Its other screens still show
  its own kitchen, and its backup can be downloaded.
- Under Weigh, such a tab lists its unsaved readings, to be entered again after the reload, and
  lists its unsaved strikes apart. Any other unsaved change, such as a finished sheet, a recount or
  a withdrawal, is only in its backup.

## Limits

- Weights are whole grams, up to 2,000 kg, and a recipe has up to 24 ingredients.
- The gauge's "up to" and the planner's largest batch can be off by hundreds of grams or more when a
  small ingredient is about to run out. Rounding, or a change of scale, can mean that a larger
  weight would do, or that a smaller one is held. The sentence under a typed reading is for that
  very reading.
- Entering one struck pour again as two can clear a later reading of the same lot from the list, and
  the page may then ask for a pour that's already in.
- If a lot is recounted to what's really there, between a strike and its new reading, the pour comes
  off twice.
- Correcting an approval's last day to before a pour warns no one. Only "Withdrawn" does.
- A renewal that's entered before its first day withholds that product's lots until then.
- A reading on a sheet has a time but no date, which matters for an overnight batch.
- A search doesn't find a supplier, a certificate, a deleted sheet, or a lot with only struck
  readings and no warning.
- A restore's question doesn't name a change to the kettle's size or the largest scrap, so check
  both afterward.
- If two tabs save within a few milliseconds, one change can be lost, since a browser has no lock on
  its storage.
- A saved kitchen that can't be read gives way to the sample, and the notice goes at the first
  change. Its text stays in the browser's storage as "kitchen.unread", but no screen offers it.
- A file that was edited by hand can have any stock or size, or two batches with one number. A saved
  kitchen with a reading from no lot still opens, but that reading can't be struck out, and its
  backups are refused until the batch is stopped and its sheet deleted.

## The code

| In site/src | What's there |
|-|-|
| rules/ | These are the rules and their claims, with no page in them. Begin with kitchen.stet. |
| store.stet | This has every change that a screen can make. |
| saving.stet, clock.stet | These keep the kitchen in the browser, and follow the date. |
| weigh/, sheets/, lists/, recipes/, settings/ | These are the screens. A .css file styles only the .stet file of its name. |
| parts/, words.stet | These have the views and the wording that screens share. |
| steps.tests, rules/examples.tests | These have the tests' helpers. The tests are beside their subjects, and limits.tests has the largest kitchens. |

A change has to pass both of these:

    stet prove --thorough
    stet test --thorough --scripts

The page uses Stet's look, data tables, sortable list, dialogs, toasts, combobox, file button and
icons. It leaves extra/undo, since a reading has to be struck out on the record and not vanish, and
widgets/tabs, since each screen has an address and a link.
