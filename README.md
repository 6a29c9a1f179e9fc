# Sauce Batch Weigh-Out

A weighing guide for a halal sauce kitchen, where nothing can be taken back out of the kettle. It
shows each target and takes the scale's reading. After an overpour, it finds the smallest larger
batch that's in proportion, and inserts the top-ups. The batch's sheet lists every lot that went in
and how many bottles to prepare.

It's a web page with no server, written in Stet. Stet's pages are experimental, and this one has
only been tried in Chromium.

    stet run --watch    # serves it at http://127.0.0.1:8080, and needs Node 22.15 or later
    stet release        # writes the site to site/dist

A host has to serve it at the top of its site, and answer other paths with index.html.

## Questions for the owner

The brief doesn't settle these. The first three can waste a batch or hide a halal problem, so please
answer them before a kitchen relies on the page.

1. **Should a rescue make room for a pour that was called on target?** It does, since it goes by
   exact shares. In 20 kg with 10 g of preservative, 11 g is on target. If the chili then goes 70 g
   over, the batch grows to 22 kg and not 20.1 kg, and a 21 kg kettle holds it. Leaving such a pour
   within its tolerance would save that batch, with 9% more preservative than the recipe has.
2. **Does a withdrawal outlast a new certificate?** It doesn't. A product has one entry, so entering
   a new certificate and unticking "Withdrawn" clears the warning from every old sheet, and offers
   the old lots again. A withdrawal could instead stay with its certificate and its lots. Nor does a
   warning stop a batch from being finished, or show in the list of sheets or the CSV.
3. **What if a lot that isn't approved has gone in?** It can't be recorded, even if its approval
   ended between the pour and the typing. The cook can only stop the batch and name it in the
   reason, so a search for that lot won't find the batch. It could instead be recorded, and force a
   stop.
4. **May a rescue count on pouring a little short?** It may not. It needs room for its tolerance,
   and stock for its full targets, so a batch can be held for one gram that it could do without.
5. **Should restoring an older backup keep what came after it?** It replaces everything, so later
   withdrawals are undone, and batch numbers that are already on paper are used again.
6. **How much should a damaged kitchen be guarded against?** One that can't be read gives way to the
   sample, and the notice goes at the first change. Its text stays in the browser's storage as
   "kitchen.unread", but no screen offers it. A hand-edited backup is only partly checked (see below).
7. **Should a form ask before it drops what's been typed?** Escape closes one, as Cancel does, and
   so does a save that's refused because another tab got there first.

## Using it

1. **Choose a recipe and a size.** The page opens on a sample kitchen, with readings to try if you
   have no scale.
2. **Zero the scale, pour, and type the reading.** A gauge shows whether it's short, on target,
   rescuable or too much. If a lot runs out, you're asked for the rest from another.
3. **After an overpour, follow the top-ups.** If the kettle or the approved stock can't cover the
   rescue, the batch is held. You can then receive a lot, fix a mistyped reading or stop the batch.
4. **If anything went in that wasn't asked for,** such as the start of a second lot, record it under
   "More went in". That works while a batch is held, too.
5. **Finish, and print the sheet.** Under Sheets, search for a lot to find the batches that it's in.

"Set up your own" empties the sample, for your own kettle, halal list, lots and recipes. Everything
is kept in that browser alone, so download a backup under Kitchen now and then.

## The rules, and what's proved

The claims are in site/src/rules. They cover every call that returns, so not one that overflows.

| Rule | What's proved | Where |
|-|-|-|
| A rescue is the smallest larger batch | When a reading is recorded, the batch keeps the size that it had, unless that takes an ingredient beyond its tolerance. Then the new size is larger, and is the least, to the gram, at which no ingredient is over its exact share. The targets add up to the size, and each is less than a gram from its share. | proportions, recipe, batch, kitchen |
| Nothing has to come out | Whatever was poured, no ingredient is above its target and tolerance at the batch's size. The advice only adds, asks only for what's short, and leaves nothing short. | recipe, batch, weighing |
| A correction never overfills the kettle | Pours are advised only if the batch would fit with each of them at the top of its tolerance, and approved lots have enough. An ingredient that's done counts as what was poured. A batch is held exactly when one of those fails. An advised pour that's on target or short never makes the batch grow, holds it or passes the fill line. | weighing, pantry, kitchen |
| Only approved lots are offered | An ingredient's offered lots are just those with something left, whose entry on the kitchen's list is in date and not withdrawn. Its other lots on the shelf are listed as withheld. No reading is recorded without such an approval. | pantry, batch, kitchen |
| A pour names its lot | It has the code, ingredient, supplier and approval of the lot that was chosen. A batch's warnings are for just those of its lots, in struck readings too, whose entry is now marked as withdrawn. | kitchen |
| Good work isn't refused | A batch starts if the kettle is free, it wouldn't be held and each target is 5 g or more. A reading is accepted, asked for or not, if its lot is offered for one of the recipe's ingredients and has that much, unless the batch is already over 2,000 kg. A batch that's complete can be finished, and any can be stopped. A refusal changes nothing. | kitchen |
| A reading does what was foretold | The size, the amounts and the stock that are worked out for a typed reading are just those that recording it gives, on the same day and in the same kitchen. | weighing, kitchen_laws |
| A mistyped reading can be struck out | Straight after the reading, that puts the batch's size, its pours and its lot back as they were. The reading stays on the record, and joins those to be entered again. | batch, kitchen, kitchen_laws |
| The grams add up | A batch's totals by lot, and by ingredient, each add up to its weight. A reading takes its grams from one lot and no other, and striking it out gives them back, unless the lot has been recounted since. | batch, kitchen |
| A count stands | A recount sets one lot, and is refused just if that lot has changed since it was seen. Striking out an earlier reading doesn't add to it. | kitchen, kitchen_laws |
| The sheet lists every lot | A finished or stopped batch's sheet has all of its pours and struck readings, and earlier sheets are left alone. Only a batch with neither gets no sheet. The rows for the sheet, the archive and the CSV have each lot that went in and no other, with its supplier, certificate and grams, and add up to the batch's weight. | kitchen, lot_rows |
| A finished batch is right | It can't be finished with an ingredient outside its tolerance, or past the fill line. The bottles for a weight hold all of it, with none empty. | kitchen, bottles |

It's also proved, in app.stet, that emptying the kitchen, restoring a backup and deleting sheets
each wait for a yes, though not to which question. The compiler checks there that only the kitchen's
own steps add or strike out a pour, or change what a lot has left.

**Where the proofs stop.** They're about the rules' functions, and not what a screen passes to them
or draws from their answers. store.stet could also replace a kitchen's batch, pantry or sheets
outright, as a restore does, and no claim rules that out. The gauge's "up to" and the planner's
largest batch are edges that are proved: that weight isn't held, unless it's 0, and a step more is,
unless it's past the stock or the kettle. The step is a gram on the gauge, and 100 g in the planner.
Rounding can leave other such edges, so a larger weight may do, and a smaller one may be held. When
a small ingredient is about to run out, they can be hundreds of grams apart. The sentence under a
typed reading is worked out for that very reading.

**Checked as the page runs.** Arithmetic that would overflow stops that step. A saved kitchen or a
backup is refused if a pour's own approval wasn't current or is for another ingredient, the lots
aren't numbered in order, a recipe repeats an ingredient, or a reading, the kettle or a recipe is
outside its limits. Its history isn't replayed, so a file that was edited by hand can have any stock
or size, two batches with one number, or a pour from no lot, which then can't be struck out.

**Only tested:**

- All that the page draws, including the wording for a typed reading, the order of the lot rows, a
  sheet's percentages and notes, and which weight its bottles are counted from.
- Which lot a form starts on, and which struck reading a new one takes the place of.
- Writing the rows out as CSV, and reading what's typed.
- That a screen passes on the chosen lot and the kitchen's own date, and refuses a reading, fix,
  stop, count, approval or recipe edit that another tab has made out of date.
- Receiving lots, editing the halal list and recipes, and matching a name to one in use. That
  includes keeping an entry on the list once it has had lots, which the warning relies on.
- Saving, backups, and working in two tabs. If two save within a few milliseconds, one change can be
  lost, since a browser has no lock on its storage.

The printed layout was only checked by eye.

## Where the brief was silent

- **Each recipe has a tolerance,** of 0 to 5% and never under a gram. Without one, every top-up that
  was a gram over would start another rescue. The actual reading is what's recorded.
- **An overpour that can't be rescued is still recorded,** since it's in the kettle. A stopped batch
  keeps its lots used, and its sheet says that it's not for bottling.
- **A reading can't be more than its lot has left.** Recount the lot, or record each lot by itself.
- **Only the latest reading can be struck out,** though that can be repeated. It stays on the sheet,
  and is listed at the kettle until another is entered for its ingredient. That doesn't stop the
  batch from being finished, since it may be that nothing went in.
- **A lot that's been recounted gets nothing back from a strike.** The reading that replaces it is
  still taken off, so the page says to first recount the lot as it was before the pour.
- **An approval is for one ingredient from one supplier,** and lasts through its last day, by the
  device's clock. Everything needs one, even water. Nothing is checked with JAKIM or anyone else.
- **An approval that's withdrawn after a pour** puts a warning on that batch and its sheet, but
  doesn't stop it. That's left to the kitchen's halal supervisor.
- **A lot whose approval is edited between two of its pours** has a row on the sheet for each version.
- **The kettle and the bottles go by weight,** with no allowance for what boils off. A last bottle
  that's only part filled is counted.
- **In the CSV,** a code or name that a spreadsheet would change, such as lot 0412, has a `'` before it.
- **Limits.** Weights are whole grams, up to 2,000 kg. A recipe has up to 24 ingredients, and a batch
  needs at least 5 g of each.

## The code

In site/src, rules/ has the rules, with no page in them, and store.stet is the only file that saves.
weigh/, sheets/, lists/, recipes/ and settings/ are the screens, and parts/ has what they share.

    stet prove --thorough
    stet test --thorough --scripts

The page uses Stet's look, data tables, sortable list, dialogs, toasts, combobox, file button and
icons. It leaves extra/undo, since a reading has to be struck out on the record and not vanish, and
widgets/tabs, since each screen has an address and a link.
