# Sauce Batch Weigh-Out

A weighing guide for a halal sauce kitchen, where nothing can be taken back out of the kettle. It
shows each target and takes the scale's reading. After an overpour, it finds the smallest larger
batch that's in proportion, and inserts the top-ups. The batch's sheet lists every lot that went in
and how many bottles to prepare.

It's a web page with no server, written in Stet. Stet's pages are experimental, and this one has
only been tried in Chromium.

    stet run --watch    # serves it at http://127.0.0.1:8080, and needs Node 22.15 or later
    stet release        # writes the site to site/dist

A host has to serve it at the top of its site, and answer other paths with index.html.

## Using it

1. **Choose a recipe and a size.** The page opens on a sample kitchen, with readings to try if you
   have no scale.
2. **Zero the scale, pour, and type the reading.** A gauge shows whether it's short, on target,
   rescuable or too much. If a lot runs out, you're asked for the rest from another.
3. **After an overpour, follow the top-ups.** If the kettle or the approved stock can't cover the
   rescue, the batch is held. You can then receive a lot, fix a mistyped reading or stop the batch.
4. **If anything went in that wasn't asked for,** such as the start of a second lot, record it under
   "More went in". That works while a batch is held, too, and takes unapproved lots of the recipe's
   ingredients. Anything else that went in can't be recorded, so stop the batch and give that as the
   reason.
5. **Finish, and print the sheet.** Under Sheets, search for a lot to find the batches that it's in.

"Set up your own" empties the sample, for your own kettle, scales, halal list, lots and recipes.
Everything is kept in that browser alone, so download a backup under Kitchen now and then.

## Scales and tolerances

- **Under Kitchen, set the kettle scale's step:** 1, 2, 5, 10, 20, 50 or 100 g. You may add one small
  scale, with a finer step, that takes 100 to 30,000 g in whole steps. A new or older kitchen has a
  1 g step and no small scale. A batch keeps the scales that it began with, and so does its sheet.
- **An ingredient goes on the small scale** if its target at the planned size is no more than that
  takes, and stays there through any rescue. Each pour names its scale, unless there's only a 1 g one.
- **An ingredient may have its own tolerance,** of 0 to 5%, in place of the recipe's. In grams it's
  rounded down, but is never under one step. The planner and the sheet show each step and tolerance,
  and mark those that the step has widened. A batch starts only if each target is five steps or more.
- **Targets are exact, and asks are whole steps.** What's due is rounded to the nearest step, and
  down on a tie. An ask is at least one step, and no more than the scale takes or the lot has. If
  it's only part of what's due, the page says why, and the gauge aims at it.
- **A cook who pours just what's asked finishes** any batch that isn't held, with no further rescue
  or hold, and never passes the fill line.
- **A lot counts only for its whole steps.** With less than a step left, it isn't offered for that
  pour, but it's still approved and keeps its grams.
- **A pour's reading has to be whole steps,** though it may be more than the small scale takes. "More
  went in" takes any whole grams. Nothing that's recorded is rounded.
- **With a 1 g step, no small scale and no ingredient's own tolerance,** every size, ask and hold is
  as it was before there were scales, apart from an ask that takes a scrap.
- **On a phone, each ingredient takes two lines,** in the planner and in the sheet's proportions.
  The headings take two lines too, each over its figure. A long name wraps, and isn't cut off.

## The scrap at the bottom of a lot

- **Under Kitchen, set the largest scrap,** in whole grams from 0 to 500. A new or older kitchen has
  0, which turns this off. A change applies at once, to an open batch too, and backups keep it.
- **An ask takes the scrap as well,** if it would otherwise leave that much or less in the chosen lot.
  The page says that this uses up the lot, and how many grams are extra. That goes for top-ups too.
  The scrap is the lot's whole steps, so its odd grams stay under Stock.
- **A scrap is left if it would take its ingredient beyond the tolerance, or be more than the small
  scale takes.** Pouring what's asked must never need a rescue, and every ask has to be weighable.
  The ask is then the usual one, with no part of the scrap and no word of it.
- **The cook may leave the scrap behind.** It changes no target, range, plan or rescue, and only the
  reading comes off the lot and goes on the sheet.

## Choosing a lot

- **A choice lasts until you choose again,** record or strike out a reading of that ingredient, or
  end the batch. It's saved with the batch, so every tab has it, and so does a backup.
- **If the chosen lot stops being offered, no other is chosen for you.** No scale's reading can be
  recorded until you choose one, or that lot is offered again.
- **Until you choose, the form starts on** the lot of that ingredient's earliest struck reading
  that's still listed, or else the lot that's already open, or else the oldest. That's worked out
  afresh after a reload, so press the lot to make it your choice.

## Mistyped readings

- **Only the latest reading can be struck out,** though that can be repeated. It stays on the sheet,
  and is listed at the kettle under "Struck out, and not entered again". That doesn't stop the batch
  from being finished, since it may be that nothing went in.
- **A new reading takes only its own lot's earliest struck reading off that list.** If its lot has
  none, it takes none. One that's entered again and struck out again is still its lot's earliest.
- **"None went in" takes any one off the list,** after a question, as when it named the wrong lot.
  That changes nothing else, so it stays on the sheet, struck out, with any warning.
- **Entering one pour again as two can still clear a later reading of the same lot.** The page
  doesn't match them by their grams, so it may then ask for a pour that's already in.
- **A lot that's been recounted gets nothing back from a strike.** The reading that replaces it is
  still taken off, so the page says to first recount the lot as it was before the pour.

## Withdrawals, unapproved lots and restores

- **A withdrawal outlasts a new certificate.** Once a withdrawn entry is saved under a different
  number, ticked or not, that product's lots so far stay withheld for good, and their batches keep
  the warning. Later lots follow the entry, so enter the new certificate before you receive them.
  Unticking under the same number undoes a withdrawal. Capitals don't make a number different.
- **An unapproved lot that went in holds its batch.** Its grams come off the lot and count in the
  weight, and its row says "Not approved". The batch can be stopped but never finished, even if the
  lot is approved later. Striking out the reading lifts that, and leaves a warning that the lot may
  be in the batch. What counts is the lot's approval when the reading is typed.
- **Every warning shows at the kettle, on the sheet, in the list of sheets and in the CSV.** A lot
  that has a warning, and only struck readings, gets a row of 0 g in the CSV.
- **A restore replaces everything, but never lowers the next batch number.** Its question first
  names each withdrawal that would be lost, counts the sheets, says if the open batch would go, and
  says what each scale would become, if that's a change. If another tab changes any of those
  meanwhile, the yes is refused. A batch that's open in the backup takes the next number if its own
  has been used. Emptying the kitchen starts again from 1.

## When the browser can't save

- **While anything is unsaved, a warning stays at the top of the screen,** on every screen and above
  any form. It pushes the page down, and so doesn't cover the ask. No form says "Saved."
- **You can go on weighing.** Once there's room, the next change saves everything.
- **Once another tab has saved, a tab with unsaved changes is out of date.** The two aren't merged.
  It says so at once, offers no lot, and refuses every change until it's reloaded. Its other screens
  still show its own kitchen, under the warning, and its backup can still be downloaded.
- **Under Weigh, it lists the readings that weren't saved,** with their batch, ingredient and lot,
  to be entered again after the reload. Those that it struck out are listed apart. Any other unsaved
  change, such as a finished sheet, a recount or a withdrawal, is only in its backup.

## The rules, and what's proved

The claims are in site/src/rules. They go by the readings that stand, which are those that were
typed and not struck out. So a pour that's struck out and never entered again counts for nothing,
though it may be in the kettle. What the screens show, and saving in the browser, are only tested.

| Rule | What's proved | Where |
|-|-|-|
| A rescue is the smallest larger batch | When a reading is recorded, the batch keeps the size that it had, unless that takes an ingredient beyond its tolerance. Then it grows to the least size, to the gram, that meets two conditions: each overpoured ingredient is no more than its exact share, and no ingredient is above its target and tolerance. The targets add up to the size, and each is less than a gram from its share. | proportions, recipe, batch, kitchen |
| Nothing has to come out | Whatever was poured, no ingredient is above its target and tolerance at the batch's size. The advice only adds, asks only for what's short, and leaves nothing short. | recipe, batch, weighing |
| A correction never overfills the kettle | Pours are advised only if the batch would fit with each of them at the top of its tolerance, and approved lots have enough. An ingredient that's done counts as what was poured. A batch is held exactly when it wouldn't fit, the stock is short, or a reading from an unapproved lot stands. An advised pour of whole steps that's on target or short never makes the batch grow, holds it or passes the fill line. | weighing, pantry, kitchen |
| Each ingredient has its scale and tolerance | A batch starts with the kitchen's scales, and no everyday step changes a batch's. An ingredient is on the small scale if that takes its planned target, and otherwise on the kettle's. Its tolerance is its own or else the recipe's, rounded down. One that's under a step is widened to a step, and no other is. | recipe, batch, kitchen, records |
| Every ask can be weighed | What's due is the nearest whole steps, and the fewer on a tie. In a batch that isn't held, whatever is due has an approved lot with a step left. The ask from it is whole steps, at least one, no more than the small scale takes or the lot has, and is accepted as a reading. Before any scrap, it's all that's due, unless it's a full load or the lot's last whole steps. The on-target range is just the whole steps that are within the tolerance. | scales, recipe, pantry, kitchen_laws |
| A scrap is asked for if it can go in | If an ask would leave no more than the largest scrap in its lot, counted in whole steps, it takes that too, unless that would pass the tolerance or be too much for the small scale. Every other ask is as usual, and at 0 they all are. An ask for more than what's due leaves less than a step in its lot, and the extra is just the scrap. | recipe |
| Pouring what's asked finishes the batch | In a batch that isn't held, each ask that's poured, with any scrap, keeps the size, holds nothing, stays within the fill line and leaves less to go. With nothing to go, it can be finished. That's so long as no approval runs out meanwhile, and no one changes the stock, the halal list or the kettle. | weighing, kitchen, kitchen_laws |
| A 1 g scale changes nothing | With no small scale, no own tolerance and a largest scrap of 0, each tolerance, amount due and ask is what the earlier rules gave. That sizes and holds then match the earlier page's is only tested. | recipe |
| Only approved lots are offered | An ingredient's offered lots are just those with something left, whose entry on the kitchen's list is in date and not withdrawn, and which aren't withheld for good. Its other lots on the shelf are listed as withheld. A pour gets just the offered lots that have a step left, and each counts as stock for its whole steps. A reading names an approval only if its lot was offered. | pantry, batch, kitchen |
| A withdrawal stands | Short of a restore, no change to the list or the lots frees a withdrawn lot, except unticking its entry under the same number. Saving a withdrawn entry under another number withholds just that product's lots so far, and they stay so. A new lot follows its entry. Telling whether two numbers are the same is only tested. | pantry |
| An unapproved reading stops bottling | A reading from a withheld lot is recorded with no approval. While it stands, nothing is asked for and the batch can't be finished, whatever the list says later. A batch can still be finished if that reading is struck out, or if a lot is withdrawn after its pour. It then has a warning. | batch, weighing, kitchen |
| A pour names its lot | It has the code, ingredient, supplier and any approval of the lot that was chosen. A batch warns of each lot that was recorded with no approval or is now withdrawn, even in a struck reading, and of no other. The CSV's rows have each of those warnings, on a row for its lot. | kitchen, lot_rows |
| Good work isn't refused | A batch starts if the kettle is free, it wouldn't be held and each target is five steps or more. A reading from a lot of one of the recipe's ingredients is accepted, asked for or not, with four exceptions: the lot has too little, its approval isn't as the cook was told, the batch is already over 2,000 kg, or a scale's reading isn't whole steps. A batch that's complete can be finished, and any can be stopped. A refusal changes nothing. | kitchen |
| A reading does what was foretold | When a scale's reading is typed, the page works out the size, the amounts and the stock that it would give. Recording it gives just those, if the day and the kitchen haven't changed. | weighing, kitchen_laws |
| A chosen lot is kept | A choice is for its ingredient alone. Recording or striking out a reading ends that ingredient's choice and no other's, and a new batch has none. Short of a restore or emptying the kitchen, no change to the stock, the halal list, the recipes or the settings touches a choice. That it outlasts a reload, and that the form shows it and no other lot, is only tested. | kitchen, records |
| A mistyped reading can be struck out | Straight after the reading, that puts the batch's size, its pours and its lot back as they were. The reading stays on the record, and joins those to be entered again. A new reading takes its own lot's earliest off that list, or none if its lot has none, and never another lot's. Saying that none of one went in takes just that one off, and changes nothing else. | batch, kitchen, kitchen_laws |
| The grams add up | A batch's totals by lot, and by ingredient, each add up to its weight. A reading takes just its own grams, whatever was asked for, from one lot and no other, and striking it out gives them back, unless the lot has been recounted since. | batch, kitchen |
| A count stands | A recount sets one lot, and is refused only if that lot has changed since it was seen. Striking out an earlier reading doesn't add to it, but entering that reading again does take from it. | kitchen, kitchen_laws |
| The sheet lists every lot | A finished or stopped batch's sheet has all of its pours and struck readings, and earlier sheets are left alone. Only a batch with neither gets no sheet. The rows for the sheet and the archive have each lot with a reading that stands, and no other, with its supplier, certificate and grams, and add up to the batch's weight. The CSV's rows begin with those, and add up the same. | kitchen, lot_rows |
| A finished batch is in proportion | It can't be finished with an ingredient outside its tolerance, or past the fill line. The bottles for a weight hold all of it, with none empty. | kitchen, bottles |
| No everyday step loses a sheet | Each step, apart from emptying, restoring and deleting sheets, leaves every sheet as it was. The open batch stays in the kettle with its readings, or goes on the next sheet, or is canceled at the kettle if it has none. Deleting sheets takes just those from before the day. | records |
| A restore tells of sheets, withdrawals and scales | It counts the sheets and names the withdrawals that the backup lacks. If it would free a withdrawn lot, it names a withdrawal of that product. It names each scale that would change, and what to. The yes is refused only if what was told has changed. The next batch number never falls, and a restored open batch gets that number or a higher one. All else becomes the backup's, with no list of what differs. Saying that the open batch would go is only tested. | backup |
| A backup's pours have their lots | A file that reads as a kitchen is accepted if each reading, struck or not, names a lot that it has, with that code and product. Otherwise it's refused. | backup |

It's also proved, in app.stet, that emptying the kitchen, restoring a backup and deleting sheets
each wait for a yes. The compiler checks there that each is reached only from the code that asks its
question, that every other save goes through the steps proved in records.stet, and that only the
kitchen's own steps choose a lot, add or strike out a pour, dismiss a struck one, or change what a
lot has left. It also checks that every save goes through one function. That this function refuses a
tab that's out of date is only tested.

**Where the proofs stop.** They're about the rules' functions, and not what a screen passes to them
or draws from their answers. No claim stops store.stet from replacing a kitchen's whole stock and
halal list, as a restore does.

**The gauge's "up to" and the planner's largest batch aren't proved to be the largest.** What's
proved is that the weight shown isn't held, and that a step more is held, can't start, or is past the
stock or the kettle. A step is the scale's on the gauge, and 100 g in the planner. With any scales
but a single 1 g one, the planner's batch is also proved to start. It's only tested that the planner
offers a batch whenever it should. Rounding, or an ingredient's change of scale, can mean that a
larger weight would do, or that a smaller one is held. When a small ingredient is about to run out,
the figure can be off by hundreds of grams or more. The sentence under a typed reading is worked out
for that very reading.

**Checked as the page runs.** Arithmetic that would overflow stops that step, and the proofs don't
cover such a step. A saved kitchen or a backup is refused if:

- a pour names an approval that wasn't current, or is for another ingredient
- a bottled sheet has an unapproved lot
- the lots aren't numbered in order, or a recipe repeats an ingredient
- a reading, the kettle, a scale, the largest scrap or a recipe is outside its limits

A file's history isn't replayed, so one that was edited by hand can have any stock or size, or two
batches with one number. Only a backup is checked for a pour from no lot. A kitchen that already has
one still opens, but that reading can't be struck out, and its backups are refused until the batch
is stopped and its sheet deleted.

**Only tested:**

- All that the page draws, including the wording for a typed reading, the order of the lot rows, a
  sheet's percentages and notes, and which weight its bottles are counted from.
- The wording of the warnings and of a restore's question, and a sheet's size and tolerances.
- The gauge's zones, the sample's readings to try, and what's said of a partial ask or a scrap.
- Which lot a form starts on, which lots "More went in" lists, and which weight a recount asks for.
- Searching the sheets for a lot, writing the rows out as CSV, and reading what's typed.
- That a screen passes on the chosen lot, the largest scrap and the kitchen's own date, and refuses a
  reading, fix, stop, count, approval or recipe edit that another tab has made out of date.
- The forms for scales, the largest scrap, lots, the halal list and recipes, and matching a name or a
  certificate's number to one in use. That includes keeping an entry on the list once it has had
  lots, so that it can be withdrawn.
- That a kitchen or a backup from before scales opens with a 1 g step, and one from before scraps
  with a largest scrap of 0.
- Saving, a backup's file, and working in two tabs. That includes the warning of a failed save, and
  a tab that's out of date. If two save within a few milliseconds, one change can be lost, since a
  browser has no lock on its storage.

The printed layout was only checked by eye, apart from the width of the table of proportions.
Phones and tablets were emulated, with no keyboard on the screen.

## Where the brief was silent

- **Each recipe has a tolerance,** of 0 to 5% and never under a step. Without one, every top-up that
  was a step over would start another rescue. The actual reading is what's recorded.
- **A tolerance is marked as widened on a 1 g scale too,** if it would have been 0 g. A sheet has the
  tolerances of its final size, and an older sheet shows steps of 1 g.
- **A partial ask that leaves more to pour is the gauge's whole target,** and the next zone reads
  "Over the ask". One that's already within the tolerance says so, and keeps the usual range.
- **An overpour is measured from the exact target,** and not from the rounded ask.
- **With a coarser step than 1 g, the planner offers only a largest batch that can start.** That's
  less than the kettle allows if an ingredient would be too much for the small scale, but under five
  steps of the kettle's.
- **A restore brings the backup's scales and largest scrap,** so an older backup sets them back to
  1 g and 0. Its question tells of the scales, but not of the largest scrap.
- **A scrap's extra grams count from the usual ask,** which is whole steps, and not from the target.
- **A rescue needs room for its tolerance, and stock for all that's due,** so a batch can be held
  for one step that it could do without.
- **An overpour that can't be rescued is still recorded,** since it's in the kettle. A stopped batch
  keeps its lots used, and its sheet says that it's not for bottling.
- **A reading can't be more than its lot has left.** Record each lot by itself, or take the recount
  that the form offers, at the scale or under "More went in". That asks what the lot had before this
  pour, and keeps your lot and grams. Stock's own recount asks what's there now.
- **"More went in" lists an empty lot** if this batch has a reading from it, struck out or not. Any
  other empty lot first needs a recount under Stock, to what it had before the pour.
- **An approval is for one ingredient from one supplier,** and lasts through its last day, by the
  device's clock. Everything needs one, even water. Nothing is checked with JAKIM or anyone else.
- **An approval that's withdrawn after a pour** puts a warning on that batch and its sheet, but
  doesn't stop it. That's left to the kitchen's halal supervisor.
- **A lot whose approval is edited between two of its pours** has a row on the sheet for each version.
- **The kettle and the bottles go by weight,** with no allowance for what boils off. A last bottle
  that's only part filled is counted.
- **In the CSV,** a code or name that a spreadsheet would change, such as lot 0412, has a `'` before it.
- **A sheet keeps the size that it was filed with.** That includes one from when a rescue gave every
  ingredient its exact share.
- **A saved kitchen that can't be read gives way to the sample,** and the notice goes at the first
  change. Its text stays in the browser's storage as "kitchen.unread", but no screen offers it.
- **Escape closes a form,** as Cancel does, and so does a save that another tab has made out of date.
- **Limits.** Weights are whole grams, up to 2,000 kg. A recipe has up to 24 ingredients, and a batch
  needs at least five steps of each.

## Limits

- A restore's question doesn't name a change to the kettle's size or the largest scrap, so check
  both afterward.
- A search doesn't find a supplier, a certificate, a deleted sheet, or a lot with only struck
  readings and no warning.
- Correcting an approval's last day to before a pour warns no one. Only "Withdrawn" does.
- A renewal that's entered before its first day withholds that product's lots until then.
- If a lot is recounted to what's really there, between a strike and its new reading, the pour comes
  off twice.
- A reading on a sheet has a time but no date, which matters for an overnight batch.

## The code

In site/src, rules/ has the rules, with no page in them, and store.stet is the only file that saves.
weigh/, sheets/, lists/, recipes/ and settings/ are the screens, and parts/ has what they share.

    stet prove --thorough
    stet test --thorough --scripts

The page uses Stet's look, data tables, sortable list, dialogs, toasts, combobox, file button and
icons. It leaves extra/undo, since a reading has to be struck out on the record and not vanish, and
widgets/tabs, since each screen has an address and a link.
