# Sauce Batch Weigh-Out

A weighing guide for a halal sauce kitchen, where nothing can be taken back out of the kettle. It
shows each target and takes the scale's reading. After an overpour, it finds the smallest larger
batch that's in proportion, and inserts the top-ups. The batch's sheet lists every lot that went in
and how many bottles to prepare.

It's a web page with no server, written in Stet. Stet's pages are experimental, and this one has
only been tried in Chromium.

    stet run --watch    # serves it at http://127.0.0.1:8080, and needs Node 22.15 or later
    stet release        # writes the site to site/dist

A host has to serve it at the top of its site, and answer other paths with index.html.

## Using it

1. **Choose a recipe and a size.** The page opens on a sample kitchen, with readings to try if you
   have no scale.
2. **Zero the scale, pour, and type the reading.** A gauge shows whether it's short, on target,
   rescuable or too much. If a lot runs out, you're asked for the rest from another.
3. **After an overpour, follow the top-ups.** If the kettle or the approved stock can't cover the
   rescue, the batch is held. You can then receive a lot, fix a mistyped reading or stop the batch.
4. **Finish, and print the sheet.** Under Sheets, search for a lot to find the batches that it's in.

"Set up your own" empties the sample, for your own kettle, halal list, lots and recipes. Everything
is kept in that browser alone, so download a backup under Kitchen now and then.

## The rules, and what's proved

The claims are in site/src/rules. They cover every call that returns, so not one that overflows.

| Rule | What's proved | Where |
|-|-|-|
| A rescue is the smallest larger batch | When a reading is recorded, the batch keeps the size that it had, unless that takes an ingredient beyond its tolerance. Then the new size is larger, and is the least, to the gram, at which no ingredient is over its exact share. The targets add up to the size, and each is less than a gram from its share. | proportions, recipe, batch, kitchen |
| Nothing has to come out | Whatever was poured, no ingredient is above its target and tolerance at the batch's size. The advice only adds, asks only for what's short, and leaves nothing short. | recipe, batch, weighing |
| A correction never overfills the kettle | Pours are advised only if the batch would fit with each of them at the top of its tolerance, and approved lots have enough. An ingredient that's done counts as what was poured. A batch is held exactly when one of those fails. An advised pour that's on target or short never makes the batch grow, holds it or passes the fill line. | weighing, pantry, kitchen |
| Only approved lots are offered | An ingredient's offered lots are just those with something left, whose entry on the kitchen's list is in date and not withdrawn. Its other lots on the shelf are listed as withheld. No reading is recorded without such an approval. | pantry, batch, kitchen |
| A pour names its lot | It has the code, ingredient, supplier and approval of the lot that was chosen. A batch's warnings are for just those of its lots whose entry is now marked as withdrawn. | kitchen |
| Good work isn't refused | A batch starts if the kettle is free, it wouldn't be held and each target is 5 g or more. A reading is accepted if its ingredient is being asked for, and its lot is offered and has that much. A batch that's complete can be finished, and any can be stopped. A refusal changes nothing. | kitchen |
| A reading does what was foretold | The size, the amounts and the stock that are worked out for a typed reading are just those that recording it gives, on the same day and in the same kitchen. | weighing, kitchen_laws |
| A mistyped reading can be struck out | That puts the batch's size, its pours and its lot back as they were, and the reading stays on the record. | batch, kitchen, kitchen_laws |
| The grams add up | A batch's totals by lot, and by ingredient, each add up to its weight. A reading takes its grams from one lot and no other, and striking it out gives them back. | batch, kitchen |
| The sheet lists every lot | A finished or stopped batch's sheet has all of its pours and struck readings, and earlier sheets are left alone. Only a batch with neither gets no sheet. The rows for the sheet, the archive and the CSV have each lot that went in and no other, with its supplier, certificate and grams, and add up to the batch's weight. | kitchen, lot_rows |
| A finished batch is right | It can't be finished with an ingredient outside its tolerance, or past the fill line. The bottles for a weight hold all of it, with none empty. | kitchen, bottles |

It's also proved, in app.stet, that emptying the kitchen, restoring a backup and deleting sheets
each wait for a yes. The compiler checks there that pours are added and struck out only by the
kitchen's own steps, and that only those and a recount set what a lot has left.

**Where the proofs stop.** They're about the rules' functions, and not what a screen passes to them
or draws from their answers. store.stet could also replace a kitchen's batch, pantry or sheets
outright, as a restore does, and no claim rules that out. The gauge's "up to" and the planner's
largest batch start from an edge that's proved: that weight isn't held, unless it's 0, and a gram
more is, unless it's past the stock or the kettle. Rounding can leave other such edges nearby, so it
may not be the very largest.

**Checked as the page runs.** Arithmetic that would overflow stops that step. A saved kitchen or a
backup is refused if a pour's own approval wasn't current or is for another ingredient, a lot's id
is out of place, a recipe repeats an ingredient, or a number is outside its limits. Its history isn't
replayed, so a file that was edited by hand can have sizes or stock that no readings would give.

**Only tested:**

- All that the page draws, including the wording for a typed reading, the order of the lot rows, a
  sheet's percentages and notes, and which weight its bottles are counted from.
- Writing the rows out as CSV, and reading what's typed.
- That a screen passes on the chosen lot and the kitchen's own date, and refuses a form that another
  tab has made out of date.
- Receiving and recounting lots, editing the halal list and recipes, and matching a name to one in
  use. That includes keeping an entry on the list once it has had lots, which the warning relies on.
- Saving, backups, and working in two tabs. If two save within a few milliseconds, one change can be
  lost, since a browser has no lock on its storage.

The printed layout was only checked by eye.

## Where the brief was silent

- **Each recipe has a tolerance,** of 0 to 5% and never under a gram. Without one, every top-up that
  was a gram over would start another rescue. The actual reading is what's recorded. A rescue goes by
  exact shares, so it also makes room for an earlier pour that the tolerance let through. After 6 g
  for a share of 5 g, any rescue grows the batch by at least a fifth.
- **The checks lean to safety.** A rescue needs room for its tolerance, and stock for its full
  targets, even where pouring a little short would just do.
- **An overpour that can't be rescued is still recorded,** since it's in the kettle. A stopped batch
  keeps its lots used, and its sheet says that it's not for bottling.
- **A reading can't be more than its lot has left.** Recount the lot, or record each lot by itself.
- **Only the latest reading can be struck out,** though that can be repeated. It stays on the sheet.
  Its grams go back to its lot even if that has been recounted since, so recount after a fix.
- **An approval is for one ingredient from one supplier,** and lasts through its last day, by the
  device's clock. Everything needs one, even water. Nothing is checked with JAKIM or anyone else.
- **An approval that's withdrawn after a pour** puts a warning on that batch and its sheet, but
  doesn't stop it. That's left to the kitchen's halal supervisor.
- **A lot whose approval is edited between two of its pours** has a row on the sheet for each version.
- **The kettle and the bottles go by weight,** with no allowance for what boils off. A last bottle
  that's only part filled is counted.
- **In the CSV,** a code or name that a spreadsheet would change, such as lot 0412, has a `'` before it.
- **Limits.** Weights are whole grams, up to 2,000 kg. A recipe has up to 24 ingredients, and a batch
  needs at least 5 g of each.

## The code

In site/src, rules/ has the rules, with no page in them, and store.stet is the only file that saves.
weigh/, sheets/, lists/, recipes/ and settings/ are the screens, and parts/ has what they share.

    stet prove --thorough
    stet test --thorough --scripts

The page uses Stet's look, data tables, sortable list, dialogs, toasts, combobox, file button and
icons. It leaves extra/undo, since a reading has to be struck out on the record and not vanish, and
widgets/tabs, since each screen has an address and a link.
