// Finishing or stopping a batch, and filing its sheet.
part of kitchen

// Closes a batch for bottling.
pub fn Kitchen.finish(edit self, stamp: Stamp) {
  claim if fails { identical(self, old self) }
  claim if succeeds {
    old @batch is some(done)
      and old @weighing(done, stamp.day).advice() is :complete
      and @sheets
        == old @sheets
          + [Sheet { batch: done, closed: stamp, outcome: :bottled, final_size: done.size() }]
  }

  claim if succeeds and old @batch is some(done) { is_filed(old self, self, done) }
  claim if old @batch is some(done) and old @weighing(done, stamp.day).advice() is :complete {
    succeeds
  }

  // Nothing is bottled with a lot in it that wasn't approved when it went in.
  claim if succeeds and old @batch is some(done) {
    every pour in done.pours {
      pour.source.approval is some(approval) and approval.is_current(pour.stamp.day)
    }
  }

  // Nothing is bottled that's out of proportion, or that went past the fill line.
  claim if succeeds and old @batch is some(done) {
    every portion in done.recipe.portions(done.size(), done.poured(), done.line_scales()) {
      portion.target - portion.slack <= portion.poured <= portion.target + portion.slack
    }
  }

  claim if succeeds and old @batch is some(done) { done.poured().sum() <= @capacity }

  current = @batch else fail Refusal.kettle_empty
  if @weighing(current, stamp.day).advice() is not :complete { fail Refusal.unfinished }
  @file(Sheet { batch: current, closed: stamp, outcome: :bottled, final_size: current.size() })
}

// Gives up on a batch. What went in stays used, and gets a sheet unless nothing was ever recorded.
pub fn Kitchen.stop(edit self, reason: Str, stamp: Stamp) {
  claim identical(@pantry, old @pantry)
  claim succeeds == (old @batch is not none)
  claim if fails { identical(self, old self) }

  // Its sheet has the whole batch, with every pour and every reading that was struck out.
  claim if old @batch is some(given_up) {
    if given_up.pours.is_empty() and given_up.struck.is_empty() {
      identical(self, Kitchen { ..old self, batch: none })
    } else {
      is_filed(old self, self, given_up)
        and @sheets.last() is some(sheet)
        and sheet.closed == stamp
        and sheet.outcome is :stopped(why)
        and why == reason
    }
  }

  current = @batch else fail Refusal.kettle_empty
  if current.is_untouched() {
    @batch = none
  } else {
    @file(Sheet {
      batch: current,
      closed: stamp,
      outcome: :stopped(reason),
      final_size: current.size(),
    })
  }
}

// The batch has moved from the kettle to a new sheet, and its number is used up. Nothing else has
// changed, the earlier sheets included.
spec fn is_filed(before: Kitchen, after: Kitchen, closed: Batch) -> Bool {
  after.sheets.last() is some(sheet)
    and sheet.batch == closed
    and sheet.final_size == closed.size()
    and after.sheets == before.sheets + [sheet]
    and after.next_number == before.next_number + 1
    and identical(after, Kitchen {
      ..before,
      batch: none,
      sheets: after.sheets,
      next_number: after.next_number,
    })
}

fn Kitchen.file(edit self, take sheet: Sheet) {
  @sheets.push(sheet)
  @batch = none
  @next_number += 1
}
