// The screen for a batch that's in the kettle.
import icons { Icon }
import router
import widgets/dialog
import ./extra_pour { ExtraPourDialog }
import ./rescue { Hold, Rescue, latest_overpour }
import ./stop { StopButton }
import ./kettle { Kettle }
import ./pour { PourForm }
import ./to_redo { ToRedo }
import ../clock
import ../parts/swatch { Swatch }
import ../parts/lot_warnings { LotWarnings }
import ../rules/batch { Batch, Pour }
import ../rules/weighing { Weighing }
import ../store
import ../words { grams, kilos }

pub view Station(batch: Batch) {
  // The line that the cook has picked out of turn.
  var picked: Size? = none

  // This is kept here, since a recount in that form can start or end a hold, which moves its
  // button.
  var is_adding_extra = false

  live weighing = store.kitchen.weighing(batch, clock.today)
  live advice = @weighing.advice()
  live wanted = if @picked is none { batch.to_redo().first()?.line } else { @picked }
  live current = if @advice is :add(due) { line_to_weigh(due, @wanted) } else { none }

  action fix_last_reading(seen: Batch) {
    skip if running

    pour = seen.pours.last() else return
    if await ask_if_mistyped(pour) and store.strike_last(seen) { @picked = none }
  }

  // A phone shows only part of the screen, and the next instruction is at the top.
  task show_next_step {
    restart on batch.pours.size, @current

    if Window.matches_media("(pointer: coarse)") { Window.scroll_to("work") }
  }

  <header class="batch-heading">
    <hgroup>
      <h1>{batch.recipe.name}</h1>
      <p>"Batch {batch.number} · {kilos(@weighing.size)}"</p>
    </hgroup>
    if not @advice.is_held() {
      <div class="row">
        <WaysOut batch={batch} on.fix={fix_last_reading(batch)} on.extra={@is_adding_extra = true}/>
      </div>
    }
  </header>
  <div class="bench">
    <div class="stack" id="work">
      <LotWarnings batch={batch}/>
      <ToRedo batch={batch}/>
      if @advice.is_held() {
        <Hold overpour={latest_overpour(batch)} weighing={@weighing}>
          <WaysOut
            batch={batch}
            on.fix={fix_last_reading(batch)}
            on.extra={@is_adding_extra = true}
          />
        </Hold>
      } else {
        if latest_overpour(batch) is some(pour) { <Rescue overpour={pour} weighing={@weighing}/> }
        if @current is some(line) {
          <PourForm
            key={(batch.pours.size, batch.struck.size, line)}
            batch={batch}
            weighing={@weighing}
            line={line}
            on.record={@picked = none}
          />
        } else {
          <Finish batch={batch}/>
        }
      }
    </div>
    <aside class="hearth dark">
      <Kettle weighing={@weighing} pours={batch.pours} current={@current}/>
      <Progress weighing={@weighing} current={@current} on.pick={@picked = value}/>
    </aside>
  </div>
  if @is_adding_extra {
    <ExtraPourDialog batch={batch} on.close={@is_adding_extra = false}/>
  }
}

view WaysOut(batch: Batch, on.fix, on.extra) {
  if not batch.pours.is_empty() {
    <button on.click={on.fix()}><Icon name={icons.pencil}/>"Fix the last reading"</button>
  }
  <button on.click={on.extra()}>"More went in"</button>
  <StopButton batch={batch}/>
}

fn ask_if_mistyped(pour: Pour) -> Bool {
  var detail = "Take nothing out of the kettle. The reading stays on the sheet, struck out, and you enter what really went in."
  if pour.is_counted {
    detail.add(
      " {pour.source.code} has been recounted since, so it gets nothing back. Recount it as it was before the pour, and then enter the reading."
    )
  }

  pantry = copy store.kitchen.pantry
  if pantry.lots.get(pour.source.lot_id) is some(lot)
      and pantry.lot_standing(lot, clock.today) != :approved {
    detail.add(
      " {pour.source.code} isn't approved today, so a new reading for it goes under “More went in”, and the batch then can't be finished."
    )
  }

  await dialog.confirm(
    "Was {grams(pour.grams)} of {pour.source.product.ingredient} mistyped?",
    detail: detail,
    accept: "Strike it out",
    decline: "It was right",
  )
}

// Lines go in the recipe's order, which puts top-ups ahead of what hasn't been started.
fn line_to_weigh(due: [Size], picked: Size?) -> Size? {
  if picked is some(line) and (due.get(line) else 0) > 0 { return line }
  due.find_where(amount => amount > 0)
}

view Progress(weighing: Weighing, current: Size?, on.pick: Size) {
  <ol class="progress" aria-label="Ingredients">
    for i, portion in weighing.portions() key i {
      line = weighing.recipe.lines[i]
      <li aria-current={if current == i { "step" }}>
        <button
          class="plain"
          aria-label="Weigh {line.ingredient} now"
          disabled={current is none or portion.due() == 0}
          on.click={on.pick(i)}
        >
          <Swatch color={line.color}/>
          <span class="ingredient">{line.ingredient}</span>
        </button>
        if portion.due() == 0 {
          <span class="done" role="img" aria-label="Done"><Icon name={icons.check}/></span>
        } else if portion.poured > 0 and current is not none {
          <span class="badge warning">"+{grams(portion.due())}"</span>
        }
        <span class="amount">
          <b>{portion.poured.with_commas()}</b>" / {grams(portion.target)}"
        </span>
      </li>
    }
  </ol>
}

view Finish(batch: Batch) {
  live bottles = batch.bottles().count()

  <div class="work card finish">
    <span class="seal"><Icon name={icons.check}/></span>
    <h2>"Everything's in, and in proportion"</h2>
    <p>
      "The kettle has {grams(batch.weight())}, for {@bottles.with_noun("bottle", "bottles")} of {grams(batch.recipe.bottle_size)}."
    </p>
    <button
      class="primary large"
      on.click={if store.finish(batch) { router.push("/sheets/{batch.number}") }}
    >
      "Finish the batch"
    </button>
  </div>
}
