// One pour: its target, the lot that it comes from, and the scale's reading.
import icons { Icon }
import locale
import ./gauge { Gauge }
import ./practice { Practice }
import ../clock
import ../lists/lot_forms { RecountDialog, before_pour_hint }
import ../parts/swatch { Swatch }
import ../rules/batch { Batch }
import ../rules/pantry { Grams, Lot }
import ../rules/recipe { Portion }
import ../rules/weighing { Weighing }
import ../store
import ../words { grams, kilos, read_grams, scale_name, standing_label, too_little_left }

pub view PourForm(batch: Batch, weighing: Weighing, line: Size, on.record) {
  live ingredient = batch.recipe.lines[line].ingredient
  live scale = weighing.scales[line]
  live lots = store.kitchen.pantry.weighable(@ingredient, clock.today, @scale.step())

  var usual_lot_id = usual_lot(batch, line, @lots)
  var typed = ""
  var is_recounting = false

  // If this lot stops being offered, the cook has to choose another. Moving on to the next one
  // unasked would record the pour against a lot that it didn't come from.
  live lot_id =
    batch.chosen_lots.get(line) else batch.redo_for(line)?.source.lot_id else @usual_lot_id

  live lot = @lots.first_where(offer => offer.id == @lot_id)
  live reading = if read_grams(@typed) is some(weight) and @scale.can_show(weight) {
    some(weight)
  } else {
    none
  }

  live portion = weighing.portions()[line]
  live ask = @portion.ask(@lot?.left else @portion.due(), store.kitchen.largest_scrap)
  live verdict = judge(weighing, line, @lot, @ask, @typed)

  fn record() {
    if not @verdict.can_record() { return }
    source = @lot else return
    if store.record(batch, line, source.id, @reading else return, :from_scale) { on.record() }
  }

  task take_focus {
    // On a touch screen, the keyboard would cover the new target.
    if not Window.matches_media("(pointer: coarse)") { Window.focus("reading") }
  }

  <form class="work card pour" on.submit={record()}>
    <Target batch={batch} line={line} portion={@portion} lot={@lot} ask={@ask}/>
    <LotChoice
      ingredient={@ingredient}
      lots={@lots}
      chosen={@lot_id}
      on.choose={store.choose_lot(batch, line, value)}
    />
    <div class="readout">
      <label class="scale">
        <span>"Scale reading"</span>
        <input
          id="reading"
          inputmode="numeric"
          autocomplete="off"
          placeholder="0"
          maxlength="9"
          aria-describedby="verdict"
          value={edit @typed}
        />
      </label>
      <button class="primary large" disabled={not @verdict.can_record()}>"Record"</button>
    </div>
    <p id="verdict" class="verdict {@verdict.tone.name}" role="status">{@verdict.text}</p>
    if @lot is some(source) and (@reading else 0) > source.left {
      <button type="button" on.click={@is_recounting = true}>"Recount {source.code}"</button>
    }
    <Gauge weighing={weighing} line={line} ask={@ask} reading={@reading}/>
    if store.kitchen.is_sample and @lot is some(source) {
      <Practice
        weighing={weighing}
        line={line}
        ask={@ask}
        lot_left={source.left}
        on.choose={@typed = "{value}"}
      />
    }
  </form>
  if @is_recounting and @lot is some(source) {
    <RecountDialog
      key={source.id}
      lot={source}
      hint={before_pour_hint}
      on.close={@is_recounting = false}
    />
  }
}

// A fresh pour starts on the lot that's already open, or else on the oldest.
fn usual_lot(batch: Batch, line: Size, lots: [Lot]) -> Size? {
  open_lot = batch.pours.last_where(pour => pour.line == line)?.source.lot_id
  (lots.first_where(lot => lot.id == open_lot) else lots.first())?.id
}

view Target(batch: Batch, line: Size, portion: Portion, lot: Lot?, ask: Size) {
  live entry = batch.recipe.lines[line]

  <div class="target" aria-live="polite">
    <h2>
      <Swatch color={@entry.color}/>
      if portion.poured > 0 { "Top up {@entry.ingredient}" } else { {@entry.ingredient} }
    </h2>
    <span>
      <strong class="ask">{grams(ask)}</strong>
      if ask < portion.due() { " of {grams(portion.due())}" }
    </span>
    if not batch.scales.is_plain() {
      <div class="which-scale">
        <Icon name={icons.scale}/>
        "On the {scale_name(portion.scale)}, in steps of {grams(portion.scale.step())}"
      </div>
    }
    <p class="muted">
      if batch.redo_for(line) is not none {
        "Type what really went in, and pour only if nothing did. "
      } else {
        "Zero the scale, then pour. "
      }
      {describe_ask(portion, lot, ask)}
    </p>
  </div>
}

fn describe_ask(portion: Portion, lot: Lot?, ask: Size) -> Text {
  (lowest, highest) = portion.on_target()
  range = "From {lowest.with_commas()} to {grams(highest)} is on target."
  if ask == portion.due() { return range }
  if ask > portion.due() {
    return "That uses up this lot, with {grams(ask - portion.due())} extra. {range}"
  }

  (why, whence) = match lot.map(source => source.left - ask) {
    some(0) => ("That empties this lot", "from another")
    some(left) if left < portion.scale.step() =>
      ("That leaves less than a step in this lot", "from another")
    else => ("That's the most that the small scale takes", "after it")
  }

  if ask >= lowest { return "{why}, and it's close enough. {range}" }
  "{why}, and the other {grams(portion.due() - ask)} will come {whence}."
}

view LotChoice(ingredient: Str, lots: [Lot], chosen: Size?, on.choose: Size) {
  live pantry = store.kitchen.pantry

  <fieldset class="tiles lots">
    <legend class="sr-only">"Lot"</legend>
    for lot in lots key lot.id {
      approval = @pantry.approvals.get(lot.product) else continue
      <label class="tile">
        // Pressing the lot that the form started on is a choice too, but sends no change.
        <input
          type="radio"
          name="lot"
          aria-label="Lot {lot.code}"
          checked={chosen == lot.id}
          on.click={on.choose(lot.id)}
        />
        <span class="lot-line">
          <strong>{lot.code}</strong><span>"{grams(lot.left)} left"</span>
        </span>
        <small>
          <Icon name={icons.shield_check}/>
          "{lot.product.supplier}, halal to {locale.date(approval.valid_until)}"
        </small>
      </label>
    }
  </fieldset>
  for lot in @pantry.withheld(ingredient, clock.today) key lot.id {
    <p class="withheld">
      <Icon name={icons.ban}/>
      "Don't use {lot.code} from {lot.product.supplier}. {standing_label(@pantry.lot_standing(lot, clock.today))}."
    </p>
  }
}

type Tone = waiting | invalid | short | on_target | rescued | lost

// What recording the reading would do, which the cook sees before doing it.
data Verdict { tone: Tone, text: Text }

fn Verdict.can_record(self) -> Bool { @tone is not :waiting | :invalid }

fn judge(weighing: Weighing, line: Size, lot: Lot?, ask: Size, typed: Str) -> Verdict {
  source = lot else return Verdict { tone: :invalid, text: "Choose the lot that you poured from." }
  if typed.is_blank() {
    return Verdict { tone: :waiting, text: "Type what the scale shows." }
  }

  reading = read_grams(typed)
    else return Verdict { tone: :invalid, text: "Enter whole grams, such as 4500." }
  scale = weighing.scales[line]
  if not scale.can_show(reading) {
    text = "The {scale_name(scale)} shows steps of {grams(scale.step())}, so check the reading. If that really went in, record it under “More went in”."
    return Verdict { tone: :invalid, text }
  }

  if reading > source.left {
    return Verdict { tone: :invalid, text: too_little_left(source) }
  }

  judge_reading(weighing, line, ask, reading)
}

fn judge_reading(weighing: Weighing, line: Size, ask: Size, reading: Grams) -> Verdict {
  next = weighing.after(line, reading)
  still_due = next.portions()[line].due()
  portion = weighing.portions()[line]
  over = grams(portion.poured + reading - portion.target)
  (tone, text) = match next.advice() {
    :kettle_too_small => (Tone.lost, "{over} over. The kettle is too small to rescue that.")
    :stock_too_low => (Tone.lost, "{over} over. There's too little approved stock to rescue that.")
    _ if next.size > weighing.size =>
      (Tone.rescued, "{over} over. The batch will grow to {kilos(next.size)}.")
    _ if still_due > 0 and reading == ask => (
      Tone.on_target,
      "Just as asked, with {grams(still_due)} to go. You'll be asked for the rest.",
    )
    _ if still_due > 0 => (Tone.short, "{grams(still_due)} to go. You'll be asked for the rest.")
    else => (Tone.on_target, "On target.")
  }

  Verdict { tone, text }
}
