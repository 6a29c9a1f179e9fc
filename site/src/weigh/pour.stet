// The form for one pour: its ask, the lot that it comes from, and the scale's reading.
import ./ask { Ask }
import ./gauge { Gauge }
import ./lot_choice { LotChoice, lots_for_pour }
import ./practice { Practice }
import ./reading { RecountBeforePour, RecountButton, recount_offer }
import ./verdict { judge }
import ../rules/batch { Batch }
import ../rules/weighing { Weighing }
import ../store
import ../words { read_grams }

pub view PourForm(batch: Batch, weighing: Weighing, line: Size, on.record) {
  var typed = ""

  live scale = weighing.scales[line]
  live lots = lots_for_pour(batch, line, @scale.step())
  live lot = @lots.current
  live reading = if read_grams(@typed) is some(weight) and @scale.can_show(weight) {
    some(weight)
  } else {
    none
  }

  live portion = weighing.portions()[line]
  live ask = @portion.ask(@lot?.left else @portion.due(), store.kitchen.largest_scrap)
  live verdict = judge(weighing, line, @lot, @ask, @typed)
  live recount = recount_offer(@lot, @reading)

  fn record() {
    if not @verdict.can_record() { return }
    source = @lot else return
    if store.record(batch, line, source.id, @reading else return, :from_scale) { on.record() }
  }

  task take_focus {
    // On a touch screen, the keyboard would cover the new target.
    if not Window.matches_media("(pointer: coarse)") { Window.focus("reading") }
  }

  <form class="work card pour" on.submit={record()}>
    <Ask batch={batch} line={line} portion={@portion} lot={@lot} ask={@ask}/>
    <LotChoice lots={@lots} on.choose={store.choose_lot(batch, line, value)}/>
    <div class="readout">
      <label class="scale">
        <span>"Scale reading"</span>
        <input
          id="reading"
          inputmode="numeric"
          autocomplete="off"
          placeholder="0"
          maxlength="9"
          aria-describedby="verdict"
          value={edit @typed}
        />
      </label>
      <button class="primary large" disabled={not @verdict.can_record()}>"Record"</button>
    </div>
    <p id="verdict" class="verdict {@verdict.tone.name}" role="status">{@verdict.text}</p>
    <RecountButton offer={@recount}/>
    <Gauge weighing={weighing} line={line} ask={@ask} reading={@reading}/>
    if store.kitchen.is_sample and @lot is some(source) {
      <Practice
        weighing={weighing}
        line={line}
        ask={@ask}
        lot_left={source.left}
        on.choose={@typed = "{value}"}
      />
    }
  </form>
  <RecountBeforePour offer={@recount}/>
}
