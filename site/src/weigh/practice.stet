import ../rules/scales { round_down }
import ../rules/weighing { Weighing }

// Readings for someone who's trying the sample kitchen with no scale. Each is offered only if the
// lot has that much left, and it would do what it says.
pub view Practice(weighing: Weighing, line: Size, ask: Size, lot_left: Size, on.choose: Int) {
  live portion = weighing.portions()[line]
  live limit = weighing.rescue_limit(line)
  live step = @portion.scale.step()
  live overpour =
    round_down(min(@portion.due() + @portion.target / 10, min(lot_left, @limit)), @step)
  live too_much = @limit + round_down(@portion.target / 4, @step) + 2 * @step

  <p class="practice">
    "No scale at hand? Try "
    <button type="button" class="small" on.click={on.choose(ask)}>"on target"</button>
    if @portion.poured + @overpour > @portion.most() {
      <button type="button" class="small" on.click={on.choose(@overpour)}>"an overpour"</button>
    }
    if @too_much <= lot_left {
      <button type="button" class="small" on.click={on.choose(@too_much)}>"far too much"</button>
    }
  </p>
}
