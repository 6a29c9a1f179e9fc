import ../rules/weighing { Weighing }

// Readings for someone who's trying the sample kitchen with no scale. Each is offered only if the
// lot has that much left, and it would do what it says.
pub view Practice(weighing: Weighing, line: Size, lot_left: Size, on.choose: Int) {
  live portion = weighing.portions()[line]
  live limit = weighing.rescue_limit(line)
  live overpour = min(@portion.due() + @portion.target / 10, min(lot_left, @limit))
  live too_much = @limit + @portion.target / 4 + 2

  <p class="practice">
    "No scale at hand? Try "
    <button type="button" class="small" on.click={on.choose(min(@portion.due(), lot_left))}>
      "on target"
    </button>
    if @portion.poured + @overpour > @portion.most() {
      <button type="button" class="small" on.click={on.choose(@overpour)}>"an overpour"</button>
    }
    if @too_much <= lot_left {
      <button type="button" class="small" on.click={on.choose(@too_much)}>"far too much"</button>
    }
  </p>
}
