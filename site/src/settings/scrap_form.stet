// The most that may be added to an ask, to use up its lot.
import ../rules/recipe { Scrap }
import ../store

pub view ScrapForm(saved: Scrap) {
  var typed = "{saved}"

  live entered = read_scrap(@typed)

  fn save() { store.set_largest_scrap(@entered else return) }

  <form class="scrap" on.submit={save()}>
    <div class="fields">
      <label>"Largest scrap, in g" <input inputmode="numeric" value={edit @typed}/></label>
    </div>
    <p class="muted">
      "If a pour would leave this much or less in its lot, you're asked for that too, so long as the tolerance and the scale allow it. 0 turns this off. A change applies at once, to an open batch too."
    </p>
    if @entered is none {
      <p class="alert warning" role="status">
        "Enter the largest scrap in whole grams, from 0 to 500."
      </p>
    }
    <div><button class="primary" disabled={@entered is none}>"Save the largest scrap"</button></div>
  </form>
}

fn read_scrap(typed: Str) -> Scrap? { Scrap.of(try typed.trim().to_int()) }
