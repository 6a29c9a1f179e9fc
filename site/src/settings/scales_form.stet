// The kettle scale's step, and the small scale if there is one.
import ../parts/mistake { Mistake }
import ../rules/scales { Load, Scales, SmallScale, Step, all_steps }
import ../store
import ../words { grams, read_grams }

pub view ScalesForm(saved: Scales) {
  var kettle_step: Step = saved.kettle_step
  var has_small = saved.small is not none
  var small_step: Step = saved.small?.step else 1
  var most = saved.small.map(small => "{small.most}") else ""

  fn entered() -> Scales {
    if not @has_small { return Scales { kettle_step: @kettle_step } }
    with_small_scale(@kettle_step, @small_step, @most)
  }

  fn problem() -> Text? {
    _ = entered() catch mistake { return mistake.message }
    none
  }

  fn save() {
    store.set_scales(entered() catch _ { return })
  }

  <form class="scales" on.submit={save()}>
    <div class="fields"><StepChoice label="Kettle scale's step" step={edit @kettle_step}/></div>
    <label><input type="checkbox" checked={edit @has_small}/>"There's a small scale too"</label>
    if @has_small {
      <div class="fields">
        <StepChoice label="Small scale's step" step={edit @small_step}/>
        <label>"Most it takes, in g" <input inputmode="numeric" value={edit @most}/></label>
      </div>
      <p class="muted">
        "An ingredient goes on the small scale if its target at the planned size is no more than that."
      </p>
    }
    <p class="muted">"A change here doesn't touch a batch that's been started, or any sheet."</p>
    if problem() is some(message) { <p class="alert warning" role="status">{message}</p> }
    <div><button class="primary" disabled={problem() is not none}>"Save the scales"</button></div>
  </form>
}

view StepChoice(label: Str, edit step: Step) {
  <label>
    {label}
    <select value={edit @step}>
      for choice in all_steps { <option value="{choice}">{grams(choice)}</option> }
    </select>
  </label>
}

fn with_small_scale(kettle_step: Step, step: Step, typed_most: Str) -> Scales {
  if step >= kettle_step {
    fail Mistake {
      message: "The small scale needs a finer step than the kettle scale's {grams(kettle_step)}.",
    }
  }

  most = Load.of(read_grams(typed_most) else 0) else fail Mistake {
    message: "Enter the most that the small scale takes, from 100 to 30,000 g.",
  }

  if most % step != 0 {
    fail Mistake {
      message: "The most that the small scale takes has to be whole steps of {grams(step)}.",
    }
  }

  Scales { kettle_step, small: SmallScale { step, most } }
}
