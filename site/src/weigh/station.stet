// The screen for a batch that's in the kettle.
import icons { Icon }
import router
import ./kettle { Kettle }
import ./pour { PourForm }
import ../parts/swatch { Swatch }
import ../rules/batch { Batch }
import ../rules/bottles { bottling }
import ../rules/weighing { Weighing }
import ../store
import ../words { grams, kilos }

pub view Station(batch: Batch) {
  // The line that the cook has picked out of turn, if any.
  var picked: Size? = none

  live weighing = store.kitchen.weighing(batch, store.today)
  live advice = @weighing.advice()
  live current = if @advice is :add(due) { line_to_weigh(due, @picked) } else { none }

  <header class="batch-heading">
    <hgroup>
      <h1>{batch.recipe.name}</h1>
      <p>"Batch {batch.number} · {kilos(@weighing.size)}"</p>
    </hgroup>
  </header>
  <div class="bench">
    <div class="stack" id="work">
      if @current is some(line) {
        <PourForm
          key={(batch.pours.size, batch.struck.size, line)}
          batch={batch}
          weighing={@weighing}
          line={line}
          on.record={@picked = none}
        />
      } else if @advice is :complete {
        <Finish batch={batch}/>
      }
    </div>
    <aside class="hearth dark">
      <Kettle weighing={@weighing} pours={batch.pours} current={@current}/>
      <Progress weighing={@weighing} current={@current} on.pick={@picked = value}/>
    </aside>
  </div>
}

// Lines go in the recipe's order, which puts top-ups ahead of what hasn't been started.
fn line_to_weigh(due: [Size], picked: Size?) -> Size? {
  if picked is some(line) and due[line] > 0 { return line }
  due.find_where(amount => amount > 0)
}

view Progress(weighing: Weighing, current: Size?, on.pick: Size) {
  <ol class="progress" aria-label="Ingredients">
    for i, portion in weighing.portions() key i {
      line = weighing.recipe.lines[i]
      <li aria-current={if current == i { "step" }}>
        <button
          class="plain"
          aria-label="Weigh {line.ingredient} now"
          disabled={current is none or portion.due() == 0}
          on.click={on.pick(i)}
        >
          <Swatch color={line.color}/>
          <span class="ingredient">{line.ingredient}</span>
        </button>
        if portion.due() == 0 {
          <span class="done" role="img" aria-label="Done"><Icon name={icons.check}/></span>
        } else if portion.poured > 0 {
          <span class="badge warning">"+{grams(portion.due())}"</span>
        }
        <span class="amount">
          <b>{portion.poured.with_commas()}</b>" / {grams(portion.target)}"
        </span>
      </li>
    }
  </ol>
}

view Finish(batch: Batch) {
  live bottles = bottling(batch.weight(), batch.recipe.bottle_size).count()

  <div class="work card finish">
    <span class="seal"><Icon name={icons.check}/></span>
    <h2>"Everything's in, and in proportion"</h2>
    <p>
      "The kettle has {grams(batch.weight())}, for {@bottles.with_noun("bottle", "bottles")} of {grams(batch.recipe.bottle_size)}."
    </p>
    <button
      class="primary large"
      on.click={if store.finish(batch) { router.push("/sheets/{batch.number}") }}
    >
      "Finish the batch"
    </button>
  </div>
}
