// A closed batch's sheet, laid out to be printed and signed.
import icons { Icon }
import locale
import ./shelf { BottleShelf }
import ./tables { LotTable, ProportionTable, ReadingTable }
import ../parts/lot_warnings { LotWarnings }
import ../rules/bottles { Bottling }
import ../rules/sheet { Sheet }
import ../store
import ../words { describe_pour, grams, kilos }

pub view SheetPage(sheet: Sheet) {
  live batch = sheet.batch

  <div class="row tools">
    <a href="/sheets"><Icon name={icons.arrow_left}/>"All sheets"</a>
    <button class="end" on.click={Window.print()}><Icon name={icons.printer}/>"Print"</button>
    <a class="button primary" href="/">"Back to the kettle"</a>
  </div>
  <article class="sheet card">
    <header>
      <hgroup>
        <p>"{store.kitchen.name} · Batch {@batch.number}"</p>
        <h1>{@batch.recipe.name}</h1>
        <p class="byline">
          {locale.date_time(sheet.closed.at)}
          if not @batch.cook.is_empty() { " · Weighed by {@batch.cook}" }
        </p>
      </hgroup>
      <span class="stamp" class.stopped={sheet.outcome is :stopped(_)}>
        if sheet.outcome is :bottled { "In proportion" } else { "Not for bottling" }
      </span>
    </header>
    <LotWarnings batch={@batch}/>
    <Summary sheet={sheet}/>
    <h2>"Lots in the kettle"</h2>
    <LotTable batch={@batch}/>
    <p class="total"><span>"Total"</span><span>{grams(@batch.weight())}</span></p>
    <h2>"Proportions"</h2>
    <ProportionTable sheet={sheet}/>
    <h2>"Scale readings"</h2>
    <ReadingTable sheet={sheet}/>
    for i, pour in @batch.struck key i {
      <p class="struck muted">
        "Struck out as mistyped: "
        <del>{describe_pour(pour)}</del>
      </p>
    }
    <footer class="signatures"><span>"Weighed by"</span><span>"Checked by"</span></footer>
  </article>
}

view Summary(sheet: Sheet) {
  live batch = sheet.batch
  live bottles = @batch.bottles()

  <dl class="figures">
    <div>
      <dt>"Batch weight"</dt>
      <dd class="figure">{grams(@batch.weight())}</dd>
      <dd>
        "Planned as {kilos(@batch.planned)}"
        if sheet.is_rescued() { ", and rescued at {kilos(sheet.size())}" }
      </dd>
    </div>
    <div>
      match sheet.outcome {
        :bottled => {
          <dt>"Bottles to prepare"</dt>
          <dd class="figure">
            "{@bottles.count().with_commas()} × {grams(@batch.recipe.bottle_size)}"
          </dd>
          <dd>{describe(@bottles)}</dd>
        }
        :stopped(reason) => {
          <dt>"Bottles to prepare"</dt>
          <dd class="figure">"None"</dd>
          <dd>
            if reason.is_empty() { "The batch was stopped." } else { "Stopped: {reason}" }
          </dd>
        }
      }
    </div>
  </dl>
  if sheet.outcome is :bottled { <BottleShelf batch={@batch}/> }
}

fn describe(bottles: Bottling) -> Text {
  if bottles.remainder == 0 { return "All full" }
  "{bottles.full.with_commas()} full, and one with {grams(bottles.remainder)}"
}
