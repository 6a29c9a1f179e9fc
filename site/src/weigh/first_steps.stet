import icons { Icon }
import ../store

// What an empty kitchen needs before its first batch.
pub view FirstSteps() {
  <div class="work card first-steps">
    <h1>"Before the first batch"</h1>
    <ol>
      <Step to="/kitchen" title="Check the kettle's size" is_done={false}>
        "No batch or rescue goes past it. Set up your scales there too."
      </Step>
      <Step
        to="/halal"
        title="List your halal approvals"
        is_done={not store.kitchen.pantry.approvals.is_empty()}
      >
        "There's one for each ingredient from each supplier."
      </Step>
      <Step
        to="/stock"
        title="Receive your lots"
        is_done={not store.kitchen.pantry.lots.is_empty()}
      >
        "Everything that's weighed comes from a lot, even water."
      </Step>
      <Step to="/recipes" title="Write a recipe" is_done={false}>
        "Any size will do, since it's scaled for you."
      </Step>
    </ol>
  </div>
}

view Step(to: Href, title: Str, is_done: Bool, children: view()) {
  <li>
    <a href={to}>{title}</a>
    if is_done {
      <span class="badge success"><Icon name={icons.check}/>"Begun"</span>
    }
    <p class="muted">children()</p>
  </li>
}
