// How a person agrees to a meeting. If it would leave their work short, agreeing forces it.
import ../../src/costs { Cost, Shortfall }
import ./cost_notice { Shortfalls }

pub table Agreement | plain_label: Str | forcing_label: Str | cause: Str {
  book              | "Book it"        | "Force it in"      | "this meeting"
  move              | "Move it"        | "Force it in"      | "this meeting"
  accept            | "Accept"         | "Force it in"      | "this meeting"
  book_series       | "Book them"      | "Force them in"    | "all these dates"
  accept_all        | "Accept them"    | "Force them in"    | "all these dates"
}

// While another meeting is in the way, no shortfalls are shown, and there's nothing to agree to.
pub fn cost_to_agree(cost: Cost?) -> Cost? {
  if cost?.availability is some(:busy) { none } else { cost }
}

// The end of a form, which stays in view. Whenever its button can force anything, the cost is above
// it. Its children go above the cost, and `problem` goes below.
pub view AgreeFooter(
  agreement: Agreement,
  shortfalls: [Shortfall],
  can_agree: Bool,
  problem: Text? = none,
  children: view(),
  on.back,
) {
  <footer class="pinned">
    children()
    if can_agree {
      <Shortfalls shortfalls={shortfalls} cause={agreement.cause}/>
    }
    if problem is some(message) { <p class="alert danger">{message}</p> }
    <button type="button" on.click={on.back()}>"Back"</button>
    <AgreeButton agreement={agreement} shortfalls={shortfalls} disabled={not can_agree}/>
  </footer>
}

pub view AgreeButton(agreement: Agreement, shortfalls: [Shortfall], ...button) {
  live is_forcing = not shortfalls.is_empty()

  <button class={if @is_forcing { "danger" } else { "primary" }} ...>
    {if @is_forcing { agreement.forcing_label } else { agreement.plain_label }}
  </button>
}
