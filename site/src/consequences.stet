// What one meeting would cost its organizer, and the end of the form that books or moves it.
import calls
import ../../src/costs { Shortfall }
import ../../src/finder { Choice }
import ./agreeing { AgreeFooter, Agreement, cost_to_agree }
import ./cost_notice { TimeWarning }
import ./obstacles { obstacle_text }

// `moving` is the id of a meeting that's being moved, and `seen` is for the call that saves it.
pub helper meeting_terms(choice: Choice, moving: Text?) {
  live latest = Server.costs.of_time(choice.span, moving)
  live decision = calls.deciding_on(@latest?.shortfalls else List<Shortfall>())

  pub live cost = @latest
  pub live problem = @latest.failure?.message
  pub live seen = @decision.seen
}

// Who will have to be asked, what it costs the organizer, and the buttons.
pub view Consequences(choice: Choice, terms: meeting_terms, agreement: Agreement, on.close) {
  live obstacles = choice.obstacles.filter(it => not it.is_you).map(obstacle_text)
  live to_agree = cost_to_agree(terms.cost)

  if not @obstacles.is_empty() {
    <p class="alert warning">"{@obstacles.join(" ")} They'll be asked, and may decline."</p>
  }
  <AgreeFooter
    agreement={agreement}
    shortfalls={@to_agree?.shortfalls else []}
    can_agree={@to_agree is not none}
    problem={terms.problem}
    on.back={on.close()}
  >
    if terms.cost is some(cost) { <TimeWarning cost={cost}/> }
  </AgreeFooter>
}
