// Tells a person what a meeting would cost them, before they agree to it.
import ../../share/half_hours { length_text }
import ../../src/costs { Cost, Shortfall }
import ./obstacles { ObstacleText, own_obstacle }
import ./wording { when_text }

// Warns of a time that clashes with another meeting, or is outside their hours.
pub view TimeWarning(cost: Cost) {
  match cost.availability {
    :busy => <p class="alert warning">
      <span><ObstacleText obstacle={own_obstacle(:busy, cost.clash)}/></span>
    </p>
    :off_hours => <p class="alert warning">"This is outside your working hours."</p>
    :possible | :tight => {}
  }
}

// This draws nothing if there are none.
pub view Shortfalls(shortfalls: [Shortfall], cause: Str) {
  if shortfalls.is_empty() { return }
  <div class="shortfalls">
    <p>"With {cause}, your work would fall short:"</p>
    <ul>
      for shortfall in shortfalls {
        <li>
          <strong>{shortfall.title}</strong>
          <strong class="danger">"{length_text(shortfall.short_after)} short"</strong>
          <small>"Due {when_text(shortfall.due, shortfall.due_turn)}"</small>
          <small>
            if shortfall.short_before == 0 {
              "Fits without it"
            } else {
              "{length_text(shortfall.short_before)} short without it"
            }
          </small>
        </li>
      }
    </ul>
  </div>
}
