import editing { Draft }
import ../../share/wall_time { Minute, minutes_in_a_day }
import ./wording { clock_text }

// Picks a time of day, on the hour or the half hour.
pub view TimeSelect(edit minute: Draft<Minute>, ...select) {
  <select value={edit @minute} ...>
    for choice in 0..=minutes_in_a_day by 30 {
      <option value={choice}>{clock_text(choice)}</option>
    }
  </select>
}
