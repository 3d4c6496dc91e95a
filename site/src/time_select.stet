import editing { Draft }
import ../../share/wall_time { Minute, minutes_in_a_day }
import ./wording { clock_text }

// Picks a time of day, in steps of half an hour from `first_minute`.
pub view TimeSelect(edit minute: Draft<Minute>, first_minute: Minute = 0, ...select) {
  <select value={edit @minute} ...>
    for choice in first_minute..=minutes_in_a_day by 30 {
      <option value={choice}>{clock_text(choice)}</option>
    }
  </select>
}
