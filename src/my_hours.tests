import server/scenarios
import ./account { joined }
import ./main { play }
import ./working_time { march }

with scenarios

test "a device's zone is only taken at first, and an unknown zone is never saved" {
  play(() => {
    ann = joined("ann")
    for zone_name in ["Mars/Olympus", "Europe/Berlin", "Asia/Tokyo"] {
      ann.send(Server.my_hours.start_in(zone_name))
    }

    saved = ann.send(Server.my_hours.get()).routine
    expect saved.zone_name == "Europe/Berlin"
    change = Edit.of(saved, Routine { ..saved, zone_name: "Mars/Olympus" })
    expect ann.send(Server.my_hours.set_routine(change)) fails e
      and e.message == "Choose a time zone from the list."
  })
}

test "time off can't overlap, or be over already" {
  play(() => {
    ann = joined("ann")
    ann.send(Server.my_hours.add_time_off(TimeOff { first: march(3), last: march(5) }))
    scenarios.wait(24h)
    expect ann.send(Server.my_hours.add_time_off(TimeOff {
      first: march(5),
      last: march(8),
    })) fails e and e.message == "You already have some of those days off."

    expect ann.send(Server.my_hours.add_time_off(TimeOff {
      first: march(1),
      last: march(1),
    })) fails e and e.message == "Those days have already passed."
  })
}
