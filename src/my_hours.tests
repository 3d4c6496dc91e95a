import test_tabs { css, open_blank_tab }
import server/scenarios
import ./account { join_by_form, joined }
import ./helpers/times { march }
import ./main { play }

with scenarios

test "a device's zone is only taken at first, and an unknown zone is never saved" {
  play(() => {
    ann = joined("ann")
    for zone_name in ["Mars/Olympus", "Europe/Berlin", "Asia/Tokyo"] {
      ann.send(Server.my_hours.start_in(zone_name))
    }

    saved = ann.send(Server.my_hours.get()).routine
    expect saved.zone_name == "Europe/Berlin"
    change = Edit.of(saved, Routine { ..saved, zone_name: "Mars/Olympus" })
    expect ann.send(Server.my_hours.set_routine(change)) fails e
      and e.message == "Choose a time zone from the list."
  })
}

test "time off can't overlap, or be over already" {
  play(() => {
    ann = joined("ann")
    ann.send(Server.my_hours.add_time_off(TimeOff { first: march(3), last: march(5) }))
    scenarios.wait(24h)
    expect ann.send(Server.my_hours.add_time_off(TimeOff {
      first: march(5),
      last: march(8),
    })) fails e and e.message == "You already have some of those days off."

    expect ann.send(Server.my_hours.add_time_off(TimeOff {
      first: march(1),
      last: march(1),
    })) fails e and e.message == "Those days have already passed."
  })
}

test "time off begins in the next two years, and may go on for longer" {
  play(() => {
    ann = joined("ann")
    [last_day, too_late, end] =
      [731, 732, 900].filter_map(days => march(1).plus_days(days)) else panic("those are dates")
    expect ann.send(Server.my_hours.add_time_off(TimeOff { first: too_late, last: end })) fails e
      and e.message == "Choose a first day in the next two years."
    ann.send(Server.my_hours.add_time_off(TimeOff { first: last_day, last: end }))
  })
}

test "a person changes their zone and their week" with test_tabs {
  play(() => {
    ann = joined("ann")
    tab = ann.open_tab("/hours")
    tab.type("Time zone", "new york")
    tab.click("America/New_York")
    tab.click("Friday")
    tab.type("Monday starts", "600")
    tab.click("Save hours")

    saved = ann.send(Server.my_hours.get()).routine
    expect saved.zone_name == "America/New_York" and saved.days[0].hours.start == 600
    expect saved.days.map(day => day.is_worked) == [true, true, true, true, false, false, false]

    tab.type("Monday ends", "540")
    tab.click("Save hours")
    expect tab.is_visible("The end has to be after the start.")
  })
}

test "a newcomer starts in their device's zone" with test_tabs {
  play(() => {
    tab = open_blank_tab()
    tab.set_time_zone("Asia/Tokyo")
    tab.visit("/hours")
    join_by_form(tab, "ann")
    expect tab.value("Time zone") == "Asia/Tokyo"
  })
}

test "a person adds time off, and removes it" with test_tabs {
  play(() => {
    tab = joined("ann").open_tab("/hours")
    tab.type("First day", "2027-03-05")
    tab.type("Last day", "2027-03-04")
    tab.click("Add time off")
    expect tab.is_visible("The last day can't be before the first.")
    tab.type("Last day", "2027-03-08")
    tab.click("Add time off")
    expect tab.texts(css(".list p")) == ["Fri, Mar 5, 2027 to Mon, Mar 8, 2027"]
    tab.click("Remove Fri, Mar 5, 2027 to Mon, Mar 8, 2027")
    expect tab.is_visible("You have no time off coming up.")
  })
}
