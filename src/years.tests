// Things are planned up to two years ahead, so a date has to say which year it's in.
import test_tabs { css }
import time { Date }
import server/scenarios
import ../share/wall_time { WallTime }
import ./account { joined }
import ./helpers/meetings { ask }
import ./helpers/planning { add_task }
import ./helpers/times { march, utc }
import ./main { play }
import ./my_hours
import ./slots { slots_in_a_day, Span }
import ./working_time { TimeOff }

fn later(days: Int) -> Date { march(1).plus_days(days) else panic("it's within two years") }

test "every screen gives the year of a date" with scenarios, test_tabs {
  set_time_limit(2m)
  play(() => {
    (ann, days_ahead) = (joined("ann"), 7 * each(1, 52, 104))
    (monday, sunday) = (later(days_ahead), later(days_ahead - 1))
    ten_o_clock = utc(1, "10:00") + days_ahead * slots_in_a_day
    own_id = ask(ann, [], Span { start: ten_o_clock, length: 1 })
    for _ in 0..4 {
      _ = add_task(ann, "Book", 1_000, WallTime { date: monday, minute: 1_020 })
    }

    _ = ask(joined("bo"), ["ann"], Span { start: ten_o_clock + 1, length: 1 })
    ann.send(Server.my_hours.add_time_off(TimeOff { first: sunday, last: sunday }))

    (tab, year) = (ann.open_tab("/"), "{monday.year}")
    places: [(Text, Text)] = [
      ("/", ".tasks .line small"),
      ("/tasks", "tbody tr"),
      ("/hours", ".list p"),
      ("/meetings", ".meeting hgroup p"),
      ("/meetings", ".shortfalls small"),
      ("/meetings", ".list small"),
      ("/meetings/{own_id}/move", "hgroup p"),
    ]
    for (address, selector) in places {
      tab.visit(address)
      expect tab.texts(css(selector))[0].contains(year)
    }

    tab.click(css(".day:first-child .time span", text: "2:00 PM"))
    expect tab.texts(css("dialog hgroup p"))[0].contains(year)
  })
}
