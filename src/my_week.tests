import random
import test_tabs { BrowserTab, css }
import server/scenarios { becomes_true, TestClient, wait }
import ./account { joined }
import ./helpers/meetings { ask, occasion_for }
import ./helpers/planning { add_task }
import ./helpers/screens { blocks_on }
import ./helpers/times { march, span_at, utc, wall }
import ./main { play }
import ./my_hours
import ./organizing
import ./slots { Span }
import ./working_time { TimeOff }

with scenarios

// Each entry's kind, its first minute and its count of half hours.
fn entries_on(owner: TestClient, day: Int) -> List<Text> {
  week = owner.send(Server.my_week.get(march(day)))
  week.days[(day - 1) % 7].entries.map(
    it => "{it.kind.name} {it.stretch.start}+{it.stretch.length}"
  )
}

test "a task's pieces are joined into blocks, which run on into the next week" {
  play(() => {
    ann = joined("ann")
    _ = add_task(ann, "Report", 36, wall(9, "17:00"))
    expect entries_on(ann, 1) == ["focus 570+5", "focus 780+8"]
    expect entries_on(ann, 6).is_empty()
    expect entries_on(ann, 8) == ["focus 540+3"]
  })
}

test "each person sees a meeting by their own clock, on both days if it passes midnight" {
  play(() => {
    (ann, bo) = (joined("ann"), joined("bo"))
    ann.send(Server.my_hours.start_in("Asia/Tokyo"))
    _ = ask(ann, ["bo"], span_at("2027-03-07 14:30"))
    expect entries_on(bo, 7) == ["request 870+2"]
    expect entries_on(ann, 7) == ["meeting 1410+1"] and entries_on(ann, 8) == ["meeting 0+1"]
  })
}

test "the first and last weeks that there are can be shown" {
  play(() => {
    week = joined("ann").send(Server.my_week.get(Date.parse(each("0000-01-01", "9999-12-31"))))
    expect week.days.all(day => day.entries.is_empty())
  })
}

// ## Through the page

fn bar_widths(tab: BrowserTab) -> List<Text> {
  ["finished", "scheduled", "unplaced"].map(
    part => tab.attribute(css(".progress .{part}"), "style") else ""
  )
}

test "blocks slide aside as a colleague's meeting comes in, and back when it's declined"
    with test_tabs {
  play(() => {
    (ann, bo) = (joined("ann"), joined("bo"))
    _ = add_task(ann, "Slides", 2, wall(3, "17:00"))
    _ = add_task(ann, "Report", 2, wall(2, "12:00"))
    tab = ann.open_tab("/")
    at_first = blocks_on(tab, "Mon, Mar 1")
    expect at_first
      == ["Report 9:30 AM – 11:30 AM", "Slides 11:30 AM – 12:00 PM", "Slides 1:00 PM – 2:30 PM"]
    expect tab.texts(css(".day[aria-label='Tue, Mar 2'] .deadline")) == ["Report"]

    _ = ask(bo, ["ann"], span_at("2027-03-01 10:00"))
    wait(5s)
    expect blocks_on(tab, "Mon, Mar 1") == [
      "Report 9:30 AM – 10:00 AM",
      "Sync 10:00 AM – 11:00 AM",
      "Report 11:00 AM – 12:00 PM",
      "Report 1:00 PM – 1:30 PM",
      "Slides 1:30 PM – 3:30 PM",
    ]
    expect tab.attribute(css(".entry.meeting"), "style")
      == "--lane: 0; --lanes: 1; --start: 600; --length: 2;"
    expect tab.texts(css(".totals span")) == ["4h of focus", "1h of meetings", "29h 30m to spare"]

    tab.click(css(".block.accepted"))
    tab.click("Decline")
    tab.click("Close")
    expect blocks_on(tab, "Mon, Mar 1") == at_first
  })
}

test "a request holds no time until it's forced, and then the shortfall shows" with test_tabs {
  play(() => {
    ann = joined("ann")
    _ = add_task(ann, "Report", 2, wall(1, "12:00"))
    _ = ask(joined("bo"), ["ann"], span_at("2027-03-01 11:00"))
    tab = ann.open_tab("/")
    expect blocks_on(tab, "Mon, Mar 1")
      == ["Report 9:30 AM – 11:30 AM", "Sync bo asks for 11:00 AM"]
    expect tab.texts(css(".totals b")) == ["2h", "0h", "32h 30m"]

    tab.click(css(".block.waiting"))
    tab.click("Force it in")
    tab.click("Close")
    expect tab.is_visible("30m of your work has no room before its deadline.")
    expect tab.texts(css(".figures")) == ["1h 30m scheduled · 30m unplaced"]
    expect bar_widths(tab) == ["--halves: 0;", "--halves: 3;", "--halves: 1;"]
    expect tab.count(css(".deadline.missed")) == 1

    tab.click(css(".block.focus"))
    tab.click("Record 1h 30m as finished")
    expect tab.texts(css(".figures")) == ["1h 30m finished · 30m scheduled"]
    expect bar_widths(tab) == ["--halves: 3;", "--halves: 1;", "--halves: 0;"]
    expect tab.count(css(".deadline.missed")) == 0
  })
}

test "a screen that's left open follows the clock" with test_tabs {
  play(() => {
    ann = joined("ann")
    _ = add_task(ann, "Report", 1, wall(2, "12:00"))
    wait(29m)
    tab = ann.open_tab("/")
    expect blocks_on(tab, "Mon, Mar 1") == ["Report 9:30 AM – 10:30 AM"]
    expect becomes_true(2m, () => blocks_on(tab, "Mon, Mar 1") == ["Report 10:00 AM – 11:00 AM"])
  })
}

test "a weekend and an evening are only drawn in a week that uses them" with test_tabs {
  play(() => {
    ann = joined("ann")
    _ = ask(ann, [], span_at("2027-03-13 18:30"))
    tab = ann.open_tab("/")
    expect tab.count(css(".day")) == 5 and tab.texts(css(".hours span")).last() == "4:00 PM"
    tab.click("Next week")
    expect tab.texts(css("h1")) == ["Mar 8 – Mar 14, 2027"]
    expect tab.count(css(".day")) == 6 and tab.texts(css(".hours span")).last() == "7:00 PM"
    expect blocks_on(tab, "Sat, Mar 13") == ["Sync 6:30 PM – 7:30 PM"]
  })
}

test "the week shows today, working hours and time off, but no canceled meeting" with test_tabs {
  play(() => {
    ann = joined("ann")
    ann.send(Server.my_hours.add_time_off(TimeOff { first: march(2), last: march(5) }))
    ann.send(Server.organizing.cancel(occasion_for(ann, ask(ann, [], span_at("2027-03-01 10:00")))))
    tab = ann.open_tab("/")
    expect tab.texts(css(".today h3")) == ["Mon 1"] and tab.count(css(".block")) == 0
    expect tab.count(css(".day .badge")) == 4 and tab.count(css(".working")) == 2
    expect tab.attribute(css(".working:first-child"), "style") == "--start: 540; --length: 6;"
    expect tab.texts(css(".totals b")) == ["0h", "0h", "6h 30m"]
  })
}

fn place_of(tab: BrowserTab, title: Str) -> Text {
  tab.attribute(css(".request:has([data-tip='{title}'])"), "style") else panic("it isn't placed")
}

test "two requests for the same time are drawn in different places" with test_tabs {
  play(() => {
    ann = joined("ann")
    for name in ["bo", "cy"] {
      _ = ask(joined(name), ["ann"], span_at("2027-03-01 18:00"), name)
    }

    tab = ann.open_tab("/")
    expect place_of(tab, "bo") != place_of(tab, "cy")
  })
}

// Which strip of the day a request is drawn in, and how many strips there are.
fn lane_of(tab: BrowserTab, title: Str) -> (Int, Int) {
  style = place_of(tab, title)
  lane = style.cut_text("--lane: ").1?.cut(';').0.to_int() else 0
  lanes = style.cut_text("--lanes: ").1?.cut(';').0.to_int() else 1
  (lane, lanes)
}

test "requests that share any time are side by side" (seed: u32) with test_tabs {
  set_time_limit(2m)
  play(() => {
    var rng = random.new(seed), spans = List<Span>()
    ann = joined("ann")
    for i in 0..5 {
      spans.push(Span { start: utc(1, "18:00") + rng.below(8), length: 1 + rng.below(4) })
      _ = ask(joined("p{i}"), ["ann"], spans[i], "{i}")
    }

    tab = ann.open_tab("/")
    places = List.filled_by(5, i => lane_of(tab, "{i}"))
    for i, (lane, lanes) in places {
      expect 0 <= lane < lanes
      for other in 0..i {
        if not spans[other].overlaps(spans[i]) { continue }
        expect places[other].0 != lane and places[other].1 == lanes
      }
    }
  })
}
