// The server trusts the page to have shown a cost that it sends back. This tests each place where
// the page sends one.
import test_tabs { BrowserTab, css }
import server/scenarios { TestClient, wait }
import ./account { joined, signed_in }
import ./helpers/meetings { ask, ids_of }
import ./helpers/planning { add_report, add_task, figures, set_estimate }
import ./helpers/screens { open_form, repeat_through }
import ./helpers/series { ask_series, pattern_of }
import ./helpers/times { span_at, wall }
import ./main { play, play_in_january }
import ./my_meetings
import ./people

type Screen = booking | moving | request

// Opens the screen on which Ann would agree to a meeting at 11:00 on Monday.
fn open_at_eleven(ann: TestClient, screen: Screen, length: Int) -> BrowserTab {
  tab = ann.open_tab(match screen {
    :booking => "/meet"
    :moving => "/meetings/{ask(ann, [], span_at("2027-03-02 10:00"))}/move"
    :request => {
      _ = ask(joined("bo"), ["ann"], span_at("2027-03-01 11:00", length))
      return ann.open_tab("/meetings")
    }
  })

  tab.type("Length", "{length}")
  tab.click("Outside my hours too")
  tab.click(css(".day:first-child .time span", text: "11:00 AM"))
  tab
}

test "a meeting can be forced exactly when its shortfalls are on the screen"
    with scenarios, test_tabs {
  play(() => {
    ann = joined("ann")
    _ = add_task(ann, "Report", 2, wall(1, "12:00"))

    // The longer meeting runs into her lunch.
    tab = open_at_eleven(ann, each(Screen.booking, Screen.moving, Screen.request), each(2, 3))
    has_clash = each(false, true)
    if has_clash {
      _ = ask(joined("cy"), ["ann"], span_at("2027-03-01 11:00", 1))
    }

    wait(5s)

    can_force = tab.is_visible("Force it in") and not tab.is_disabled("Force it in")
    expect can_force == (tab.texts(css(".shortfalls strong")) == ["Report", "30m short"])
    expect can_force != has_clash
  })
}

// What's pinned at the foot of the open form, in order.
fn foot_of(tab: BrowserTab) -> List<Text> {
  tab.texts(css(".pinned :is(p, strong.danger, button)"))
}

test "each form ends with its cost, and a button that's red just when it forces"
    with scenarios, test_tabs {
  play_in_january(() => {
    (ann, bo, is_tight) = (joined("Ann"), joined("Bo"), each(false, true))
    _ = add_report(ann, if is_tight { 105 } else { 100 })

    // Two hours from 11 AM run into lunch, so Ann is always asked.
    weekly = pattern_of("2027-01-11 11:00", :weekly, "2027-01-18", 4)
    _ = ask_series(bo, ["Ann"], weekly)
    tab = ann.open_tab("/meetings")
    tab.click("Accept all…")
    for_all: List<Text> = if is_tight {
      ["With all these dates, your work would fall short:", "2h short"]
    } else {
      []
    }

    expect foot_of(tab)
      == for_all + ["Back", if is_tight { "Force them in" } else { "Accept them" }]
    expect tab.count(css(".pinned button.danger")) == if is_tight { 1 } else { 0 }

    form = open_form(ann, [], 2, "10:00 AM")
    expect foot_of(form)
      == if is_tight {
        ["With this meeting, your work would fall short:", "1h short", "Back", "Force it in"]
      } else {
        ["Back", "Book it"]
      }

    repeat_through(form, "Every week", "2027-01-18")
    expect foot_of(form) == for_all + ["Back", if is_tight { "Force them in" } else { "Book them" }]
    expect form.count(css(".pinned button.danger")) == if is_tight { 1 } else { 0 }
  })
}

test "a series whose cost is no longer shown can't be forced" with scenarios, test_tabs {
  play_in_january(() => {
    (ann, _) = (joined("Ann"), joined("Bo"))
    _ = add_report(ann, 105)
    tab = open_form(ann, ["Bo"], 2, "10:00 AM")
    repeat_through(tab, "Every week", "2027-01-18")
    signed_in("admin").send(Server.people.set_disabled(ids_of(ann, ["Bo"])[0], true))
    wait(5s)
    expect foot_of(tab) == ["Back", "Force them in"] and tab.is_disabled("Force them in")
  })
}

test "a meeting's cost that changed while the form showed a series still stops a press"
    with scenarios, test_tabs {
  play_in_january(() => {
    ann = joined("Ann")
    _ = add_report(ann, 105)
    tab = open_form(ann, [], 2, "10:00 AM")
    tab.type("Repeat", "Every week")
    set_estimate(ann, 106)
    wait(5s)
    tab.type("Repeat", "Just once")
    tab.click("Force it in")
    expect ann.send(Server.my_meetings.upcoming()).is_empty()
    tab.click("Force it in")
    expect figures(ann) == ["Report 0/208/4"]
  })
}
