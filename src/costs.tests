// The server trusts the page to have shown a cost that it sends back. This tests each place where
// the page sends one for a single meeting. The tests of series cover theirs.
import test_tabs { BrowserTab, css }
import server/scenarios { TestClient, wait }
import ./account { joined }
import ./helpers/meetings { ask }
import ./helpers/planning { add_task }
import ./helpers/times { span_at, wall }
import ./main { play }

type Screen = booking | moving | request

// Opens the screen on which Ann would agree to a meeting at 11:00 on Monday.
fn open_at_eleven(ann: TestClient, screen: Screen, length: Int) -> BrowserTab {
  tab = ann.open_tab(match screen {
    :booking => "/meet"
    :moving => "/meetings/{ask(ann, [], span_at("2027-03-02 10:00"))}/move"
    :request => {
      _ = ask(joined("bo"), ["ann"], span_at("2027-03-01 11:00", length))
      return ann.open_tab("/meetings")
    }
  })

  tab.type("Length", "{length}")
  tab.click("Outside my hours too")
  tab.click(css(".day:first-child .time span", text: "11:00 AM"))
  tab
}

test "a meeting can be forced exactly when its shortfalls are on the screen"
    with scenarios, test_tabs {
  play(() => {
    ann = joined("ann")
    _ = add_task(ann, "Report", 2, wall(1, "12:00"))

    // The longer meeting runs into her lunch.
    tab = open_at_eleven(ann, each(Screen.booking, Screen.moving, Screen.request), each(2, 3))
    has_clash = each(false, true)
    if has_clash {
      _ = ask(joined("cy"), ["ann"], span_at("2027-03-01 11:00", 1))
    }

    wait(5s)

    can_force = tab.is_visible("Force it in") and not tab.is_disabled("Force it in")
    expect can_force == (tab.texts(css(".shortfalls strong")) == ["Report", "30m short"])
    expect can_force != has_clash
  })
}
