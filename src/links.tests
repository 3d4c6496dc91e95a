// Each link opens the screen that it names.
import test_tabs { css }
import server/scenarios
import ./account { signed_in }
import ./new_series { play_in_january }

with scenarios, test_tabs

test "the Week tab opens this week from every screen, on a laptop and on a phone" {
  set_time_limit(2m)
  play_in_january(() => {
    tab = signed_in("admin").open_tab("/")
    (width, height) = each((1_280, 800), (390, 700))
    tab.resize(width, height)
    starts: [Str] = [
      "/tasks", "/meetings", "/meet", "/hours", "/account", "/people", "/?week=2027-01-18",
    ]
    for start in starts {
      tab.visit(start)
      tab.click("Week")
      expect tab.texts(css("h1")) == ["Jan 4 – Jan 10, 2027"]
      expect tab.texts(css("nav [aria-current=page]")) == ["Week"]
    }
  })
}
