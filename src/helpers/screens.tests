// Works the page's controls, and reads its screens.
import test_tabs { BrowserTab, css }
import server/scenarios { TestClient }
import ./meetings { ids_of }

// Opens Find a time at the week of January 11.
pub fn open_grid(viewer: TestClient, guests: [Str], length: Int) -> BrowserTab {
  named = ids_of(viewer, guests).map(id => "&guests={id}").join("")
  viewer.open_tab("/meet?week=2027-01-11&length={length}{named}")
}

// Picks a time on Monday, January 11, and gives the meeting a title.
pub fn open_form(organizer: TestClient, guests: [Str], length: Int, clock: Str) -> BrowserTab {
  tab = open_grid(organizer, guests, length)
  tab.click(css(".day:first-child .time span", text: clock))
  tab.type("Title", "Sync")
  tab
}

pub fn repeat_through(tab: BrowserTab, repeat: Str, last_day: Str) {
  tab.type("Repeat", repeat)
  tab.type("Last day", last_day)
}

pub fn blocks_on(tab: BrowserTab, day: Str) -> List<Text> {
  tab.texts(css(".day[aria-label='{day}'] .block > *")).chunks(2).map(it => it.join(" "))
}

// What each row under "Coming up" says.
pub fn rows(tab: BrowserTab) -> List<Text> {
  tab.texts(css("section > .list :is(strong, small, .badge)"))
}
