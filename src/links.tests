// Each link opens the screen that it names.
import test_tabs { BrowserTab, css, open_tab }
import server/scenarios
import ./account { signed_in }
import ./helpers/meetings { ask }
import ./helpers/times { span_at }
import ./main { play_in_january }

with scenarios, test_tabs

test "the Week tab opens this week from every screen, on a laptop and on a phone" {
  set_time_limit(2m)
  play_in_january(() => {
    tab = signed_in("admin").open_tab("/")
    (width, height) = each((1_280, 800), (390, 700))
    tab.resize(width, height)
    starts: [Str] = [
      "/tasks", "/meetings", "/meet", "/hours", "/account", "/people", "/?week=2027-01-18",
    ]
    for start in starts {
      tab.visit(start)
      tab.click("Week")
      expect tab.texts(css("h1")) == ["Jan 4 – Jan 10, 2027"]
      expect tab.texts(css("nav [aria-current=page]")) == ["Week"]
    }
  })
}

// The heading of the screen that a link names. A new link fails the tests until it's listed here.
table heading_for(link: Str) -> Str {
  "Leeway" or "Week" or "Go to your week"     => "Jan 4 – Jan 10, 2027"
  "Tasks"                                     => "Tasks"
  "Meetings"                                  => "Meetings"
  "Find a time" or "New meeting"              => "Find a time"
  "Hours" or "UTC"                            => "Working hours"
  "People"                                    => "People"
  "Your account"                              => "Your account"
  "Move"                                      => "Move “Sync”"
  "Forgot your password?" or "Get a new link" => "Forgot your password?"
  "Back"                                      => "Welcome"
  else                                        => "a link that isn't listed"
}

// Presses each link that's inside `within`, on a screen that `open` shows afresh each time.
fn follow_links(tab: BrowserTab, within: Str, open: fn()) {
  open()
  words = tab.texts(css("{within} a"))
  expect not words.is_empty()
  for text in words {
    open()
    link = css("{within} a", text: text)
    name = tab.name_of(link)
    tab.click(link)
    expect (name, tab.texts(css("h1"))) == (name, [Text(heading_for(name))])
  }
}

test "every link on a member's screens opens the screen that it names" {
  set_time_limit(2m)
  play_in_january(() => {
    admin = signed_in("admin")
    id = ask(admin, [], span_at("2027-01-11 10:00"))
    tab = admin.open_tab("/")
    address: Text = each(
      "/",
      "/?week=2027-01-18",
      "/tasks",
      "/meetings",
      "/meetings/{id}/move",
      "/meet",
      "/hours",
      "/people",
      "/account",
      "/nowhere",
    )

    follow_links(tab, "body", () => tab.visit(address))
  })
}

test "every link in a meeting's dialog opens the screen that it names" {
  play_in_january(() => {
    admin = signed_in("admin")
    _ = ask(admin, [], span_at("2027-01-11 10:00"))
    tab = admin.open_tab("/")
    (address, opener) = each(("/meetings", Text("Open Sync")), ("/?week=2027-01-11", css(".block")))
    follow_links(tab, "dialog", () => {
      tab.visit(address)
      tab.click(opener)
    })
  })
}

test "every link on a visitor's screens opens the screen that it names" {
  play_in_january(() => {
    (tab, address) = (open_tab("/"), each("/", "/forgot-password", "/reset"))
    follow_links(tab, "body", () => tab.visit(address))
  })
}

test "only the tab of the screen that's open is marked as current" {
  play_in_january(() => {
    tab = signed_in("admin").open_tab("/account")
    expect tab.count(css("nav [aria-current=page]")) == 0
    for name in tab.texts(css("nav a")) {
      tab.click(css("nav a", text: name))
      expect tab.texts(css("nav [aria-current=page]")) == [name]
    }
  })
}
