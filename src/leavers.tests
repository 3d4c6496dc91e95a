// What colleagues are shown of someone whose account is disabled.
import test_tabs { BrowserTab, css }
import server/scenarios { move_clock, wait }
import ./account { joined, signed_in }
import ./finder { Search }
import ./helpers/meetings { ask, decline, occasion_for, outlook }
import ./helpers/planning { add_task, figures }
import ./helpers/times { span_at, wall }
import ./main { play }
import ./organizing
import ./people { id_of }
import ./slots { Span }

with scenarios, test_tabs

const organizer_notice = "The organizer's account is disabled. Declining frees your time."
const refusal = "Bo can't be invited, since their account isn't active."

// An open tab has caught up by the time that this returns.
fn set_bo_disabled(is_disabled: Bool) {
  signed_in("admin").send(Server.people.set_disabled(bos_id(), is_disabled))
  wait(5s)
}

// Opens a meeting from the list, and reads its people, their answers and its notices.
fn card(tab: BrowserTab, title: Str) -> List<Text> {
  tab.click("Open {title}")
  lines = tab.texts(css("dialog :is(.name, .badge, .alert)"))
  tab.click("Close")
  lines
}

fn bos_id() -> Text { id_of(signed_in("admin"), "Bo") }

test "someone who's disabled isn't shown as going, and their meeting says how to get out of it" {
  play(() => {
    (ann, bo, cy) = (joined("Ann"), joined("Bo"), joined("Cy"))
    _ = ask(ann, ["Bo"], span_at("2027-03-08 10:00"), "Hers")
    his = ask(bo, ["Ann", "Cy"], Span { ..span_at("2027-03-08 14:00"), length: 4 }, "His")
    _ = add_task(ann, "Report", 100, wall(8, "17:00"))
    tab = ann.open_tab("/meetings")
    set_bo_disabled(true)
    expect card(tab, "Hers") == ["Bo", "Account disabled", "You", "Going"]
    expect card(tab, "His")
      == ["You", "Going", "Cy", "Going", "Bo", "Account disabled", organizer_notice]
    expect tab.texts(css(".list .badge")) == ["1 disabled", "Organizer disabled"]

    expect figures(ann) == ["Report 0/77/123"]
    decline(ann, his)
    expect figures(ann) == ["Report 0/81/119"]
    expect card(cy.open_tab("/meetings"), "His")[..4] == ["Ann", "Declined", "You", "Going"]

    set_bo_disabled(false)
    expect card(tab, "Hers") == ["Bo", "Going", "You", "Going"]
    expect card(tab, "His") == ["You", "Declined", "Cy", "Going", "Bo", "Going"]
    expect tab.texts(css(".list .badge")) == ["Confirmed", "You declined"]
  })
}

test "the list of meetings doesn't let a disabled guest pass for one who's going" {
  play(() => {
    (ann, _, cy) = (joined("Ann"), joined("Bo"), joined("Cy"))
    id = ask(ann, ["Bo", "Cy"], span_at("2027-03-08 19:00"))
    set_bo_disabled(true)
    tab = ann.open_tab("/meetings")
    expect tab.texts(css(".list :is(small, .badge)")) == [
      "Mon, Mar 8, 2027, 7:00 PM – 8:00 PM · With Bo (account disabled) and Cy",
      "Waiting for 1",
    ]
    decline(cy, id)
    wait(5s)
    expect tab.texts(css(".list .badge")) == ["1 declined"]
  })
}

test "guests are told that the organizer is disabled until the meeting is over, unless it's canceled" {
  play(() => {
    (ann, bo) = (joined("Ann"), joined("Bo"))
    _ = ask(bo, ["Ann"], span_at("2027-03-01 10:00"), "Kept")
    _ = ask(bo, ["Ann"], span_at("2027-03-02 19:00"), "Request")
    dropped = ask(bo, ["Ann"], span_at("2027-03-03 10:00"), "Dropped")
    bo.send(Server.organizing.cancel(occasion_for(bo, dropped)))
    set_bo_disabled(true)
    tab = ann.open_tab("/meetings")
    expect tab.has_text(css("article"), organizer_notice)
    expect card(tab, "Dropped")[2..]
      == ["Bo", "Account disabled", "This meeting has been canceled."]

    move_clock(1h)
    week = ann.open_tab("/")
    week.click(css(".block.accepted"))
    expect week.texts(css("dialog .alert")) == [organizer_notice]
    move_clock(1h)
    wait(5s)
    expect week.texts(css("dialog .alert")) == ["This meeting is over."]
    expect week.texts(css("dialog .badge")) == ["Going", "Account disabled"]
  })
}

test "a search can't name someone who's disabled, but a meeting with them can still move" {
  play(() => {
    (ann, _) = (joined("Ann"), joined("Bo"))
    id = ask(ann, ["Bo"], span_at("2027-03-08 10:00"))
    set_bo_disabled(true)
    for moving in [none, some(copy id)] {
      expect outlook(ann, Search { guest_ids: [bos_id()], length: 2, moving }, 0) fails e
        and e.message == refusal
    }

    tab = ann.open_tab("/meetings/{id}/move")
    tab.click("Mon, Mar 8, 2:00 PM")
    tab.click("Move it")
    expect card(tab, "Sync") == ["Bo", "Account disabled", "You", "Going"]
    set_bo_disabled(false)
    expect card(tab, "Sync") == ["Bo", "No answer yet", "You", "Going"]
  })
}

test "a search can't name someone who hasn't accepted their invitation" {
  play(() => {
    signed_in("admin").send(Server.people.invite("Bo", "Bo@example.com", :member))
    expect outlook(joined("Ann"), Search { guest_ids: [bos_id()], length: 2 }, 0) fails e
      and e.message == refusal
  })
}

test "an open search stops showing the times of someone who's disabled, and they can be removed" {
  play(() => {
    (ann, _) = (joined("Ann"), joined("Bo"))
    tab = ann.open_tab("/meet?guests={bos_id()}")
    expect tab.count(css(".time")) > 0
    set_bo_disabled(true)
    expect tab.is_visible(refusal) and tab.count(css(".time")) == 0
    if each(false, true) { tab.reload() }
    expect tab.is_visible(refusal)
    tab.click("Remove: Inactive account")
    expect not tab.is_visible(refusal) and tab.count(css(".time")) > 0
  })
}
