import test_tabs { css }
import server/scenarios { becomes_true, TestClient, wait }
import ./account { joined, signed_in }
import ./helpers/meetings { answers, ask, decline, listed, occasion_for, terms_for }
import ./helpers/planning { add_task, figures }
import ./helpers/screens { rows }
import ./helpers/times { span_at, utc, wall }
import ./main { play, play_in_january }

with scenarios

test "forcing a meeting costs just what was shown, and declining it gives the time back" {
  play(() => {
    (ann, bo) = (joined("ann"), joined("bo"))
    _ = add_task(ann, "Report", 2, wall(1, "12:00"))
    id = ask(bo, ["ann"], span_at("2027-03-01 10:00"))
    terms = terms_for(ann, id)
    expect terms.value.shortfalls.map(it => "{it.title} {it.short_before} {it.short_after}")
      == ["Report 0 1"]
    expect listed(bo, id).cost is none

    ann.send(Server.my_meetings.accept(terms))
    expect figures(ann) == ["Report 0/3/1"] and answers(ann, id) == "ann forced, bo accepted"
    decline(ann, id)
    expect figures(ann) == ["Report 0/4/0"] and answers(bo, id) == "ann declined, bo accepted"
  })
}

test "a screen that's behind can't force a meeting at a higher cost" {
  play(() => {
    (ann, bo) = (joined("ann"), joined("bo"))
    _ = add_task(ann, "Report", 2, wall(1, "12:00"))
    terms = terms_for(ann, ask(bo, ["ann"], span_at("2027-03-01 11:00")))
    if each(true, false) { wait(30m) } else { _ = add_task(ann, "Memo", 0.5, wall(1, "12:00")) }
    expect ann.send(Server.my_meetings.accept(terms)) fails e
      and e.message.contains("its cost has changed")
  })
}

test "of two requests for the same time, only one can be accepted" {
  play(() => {
    (ann, evening) = (joined("ann"), span_at("2027-03-01 19:00"))
    ids = ["bo", "cy"].map(name => ask(joined(name), ["ann"], evening))
    (first, second) = (terms_for(ann, ids[0]), terms_for(ann, ids[1]))
    ann.send(Server.my_meetings.accept(first))
    expect answers(ann, ids[0]) == "ann accepted, bo accepted"
    expect ann.send(Server.my_meetings.accept(second)) fails e
      and e.message == "You already have “Sync” then."
  })
}

test "a request lapses when the meeting begins" {
  play(() => {
    ann = joined("ann")
    id = ask(joined("bo"), ["ann"], span_at("2027-03-01 12:00"))
    accepting = Server.my_meetings.accept(terms_for(ann, id))
    wait(3h)
    expect listed(ann, id).cost is none
    expect ann.send(accepting) fails e and e.message == "That meeting has already begun."
    wait(1h)
    expect ann.send(accepting) fails e and e.message == "That meeting is over."
    expect ann.send(Server.my_meetings.upcoming()).is_empty()
  })
}

test "only a guest can answer, and only for themselves" {
  play(() => {
    (ann, bo) = (joined("ann"), joined("bo"))
    _ = add_task(ann, "Report", 2, wall(1, "12:00"))
    id = ask(bo, ["ann"], span_at("2027-03-01 10:00"))
    accepting = Server.my_meetings.accept(terms_for(ann, id))
    declining = Server.my_meetings.decline(occasion_for(ann, id))
    for outsider in [joined("cy"), signed_in("admin")] {
      expect outsider.send(Server.my_meetings.upcoming()).is_empty()
      expect outsider.send(accepting) fails e and e.kind is :not_found
      expect outsider.send(declining) fails e and e.kind is :not_found
    }

    bo.send(accepting)
    expect bo.send(declining) fails e and e.kind is :forbidden
    expect answers(ann, id) == "ann waiting, bo accepted"
  })
}

// ## Through the page

test "a request arrives with each task that would fall short, and its owner forces it"
    with test_tabs {
  play(() => {
    (ann, bo) = (joined("ann"), joined("bo"))
    _ = add_task(ann, "Memo", 1.5, wall(1, "10:30"))
    _ = add_task(ann, "Report", 5, wall(1, "17:00"))
    _ = add_task(ann, "Slides", 1, wall(3, "17:00"))
    tab = ann.open_tab("/meetings")
    expect tab.is_visible("You have no meetings coming up.")
    _ = ask(bo, ["ann"], Span { ..span_at("2027-03-01 10:00"), length: 4 })
    expect becomes_true(5s, () => tab.texts(css("nav .badge")) == ["1"])
    expect tab.texts(css(".shortfalls li > *")).chunks(4).map(it => it.join(" | ")) == [
      "Memo | 1h short | Due Mon, Mar 1, 2027, 10:30 AM | 30m short without it",
      "Report | 1h short | Due Mon, Mar 1, 2027, 5:00 PM | Fits without it",
    ]

    wait(1s)
    tab.set_network(each(:ok, :lost_reply(1)))
    tab.click("Force it in")
    wait(10s)
    expect figures(ann) == ["Memo 0/1/2", "Report 0/8/2", "Slides 0/2/0"]
    expect tab.texts(css(".list small, .list .badge"))
      == ["Mon, Mar 1, 2027, 10:00 AM – 12:00 PM · With bo", "Forced in"]
    expect tab.count(css("nav .badge")) == 0
  })
}

test "an organizer sees a guest decline, renames the meeting, and cancels it" with test_tabs {
  play(() => {
    (ann, bo) = (joined("ann"), joined("bo"))
    _ = add_task(ann, "Secret", 2, wall(1, "12:00"))
    _ = ask(bo, ["ann"], span_at("2027-03-02 10:00"), "Later")
    _ = ask(bo, ["ann"], span_at("2027-03-01 10:00"))
    (anns, bos) = (ann.open_tab("/meetings"), bo.open_tab("/meetings"))
    summaries = css(".list strong, .list .badge")
    expect bos.texts(summaries) == ["Sync", "Waiting for 1", "Later", "Confirmed"]
    anns.click("Decline")
    wait(5s)
    expect anns.texts(summaries)[1] == "You declined" and bos.texts(summaries)[1] == "1 declined"

    bos.click("Open Sync")
    expect bos.texts(css(".attendees :is(.name, .badge)")) == ["ann", "Declined", "You", "Going"]
    bos.click("Edit")
    bos.type("Title", "Catch-up")
    bos.click("Save")
    bos.click("Cancel meeting")
    bos.click("Cancel it")
    expect becomes_true(5s, () => anns.texts(summaries)[..2] == ["Catch-up", "Canceled"])
    expect not bos.received_text().contains("Secret")
  })
}

test "a request for next year doesn't read as one for this week" with test_tabs {
  play(() => {
    ann = joined("ann")
    _ = ask(joined("bo"), ["ann"], Span { start: utc(2, "19:00") + 366 * 48, length: 2 })
    expect ann.open_tab("/meetings").texts(css(".meeting hgroup p"))
      == ["Thu, Mar 2, 2028, 7:00 PM – 8:00 PM · Organized by bo"]
  })
}

test "a request that has lapsed leaves the count and the week, and can only be declined"
    with test_tabs {
  play_in_january(() => {
    (ann, bo) = (joined("Ann"), joined("Bo"))
    _ = ask(ann, ["Bo"], span_at("2027-01-08 18:00"))
    tab = bo.open_tab("/meetings")
    expect tab.texts(css("article .alert")) == ["This is outside your working hours."]
    expect tab.texts(css("article button")) == ["Accept", "Decline"]
    expect tab.texts(css("nav .badge")) == ["1"]

    wait(70m)
    expect tab.count(css("nav .badge")) == 0
    expect tab.is_visible(
      "Nothing needs you. Meetings that fit around your work are accepted for you."
    )
    expect rows(tab).last() == "You didn't answer"
    tab.click("Open Sync")
    expect tab.texts(css("dialog .meeting button")) == ["Decline"]
    tab.visit("/")
    expect tab.count(css(".block")) == 0
  })
}
