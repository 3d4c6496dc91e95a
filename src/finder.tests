import server/scenarios { TestClient }
import ./account { joined, signed_in }
import ./main { play }
import ./my_hours
import ./my_tasks { add_task }
import ./people
import ./working_time { march, wall }

with scenarios

pub fn ids_of(viewer: TestClient, names: [Str]) -> List<Text> {
  everyone = viewer.send(Server.finder.colleagues())
  names.map(name => (everyone.first_where(it => it.name == name) else panic("not a colleague")).id)
}

// A letter for each of the day's choices: "." if it's possible, or else the first of its reason.
pub fn outlook(viewer: TestClient, search: Search, weekday: Int) -> Text {
  choices = viewer.send(Server.finder.times(search)).days[weekday].choices
  choices.map(choice => Text(choice.obstacles.first()?.reason.name[..1] else ".")).join("")
}

test "a time is possible only if the guest's work can slide aside" {
  play(() => {
    (ann, bo) = (joined("ann"), joined("bo"))
    _ = add_task(ann, "Report", 2, wall(1, "12:00"))
    guest_ids = ids_of(bo, ["ann"])

    // Ann can spare half an hour of what's left of the morning, but not an hour.
    expect outlook(bo, Search { guest_ids, length: 1 }, 0) == "............."
    expect outlook(bo, Search { guest_ids, length: 2 }, 0) == "tttt......."
    expect outlook(bo, Search { guest_ids, length: 2 }, 5) == ""
  })
}

test "a guest's hours are by their own clock" {
  play(() => {
    (ann, bo) = (joined("ann"), joined("bo"))
    ann.send(Server.my_hours.start_in("America/New_York"))
    guest_ids = ids_of(bo, ["ann"])
    expect outlook(bo, Search { guest_ids, length: 2 }, 1) == "ooooooo....."
    expect outlook(bo, Search { guest_ids, length: 2, week: march(17) }, 1) == "ooooo.....oo"
    expect outlook(bo, Search { guest_ids, length: 2, any_hour: true }, 5) == "o".repeat(48)
  })
}

test "nothing is offered in the past, or years ahead" {
  play(() => {
    week = Date.parse(each("0000-01-01", "2027-02-24", "2030-01-01", "9999-12-31"))
    found = joined("ann").send(Server.finder.times(Search { guest_ids: [], length: 1, week }))
    expect found.days.all(day => day.choices.is_empty())
  })
}

test "someone who has left, or hasn't joined yet, isn't a colleague" {
  play(() => {
    (ann, _, admin) = (joined("ann"), joined("bo"), signed_in("admin"))
    admin.send(Server.people.invite("cy", "cy@example.com", :member))
    admin.send(Server.people.set_disabled(ids_of(ann, ["bo"])[0], true))
    expect ann.send(Server.finder.colleagues()).map(it => it.name) == ["Admin"]
  })
}
