import server/scenarios { TestClient }
import ./account { joined }
import ./main { play }
import ./my_hours
import ./my_tasks { add_task }
import ./organizing { ask, hour_at }
import ./working_time { march, wall }

with scenarios

// Each entry's kind, its first minute and its count of half hours.
fn entries_on(owner: TestClient, day: Int) -> List<Text> {
  week = owner.send(Server.my_week.get(march(day)))
  week.days[(day - 1) % 7].entries.map(
    it => "{it.kind.name} {it.stretch.start}+{it.stretch.length}"
  )
}

test "a task's pieces are joined into blocks, which run on into the next week" {
  play(() => {
    ann = joined("ann")
    _ = add_task(ann, "Report", 36, wall(9, "17:00"))
    expect entries_on(ann, 1) == ["focus 570+5", "focus 780+8"]
    expect entries_on(ann, 6).is_empty()
    expect entries_on(ann, 8) == ["focus 540+3"]
  })
}

test "each person sees a meeting by their own clock, on both days if it passes midnight" {
  play(() => {
    (ann, bo) = (joined("ann"), joined("bo"))
    ann.send(Server.my_hours.start_in("Asia/Tokyo"))
    _ = ask(ann, ["bo"], hour_at(7, "14:30"))
    expect entries_on(bo, 7) == ["request 870+2"]
    expect entries_on(ann, 7) == ["meeting 1410+1"] and entries_on(ann, 8) == ["meeting 0+1"]
  })
}

test "the first and last weeks that there are can be shown" {
  play(() => {
    week = joined("ann").send(Server.my_week.get(Date.parse(each("0000-01-01", "9999-12-31"))))
    expect week.days.all(day => day.entries.is_empty())
  })
}
