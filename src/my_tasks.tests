import test_tabs { open_tab }
import server/scenarios { anonymous }
import ./account { join_by_form }
import ./main { play }

test "a newcomer has no tasks, and a visitor can't ask" with scenarios, test_tabs {
  play(() => {
    tab = open_tab("/")
    join_by_form(tab, "ann")
    expect tab.is_visible("No tasks yet.")
    expect anonymous().send(Server.my_tasks.list()) fails e and e.kind is :signed_out
  })
}
