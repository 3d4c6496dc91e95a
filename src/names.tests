import calls { Edit }
import tasks
import test_tabs { open_tab }
import server/members
import server/rules
import server/saved_state
import server/scenarios { anonymous, checkpoint, consistently, kill, Reply, start, TestClient }
import ../share/joining { anyone_may_join }
import ./account { joined, mailed_code, signed_in }
import ./helpers/meetings { answers, booking }
import ./helpers/planning { add_task }
import ./helpers/times { span_at, wall }
import ./main { play, play_after }
import ./people { id_of }

with scenarios

const taken = "Someone already has that name. Add an initial or a team."

fn rename(person: TestClient, name: Str) {
  _ = person.send(Server.account.rename(Edit.of(person.send(Server.account.my_name()), name)))
}

fn invite(staff: TestClient, name: Str, mailbox: Str) {
  staff.send(Server.people.invite(name, "{mailbox}@example.com", :member))
}

fn join(name: Str, mailbox: Str, code: Text?) -> Reply {
  anonymous().post_call(Server.account.join(name, "{mailbox}@example.com", "a-password", code))
}

fn all_names(staff: TestClient) -> List<Text> {
  staff.send(Server.people.list()).map(it => it.name).sorted()
}

test "nobody can take a colleague's name, even once they're disabled" {
  play(() => {
    (bo, di, admin) = (joined("bo"), joined("di"), signed_in("admin"))
    rename(bo, "Bo Li")
    expect rename(di, " bo   LI ") fails e and e.message == taken
    rename(di, "Bo Li (Sales)")
    rename(bo, "BO LI")
    admin.send(Server.people.set_disabled(id_of(admin, "bo"), true))
    expect rename(di, "Bo Li") fails e and e.message == taken
    expect all_names(admin) == ["Admin", "BO LI", "Bo Li (Sales)"]
  })
}

test "a visitor can't tell that a name is taken without the right code" {
  play(() => {
    rename(joined("bo"), "Bo Li")
    code = each(none, some(Text("AAAA-AAAA-AAAA")))
    (if_taken, if_free) = (join("Bo Li", "kim", code), join("Lee", "lee", code))
    expect if_taken.status() == if_free.status() and if_taken.body == if_free.body
  })
}

test "inviting an address again may repeat its name, which is held until that's withdrawn" {
  play(() => {
    admin = signed_in("admin")
    for _ in 0..2 { invite(admin, "Eve", "eve") }
    since = checkpoint()
    expect invite(admin, "eve", "other") fails e and e.message == taken
    expect consistently(20s, () => since.outgoing_calls("MAIL other@example.com").is_empty())
    expect all_names(admin) == ["Admin", "Eve"]

    admin.send(Server.people.withdraw(id_of(admin, "eve")))
    invite(admin, "eve", "other")
    _ = mailed_code("other", since)
    expect all_names(admin) == ["Admin", "eve"]
  })
}

test "an admin who's added at start-up takes the first free name" {
  play(() => {
    rename(joined("ann"), "admin  3")
    for mailbox in ["second", "third"] {
      kill()
      start(["ADMIN_EMAIL={mailbox}@example.com"])
    }

    expect all_names(signed_in("third")) == ["Admin", "Admin 2", "Admin 4", "admin  3"]
  })
}

test "two people race for one name, and only one gets it" {
  play(() => {
    racers = ["ann", "bo"].map(name => (joined(name), Server.account.rename(Edit.of(name, "Cy"))))
    simulate(only: [], () => {
      _ = tasks.map_index(2, i => racers[i].0.post_call(racers[i].1))
    })

    expect all_names(signed_in("admin")).count(name => name == "Cy") == 1
  })
}

// ## Names that were already shared

// The names as a release with no rule about them saved them.
type EarlierState { names: store.Table<Text, UserName> = store.Table() }

EarlierState is store.Tables

EarlierState is saved_state.Stored {
  keeps_members = true

  fn rules(_before: EarlierState, _after: EarlierState, edit _tx: saved_state.Tx) {}
}

fn save_two_called_bo() {
  earlier = saved_state.Database<EarlierState>.new()
  with saved_state.Store = earlier.open(state.store_options) {
    password = members.hash_password("a-password", earlier)
    earlier.change(rules.no_caller(), (db, tx) => {
      for address in ["bo@example.com", "di@example.com"] {
        id = members.add_account(edit tx, address, password, earlier).id
        members.confirm_address(edit tx, id, address, members.allowed_by_app(), earlier)
        db.names.put(id, "Bo")
      }
    })

    earlier.close()
  }
}

test "names that were already shared stay, and stop nothing else" {
  play_after(save_two_called_bo, () => {
    (ann, bo, di, admin) = (joined("ann"), signed_in("bo"), signed_in("di"), signed_in("admin"))
    expect all_names(admin) == ["Admin", "Bo", "Bo", "ann"]

    for person in [bo, di] { _ = add_task(person, "Report", 1, wall(2, "17:00")) }
    both = [id_of(admin, "bo"), id_of(admin, "di")]
    id = ann.send(booking(both, span_at("2027-03-02 10:00")))
    expect answers(ann, id) == "Bo accepted, Bo accepted, ann accepted"

    rename(di, "BO")
    rename(di, "Di")
    expect rename(di, "Bo") fails e and e.message == taken
  })
}

// ## Through the page

test "someone who joins with a name that's taken finishes with another, and the same code"
    with test_tabs {
  if not anyone_may_join { return }
  play(() => {
    (admin, tab) = (signed_in("admin"), open_tab("/"))
    rename(joined("bo"), "Bo Li")
    tab.click("Create an account")
    tab.type("Email", "kim@example.com")
    tab.type("Name", "Bo Li")
    tab.type("Password", "a-password")
    since = checkpoint()
    tab.click("Join")
    expect tab.is_visible("We've emailed you a code.") and not tab.is_visible(taken)

    tab.type("Code", mailed_code("kim", since))
    tab.click("Join")
    expect tab.is_visible(taken) and all_names(admin) == ["Admin", "Bo Li"]

    tab.type("Name", "Bo K. Li")
    tab.click("Join")
    expect tab.is_visible("Sign out") and all_names(admin) == ["Admin", "Bo K. Li", "Bo Li"]
  })
}

test "the forms for renaming and inviting say that a name is taken" with test_tabs {
  play(() => {
    _ = joined("bo")
    tab = signed_in("admin").open_tab("/account")
    tab.type("The name that colleagues see", "Bo")
    tab.click("Change name")
    expect tab.is_visible(taken)

    tab.visit("/people")
    tab.type("Their name", "Bo")
    tab.type("Their email", "kim@example.com")
    tab.click("Invite")
    expect tab.is_visible(taken) and tab.value("Their email") == "kim@example.com"
  })
}
