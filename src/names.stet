// Colleagues know one another only by name, so nobody may take a name that another account has.
import error
import unicode
import server/store
import ./state { State, UserName }

// Two names count as the same if they have the same key.
pub fn key_of(name: Str) -> Text { unicode.name_key(unicode.words(name).join(" ")) }

// This isn't a unique index, since older data has names that are shared.
pub data NameIndexes { by_key: store.Index<Text> }

pub NameIndexes is store.Indexes<Text, UserName> {
  fn add_keys(edit self, _id: Text, name: UserName) { @by_key.add(key_of(name)) }
}

// Accounts that are disabled, or only invited, have their names too.
fn is_anothers(db: State, person_id: Str, name: Str) -> Bool {
  claim result == any id: Text {
    id != person_id and db.names.row(id) is some(other) and key_of(other) == key_of(name)
  }

  db.names.all_with_key(it => it.by_key, key_of(name)).keys().any(id => id != person_id)
}

// This fails with an Error, and not a CallError, since that's what refuses someone who's joining.
pub fn give(edit db: State, person_id: Str, name: UserName) {
  spec had_it = (old db).names.row(person_id) is some(was) and key_of(was) == key_of(name)
  claim succeeds == (had_it or not is_anothers(old db, person_id, name))
  claim if succeeds { db.names.row(person_id) == name }

  if not allow_name(db, person_id, db.names.get(person_id), name) {
    fail error.bad_request("Someone already has that name. Add an initial or a team.")
  }

  db.names.put(person_id, name)
}

pub fn for_new_admin(db: State, admin_id: Str) -> UserName {
  var name: UserName = "Admin", number = 1
  while is_anothers(db, admin_id, name) {
    number += 1
    name = UserName.of("Admin {number}") else panic("that's short enough")
  }

  name
}

// ## The test in `State.rules`

// A change may leave someone with the name that they had, even if it's shared.
pub fn allow_name(db: State, person_id: Str, before: UserName?, after: UserName?) -> Bool {
  name = after else return true
  (before is some(was) and key_of(was) == key_of(name)) or not is_anothers(db, person_id, name)
}
