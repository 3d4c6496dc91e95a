// Colleagues know one another only by name, so nobody may take a name that another account has.
import unicode
import server/store
import ./state { State, UserName }

// Two names count as the same if they have the same key.
pub fn key_of(name: Str) -> Text {
  unicode.name_key(unicode.words(name).join(" "))
}

// This isn't a unique index, since older data has names that are shared.
pub data NameIndexes { by_key: store.Index<Text> }

pub NameIndexes is store.Indexes<Text, UserName> {
  fn add_keys(edit self, _id: Text, name: UserName) { @by_key.add(key_of(name)) }
}

// ## The test in `State.rules`

// A change may leave someone with the name that they had, even if it's shared.
pub fn allow_name(db: State, person_id: Str, before: UserName?, after: UserName?) -> Bool {
  name = after else return true
  (before is some(was) and key_of(was) == key_of(name))
    or db.names.all_with_key(it => it.by_key, key_of(name)).keys().all(id => id == person_id)
}
