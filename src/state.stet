// The stored data. Rows are kept in memory, and each change is synced to disk before its response
// is sent.

import error
import server/saved_state { Tx }
import server/store
import ./access { Role }
import ./rules

pub type Name = Text
  where not it.is_blank() and it.char_count() <= 200, "must be 1 to 200 characters"

// Someone who works with the service. A crew counts as one person, and shares one token.
pub data Person { name: Name, role: Role, token_hash: Text }

pub data PersonIndexes { token: store.Index<Text> }

pub PersonIndexes is store.Indexes<Text, Person> {
  fn add_keys(edit self, _id: Text, person: Person) { @token.add_unique(person.token_hash) }
}

pub data State { people: store.Table<Text, Person, store.InMemory, PersonIndexes> = store.Table() }

pub State is store.Tables

pub const database = saved_state.Database<State>.new()

pub State is saved_state.Stored {
  fn rules(before: State, after: State, edit tx: Tx) { rules.enforce(before, after, edit tx) }

  // A token may be revoked while a request that used it is still running.
  fn check_caller(self, user: saved_state.AppUser, _now: Moment) {
    if user.key_hash is not none and not @people.has(user.id) {
      fail error.new(401, code: "token_revoked")
    }
  }
}
