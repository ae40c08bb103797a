// The record of who did what to each ticket and fault.

import json { Json }
import server/saved_state { Tx }
import ./paging { Listing, Wanted }
import ./state { Event, Happening, State }

pub type Note = Text where it.char_count() <= 1_000, "must be at most 1,000 characters"

// The body of a request that has nothing else to say.
pub data Remark is Json { note: Note = "" }

pub fn record(edit state: State, edit tx: Tx, id: Str, what: Happening, note: Str = "") {
  // An admin isn't in the table, and their id is their name.
  by_name = state.people.get(tx.user_id)?.name else tx.user_id
  state.history.insert((id, tx.new_id()), Event { at: tx.now, by: tx.user_id, by_name, what, note })
}

pub data EventView is Json { at: Moment, by: Text, by_name: Text, what: Happening, note: Text }

// Lists the oldest first.
pub fn list(state: State, id: Str, wanted: Wanted) -> Listing<EventView> {
  paging.listing(state.history.all().under(id).page(wanted.from, wanted.limit, (_, event) => {
    Event { at, by, by_name, what, note } = event
    EventView { at, by, by_name, what, note }
  }))
}

pub spec fn is_kept(before: State, after: State) -> Bool {
  every key: (Text, Text) {
    if before.history.row(key) is some(event) { after.history.row(key) == event }
  }
}
