// The stored data, whose rules are in rules.stet. Rows are kept in memory, and each change is
// synced to disk before its response is sent.
part rules, ticket_rules, repair_rules, fault_rules, register_rules
part stop_rules, hand_back_rules, round_rules

import error
import server/saved_state { Tx }
import server/store
import ./access { server_rank, Role }
import ./fault { Fault, FaultIndexes }
import ./round { Round, RoundIndexes }
import ./ticket { Repair, Ticket, TicketIndexes }

pub type Name = Text
  where not it.is_blank() and it.char_count() <= 200, "must be 1 to 200 characters"

// The city's own name for a lamp, a feeder or an area. It goes in a URL as it is.
pub type Code = Text
  where 1 <= it.size <= 64 and it.bytes.all(b => b.is_letter() or b.is_digit() or b is '-' | '_'),
    "must be 1 to 64 ASCII letters, digits, hyphens or underscores"

// Why a job was handed back.
pub type Reason = Text
  where not it.is_blank() and it.char_count() <= 1_000, "must be 1 to 1,000 characters"

pub type Times = Int where it >= 1

// Someone who works with the service. A crew counts as one person, and shares one token.
pub data Person { name: Name, role: Role, token_hash: Text }

pub data PersonIndexes { token: store.Index<Text> }

pub PersonIndexes is store.Indexes<Text, Person> {
  fn add_keys(edit self, _id: Text, person: Person) { @token.add_unique(person.token_hash) }
}

// A power circuit that lamps share. Its area and location are where a crew goes to repair it.
pub data Feeder { area: Code, location: Name }

pub data Lamp { feeder: Code, area: Code, location: Name }

pub data LampIndexes { feeder: store.Index<Text> }

pub LampIndexes is store.Indexes<Text, Lamp> {
  fn add_keys(edit self, _id: Text, lamp: Lamp) { @feeder.add(lamp.feeder) }
}

pub type Happening =
  | reported
  | reported_again
  | held
  | released
  | restored
  | found_lit
  | found_dark
  | planned
  | repaired
  | round_ended
  | taken_over
  | handed_back
  | repair_undone

// `by` is a person's id. Their name is kept too, since they may be removed. Both are empty for
// what the server did by itself.
pub data Event { at: Moment, by: Text, by_name: Text, what: Happening, note: Text }

pub data State {
  people: store.Table<Text, Person, store.InMemory, PersonIndexes> = store.Table(),
  feeders: store.Table<Text, Feeder> = store.Table(),
  lamps: store.Table<Text, Lamp, store.InMemory, LampIndexes> = store.Table(),
  tickets: store.Table<Text, Ticket, store.InMemory, TicketIndexes> = store.Table(),
  faults: store.Table<Text, Fault, store.InMemory, FaultIndexes> = store.Table(),
  rounds: store.Table<Text, Round, store.InMemory, RoundIndexes> = store.Table(),

  // By the id of a ticket or a fault, and then the event's own.
  history: store.Table<(Text, Text), Event> = store.Table(),

  // How often a job was handed back from a round, by the round's id and then the job's.
  hand_backs: store.Table<(Text, Text), Times> = store.Table(),

  // Each job's latest note, by its id. It's kept apart from the job's row, since one change may
  // rewrite thousands of those.
  hand_back_notes: store.Table<Text, Reason> = store.Table(),
}

pub State is store.Tables

pub const database = saved_state.Database<State>.new()

pub fn State.lamp_of(self, ticket: Ticket) -> Lamp {
  @lamps.get(ticket.lamp) else panic("lamps are never removed")
}

pub fn State.feeder_of(self, fault: Fault) -> Feeder {
  @feeders.get(fault.feeder) else panic("feeders are never removed")
}

// Fails unless there's such a round, and it hasn't ended.
pub fn State.active_round(self, id: Str) -> Round {
  round = error.found(@rounds.get(id))
  if round.status is :ended {
    fail error.conflict("That round has already ended.", code: "round_ended")
  }

  round
}

pub fn State.crew_of(self, round_id: Text?) -> Text? {
  round = @rounds.get(try round_id) else panic("rounds are never removed")
  round.crew
}

// Counts the stops that a round still has to make.
pub fn State.count_stops(self, round: Str) -> Int {
  @faults.count_by(it => it.round, round) + @tickets.count_by(it => it.round, round)
}

pub fn State.hand_back_note(self, job: Str) -> Text? {
  claim result == @hand_back_notes.row(job)

  @hand_back_notes.get(job)
}

pub fn State.times_handed_back(self, round: Str, job: Str) -> Int {
  @hand_backs.get((round, job)) else 0
}

// Returns whether the feeder supplies one of the lamps that are now on this crew's rounds.
pub fn State.supplies_stop_of(self, crew: Str, feeder: Str) -> Bool {
  claim result == any id: Text {
    @tickets.row(id) is some(ticket)
      and ticket.feeder == feeder
      and ticket.round is some(round)
      and @rounds.row(round)?.crew == crew
  }

  @tickets.all_with_key(it => it.not_held_on, feeder).values().any(ticket => {
    ticket.round is some(round) and @rounds.get(round)?.crew == crew
  })
}

pub fn State.is_down(self, feeder: Str) -> Bool {
  claim result == @has_live_fault(feeder)

  @faults.count_by(it => it.live_feeder, feeder) > 0
}
