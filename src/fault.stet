// A fault on a feeder, which leaves all of its lamps dark, and the steps of its life.

import server/store

pub const time_allowed = 24h

pub type Status = open | planned | restored

// `area` is a copy of the feeder's, for the indexes. `final_location` is where the feeder was when
// it was restored, and is none if that was recorded by a version that didn't keep it.
pub data Fault {
  feeder: Text,
  area: Text,
  reported_at: Moment,
  deadline: Moment,
  reports: Int,
  status: Status,
  round: Text? = none,
  final_location: Text? = none,
} where (status is :planned) == (round is not none)

// A fault is live until its feeder is restored.
pub data FaultIndexes {
  live_feeder: store.Index<Text>,
  round: store.Index<Text>,
  queue: store.Index<(Text, Text, Moment)>,  // by status and area, most pressing first
}

pub FaultIndexes is store.Indexes<Text, Fault> {
  fn add_keys(edit self, _id: Text, fault: Fault) {
    @queue.add((fault.status.name, fault.area, fault.deadline))
    if fault.round is some(round) { @round.add(round) }
    if fault.status is not :restored { @live_feeder.add_unique(fault.feeder) }
  }
}

// Each step returns the fault as it is afterward. Its caller checks that the step may be taken.

pub fn Fault.reported_again(self) -> Fault { Fault { ..self, reports: @reports + 1 } }
pub fn Fault.planned_on(self, round: Str) -> Fault { Fault { ..self, status: :planned, round } }
pub fn Fault.reopened(self) -> Fault { Fault { ..self, status: :open, round: none } }

pub fn Fault.restored_at(self, location: Str) -> Fault {
  Fault { ..self, status: :restored, round: none, final_location: location }
}

pub fn Fault.is_overdue(self, now: Moment) -> Bool { @status is not :restored and now > @deadline }
