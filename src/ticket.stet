// A ticket for one dark lamp, and the steps of its life.

import server/store

// Rounds take the lower `place` first.
pub table Urgency | place: Int | time_allowed: Duration {
  urgent          | 0          | 24h
  routine         | 1          | 168h
}

pub type Status = open | planned | held | awaiting_check | closed

// Returns the status that a ticket takes once its feeder's state is known. Power coming back says
// nothing about the lamp itself, so a ticket that was held has to be checked.
table Status.given_feeder(self, is_down: Bool) -> Status {
  :closed | _     => :closed
  _       | true  => :held
  :held   | false => :awaiting_check
  _       | false => self
}

// A repair that no inspector has checked yet. A round keeps its crew, so `round` also says who
// recorded it. `was_held` is whether the lamp's feeder has been down since.
pub data Repair { round: Text, was_held: Bool = false }

// `feeder` and `area` are copies of the lamp's, for the indexes. `repair` is none if the repair was
// recorded by a version that didn't keep it. `final_location` is where the lamp was when the ticket
// closed, and is likewise none if an earlier version closed it.
pub data Ticket {
  lamp: Text,
  feeder: Text,
  area: Text,
  urgency: Urgency,
  reported_at: Moment,
  deadline: Moment,
  reports: Int,
  status: Status,
  round: Text? = none,
  repair: Repair? = none,
  final_location: Text? = none,
} where (status is :planned) == (round is not none)

// A ticket is live until it's closed.
pub data TicketIndexes {
  lamp: store.Index<Text>,
  live_lamp: store.Index<Text>,
  held_on: store.Index<Text>,      // by feeder
  not_held_on: store.Index<Text>,  // by feeder, for the other live tickets
  round: store.Index<Text>,
  queue: store.Index<(Text, Text, Int, Moment)>,  // by status and area, most pressing first
}

pub TicketIndexes is store.Indexes<Text, Ticket> {
  fn add_keys(edit self, _id: Text, ticket: Ticket) {
    @lamp.add(ticket.lamp)
    @queue.add((ticket.status.name, ticket.area, ticket.urgency.place, ticket.deadline))
    if ticket.round is some(round) { @round.add(round) }
    if ticket.status is :closed { return }

    @live_lamp.add_unique(ticket.lamp)
    if ticket.status is :held {
      @held_on.add(ticket.feeder)
    } else {
      @not_held_on.add(ticket.feeder)
    }
  }
}

pub fn deadline_for(urgency: Urgency, reported_at: Moment) -> Moment {
  claim result == reported_at + if urgency is :urgent { 24h } else { 24h * 7 }

  reported_at + urgency.time_allowed
}

// Each step returns the ticket as it is afterward. Its caller checks that the step may be taken.

// A repeat report can make a ticket urgent, but never makes it routine.
pub fn Ticket.reported_again(self, urgency: Urgency) -> Ticket {
  is_urgent = urgency is :urgent
  Ticket { ..self, reports: @reports + 1, urgency: if is_urgent { urgency } else { @urgency } }
}

pub fn Ticket.planned_on(self, round: Str) -> Ticket {
  Ticket { ..self, status: :planned, round, repair: @repair_left_to_undo(:planned) }
}

pub fn Ticket.reopened(self) -> Ticket { @with_status(:open) }
pub fn Ticket.repaired(self) -> Ticket { @with_status(:awaiting_check) }

// Holds the ticket or releases it, if its feeder's state calls for that.
pub fn Ticket.given_feeder(self, is_down: Bool) -> Ticket {
  @with_status(@status.given_feeder(is_down))
}

pub fn Ticket.closed_at(self, location: Str) -> Ticket {
  Ticket { ..self, status: :closed, round: none, repair: none, final_location: location }
}

// Any status but `planned` takes the ticket off its round.
fn Ticket.with_status(self, status: Status) -> Ticket {
  round = if status is :planned { @round } else { none }
  Ticket { ..self, status, round, repair: @repair_left_to_undo(status) }
}

// Returns the repair that an undo would find once the ticket has this status. A stop that goes to
// await a check has just been repaired. A hold marks the repair, so that its undo is refused even
// after the release. A check or an undo settles it, and leaves none.
fn Ticket.repair_left_to_undo(self, status: Status) -> Repair? {
  if status == @status { return @repair }
  match status {
    :awaiting_check => if @round is some(round) { Repair { round } } else { @repair }
    :held => Repair { ..try @repair, was_held: true }
    :open | :planned | :closed => none
  }
}

pub fn Ticket.is_overdue(self, now: Moment) -> Bool { @status is not :closed and now > @deadline }
