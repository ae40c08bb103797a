// A round, which is one crew's stops for one shift.

import server/store

// How long after its shift a crew can still record its repairs.
pub const grace = 1h

// The most that a round may still have to make.
pub const most_stops = 100

pub type RoundSize = Int where 1 <= it <= most_stops

pub type Status = active | ended

// A round has no list of its stops. They're the tickets and faults that name it, so a ticket that's
// held back has left its round, and there's no copy to go out of date.
pub data Round { crew: Text, area: Text, starts: Moment, ends: Moment, status: Status }

pub data RoundIndexes {
  status: store.Index<Text>,
  crew: store.Index<(Text, Text)>,
  expires: store.Due,
}

pub RoundIndexes is store.Indexes<Text, Round> {
  fn add_keys(edit self, _id: Text, round: Round) {
    @status.add(round.status.name)
    @crew.add((round.crew, round.status.name))
    if round.status is :active { @expires.add(round.ends + grace) }
  }
}

// A shift may start at the moment that another ends.
pub fn Round.overlaps(self, other: Round) -> Bool { @starts < other.ends and other.starts < @ends }
