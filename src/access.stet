// Who may do what.

import error

// `rank` is how the server library carries a role from sign-in to a handler. A higher rank doesn't
// include a lower one.
pub table Role | rank: Int {
  clerk        | 1
  dispatcher   | 2
  crew         | 3
  inspector    | 4
  admin        | 5
}

// The rank that the library gives a change which the server makes by itself, with no caller.
pub const server_rank = 0

table role_of(rank: Int) -> Role? {
  1    => :clerk
  2    => :dispatcher
  3    => :crew
  4    => :inspector
  5    => :admin
  else => none
}

claim every role: Role { role_of(role.rank) == role }

pub type Action =
  | look_up
  | see_people
  | manage_people
  | keep_register
  | report_lamp
  | report_fault
  | restore_feeder
  | check_lamp
  | plan_rounds
  | see_rounds
  | repair_lamp
  | undo_repair
  | hand_back

table may(role: Role, action: Action) -> Bool {
  _                     | :look_up        => true
  :admin or :dispatcher | :see_people     => true
  :admin                | :manage_people  => true
  :admin                | :keep_register  => true
  :clerk                | :report_lamp    => true
  :clerk or :dispatcher | :report_fault   => true
  :crew                 | :report_fault   => true
  :crew or :dispatcher  | :restore_feeder => true
  :inspector            | :check_lamp     => true
  :dispatcher           | :plan_rounds    => true
  :crew or :dispatcher  | :see_rounds     => true
  :crew                 | :repair_lamp    => true
  :crew or :dispatcher  | :undo_repair    => true
  :crew or :dispatcher  | :hand_back      => true
  _                     | _               => false
}

// Fails with 403 unless a caller of this rank may take the action.
pub fn permit(rank: Int, action: Action) {
  if not (role_of(rank) is some(role) and may(role, action)) {
    fail error.forbidden("Your role can't do that.", code: "wrong_role")
  }
}

pub fn covers_every_crew(rank: Int) -> Bool { role_of(rank) == :dispatcher }

// Fails with 403 unless the caller is this crew, or a dispatcher. A job on no round has no crew.
pub fn permit_for_crew(rank: Int, caller: Str, crew: Str?) {
  if not covers_every_crew(rank) and crew != caller {
    fail error.forbidden("That isn't on one of your rounds.", code: "not_your_round")
  }
}
