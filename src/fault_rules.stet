// The rules on how a fault begins, the steps that it takes, and what a repeat report may change.
part of state

fn check_new_faults(before: State, after: State, edit tx: Tx) {
  one_fault = after.faults.all_changes(before.faults, (_, was, fault) => {
    was is not none
      or (fault is some(new) and after.faults.count_by(it => it.live_feeder, new.feeder) == 1)
  })

  kept_one_fault = tx.keeps_rule("a new fault is its feeder's only live one", one_fault)
  proved require kept_one_fault

  starts_now = after.faults.all_changes(before.faults, (_, was, fault) => {
    was is not none
      or (fault is some(new) and new.reported_at == tx.now and new.deadline == tx.now + 24h)
  })

  kept_start = tx.keeps_rule("a new fault is due in a day", starts_now)
  proved require kept_start
}

fn check_fault_steps(before: State, after: State, edit tx: Tx) {
  faults_stay = after.faults.all_changes(before.faults, (_, was, fault) => keeps_fault(was, fault))
  kept_faults =
    tx.keeps_rule("a fault is never deleted or reopened, and its deadline never moves", faults_stay)
  proved require kept_faults

  fault_steps_in_order = after.faults.all_changes(before.faults, (_, was, fault) => {
    is_its_crew = before.is_crew_of(was?.round, tx)
    may_step_fault(was?.status, fault?.status, tx.role, is_its_crew, before.may_report(fault, tx))
  })

  kept_fault_steps =
    tx.keeps_rule("a fault takes its steps in order, each by the right role", fault_steps_in_order)
  proved require kept_fault_steps
}

fn keeps_fault(before: Fault?, after: Fault?) -> Bool {
  was = before else return true
  fault = after else return false
  if was.status is :restored { return fault == was }
  fault.feeder == was.feeder
    and fault.reported_at == was.reported_at
    and fault.deadline == was.deadline
}

fn may_step_fault(
  from: fault.Status?,
  to: fault.Status?,
  rank: Int,
  is_its_crew: Bool,
  may_report: Bool,
) -> Bool {
  is_dispatcher = rank == Role.dispatcher.rank
  match (from, to) {
    (none, some(:open)) => may_report
    (some(:open), some(:planned)) => is_dispatcher
    (some(:planned), some(:open)) => may_end_rounds(rank) or is_its_crew
    (some(:open | :planned), some(:restored)) => is_dispatcher or is_its_crew
    else => from == to
  }
}

fn check_fault_reports(before: State, after: State, edit tx: Tx) {
  only_joins = after.faults.all_changes(before.faults, (_, was, fault) => {
    keeps_fault_reports(was, fault, before.may_report(fault, tx))
  })

  kept_reports = tx.keeps_rule(
    "only someone who may report a fault adds to its count, and it never falls",
    only_joins,
  )
  proved require kept_reports
}

fn keeps_fault_reports(before: Fault?, after: Fault?, may_report: Bool) -> Bool {
  was = before else return true
  fault = after else return false
  fault.reports == was.reports or (may_report and fault.reports > was.reports)
}

fn State.may_report(self, row: Fault?, tx: Tx) -> Bool {
  fault = row else return false
  tx.role == Role.clerk.rank
    or tx.role == Role.dispatcher.rank
    or (tx.role == Role.crew.rank and @supplies_stop_of(tx.user_id, fault.feeder))
}
