// The rules on the record of which jobs were handed back, which filling a round relies on.
part of state

fn check_hand_backs(before: State, after: State, edit tx: Tx) {
  are_real = after.hand_backs.all_changes(before.hand_backs, ((round, job), _, _) => {
    is_hand_back(before, after, job, round, tx)
  })
    and after.hand_back_notes.all_changes(before.hand_back_notes, (job, _, _) => {
      is_hand_back(before, after, job, before.tickets.get(job)?.round, tx)
        or is_hand_back(before, after, job, before.faults.get(job)?.round, tx)
    })

  kept_record =
    tx.keeps_rule("only a hand-back changes the record of hand-backs, or a job's note", are_real)
  proved require kept_record
}

// Returns whether the round's crew or a dispatcher has just taken the job off it and reopened it,
// and that was counted, and the job has a note.
fn is_hand_back(before: State, after: State, job: Str, round_id: Text?, tx: Tx) -> Bool {
  round = round_id else return false
  is_reopened = (before.tickets.get(job)?.round == round
      and after.tickets.get(job)?.status == :open)
    or (before.faults.get(job)?.round == round and after.faults.get(job)?.status == :open)
  is_reopened
    and (tx.role == Role.dispatcher.rank or before.is_crew_of(round_id, tx))
    and after.times_handed_back(round, job) > before.times_handed_back(round, job)
    and after.hand_back_notes.has(job)
}
