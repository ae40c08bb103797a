// The proof that merging two queues, and cutting them down to the room, treats no job unfairly.
// None of this runs.
part of choosing

spec fn is_ahead(job: Candidate, other: Candidate) -> Bool {
  job.place < other.place or (job.place == other.place and job.deadline < other.deadline)
}

spec fn is_in_order(queue: [Candidate]) -> Bool {
  every i in 0..queue.size, j in i..queue.size { not is_ahead(queue[j], queue[i]) }
}

// The job was chosen, or else the room is full of jobs that are at least as pressing.
spec fn is_fair_to(job: Candidate, chosen: [Candidate], room: Int) -> Bool {
  chosen.has(job) or (chosen.size == room and every other in chosen { not is_ahead(job, other) })
}

proof fn keeps_fairness(
  job: Candidate,
  open: [Candidate],
  movable: [Candidate],
  queue: [Candidate],
  room: Size,
) {
  require is_permutation(queue, open + movable)
  require every i in 0..queue.size, j in i..queue.size { not is_ahead(queue[j], queue[i]) }
  claim if is_fair_to(job, open, room) or is_fair_to(job, movable, room) {
    is_fair_to(job, queue[..min(room, queue.size)], room)
  }

  // A full list that leaves the job out has `room` jobs that are at least as pressing.
  prove queue.count(it => not is_ahead(job, it))
    == open.count(it => not is_ahead(job, it)) + movable.count(it => not is_ahead(job, it))

  if not queue.has(job) and (is_fair_to(job, open, room) or is_fair_to(job, movable, room)) {
    prove queue.count(it => not is_ahead(job, it)) >= room

    // If the job were ahead of the last one that fits, there would be fewer.
    if room > 0 and is_ahead(job, queue[room - 1]) {
      prove queue[room - 1..].count(it => not is_ahead(job, it)) == 0
    }
  }
}
