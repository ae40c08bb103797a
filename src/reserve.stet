// The way that every route saves. It keeps memory in reserve for emergencies, which are the writes
// that call a crew off or revoke a token, and for reading rounds.
//
// The store's own reserve is only for small changes. Once 75% of memory is in use, it refuses a
// large one, and the runtime stops a large read. So ordinary writes have to stop well before that.
// The sizes here were measured, and the scripts test/full_memory_* try them on the built server.

import error
import runtime
import server/http { Request, Response, SignedIn }
import server/saved_state { Edit }
import ./state { database, State }

// From here up to 75% is for a fault on the largest feeder. It's a share and not a size, since it
// also has to cover what a restart or the expiry of every round adds, which grows with the data.
const ordinary_percent = 64

// A change copies the rows that are stored beside each job that it touches, and beside that job's
// history. So a job can cost it far more than the event that it adds.
const bytes_per_job = 6 << 10
const busiest_crews_stops = 5_000

// A fault copies more rows as its tickets are scattered among more others, until each is alone.
const bytes_per_ticket = 384
const most_scattering_tickets = 32_000

// A smaller limit has no room for the whole reserve, so there those sizes shrink in proportion.
const least_memory = 128 << 20

// Makes an ordinary write, which gets 507 if it would cut into the reserve.
pub inline fn write(
  request: Request,
  caller: SignedIn<Text>,
  change: Edit<State, Response>,
) -> Response {
  write_emergency_if(request, caller, _ => false, change)
}

// Makes a write that may use the reserve. It mustn't be possible to repeat it without an ordinary
// write in between, or repeats could use the reserve up.
pub inline fn write_emergency(
  request: Request,
  caller: SignedIn<Text>,
  change: Edit<State, Response>,
) -> Response {
  write_emergency_if(request, caller, _ => true, change)
}

// The write is an emergency if `applies` is true of the state that it starts from, and is otherwise
// ordinary.
pub inline fn write_emergency_if(
  request: Request,
  caller: SignedIn<Text>,
  applies: pure fn(State) -> Bool,
  change: Edit<State, Response>,
) -> Response {
  usage = measure()  // A change can't ask about memory.
  database.write(request, caller, (state, tx) => {
    is_emergency = applies(state)
    response = change(edit state, edit tx)

    // This comes last, so that a request that's wrong in itself is still told why.
    if is_emergency {
      tx.allow_when_full()
    } else if response.status < 400 and usage is some(known) and not known.leaves_reserve(state) {
      fail no_room()
    }

    response
  })
}

// The memory limit and how much of it was in use, when the history had this many events.
data Usage { limit: Int, used: Int, events: Int }

// Returns none if there's no limit.
fn measure() -> Usage? {
  events = database.state().history.size()
  Usage {
    limit: try runtime.read(:memory_limit),
    used: try runtime.read(:memory_long_lived),
    events,
  }
}

fn Usage.leaves_reserve(self, after: State) -> Bool {
  // Each job that's touched gains an event, so this covers the change and any that got in ahead.
  touched = after.history.size() - @events
  stops = after.tickets.all_by(it => it.round).count() + after.faults.all_by(it => it.round).count()
  needed = (touched + min(stops, busiest_crews_stops)) * bytes_per_job
    + min(after.tickets.size(), most_scattering_tickets) * bytes_per_ticket
  @used + needed * min(@limit, least_memory) / least_memory <= @limit / 100 * ordinary_percent
}

// The client is told just what the store tells it when memory is full.
fn no_room() -> error.Error {
  refusal = error.new(507, "the rest of STET_MEMORY is kept for emergencies", code: "memory")
  error.with_client_message(refusal, "there's no room to save it")
}
