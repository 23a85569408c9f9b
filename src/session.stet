// The searches that are open on one connection, and the answer to each call.
import runtime
import ./catalog { Catalog }
import ./inquiry { Inquiry }
import ./protocol { Call, Count, Refusal, Reply, SearchId, Start }
import ./request { Request }
import ./search

// This takes some 10 ms, which is how long a hard search holds up the call behind it.
const usual_work_per_call = 4_000_000

const max_searches = 2000
const max_search_bytes = 256 << 20  // for all of a connection's searches together

// A student who walks away never says so, and the portal may not either.
pub const search_lifetime = 30m

pub type Session { work_per_call: Int where it > 0, searches: Map<Text, Paused> = Map() }

// A search grows as it goes, so `room` sets aside all that it may need. If the process ran out of
// memory, it would end a whole connection.
type Paused {
  inquiry: Inquiry,
  max_bytes: Int,
  room: runtime.Reservation,
  last_call: MonotonicTime,
}

pub fn Session.new(work_per_call: Int = usual_work_per_call) -> Session {
  Session { work_per_call }
}

pub fn Session.answer(edit self, offered: Catalog, call: Call) -> Reply fails Refusal {
  now = Clock.monotonic()
  @searches.retain((_, paused) => now - paused.last_call < search_lifetime)

  match call {
    :start(start) => {
      @open(offered, start)
      @next_page(start.id, start.count)
    }
    :more(more) => @next_page(more.id, more.count)
    :close(close) => {
      _ = @searches.swap_remove(close.id)
      :closed(close)
    }
  }
}

fn Session.open(edit self, offered: Catalog, start: Start) {
  if @searches.has(start.id) {
    fail Refusal { id: start.id, error: :id_in_use, message: "a search with this id is open" }
  }

  asked = Request.of(offered, start)
  max_bytes = search.max_bytes(asked.problem.value)
  room = @reserve(max_bytes)
    else fail Refusal { id: start.id, error: :busy, message: "there's no room for another search" }

  @searches[start.id] = Paused {
    inquiry: Inquiry(asked),
    max_bytes,
    room,
    last_call: Clock.monotonic(),
  }
}

fn Session.reserve(self, bytes: Size) -> runtime.Reservation? {
  var total = bytes
  for _, paused in @searches { total += paused.max_bytes }
  if @searches.size >= max_searches or total > max_search_bytes { return none }
  runtime.reserve(bytes)
}

fn Session.next_page(edit self, id: SearchId, count: Count) -> Reply {
  edit paused = @searches.get(id)
    else fail Refusal { id, error: :unknown_search, message: "no search with this id is open" }
  paused.last_call = Clock.monotonic()
  reply = paused.inquiry.next_reply(count, @work_per_call)
  if reply is :done(_) | :conflict(_) { _ = @searches.swap_remove(id) }
  reply
}
