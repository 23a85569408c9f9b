// The searches that are open on one connection, and the answer to each call.
import runtime
import ./catalog { Catalog }
import ./explanation
import ./inquiry { Inquiry }
import ./memory
import ./protocol { Call, Count, Refusal, Reply, SearchId, Start }
import ./request { Request }
import ./rules
import ./search
import ./work

const max_searches = 2000
const max_search_bytes = 256 << 20  // for all of a connection's searches together

// A student who walks away never says so, and the portal may not either.
pub const search_lifetime = 30m

pub type Session { work_per_call: Int where it > 0, searches: Map<Text, Paused> = Map() }
  claim @searches.size <= max_searches
  claim every id, paused in @searches { paused.inquiry.request.id == id }

// A search grows as it goes, so `room` sets aside all that it may need. If the process ran out of
// memory, it would end a whole connection.
type Paused {
  inquiry: Inquiry,
  max_bytes: Size,
  room: runtime.Reservation,
  last_call: MonotonicTime,
}

pub fn Session.new(work_per_call: Int = work.usual_per_call) -> Session {
  Session { work_per_call }
}

// The search that a call with this id would continue at this time.
spec fn Session.find(self, id: Text, now: MonotonicTime) -> Inquiry? {
  paused = try @searches.get(id)
  if now - paused.last_call < search_lifetime { paused.inquiry } else { none }
}

spec fn is_paused(reply: Reply) -> Bool { reply is :more(_) | :searching(_) | :narrowing(_) }

pub fn Session.answer(edit self, offered: Catalog, call: Call, now: MonotonicTime) -> Reply
    fails Refusal {
  // A call leaves every other search as it was, and a refused call leaves them all.
  claim every id: Text {
    if fails or id != call.id() { identical(@find(id, now), (old self).find(id, now)) }
  }

  // A search stays open just while its replies say that it's paused.
  claim if succeeds { (@find(call.id(), now) is not none) == is_paused(result) }

  // `start` begins a search for this call in this catalog, and replies by the rules.
  claim if succeeds and call is :start(start) {
    shown = rules.timetables_in(result)
    (old self).find(start.id, now) is none
      and rules.is_right_reply(offered.listed, start, shown, start.count, result)
      and rules.is_ranked(offered.listed, start, shown, result)
      and rules.has_right_preview(offered.listed, start, shown, none, result)
      and if @find(start.id, now) is some(opened) { opened.is_at(offered.listed, start, shown) }
  }

  // `more` is answered if its search is open. It replies by the rules, and gets nearer to the end.
  claim if call is :more(more) { succeeds == ((old self).find(more.id, now) is not none) }
  claim if succeeds and call is :more(more) and (old self).find(more.id, now) is some(earlier) {
    listed = earlier.request.listed
    start = earlier.request.call
    shown = earlier.shown + rules.timetables_in(result)
    rules.is_right_reply(listed, start, shown, more.count, result)
      and rules.is_ranked(listed, start, shown, result)
      and rules.has_right_preview(listed, start, shown, earlier.previewed, result)
      and if @find(more.id, now) is some(later) {
        later.is_at(listed, start, shown) and later.steps_left() < earlier.steps_left()
      }
  }

  // The next preview will be judged against this reply's.
  claim if succeeds and @find(call.id(), now) is some(later) {
    identical(later.previewed, rules.preview_in(result))
  }

  claim if call is :close(close) { succeeds and result == :closed(close) }

  // A refusal says whose call it was.
  claim fails == fails Refusal { id: some(call.id()), .. }

  // A valid `start` is only refused for lack of room.
  claim if call is :start(start)
      and (old self).find(start.id, now) is none
      and rules.is_valid(offered.listed, start) {
    succeeds or fails Refusal { error: :busy, .. }
  }

  // A panic would end every search on the connection. The functions that are let off add up counts
  // and estimates, which aren't proved to fit in 64 bits.
  claim never panics except [
    search.count_dead_end,
    explanation.dead_ends_in,
    work.start_cost,
    work.step_cost,
    work.score_cost,
    work.describe_cost,
    memory.max_bytes,
    memory.call_bytes,
    memory.pairings_bytes,
    memory.branches_bytes,
    memory.ranking_bytes,
    Session.reserve,
    prelude.Slice.sum,
    prelude.overflow,
  ]

  @searches.retain((_, paused) => now - paused.last_call < search_lifetime)

  match call {
    :start(start) => {
      @open(offered, start, now)
      @next_reply(start.id, start.count, now)
    }
    :more(more) => @next_reply(more.id, more.count, now)
    :close(close) => {
      _ = @searches.swap_remove(close.id)
      :closed(close)
    }
  }
}

fn Session.open(edit self, offered: Catalog, start: Start, now: MonotonicTime) {
  if @searches.has(start.id) {
    fail Refusal { id: start.id, error: :id_in_use, message: "a search with this id is open" }
  }

  asked = Request.of(offered, start)
  max_bytes = memory.max_bytes(asked.problem.value, asked.scorer)
  room = @reserve(max_bytes)
    else fail Refusal { id: start.id, error: :busy, message: "there's no room for another search" }

  @searches[start.id] = Paused { inquiry: Inquiry(asked), max_bytes, room, last_call: now }
}

fn Session.reserve(self, bytes: Size) -> runtime.Reservation? {
  var total = bytes
  for _, paused in @searches { total += paused.max_bytes }
  if @searches.size >= max_searches or total > max_search_bytes { return none }
  runtime.reserve(bytes)
}

fn Session.next_reply(edit self, id: SearchId, count: Count, now: MonotonicTime) -> Reply {
  edit paused = @searches.get(id)
    else fail Refusal { id, error: :unknown_search, message: "no search with this id is open" }
  paused.last_call = now
  reply = paused.inquiry.next_reply(count, @work_per_call)
  if reply is :done(_) | :conflict(_) { _ = @searches.swap_remove(id) }
  reply
}
