// The searches that are open on one connection, and the answer to each call.
import runtime
import ./catalog { Catalog }
import ./problem { Item, Problem, Restriction }
import ./protocol { Call, Conflict, Count, Refusal, Reply, SearchId, Start }
import ./search
import ./stream { Stream }
import ./times { Period }
import ./timetable

// This takes some 10 ms, which is how long a hard search holds up the call behind it.
const usual_work_per_call = 4_000_000

const max_searches = 2000
const max_search_bytes = 256 << 20  // for all of a connection's searches together

// A student who walks away never says so, and the portal may not either.
pub const search_lifetime = 30m

pub type Session { work_per_call: Int where it > 0, searches: Map<Text, Paused> = Map() }

// A search grows as it goes, so `room` sets aside all that it may need. If the process ran out of
// memory, it would end a whole connection.
type Paused { stream: Stream, max_bytes: Int, room: runtime.Reservation, last_call: MonotonicTime }

pub fn Session.new(work_per_call: Int = usual_work_per_call) -> Session {
  Session { work_per_call }
}

pub fn Session.answer(edit self, offered: Catalog, call: Call) -> Reply fails Refusal {
  now = Clock.monotonic()
  @searches.retain((_, paused) => now - paused.last_call < search_lifetime)

  match call {
    :start(start) => {
      @open(offered, start)
      @next_page(offered, start.id, start.count)
    }
    :more(more) => @next_page(offered, more.id, more.count)
    :close(close) => {
      _ = @searches.swap_remove(close.id)
      :closed(close)
    }
  }
}

fn Session.open(edit self, offered: Catalog, start: Start) {
  if @searches.has(start.id) {
    fail Refusal { id: start.id, error: :id_in_use, message: "a search with this id is open" }
  }

  asked = read_problem(offered, start)
  max_bytes = search.max_bytes(asked)
  room = @reserve(max_bytes)
    else fail Refusal { id: start.id, error: :busy, message: "there's no room for another search" }

  @searches[start.id] = Paused {
    stream: Stream(Frozen.of(asked)),
    max_bytes,
    room,
    last_call: Clock.monotonic(),
  }
}

fn Session.reserve(self, bytes: Size) -> runtime.Reservation? {
  var total = bytes
  for _, paused in @searches { total += paused.max_bytes }
  if @searches.size >= max_searches or total > max_search_bytes { return none }
  runtime.reserve(bytes)
}

fn read_problem(offered: Catalog, start: Start) -> Problem {
  // A course that's listed twice is still taken once.
  courses = Set.of(start.courses).keys().map(code => {
    course = offered.course(code) else fail Refusal {
      id: start.id,
      error: :unknown_course,
      message: "there's no course {code}",
    }

    copy course
  })

  if Set.of(start.unavailable.map(hours => copy hours.name)).size < start.unavailable.size {
    fail Refusal { id: start.id, error: :bad_call, message: "two restrictions have the same name" }
  }

  restrictions = start.unavailable.map(hours => Restriction {
    name: hours.name,
    periods: hours.days.map(day => Period {
      day,
      start: hours.start,
      end: hours.end,
      weeks: hours.weeks,
    }),
  })

  Problem.of(courses, restrictions, offered.walks)
}

fn Session.next_page(edit self, offered: Catalog, id: SearchId, count: Count) -> Reply {
  edit paused = @searches.get(id)
    else fail Refusal { id, error: :unknown_search, message: "no search with this id is open" }
  paused.last_call = Clock.monotonic()
  edit found = paused.stream
  page = found.next_page(count, @work_per_call)
  asked = found.problem()
  timetables = page.timetables.map(picks => timetable.describe(asked, offered.campuses, picks))

  reply: Reply = match page.status {
    :more => :more(protocol.Page { id, timetables })
    :searching => :searching(protocol.Page { id, timetables })
    :done => :done(protocol.Page { id, timetables })
    :narrowing(items) => :narrowing(name_conflict(id, asked, items))
    :conflict(items) => :conflict(name_conflict(id, asked, items))
  }

  if page.status is :done | :conflict(_) { _ = @searches.swap_remove(id) }
  reply
}

fn name_conflict(id: SearchId, asked: Problem, items: [Item]) -> Conflict {
  var conflict = Conflict { id }
  for item in items {
    match item {
      :course(index) => conflict.courses.push(asked.courses[index].code)
      :restriction(index) => conflict.unavailable.push(asked.restrictions[index].name)
    }
  }

  conflict
}
