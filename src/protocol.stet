// The calls that a portal sends, and the replies that it gets. Each is one line of JSON.
import json { Json }
import ./catalog { SectionName }
import ./goals { Goal }
import ./times { Day, Time, Weeks }
import ./timetable { Timetable }

pub const max_line_size = 64 << 10
pub const max_courses = 20
pub const max_restrictions = 64
pub const max_avoided = 64
pub const max_full = 256

// The portal's own name for a search.
pub type SearchId = Text where 1 <= it.size <= 128

pub type Call = start(Start) | more(More) | close(Close)
pub Call is Json { tag = :member("call") }

pub spec fn Call.id(self) -> SearchId {
  match self {
    :start(start) => start.id
    :more(more) => more.id
    :close(close) => close.id
  }
}

pub data Start {
  id: SearchId,
  courses: CourseCodes,
  unavailable: List<Unavailable> where it.size <= max_restrictions = [],
  prefer: Goals = [],
  avoid: List<Hours> where it.size <= max_avoided = [],
  full: List<SectionName> where it.size <= max_full = [],
  count: Count = default_count,
} where avoid.is_empty() or prefer.has(:avoided), "has hours to avoid, but not the goal `avoided`"

pub data More { id: SearchId, count: Count = default_count }
pub data Close { id: SearchId }

pub type CourseCodes = List<Text> where 1 <= it.size <= max_courses

// A personal restriction. An explanation refers to it by its name.
pub data Unavailable {
  name: Text where 1 <= it.size <= 128,
  days: List<Day> where 1 <= it.size <= 7,
  start: Time,
  end: Time,
  weeks: Weeks = times.every_week,
} where start.minutes < end.minutes, "has to end after it starts"

// The most important comes first.
pub type Goals = List<Goal> where Set.of(it).size == it.size, "can't repeat a goal"

// Hours that the student would rather keep free.
pub data Hours {
  days: List<Day> where 1 <= it.size <= 7,
  start: Time,
  end: Time,
  weeks: Weeks = times.every_week,
} where start.minutes < end.minutes, "has to end after it starts"

// The most timetables that the reply may have.
pub type Count = Int where 1 <= it <= 100
const default_count = 5

pub type Reply =
  | more(Page)
  | searching(Page)
  | done(Page)
  | narrowing(Conflict)
  | conflict(Conflict)
  | closed(Close)
  | error(Refusal)

pub Reply is Json { tag = :member("status") }

pub data Page {
  id: SearchId,
  timetables: List<Timetable>,
  scores: List<NamedScore>? = none,  // one for each timetable, if the call has goals
  preview: Preview? = none,          // while a ranked search has yet to send a timetable
}

// The best timetable that has been found so far. It's no part of the stream.
pub data Preview { timetable: Timetable, score: NamedScore }

// A timetable's total for each of the call's goals, by the goal's name.
pub type NamedScore = Map<Text, Int>

// The courses' codes, the restrictions' names and the full sections, in the order of the call.
pub data Conflict {
  id: SearchId,
  courses: List<Text> = [],
  unavailable: List<Text> = [],
  full: List<SectionName>? = none,  // if there are any
}

pub spec fn Conflict.full_sections(self) -> [SectionName] {
  if @full is some(names) { names } else { [] }
}

pub data Refusal { id: Text? = none, error: Reason, message: Text }
pub type Reason = not_json | bad_call | unknown_course | unknown_search | id_in_use | busy

// Fails with `:not_json` only if the line doesn't even begin as an object does. One that's damaged
// further on, such as by a name that was cut inside a character, is just one student's bad call.
pub fn parse_call(line: [u8]) -> Call fails Refusal {
  claim never panics  // or one bad call would end every search on its connection

  if not line.trim_start().starts_with("\{") {
    fail Refusal { error: :not_json, message: "a call is one JSON object on one line" }
  }

  json.decode_strict<Call>(line) catch e {
    fail Refusal { id: find_id(line), error: :bad_call, message: e.public_message() }
  }
}

fn find_id(line: [u8]) -> Text? {
  object = json.parse(line) catch _ { return none }
  copy (try object.at("id").as_text())
}

pub fn Reply.line(self) -> Text { json.encode(self) + "\n" }
