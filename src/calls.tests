// Writes the lines that a portal sends. A field that's empty or not given is left out.
import json
import ./listing { Course }
import ./model { Busy, Full, Hours }
import ./samples { time }
import ./times { Day }

pub fn start(
  id: Str,
  courses: [Text],
  unavailable: [Busy] = [],
  prefer: [Text] = [],
  avoid: [Hours] = [],
  full: [Full] = [],
  count: Int? = none,
) -> Text {
  var call = json.object().put("call", "start").put("id", id).put("courses", courses)
  if not unavailable.is_empty() { call = call.put("unavailable", unavailable) }
  if not prefer.is_empty() { call = call.put("prefer", prefer) }
  if not avoid.is_empty() { call = call.put("avoid", avoid) }
  if not full.is_empty() { call = call.put("full", full) }
  if count is some(most) { call = call.put("count", most) }
  call.finish()
}

pub fn more(id: Str, count: Int? = none) -> Text {
  var call = json.object().put("call", "more").put("id", id)
  if count is some(most) { call = call.put("count", most) }
  call.finish()
}

pub fn close(id: Str) -> Text { json.object().put("call", "close").put("id", id).finish() }

pub fn codes(courses: [Course]) -> List<Text> { courses.map(course => copy course.code) }

// A period for `unavailable`.
pub fn busy(name: Str, days: [Day], from: Str, to: Str, weeks: Str = "1-53") -> Busy {
  Busy { name, days, start: time(from), end: time(to), weeks: samples.weeks(weeks) }
}

// A period for `avoid`.
pub fn hours(days: [Day], from: Str, to: Str, weeks: Str = "1-53") -> Hours {
  Hours { days, start: time(from), end: time(to), weeks: samples.weeks(weeks) }
}

// Returns the courses' sections that `is_full` picks, for `full`.
pub fn full_where(courses: [Course], is_full: fn(Full) -> Bool) -> List<Full> {
  model.section_names(courses).filter(name => is_full(name))
}

// Reads names such as "CS101 lab B", for `full`.
pub fn full_sections(names: [Str]) -> List<Full> {
  names.map(name => {
    [course, class, section] = name.words().list() else panic("not a section's name")
    Full { course, class, section }
  })
}
