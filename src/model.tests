// A slow and plain model of the spec, and random terms to try it on. It reads the catalog file's
// own types, tries every section, and goes through each week in turn. It calls none of the code's
// rules.
import json { Json }
import random { Rng }
import ./listing { Class, Course, Listing, Meeting, Name, Section, Walk }
import ./timetable { Timetable }
import ./times { Day, Time, Weeks }

const last_week = 53
const day_minutes = 24 * 60

pub data Busy is Json { name: Text, days: List<Day>, start: Time, end: Time, weeks: Weeks }
pub data Hours is Json { days: List<Day>, start: Time, end: Time, weeks: Weeks }
pub data Full is Json { course: Text, class: Text, section: Text }

// The id of one section for each class of each course, in order.
pub type Enrollment = List<Text>

// Returns every enrollment in `courses` that a student could attend, and that has no full section.
pub fn enrollments(
  listed: Listing,
  courses: [Course],
  busy: [Busy],
  full: [Full] = [],
) -> List<Enrollment> {
  var partial: List<List<Section>> = [[]]
  for course in courses {
    for index, class in course.classes {
      var longer = List<List<Section>>()
      for taken in partial {
        for section in class.sections {
          if full.has(Full { course: course.code, class: class.name, section: section.id }) {
            continue
          }

          if section.lectures is some(ids) and not ids.has(taken[taken.size - index].id) {
            continue
          }

          if can_attend(listed, taken + [section], busy) { longer.push(taken + [section]) }
        }
      }

      partial = longer
    }
  }

  partial.map(taken => taken.map(section => Text(section.id))).sorted()
}

fn can_attend(listed: Listing, sections: [Section], busy: [Busy]) -> Bool {
  meetings = sections
    .flat_map(section => section.meetings)
    .sorted_by(meeting => (Int(meeting.day), meeting.start.minutes))

  // The first minute of the term when the student could be on each campus.
  var arrivals = List.filled(listed.campuses.size, 0)
  for week in 1..=last_week {
    for meeting in meetings {
      if not is_in(meeting.weeks else listed.weeks, week) { continue }

      midnight = (week * 7 + Int(meeting.day)) * day_minutes
      for index, campus in listed.campuses {
        if campus == meeting.campus and arrivals[index] > midnight + meeting.start.minutes {
          return false
        }

        arrival = midnight + meeting.end.minutes + walk(listed, meeting.campus, campus)
        arrivals[index] = max(arrivals[index], arrival)
      }

      for hours in busy {
        if not is_in(hours.weeks, week) or not hours.days.has(meeting.day) { continue }
        for minute in hours.start.minutes..hours.end.minutes {
          if meeting.start.minutes <= minute < meeting.end.minutes { return false }
        }
      }
    }
  }

  true
}

fn is_in(weeks: Weeks, week: Int) -> Bool { (weeks.bits & (u64(1) << week)) != 0 }

fn walk(listed: Listing, from: Name, to: Name) -> Int {
  if from == to { return 0 }
  found = listed.walks.first_where(each => each.between.has(from) and each.between.has(to))
  (found else panic("no walk")).minutes
}

// Returns each enrollment that the timetables offer, as many times as they offer it.
pub fn offered(timetables: [Timetable]) -> List<Enrollment> {
  timetables
    .flat_map(timetable => {
      product(timetable.map(entry => {
        entry.sections.flat_map(group => {
          product(group.values().map(ids => ids.map(id => List.filled(1, copy id))))
        })
      }))
    })
    .sorted()
}

fn product(parts: [List<Enrollment>]) -> List<Enrollment> {
  var joined: List<Enrollment> = [[]]
  for part in parts {
    joined = joined.flat_map(start => part.map(rest => start + rest))
  }

  joined
}

// Checks that each timetable shows the meetings of every section that it lists, and that no two
// timetables have all of their classes at the same times and places.
pub fn check_meetings(listed: Listing, courses: [Course], timetables: [Timetable]) {
  var seen = Set<List<List<Text>>>()
  for timetable in timetables {
    expect timetable.map(entry => entry.course) == courses.map(course => course.code)
    var whole = List<List<Text>>()
    for index, entry in timetable {
      classes = courses[index].classes
      names = classes.map(class => Text(class.name))
      expect entry.meetings.keys() == names and not entry.sections.is_empty()
      expect entry.sections.all(group => group.keys() == names)

      for class in classes {
        shown = diary(listed, entry.meetings[class.name])
        for id in entry.sections.flat_map(group => group[class.name]) {
          section = class.sections.first_where(each => each.id == id) else panic("no section")
          expect shown == diary(listed, section.meetings)
        }

        whole.push(shown)
      }
    }

    expect seen.add(whole)
  }
}

// Writes out each meeting in each of its weeks.
fn diary(listed: Listing, meetings: [Meeting]) -> List<Text> {
  var lines = List<Text>()
  for meeting in meetings {
    Meeting { day, start, end, campus, weeks } = meeting
    for week in 1..=last_week {
      if is_in(weeks else listed.weeks, week) {
        lines.push("{week} {day.name} {start.minutes} {end.minutes} {campus}")
      }
    }
  }

  lines.sorted()
}

// Returns the timetable's score for each goal, by going through the term a date at a time.
pub fn scores(listed: Listing, avoid: [Hours], timetable: Timetable) -> Map<Text, Int> {
  meetings = timetable.flat_map(entry => entry.meetings.values().flat_map(each => each))
  var days = 0, gaps = 0, walks = 0, avoided = 0
  for week in 1..=last_week {
    this_week = meetings.filter(meeting => is_in(meeting.weeks else listed.weeks, week))
    if this_week.is_empty() { continue }

    for day in Day.all {
      today = this_week.filter(each => each.day == day).sorted_by(each => each.start.minutes)
      if not today.is_empty() { days += 1 }
      for next in 1..today.size {
        gaps += today[next].start.minutes - today[next - 1].end.minutes
        if today[next].campus != today[next - 1].campus { walks += 1 }
      }

      for meeting in today {
        for minute in meeting.start.minutes..meeting.end.minutes {
          if avoid.any(hours => hours.cover(week, day, minute)) { avoided += 1 }
        }
      }
    }
  }

  Map.of_pairs([("days", days), ("gaps", gaps), ("walks", walks), ("avoided", avoided)])
}

fn Hours.cover(self, week: Int, day: Day, minute: Int) -> Bool {
  @start.minutes <= minute < @end.minutes and is_in(@weeks, week) and @days.has(day)
}

// ## Random terms
// Each has few days, hours and weeks, so that sections often clash or meet at identical times.

// The three days and three weeks that a term uses, and the minute when its six hours of classes
// begin. Those may run through midnight.
pub data Calendar { days: List<Day>, weeks: List<Int>, opening: Int }

pub fn random_calendar(edit rng: Rng) -> Calendar {
  Calendar {
    days: rng.sample(Day.all, 3),
    weeks: rng.sample([1, 2, 3, 4, 31, 32, 33, 52, 53], 3),
    opening: [0, 540, 1020, 1260][rng.below(4)],
  }
}

fn Calendar.random_start(self, edit rng: Rng) -> Int {
  (@opening + 30 * rng.below(12)) % day_minutes
}

fn ending_at(minutes: Int) -> Time { Time { minutes: min(minutes, day_minutes) } }

// Bit n of `which` says whether to include the calendar's nth week.
fn Calendar.some_weeks(self, which: Int) -> Weeks {
  var bits: u64 = 0
  for index, week in @weeks {
    if ((which >> index) & 1) == 1 { bits |= u64(1) << week }
  }

  Weeks { bits }
}

const campuses: List<Name> = ["north", "city", "farm"]

pub fn random_term(edit rng: Rng, calendar: Calendar) -> Listing {
  var walks = List<Walk>()
  for (a, b) in [(0, 1), (2, 0), (1, 2)] {
    walks.push(Walk { between: [campuses[a], campuses[b]], minutes: u16(rng.below(5) * 10) })
  }

  empty = Listing { weeks: calendar.some_weeks(0b111), campuses, walks, courses: [] }
  courses =
    List.filled_by(1 + rng.below(4), index => random_course(edit rng, calendar, empty, "C{index}"))
  Listing { ..empty, courses }
}

fn random_course(edit rng: Rng, calendar: Calendar, listed: Listing, code: Name) -> Course {
  var classes = List<Class>()
  for index in 0..1 + rng.below(3) {
    var sections = List<Section>()
    for number in 0..1 + rng.below(3) {
      is_twin = number > 0 and rng.chance(0.4)
      var meetings = if is_twin {
        sections[0].meetings.reversed()
      } else {
        random_meetings(edit rng, calendar)
      }

      if rng.chance(0.3) { split_by_weeks(edit rng, calendar, edit meetings) }
      var lectures: List<Name>? = none
      if index > 0 and rng.chance(0.6) {
        ids = classes[0].sections.map(lecture => copy lecture.id)
        lectures = rng.sample(ids, 1 + rng.below(ids.size))
      }

      // A catalog is refused if a section's own meetings clash.
      var section = Section { id: "{code}-{index}-{number}", meetings, lectures }
      if not can_attend(listed, [section], []) { section.meetings.truncate(1) }
      sections.push(section)
    }

    classes.push(Class { name: "class{index}", sections })
  }

  Course { code, classes }
}

fn random_meetings(edit rng: Rng, calendar: Calendar) -> List<Meeting> {
  count = if rng.chance(0.05) { 0 } else { 1 + rng.below(2) }
  rng.sample(calendar.days, count).map(day => {
    start = calendar.random_start(edit rng)
    Meeting {
      day,
      start: Time { minutes: start },
      end: ending_at(start + 30 + 10 * rng.below(4)),
      campus: campuses[rng.below(3)],
      weeks: if rng.chance(0.5) { none } else { calendar.some_weeks(1 + rng.below(7)) },
    }
  })
}

// Writes a weekly meeting as two that share its weeks out. The second may differ in one other way.
fn split_by_weeks(edit rng: Rng, calendar: Calendar, edit meetings: List<Meeting>) {
  at = meetings.find_where(meeting => meeting.weeks is none) else return
  which = 1 + rng.below(6)
  meetings[at].weeks = calendar.some_weeks(which)

  var other = Meeting { ..meetings[at], weeks: calendar.some_weeks(0b111 - which) }
  match rng.below(5) {
    0 => other.start = Time { minutes: other.start.minutes + 10 }
    1 => other.end = ending_at(other.end.minutes + 30)
    2 => other.campus = campuses[rng.below(3)]
    else => {}
  }

  meetings.push(other)
}

pub fn random_busy(edit rng: Rng, calendar: Calendar) -> List<Busy> {
  List.filled_by(rng.below(3), index => {
    start = calendar.random_start(edit rng)
    Busy {
      name: "busy{index}",
      days: rng.sample(calendar.days, 1 + rng.below(2)),
      start: Time { minutes: start },
      end: ending_at(start + 30 + 30 * rng.below(3)),
      weeks: calendar.some_weeks(1 + rng.below(7)),
    }
  })
}

// Returns each of the courses' sections, as `full` names it.
pub fn section_names(courses: [Course]) -> List<Full> {
  var all = List<Full>()
  for course in courses {
    for class in course.classes {
      for section in class.sections {
        all.push(Full { course: course.code, class: class.name, section: section.id })
      }
    }
  }

  all
}

// Returns about this share of the term's sections, in any order. Some may be listed twice.
pub fn random_full(edit rng: Rng, listed: Listing, share: F64) -> List<Full> {
  all = section_names(listed.courses)
  List.filled_by(all.count(_ => rng.chance(share)), _ => copy all[rng.below(all.size)])
}

// There are enough of these that they often overlap.
pub fn random_avoid(edit rng: Rng, calendar: Calendar) -> List<Hours> {
  (random_busy(edit rng, calendar) + random_busy(edit rng, calendar)).map(busy => {
    Hours { days: busy.days, start: busy.start, end: busy.end, weeks: busy.weeks }
  })
}
