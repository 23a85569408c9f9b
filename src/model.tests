// A slow and plain model of the spec, and random terms to try it on. It reads the catalog file's
// own types, tries every section, and goes through each week in turn. It calls none of the code's
// rules.
import json { Json }
import random { Rng }
import ./listing { Class, Course, Listing, Meeting, Name, Section, Walk }
import ./timetable { Timetable }
import ./times { Day, Time, Weeks }

const term_weeks = 3

pub data Busy is Json { name: Text, days: List<Day>, start: Time, end: Time, weeks: Weeks }

// The id of one section for each class of each course, in order.
pub type Enrollment = List<Text>

// Returns every enrollment in `courses` that a student could attend.
pub fn enrollments(listed: Listing, courses: [Course], busy: [Busy]) -> List<Enrollment> {
  var partial: List<List<Section>> = [[]]
  for course in courses {
    for index, class in course.classes {
      var longer = List<List<Section>>()
      for taken in partial {
        for section in class.sections {
          if section.lectures is some(ids) and not ids.has(taken[taken.size - index].id) {
            continue
          }

          if can_attend(listed, taken + [section], busy) { longer.push(taken + [section]) }
        }
      }

      partial = longer
    }
  }

  partial.map(taken => taken.map(section => Text(section.id))).sorted()
}

fn can_attend(listed: Listing, sections: [Section], busy: [Busy]) -> Bool {
  for week in 1..=term_weeks {
    held = sections
      .flat_map(section => section.meetings)
      .filter(meeting => is_in(meeting.weeks else listed.weeks, week))
      .sorted_by(meeting => meeting.start.minutes)

    for index, meeting in held {
      for earlier in held[..index] {
        arrival = earlier.end.minutes + walk(listed, earlier.campus, meeting.campus)
        if earlier.day == meeting.day and arrival > meeting.start.minutes { return false }
      }

      for hours in busy {
        if not is_in(hours.weeks, week) or not hours.days.has(meeting.day) { continue }
        for minute in hours.start.minutes..hours.end.minutes {
          if meeting.start.minutes <= minute < meeting.end.minutes { return false }
        }
      }
    }
  }

  true
}

fn is_in(weeks: Weeks, week: Int) -> Bool { (weeks.bits & (u64(1) << week)) != 0 }

fn walk(listed: Listing, from: Name, to: Name) -> Int {
  if from == to { return 0 }
  found = listed.walks.first_where(each => each.between.has(from) and each.between.has(to))
  (found else panic("no walk")).minutes
}

// Returns each enrollment that the timetables offer, as many times as they offer it.
pub fn offered(timetables: [Timetable]) -> List<Enrollment> {
  timetables
    .flat_map(timetable => {
      product(timetable.map(entry => {
        entry.sections.flat_map(group => {
          product(group.values().map(ids => ids.map(id => List.filled(1, copy id))))
        })
      }))
    })
    .sorted()
}

fn product(parts: [List<Enrollment>]) -> List<Enrollment> {
  var joined: List<Enrollment> = [[]]
  for part in parts {
    joined = joined.flat_map(start => part.map(rest => start + rest))
  }

  joined
}

// ## Random terms
// They have few days, hours and weeks, so that sections often clash or meet at identical times.

const campuses: List<Name> = ["north", "city", "farm"]

pub fn random_term(edit rng: Rng) -> Listing {
  var walks = List<Walk>()
  for (a, b) in [(0, 1), (2, 0), (1, 2)] {
    walks.push(Walk { between: [campuses[a], campuses[b]], minutes: u16(rng.below(5) * 10) })
  }

  courses = List.filled_by(1 + rng.below(4), index => random_course(edit rng, "C{index}"))
  Listing { weeks: Weeks { bits: 0b1110 }, campuses, walks, courses }
}

fn random_course(edit rng: Rng, code: Name) -> Course {
  var classes = List<Class>()
  for index in 0..1 + rng.below(3) {
    var sections = List<Section>()
    for number in 0..1 + rng.below(3) {
      is_twin = number > 0 and rng.chance(0.4)
      meetings = if is_twin { sections[0].meetings.reversed() } else { random_meetings(edit rng) }
      var lectures: List<Name>? = none
      if index > 0 and rng.chance(0.6) {
        ids = classes[0].sections.map(lecture => copy lecture.id)
        lectures = rng.sample(ids, 1 + rng.below(ids.size))
      }

      sections.push(Section { id: "{code}-{index}-{number}", meetings, lectures })
    }

    classes.push(Class { name: "class{index}", sections })
  }

  Course { code, classes }
}

const days: List<Day> = [:mon, :tue, :wed]

fn random_meetings(edit rng: Rng) -> List<Meeting> {
  count = if rng.chance(0.05) { 0 } else { 1 + rng.below(2) }
  rng.sample(days, count).map(day => {
    start = 540 + 30 * rng.below(12)
    Meeting {
      day,
      start: Time { minutes: start },
      end: Time { minutes: start + 30 + 10 * rng.below(4) },
      campus: campuses[rng.below(3)],
      weeks: if rng.chance(0.5) { none } else { random_weeks(edit rng) },
    }
  })
}

fn random_weeks(edit rng: Rng) -> Weeks { Weeks { bits: u64(1 + rng.below(7)) << 1 } }

pub fn random_busy(edit rng: Rng) -> List<Busy> {
  List.filled_by(rng.below(3), index => {
    start = 540 + 30 * rng.below(12)
    Busy {
      name: "busy{index}",
      days: rng.sample(days, 1 + rng.below(2)),
      start: Time { minutes: start },
      end: Time { minutes: start + 30 + 30 * rng.below(3) },
      weeks: random_weeks(edit rng),
    }
  })
}
