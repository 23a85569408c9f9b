// A timetable as the portal sees it, with names in place of positions.
import json { Json }
import ./catalog { Course, Section, Slot }
import ./listing { Meeting, Name }
import ./problem { FullIds, Picks, Problem }
import ./times

// It has one entry for each wanted course, in the order of the call.
pub type Timetable = List<Entry>

pub data Entry is Json {
  course: Text,
  meetings: Map<Text, List<Meeting>>,  // by class
  sections: List<SectionGroup>,
}

// For each class, some sections. Any one from each class makes a permitted enrollment.
pub type SectionGroup = Map<Text, List<Text>>

pub fn describe(problem: Problem, campuses: [Name], picks: Picks, full: FullIds) -> Timetable {
  proved require problem.has_every_class(picks) and full.size == picks.size
  proved require every course in problem.courses { course.is_held_on(campuses) }
  claim shows(result, problem, campuses, picks, full)

  List.filled_by(problem.courses.size, index => {
    course = problem.courses[index]
    first = problem.first_classes[index]
    end = first + course.classes.size
    describe_course(course, campuses, picks[first..end], full[first..end])
  })
}

// From here on, `picks` and `full` are just the course's own.
fn describe_course(course: Course, campuses: [Name], picks: [Size], full: [Set<Text>]) -> Entry {
  proved require course.has_every_class(picks)
    and full.size == picks.size
    and course.is_held_on(campuses)
  claim result.shows(course, campuses, picks, full)

  meetings = List.filled_by(picks.size, class => {
    course.classes[class].slots[picks[class]].meetings.map(meeting => named(meeting, campuses))
  })

  Entry {
    course: course.code,
    meetings: by_class(course, meetings),
    sections: section_groups(course, picks, full),
  }
}

fn named(meeting: times.Meeting, campuses: [Name]) -> Meeting {
  times.Period { day, start, end, weeks } = meeting.period
  Meeting { day, start, end, campus: campuses[meeting.campus], weeks }
}

fn by_class<T>(course: Course, take values: List<T>) -> Map<Text, T> {
  proved require values.size == course.classes.size
  claim has_classes(result, course)
  claim every class, value in old values { identical(result[course.classes[class].name], value) }

  var map = Map<Text, T>()
  for class, value in take values { map[course.classes[class].name] = value }
  map
}

// Lectures at the same time can permit different labs. Those that permit the same ones share a
// group, and one is left out if it's full, or if all that it permits in some class's slot are.
fn section_groups(course: Course, picks: [Size], full: [Set<Text>]) -> List<SectionGroup> {
  proved require course.has_every_class(picks) and full.size == picks.size
  claim are_groups_of(result, course, picks, full)

  var lectures_by_labs = Map<List<List<Text>>, List<Text>>()
  lectures = course.classes[0].slots[picks[0]].sections
  for index, lecture in lectures {
    invariant every labs, ids in lectures_by_labs {
      labs.size == picks.size - 1 and ids.size > 0 and every each in labs { each.size > 0 }
    }

    invariant every labs, ids in lectures_by_labs {
      every id in ids {
        not full[0].has(id) and any each in lectures {
          each.id == id and are_all_labs_for(labs, course, picks, full, each)
        }
      }
    }

    invariant every done in lectures[..index] {
      if can_enroll_with(course, picks, full, done) {
        any _, ids in lectures_by_labs { ids.has(done.id) }
      }
    }

    if full[0].has(lecture.id) { continue }

    labs = permitted_labs(course, picks, full, lecture)
    if labs.all(ids => not ids.is_empty()) {
      lectures_by_labs.get_or_insert(labs, []).push(lecture.id)
    }
  }

  lectures_by_labs.map((labs, ids) => by_class(course, [ids] + labs))
}

// For each class after the first, returns the sections that go with this lecture and aren't full.
fn permitted_labs(
  course: Course,
  picks: [Size],
  full: [Set<Text>],
  lecture: Section,
) -> List<List<Text>> {
  proved require course.has_every_class(picks) and full.size == picks.size
  claim are_all_labs_for(result, course, picks, full, lecture)
  claim if can_enroll_with(course, picks, full, lecture) {
    every ids in result { ids.size > 0 }
  }

  List.filled_by(picks.size - 1, other => {
    class = other + 1
    labs_for(course.classes[class].slots[picks[class]], full[class], lecture)
  })
}

fn labs_for(slot: Slot, full: Set<Text>, lecture: Section) -> List<Text> {
  claim are_labs_for(result, slot, full, lecture)

  slot.sections.filter_map(lab => {
    is_offered = lab.lectures.has_any(lecture.lectures) and not full.has(lab.id)
    if is_offered { some(copy lab.id) } else { none }
  })
}

spec fn are_all_labs_for(
  labs: [List<Text>],
  course: Course,
  picks: [Size],
  full: [Set<Text>],
  lecture: Section,
) -> Bool {
  course.has_every_class(picks)
    and full.size == picks.size
    and labs.size == picks.size - 1
    and every class in 1..picks.size {
      are_labs_for(labs[class - 1], course.classes[class].slots[picks[class]], full[class], lecture)
    }
}

// ## How a timetable has to match its picks

pub spec fn shows(
  timetable: [Entry],
  problem: Problem,
  campuses: [Name],
  picks: [Size],
  full: [Set<Text>],
) -> Bool {
  timetable.size == problem.courses.size and every index, entry in timetable {
    entry.shows(
      problem.courses[index],
      campuses,
      problem.course_part(index, picks),
      problem.course_part(index, full),
    )
  }
}

pub spec fn Entry.shows(
  self,
  course: Course,
  campuses: [Name],
  picks: [Size],
  full: [Set<Text>],
) -> Bool {
  opaque
  course.has_every_class(picks)
    and @course == course.code
    and has_classes(@meetings, course)
    and every position, class in course.classes {
      are_named(@meetings[class.name], class.slots[picks[position]].meetings, campuses)
    }
    and are_groups_of(@sections, course, picks, full)
}

pub spec fn has_classes<T>(map: Map<Text, T>, course: Course) -> Bool {
  every name: Text {
    map.has(name) == any class in course.classes { class.name == name }
  }
}

pub spec fn are_named(shown: [Meeting], meetings: [times.Meeting], campuses: [Name]) -> Bool {
  shown.size == meetings.size and every index, meeting in meetings {
    shown[index].day == meeting.period.day
      and shown[index].start == meeting.period.start
      and shown[index].end == meeting.period.end
      and shown[index].weeks == some(meeting.period.weeks)
      and meeting.campus < campuses.size
      and shown[index].campus == campuses[meeting.campus]
  }
}

// Leaving aside the full sections, each group has some lectures with just the labs that they
// permit, and each lecture is in a group if it permits a lab in every other class.
pub spec fn are_groups_of(
  groups: [SectionGroup],
  course: Course,
  picks: [Size],
  full: [Set<Text>],
) -> Bool {
  if not course.has_every_class(picks) or full.size != picks.size { return false }
  lectures = course.classes[0].slots[picks[0]].sections
  every group in groups {
    has_classes(group, course)
      and every class in course.classes { group[class.name].size > 0 }
      and every id in group[course.classes[0].name] {
        not full[0].has(id) and any lecture in lectures {
          lecture.id == id and every class in 1..picks.size {
            are_labs_for(
              group[course.classes[class].name],
              course.classes[class].slots[picks[class]],
              full[class],
              lecture,
            )
          }
        }
      }
  }
    and every lecture in lectures {
      if can_enroll_with(course, picks, full, lecture) {
        any group in groups { group[course.classes[0].name].has(lecture.id) }
      }
    }
}

pub spec fn can_enroll_with(
  course: Course,
  picks: [Size],
  full: [Set<Text>],
  lecture: Section,
) -> Bool {
  course.has_every_class(picks)
    and full.size == picks.size
    and not full[0].has(lecture.id)
    and every class in 1..picks.size {
      any lab in course.classes[class].slots[picks[class]].sections {
        lab.goes_with(lecture) and not full[class].has(lab.id)
      }
    }
}

pub spec fn are_labs_for(ids: [Text], slot: Slot, full: Set<Text>, lecture: Section) -> Bool {
  every id: Text {
    ids.has(id)
      == (not full.has(id) and any lab in slot.sections { lab.id == id and lab.goes_with(lecture) })
  }
}
