// The term's courses, with each class's sections grouped by when and where they meet.
import bitset { BitSet }
import ./listing { Listing, Name, Sitting }
import ./times { Campus, Meeting, Period, Walks, max_campuses }

// `lectures` has the positions of the course's lecture sections that this one can be taken with.
// A lecture section has just its own.
pub data Section { id: Text, lectures: BitSet }

// All of a class's sections that have the same meetings.
pub type Slot {
  pub readonly meetings: List<Meeting>,
  pub readonly sections: List<Section>,
  pub readonly lectures: BitSet,
}
  claim every lecture: Int {
    @lectures.has(lecture) == any section in @sections { section.lectures.has(lecture) }
  }

pub data Class { name: Text, slots: List<Slot> }

pub type Course { pub readonly code: Text, pub readonly classes: List<Frozen<Class>> }
  claim @classes.size > 0 and @classes.all_distinct(class => class.name)

pub type Catalog {
  pub readonly campuses: Frozen<List<Name>>,
  pub readonly walks: Frozen<Walks>,
  pub readonly courses: Map<Text, Course>,
  pub readonly listed: ProofOnly<Listing>,  // the file that it was read from
}
  claim @campuses.value == @listed.campuses and has_walks(@listed, @walks.value)

  // It has each of the file's courses, and no other.
  claim @listed.courses.all_distinct(written => written.code)
  claim every written in @listed.courses {
    @courses.get(written.code) is some(course)
      and course.is_read_from(@listed, @walks.value, written)
  }
  claim every code, _ in @courses {
    any written in @listed.courses { written.code == code }
  }

// A section, as a call names it.
pub data SectionName { course: Text, class: Text, section: Text }

pub data Invalid { reason: Text }

pub fn Catalog.course(self, code: Str) -> read Course? {
  claim (result is not none) == any written in @listed.courses { written.code == code }
  claim if result is some(course) {
    course.code == code
      and any written in @listed.courses { course.is_read_from(@listed, @walks.value, written) }
  }

  @courses.get(code)
}

// Fails with the first part of the name that the catalog doesn't have.
pub fn Catalog.check_section(self, name: SectionName) fails Invalid {
  claim succeeds == @listed.has_section(name.course, name.class, name.section)

  course = @course(name.course) else invalid("there's no course {name.course}")
  class = course.classes.first_where(each => each.name == name.class)
    else invalid("{name.course} has no class {name.class}")
  if not class.slots.any(slot => slot.sections.any(section => section.id == name.section)) {
    invalid("{name.course}'s {name.class} has no section {name.section}")
  }
}

pub fn Catalog.of(listed: Listing) -> Catalog fails Invalid {
  claim if succeeds { result.listed == listed }

  walks = read_walks(listed)
  check_unique("course", listed.courses.map(course => course.code))
  var courses = Map<Text, Course>()
  for course in listed.courses {
    courses[course.code] = inside(course.code, () => read_course(listed, walks, course))
  }

  Catalog {
    campuses: Frozen.of(listed.campuses),
    walks: Frozen.of(walks),
    courses,
    listed: proof_only(listed),
  }
}

fn invalid(reason: Str) -> never { fail Invalid { reason } }

// Says where in the file a failure of `read_part` happened.
fn inside<T>(place: Str, read_part: fn() -> T fails Invalid) -> T {
  read_part() catch e { invalid("{place}: {e.reason}") }
}

fn check_unique(kind: Str, names: [Name]) {
  claim succeeds == names.all_distinct(name => name)

  var seen = Set<Text>()
  for name in names {
    if not seen.add(name) { invalid("{kind} {name} is listed twice") }
  }
}

// ## Campuses

fn find_campus(listed: Listing, name: Name) -> Campus {
  listed.campuses.find(name) else invalid("there's no campus {name}")
}

// Every pair of campuses needs a walk, since taking a missing one as 0 would make students late.
fn read_walks(listed: Listing) -> Walks {
  claim if succeeds { has_walks(listed, result) }

  if listed.campuses.size > max_campuses { invalid("there are over {max_campuses} campuses") }
  check_unique("campus", listed.campuses)

  var walks = Walks {}, pairs = Set<(Int, Int)>()
  for index, walk in listed.walks {
    invariant every campus in 0..max_campuses { walks.minutes[campus][campus] == 0 }
    invariant every x, from in listed.campuses {
      every y, to in listed.campuses {
        pairs.has((min(x, y), max(x, y)))
          == any done in listed.walks[..index] { done.joins(from, to) }
      }
    }

    invariant every x, from in listed.campuses {
      every y, to in listed.campuses {
        every done in listed.walks[..index] {
          if done.joins(from, to) { walks.minutes[x][y] == done.minutes }
        }
      }
    }

    a = find_campus(listed, walk.between[0])
    b = find_campus(listed, walk.between[1])
    if a == b {
      invalid("a walk from {walk.between[0]} has to go to another campus")
    }

    if not pairs.add((min(a, b), max(a, b))) {
      invalid("the walk between {walk.between[0]} and {walk.between[1]} is listed twice")
    }

    walks.minutes[a][b] = walk.minutes
    walks.minutes[b][a] = walk.minutes
  }

  for b, name in listed.campuses {
    invariant every y in 0..b {
      every x in 0..y { pairs.has((x, y)) }
    }

    for a in 0..b {
      invariant every x in 0..a { pairs.has((x, b)) }

      if not pairs.has((a, b)) {
        invalid("there's no walk between {listed.campuses[a]} and {name}")
      }
    }
  }

  walks
}

// Whether each campus has one position, and `walks` has the file's minutes for each two of them.
pub spec fn has_walks(listed: Listing, walks: Walks) -> Bool {
  listed.campuses.size <= max_campuses
    and listed.campuses.all_distinct(name => name)
    and every a, from in listed.campuses {
      every b, to in listed.campuses { listed.is_walk(from, to, walks.minutes[a][b]) }
    }
}

// ## Courses

fn read_course(listed: Listing, walks: Walks, course: listing.Course) -> Course {
  claim if succeeds { result.is_read_from(listed, walks, course) }

  if course.classes.is_empty() { invalid("it has no classes") }
  check_unique("class", course.classes.map(class => class.name))

  var classes = List<Frozen<Class>>()
  for index, class in course.classes {
    invariant classes.size == index

    slots = inside(class.name, () => read_slots(listed, walks, course, index))
    classes.push(Frozen.of(Class { name: class.name, slots }))
  }

  Course { code: course.code, classes }
}

fn read_slots(listed: Listing, walks: Walks, course: listing.Course, class: Size) -> List<Slot> {
  proved require class < course.classes.size
  proved require class == 0 or course.classes[0].has_distinct_ids()
  claim if succeeds { are_slots_of(result, listed, walks, course, class) }

  sections = course.classes[class].sections
  if sections.is_empty() { invalid("it has no sections") }
  check_unique("section", sections.map(section => section.id))

  var slots = Map<List<Meeting>, Slot>()
  for index, section in sections {
    invariant every meetings, slot in slots {
      slot.meetings == meetings and slot.is_read_from(listed, walks, course, class)
    }

    invariant every done in sections[..index] {
      any _, slot in slots { slot.has_section(done.id) }
    }

    meetings = inside(section.id, () => read_meetings(listed, walks, section.meetings))
    permitted = inside(section.id, () => permitted_lectures(course, class, section))
    edit slot = slots.get_or_insert(meetings, Slot { meetings, sections: [], lectures: BitSet() })
    slot.lectures.add_all(permitted)
    slot.sections.push(Section { id: section.id, lectures: permitted })
  }

  slots.values()
}

fn permitted_lectures(course: listing.Course, class: Size, section: listing.Section) -> BitSet {
  claim if succeeds and course.classes[0].has_distinct_ids() {
    every lecture: Int {
      result.has(lecture) == course.permits(class, section, lecture)
    }
  }

  lectures = course.classes[0].sections
  is_lecture = class == 0
  if is_lecture and section.lectures is not none { invalid("a lecture can't list lectures") }
  ids: List<Name> = if is_lecture {
    [section.id]
  } else {
    section.lectures else return BitSet().complement(lectures.size)
  }

  if ids.is_empty() { invalid("it's permitted with no lecture") }
  BitSet.of(ids.map(id => {
    lectures.find_where(lecture => lecture.id == id) else invalid("there's no lecture {id}")
  }))
}

// Returns a section's meetings in one standard form, so that sections with identical times are
// equal however the registrar ordered their meetings or divided their weeks.
fn read_meetings(listed: Listing, walks: Walks, written: [listing.Meeting]) -> List<Meeting> {
  claim if succeeds {
    are_read_from(listed, result, written) and never_clash(walks, result) and are_standard(result)
  }

  var meetings = List<Meeting>()
  for index, each in written {
    invariant every meeting in meetings { meeting.campus < listed.campuses.size }
    invariant every sitting: Sitting {
      meets(listed.campuses, meetings, sitting) == listed.meets(written[..index], sitting)
    }

    invariant never_clash(walks, meetings)
    invariant meetings.all_distinct(meeting => rank(meeting))

    meeting = read_meeting(listed, each)
    if meetings.any(earlier => walks.clash(earlier, meeting)) {
      invalid("its meeting on {each.day.name} at {each.start} clashes with another of its own")
    }

    if meetings.find_where(earlier => weekly_key(earlier) == weekly_key(meeting)) is some(at) {
      meetings[at].period.weeks = meetings[at].period.weeks.union(meeting.period.weeks)
    } else {
      meetings.push(meeting)
    }
  }

  meetings.sorted_by(meeting => weekly_key(meeting))
}

fn read_meeting(listed: Listing, written: listing.Meeting) -> Meeting {
  claim if succeeds {
    result.campus < listed.campuses.size and every sitting: Sitting {
      includes(listed.campuses, result, sitting) == listed.includes(written, sitting)
    }
  }

  listing.Meeting { day, start, end, campus, weeks } = written
  if end.minutes <= start.minutes { invalid("its meeting at {start} has to end after it starts") }
  period = Period { day, start, end, weeks: weeks else listed.weeks }
  Meeting { period, campus: find_campus(listed, campus) }
}

// Everything about a meeting but its weeks.
fn weekly_key(meeting: Meeting) -> (Int, Int, Int, Int) {
  period = meeting.period
  (Int(period.day), period.start.minutes, period.end.minutes, meeting.campus)
}

// Whether `picks` has the position of a slot for each of the course's classes.
pub spec fn Course.has_every_class(self, picks: [Size]) -> Bool {
  picks.size == @classes.size > 0
    and every index, class in @classes { picks[index] < class.slots.size }
}

pub spec fn Course.is_held_on(self, campuses: [Name]) -> Bool {
  every class in @classes {
    every slot in class.slots {
      every meeting in slot.meetings { meeting.campus < campuses.size }
    }
  }
}

pub spec fn Section.goes_with(self, other: Section) -> Bool {
  any lecture: Int { @lectures.has(lecture) and other.lectures.has(lecture) }
}

// ## How the catalog has to match the file

pub spec fn Course.is_read_from(
  self,
  listed: Listing,
  walks: Walks,
  written: listing.Course,
) -> Bool {
  @code == written.code
    and @classes.size == written.classes.size
    and written.classes.all_distinct(class => class.name)
    and every index, class in @classes { class.is_read_from(listed, walks, written, index) }
}

pub spec fn Class.is_read_from(
  self,
  listed: Listing,
  walks: Walks,
  course: listing.Course,
  class: Int,
) -> Bool {
  opaque
  0 <= class < course.classes.size
    and @name == course.classes[class].name
    and are_slots_of(@slots, listed, walks, course, class)
}

// The slots have just the class's sections, and no two have the same meetings.
pub spec fn are_slots_of(
  slots: [Slot],
  listed: Listing,
  walks: Walks,
  course: listing.Course,
  class: Int,
) -> Bool {
  0 <= class < course.classes.size
    and course.classes[class].has_distinct_ids()
    and slots.all_distinct(slot => slot.meetings)
    and every slot in slots { slot.is_read_from(listed, walks, course, class) }
    and every section in course.classes[class].sections { have_section(slots, section.id) }
}

pub spec fn have_section(slots: [Slot], id: Text) -> Bool {
  any slot in slots { slot.has_section(id) }
}

pub spec fn Slot.has_section(self, id: Text) -> Bool {
  any section in @sections { section.id == id }
}

// Each of the slot's sections is one of the class's, meets when and where the slot does, and goes
// with the lectures that the file permits.
pub spec fn Slot.is_read_from(
  self,
  listed: Listing,
  walks: Walks,
  course: listing.Course,
  class: Int,
) -> Bool {
  0 <= class < course.classes.size
    and @sections.size > 0
    and never_clash(walks, @meetings)
    and are_standard(@meetings)
    and every section in @sections {
      any written in course.classes[class].sections {
        section.id == written.id
          and are_read_from(listed, @meetings, written.meetings)
          and every lecture: Int {
            section.lectures.has(lecture) == course.permits(class, written, lecture)
          }
      }
    }
}

// Whether `meetings` are held at just the times and places that the file's are, in every week.
pub spec fn are_read_from(
  listed: Listing,
  meetings: [Meeting],
  written: [listing.Meeting],
) -> Bool {
  every meeting in meetings { meeting.campus < listed.campuses.size } and every sitting: Sitting {
    meets(listed.campuses, meetings, sitting) == listed.meets(written, sitting)
  }
}

pub spec fn meets(campuses: [Name], meetings: [Meeting], sitting: Sitting) -> Bool {
  any meeting in meetings { includes(campuses, meeting, sitting) }
}

pub spec fn includes(campuses: [Name], meeting: Meeting, sitting: Sitting) -> Bool {
  meeting.period.weeks.has(sitting.week)
    and meeting.period.day == sitting.day
    and meeting.period.start == sitting.start
    and meeting.period.end == sitting.end
    and meeting.campus < campuses.size
    and campuses[meeting.campus] == sitting.campus
}

pub spec fn never_clash(walks: Walks, meetings: [Meeting]) -> Bool {
  every a, x in meetings {
    every b, y in meetings { a == b or not walks.clash(x, y) }
  }
}

// Whether the meetings are in order, and no two differ only in their weeks.
pub spec fn are_standard(meetings: [Meeting]) -> Bool {
  opaque
  meetings.strictly_sorted((a, b) => rank(a) < rank(b))
}

pub spec fn rank(meeting: Meeting) -> Int {
  Period { day, start, end, .. } = meeting.period
  ((Int(day) * 1441 + start.minutes) * 1441 + end.minutes) * max_campuses + meeting.campus
}
