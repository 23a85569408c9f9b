// The rules of NOTES.md, in terms of the catalog file, a call and its replies. They use nothing
// that the search is made of, and only claims use them.
import ./catalog { SectionName }
import ./goals { Goal }
import ./listing { Class, Course, Listing, Meeting, Section, Sitting }
import ./protocol { Conflict, Hours, NamedScore, Page, Preview, Reply, Start, Unavailable }
import ./times { Day, day_minutes }
import ./timetable { Entry, SectionGroup, Timetable }

// ## Calls and replies

pub spec fn is_valid(listed: Listing, call: Start) -> Bool {
  every code in call.courses {
    any course in listed.courses { course.code == code }
  }
    and call.unavailable.all_distinct(hours => hours.name)
    and every name in call.full { listed.has_section(name.course, name.class, name.section) }
}

// `shown` has the timetables of all the search's replies, up to and including this one.
pub spec fn is_right_reply(
  listed: Listing,
  call: Start,
  shown: [Timetable],
  count: Int,
  reply: Reply,
) -> Bool {
  opaque
  never_repeat(listed, shown) and match reply {
    :more(page) => is_right_page(listed, call, page) and page.timetables.size == count
    :searching(page) => is_right_page(listed, call, page) and page.timetables.size < count
    :done(page) => is_right_page(listed, call, page)
      and page.timetables.size <= count
      and shown.size > 0
      and offer_everything(listed, call, shown)
    :narrowing(conflict) => conflict.id == call.id and is_real(listed, call, conflict)
    :conflict(conflict) => conflict.id == call.id
      and is_real(listed, call, conflict)
      and has_no_spare_item(listed, call, conflict)
    :closed(_) | :error(_) => false
  }
}

pub spec fn is_right_page(listed: Listing, call: Start, page: Page) -> Bool {
  page.id == call.id
    and every timetable in page.timetables { is_right_timetable(listed, call, timetable) }
}

pub spec fn timetables_in(reply: Reply) -> [Timetable] {
  if reply is :more(page) | :searching(page) | :done(page) { page.timetables } else { [] }
}

// ## Timetables

// It tells the truth about its sections, and the student can take whichever of them they choose.
pub spec fn is_right_timetable(listed: Listing, call: Start, timetable: [Entry]) -> Bool {
  opaque
  is_true_to_file(listed, call.courses, timetable)
    and lists_none_of(call.full, timetable)
    and every seats: List<Seat> {
      if is_enrollment(listed, call.courses, seats) and offers(timetable, seats) {
        can_take(listed, call.courses, call.unavailable, call.full, seats)
      }
    }
}

// Rule 11: no group lists a full section.
pub spec fn lists_none_of(full: [SectionName], timetable: [Entry]) -> Bool {
  opaque
  every entry in timetable {
    every group in entry.sections {
      every name in full {
        if name.course == entry.course and group.get(name.class) is some(ids) {
          not ids.has(name.section)
        }
      }
    }
  }
}

// Rule 4: any two of the timetables differ in when or where some class meets.
pub spec fn never_repeat(listed: Listing, timetables: [Timetable]) -> Bool {
  opaque
  every i, a in timetables {
    every j, b in timetables { i == j or differ(listed, a, b) }
  }
}

pub spec fn differ(listed: Listing, a: [Entry], b: [Entry]) -> Bool {
  opaque
  any entry in a {
    any other in b {
      entry.course == other.course and any class: Text {
        entry.meetings.has(class)
          and other.meetings.has(class)
          and not are_same_meetings(listed, entry.meetings[class], other.meetings[class])
      }
    }
  }
}

// And each enrollment that the student could take is offered by one of the timetables.
pub spec fn offer_everything(listed: Listing, call: Start, timetables: [Timetable]) -> Bool {
  opaque
  every seats: List<Seat> {
    if can_take(listed, call.courses, call.unavailable, call.full, seats) {
      any timetable in timetables { offers(timetable, seats) }
    }
  }
}

// Whether there's one entry for each of these courses, and no other.
pub spec fn is_true_to_file(listed: Listing, codes: [Text], timetable: [Entry]) -> Bool {
  timetable.all_distinct(entry => entry.course)
    and every code: Text {
      codes.has(code) == any entry in timetable { entry.course == code }
    }
    and every entry in timetable {
      any course in listed.courses { describes(listed, entry, course) }
    }
}

// Rule 7: the entry has some groups, each with sections of every class that meet as it shows.
pub spec fn describes(listed: Listing, entry: Entry, course: Course) -> Bool {
  opaque
  entry.course == course.code
    and has_each_class(entry.meetings, course)
    and entry.sections.size > 0
    and every group in entry.sections {
      has_each_class(group, course) and every class in course.classes {
        meet_as_shown(listed, class, group[class.name], entry.meetings[class.name])
      }
    }
}

pub spec fn has_each_class<T>(by_name: Map<Text, T>, course: Course) -> Bool {
  every name: Text {
    by_name.has(name) == any class in course.classes { class.name == name }
  }
}

pub spec fn meet_as_shown(listed: Listing, class: Class, ids: [Text], shown: [Meeting]) -> Bool {
  ids.size > 0 and every id in ids {
    any section in class.sections {
      section.id == id and are_same_meetings(listed, shown, section.meetings)
    }
  }
}

pub spec fn are_same_meetings(listed: Listing, a: [Meeting], b: [Meeting]) -> Bool {
  opaque
  every sitting: Sitting { listed.meets(a, sitting) == listed.meets(b, sitting) }
}

// Whether each course's seats are all in one of its entry's groups.
pub spec fn offers(timetable: [Entry], seats: [Seat]) -> Bool {
  every entry in timetable {
    any group in entry.sections {
      every seat in seats { seat.course.code != entry.course or lists(group, seat) }
    }
  }
}

pub spec fn lists(group: SectionGroup, seat: Seat) -> Bool {
  seat.course.classes.get(seat.class) is some(class)
    and group.get(class.name) is some(ids)
    and ids.has(seat.section.id)
}

// ## Preferences

// Rule 9: the stream runs from best to worst, and each of the reply's timetables has its true
// score.
pub spec fn is_ranked(listed: Listing, call: Start, shown: [Timetable], reply: Reply) -> Bool {
  opaque
  are_best_first(listed, call, shown)
    and if page_in(reply) is some(page) {
      if page.scores is some(scores) {
        call.prefer.size > 0
          and scores.size == page.timetables.size
          and every index, score in scores {
            is_true_score(listed, call, page.timetables[index], score)
          }
      } else {
        call.prefer.size == 0
      }
    }
}

pub spec fn page_in(reply: Reply) -> Page? {
  if reply is :more(page) | :searching(page) | :done(page) { page } else { none }
}

// Rule 10, where `before` is the preview of the reply before. Once there has been one, each reply
// has one until the first timetable is sent.
pub spec fn has_right_preview(
  listed: Listing,
  call: Start,
  shown: [Timetable],
  before: Preview?,
  reply: Reply,
) -> Bool {
  opaque
  if preview_in(reply) is some(preview) {
    reply is :searching(_)
      and call.prefer.size > 0
      and shown.size == 0
      and is_right_timetable(listed, call, preview.timetable)
      and is_true_score(listed, call, preview.timetable, preview.score)
      and if before is some(earlier) {
        totals(listed, call, preview.timetable) <= totals(listed, call, earlier.timetable)
      }
  } else {
    before is none or shown.size > 0
  }
}

pub spec fn preview_in(reply: Reply) -> Preview? { (try page_in(reply)).preview }

pub spec fn are_best_first(listed: Listing, call: Start, timetables: [Timetable]) -> Bool {
  opaque
  every j, later in timetables {
    every i in 0..j {
      totals(listed, call, timetables[i]) <= totals(listed, call, later)
    }
  }
}

// Lists compare by their first items, then by their second among equals, and so on.
pub spec fn totals(listed: Listing, call: Start, timetable: [Entry]) -> [Int] {
  opaque
  call.prefer.map(goal => total(listed, call.avoid, timetable, goal))
}

pub spec fn is_true_score(
  listed: Listing,
  call: Start,
  timetable: [Entry],
  score: NamedScore,
) -> Bool {
  opaque
  every name: Text {
    score.has(name) == any goal in call.prefer { goal.name == name }
  }
    and every goal in call.prefer {
      score.get(goal.name) is some(given) and given == total(listed, call.avoid, timetable, goal)
    }
}

// Each goal's total is the number of minutes in the term that it counts.
pub spec fn total(listed: Listing, avoid: [Hours], timetable: [Entry], goal: Goal) -> Int {
  opaque
  range_list(0, 64)
    .sum(week => Day.all.sum(day => on_date(listed, avoid, timetable, goal, week, day)))
}

pub spec fn on_date(
  listed: Listing,
  avoid: [Hours],
  timetable: [Entry],
  goal: Goal,
  week: Int,
  day: Day,
) -> Int {
  opaque
  range_list(0, day_minutes)
    .count(minute => counts(listed, avoid, timetable, goal, week, day, minute))
}

// `days` counts the first minute of a date that has a sitting, and `walks` the first minute of a
// sitting that's on another campus than the one before it.
pub spec fn counts(
  listed: Listing,
  avoid: [Hours],
  timetable: [Entry],
  goal: Goal,
  week: Int,
  day: Day,
  minute: Int,
) -> Bool {
  opaque
  is_in_class = any a: Sitting {
    attends(listed, timetable, week, day, a) and a.start.minutes <= minute < a.end.minutes
  }

  match goal {
    :days => minute == 0 and any a: Sitting { attends(listed, timetable, week, day, a) }
    :gaps => not is_in_class
      and any a: Sitting {
        attends(listed, timetable, week, day, a) and a.end.minutes <= minute
      }
      and any b: Sitting {
        attends(listed, timetable, week, day, b) and minute < b.start.minutes
      }
    :walks => any a: Sitting {
      any b: Sitting {
        b.start.minutes == minute
          and a.campus != b.campus
          and is_next(listed, timetable, week, day, a, b)
      }
    }
    :avoided => is_in_class and is_avoided(avoid, week, day, minute)
  }
}

// Whether the sitting is one of the timetable's on this date.
pub spec fn attends(
  listed: Listing,
  timetable: [Entry],
  week: Int,
  day: Day,
  sitting: Sitting,
) -> Bool {
  opaque
  sitting.week == week and sitting.day == day and any entry in timetable {
    any class: Text {
      entry.meetings.has(class) and listed.meets(entry.meetings[class], sitting)
    }
  }
}

// Whether `b` is the next sitting after `a` on this date.
pub spec fn is_next(
  listed: Listing,
  timetable: [Entry],
  week: Int,
  day: Day,
  a: Sitting,
  b: Sitting,
) -> Bool {
  attends(listed, timetable, week, day, a)
    and attends(listed, timetable, week, day, b)
    and a.start.minutes < b.start.minutes
    and not any other: Sitting {
      attends(listed, timetable, week, day, other)
        and a.start.minutes < other.start.minutes < b.start.minutes
    }
}

pub spec fn is_avoided(avoid: [Hours], week: Int, day: Day, minute: Int) -> Bool {
  any hours in avoid {
    hours.weeks.has(week)
      and hours.days.has(day)
      and hours.start.minutes <= minute < hours.end.minutes
  }
}

// ## Conflicts

// Rule 5: the items come from the call, and no enrollment suits them all.
pub spec fn is_real(listed: Listing, call: Start, conflict: Conflict) -> Bool {
  opaque
  every code in conflict.courses { call.courses.has(code) }
    and every name in conflict.unavailable {
      any hours in call.unavailable { hours.name == name }
    }
    and every name in conflict.full_sections() { call.full.has(name) }
    and not can_fit(listed, call, conflict.courses, conflict.unavailable, conflict.full_sections())
}

// Dropping any one item makes the rest of them fit.
pub spec fn has_no_spare_item(listed: Listing, call: Start, conflict: Conflict) -> Bool {
  opaque
  full = conflict.full_sections()
  every code in conflict.courses {
    can_fit(listed, call, without(conflict.courses, code), conflict.unavailable, full)
  }
    and every name in conflict.unavailable {
      can_fit(listed, call, conflict.courses, without(conflict.unavailable, name), full)
    }
    and every name in full {
      can_fit(listed, call, conflict.courses, conflict.unavailable, without_section(full, name))
    }
}

// Whether some enrollment in these courses avoids the call's restrictions that have these names,
// and these full sections. No other section is full, whatever the call says.
pub spec fn can_fit(
  listed: Listing,
  call: Start,
  codes: [Text],
  names: [Text],
  full: [SectionName],
) -> Bool {
  opaque
  unavailable = call.unavailable.filter(hours => names.has(hours.name))
  any seats: List<Seat> { can_take(listed, codes, unavailable, full, seats) }
}

pub spec fn without(names: [Text], dropped: Text) -> [Text] {
  names.filter(name => name != dropped)
}

pub spec fn without_section(names: [SectionName], dropped: SectionName) -> [SectionName] {
  names.filter(name => name != dropped)
}

// ## Enrollments

// A place in one section of the course's class at this position.
pub data Seat { course: Course, class: Size, section: Section }

pub spec fn Seat.is_in(self, listed: Listing) -> Bool {
  listed.courses.has(@course)
    and @class < @course.classes.size
    and @course.classes[@class].sections.has(@section)
}

pub spec fn Seat.is_full(self, full: [SectionName]) -> Bool {
  @course.classes.get(@class) is some(class) and any name in full {
    name.course == @course.code and name.class == class.name and name.section == @section.id
  }
}

// Whether a student who wants these courses and has these unavailable hours could take the seats.
pub spec fn can_take(
  listed: Listing,
  codes: [Text],
  unavailable: [Unavailable],
  full: [SectionName],
  seats: [Seat],
) -> Bool {
  is_enrollment(listed, codes, seats)
    and can_attend(listed, unavailable, seats)
    and has_permitted_labs(seats)
    and every seat in seats { not seat.is_full(full) }
}

// Rule 1: there's exactly one seat in each class of these courses, and no other.
pub spec fn is_enrollment(listed: Listing, codes: [Text], seats: [Seat]) -> Bool {
  every seat in seats { seat.is_in(listed) and codes.has(seat.course.code) }
    and every course in listed.courses {
      every class in 0..course.classes.size {
        if codes.has(course.code) {
          any seat in seats { seat.course == course and seat.class == class }
        }
      }
    }
    and every i, a in seats {
      every j, b in seats { i == j or a.course != b.course or a.class != b.class }
    }
}

// Rule 2: the student can be at every sitting in full, and none is in their unavailable hours.
pub spec fn can_attend(listed: Listing, unavailable: [Unavailable], seats: [Seat]) -> Bool {
  every seat in seats {
    can_attend_all(listed, seat.section.meetings)
      and every hours in unavailable { avoid(listed, seat.section.meetings, hours) }
  }
    and every i, a in seats {
      every j, b in seats {
        i == j or are_apart(listed, a.section.meetings, b.section.meetings)
      }
    }
}

// Rule 3: a section that lists its lectures is only taken with one of them.
pub spec fn has_permitted_labs(seats: [Seat]) -> Bool {
  every lecture in seats {
    every lab in seats {
      if lab.course == lecture.course
          and lecture.class == 0
          and lab.class > 0
          and lab.section.lectures is some(ids) {
        ids.has(lecture.section.id)
      }
    }
  }
}

// ## Clashes

// When the sitting's day begins, in minutes on one clock that runs through the whole term.
pub spec fn midnight(sitting: Sitting) -> Int { (sitting.week * 7 + Int(sitting.day)) * 24 * 60 }

// Whether a student who leaves `from` as it ends reaches `to` by its start.
pub spec fn is_on_time(listed: Listing, from: Sitting, to: Sitting) -> Bool {
  any walk: u16 {
    listed.is_walk(from.campus, to.campus, walk)
      and midnight(from) + from.end.minutes + walk <= midnight(to) + to.start.minutes
  }
}

pub spec fn can_attend_both(listed: Listing, a: Sitting, b: Sitting) -> Bool {
  is_on_time(listed, a, b) or is_on_time(listed, b, a)
}

pub spec fn are_apart(listed: Listing, some_meetings: [Meeting], others: [Meeting]) -> Bool {
  opaque
  every a: Sitting {
    every b: Sitting {
      if listed.meets(some_meetings, a) and listed.meets(others, b) {
        can_attend_both(listed, a, b)
      }
    }
  }
}

pub spec fn can_attend_all(listed: Listing, meetings: [Meeting]) -> Bool {
  opaque
  every a: Sitting {
    every b: Sitting {
      if listed.meets(meetings, a) and listed.meets(meetings, b) and a != b {
        can_attend_both(listed, a, b)
      }
    }
  }
}

pub spec fn falls_in(sitting: Sitting, hours: Unavailable) -> Bool {
  hours.weeks.has(sitting.week)
    and hours.days.has(sitting.day)
    and sitting.start.minutes < hours.end.minutes
    and hours.start.minutes < sitting.end.minutes
}

pub spec fn avoid(listed: Listing, meetings: [Meeting], hours: Unavailable) -> Bool {
  opaque
  every sitting: Sitting {
    if listed.meets(meetings, sitting) { not falls_in(sitting, hours) }
  }
}
