// Shows that a timetable's entries offer just the seats that are in its own_picks and go together.
part of request

// Whether the entry shows these picks of the course that was read from `written`.
spec fn is_entry_for(
  listed: Listing,
  walks: Walks,
  entry: Entry,
  course: Course,
  written: listing.Course,
  picks: [Size],
  full: [Set<Text>],
) -> Bool {
  course.is_read_from(listed, walks, written)
    and course.has_every_class(picks)
    and entry.shows(course, listed.campuses, picks, full)
}

proof fn named_meetings_are_the_same(
  listed: Listing,
  shown: [listing.Meeting],
  meetings: [Meeting],
  written: [listing.Meeting],
) {
  require timetable.are_named(shown, meetings, listed.campuses),
    are_read_from(listed, meetings, written)
  claim rules.are_same_meetings(listed, shown, written)
}

proof fn group_is_in_slots(
  course: Course,
  picks: [Size],
  full: [Set<Text>],
  groups: [SectionGroup],
  group: SectionGroup,
  class: Int,
) {
  require timetable.are_groups_of(groups, course, picks, full),
    any each in groups { identical(each, group) },
    0 <= class < course.classes.size
  claim group.has(course.classes[class].name) and group[course.classes[class].name].size > 0
  claim every id in group[course.classes[class].name] {
    course.classes[class].slots[picks[class]].has_section(id) and not full[class].has(id)
  }

  spec first = group[course.classes[0].name][0]
  prove any lecture in course.classes[0].slots[picks[0]].sections {
    lecture.id == first
      and (class == 0
        or timetable.are_labs_for(
          group[course.classes[class].name],
          course.classes[class].slots[picks[class]],
          full[class],
          lecture,
        ))
  }
}

proof fn entry_describes_course(
  listed: Listing,
  walks: Walks,
  entry: Entry,
  course: Course,
  written: listing.Course,
  picks: [Size],
  full: [Set<Text>],
  lecture: Size,
) {
  require is_entry_for(listed, walks, entry, course, written, picks, full)
  require every position, class in course.classes {
    any section in class.slots[picks[position]].sections {
      section.lectures.has(lecture) and not full[position].has(section.id)
    }
  }

  claim rules.describes(listed, entry, written)

  prove every position, class in course.classes {
    class.name == written.classes[position].name
      and class.slots[picks[position]].is_read_from(listed, walks, written, position)
  }

  prove entry.sections.size > 0

  prove every position, class in course.classes {
    every section in written.classes[position].sections {
      if are_read_from(listed, class.slots[picks[position]].meetings, section.meetings) {
        rules.are_same_meetings(listed, entry.meetings[class.name], section.meetings)
      }
    }
  } by {
    named_meetings_are_the_same(
      listed,
      entry.meetings[class.name],
      class.slots[picks[position]].meetings,
      section.meetings,
    )
  }

  prove every group in entry.sections {
    every position, class in written.classes {
      group.has(class.name)
        and rules.meet_as_shown(listed, class, group[class.name], entry.meetings[class.name])
    }
  } by {
    group_is_in_slots(course, picks, full, entry.sections, group, position)
  }
}

proof fn group_is_permitted(
  listed: Listing,
  walks: Walks,
  entry: Entry,
  course: Course,
  picks: [Size],
  full: [Set<Text>],
  group: SectionGroup,
  lecture: Seat,
  lab: Seat,
) {
  require is_entry_for(listed, walks, entry, course, lecture.course, picks, full),
    any each in entry.sections { identical(each, group) }
  require lecture.is_in(listed),
    lab.is_in(listed),
    lab.course == lecture.course,
    lecture.class == 0,
    lab.class > 0
  require rules.lists(group, lecture), rules.lists(group, lab)
  claim if lab.section.lectures is some(ids) { ids.has(lecture.section.id) }

  spec written = lecture.course
  spec lectures = course.classes[0].slots[picks[0]]
  spec labs = course.classes[lab.class].slots[picks[lab.class]]
  prove course.classes[0].name == written.classes[0].name
    and course.classes[lab.class].name == written.classes[lab.class].name
  prove lectures.is_read_from(listed, walks, written, 0)
    and labs.is_read_from(listed, walks, written, lab.class)
  prove written.classes[lab.class].has_distinct_ids()
  prove timetable.are_groups_of(entry.sections, course, picks, full)
  prove any a in lectures.sections {
    a.id == lecture.section.id
      and timetable.are_labs_for(group[course.classes[lab.class].name], labs, full[lab.class], a)
  }

  prove any a in lectures.sections {
    any b in labs.sections {
      a.id == lecture.section.id and b.id == lab.section.id and b.goes_with(a)
    }
  }
}

// ## A whole timetable

proof fn entry_of_course(
  request: Request,
  items: [Item],
  shown: [Entry],
  picks: [Size],
  index: Int,
) {
  require request.problem.is_everything(items),
    request.problem.fits(items, picks),
    request.shows(shown, picks)
  require 0 <= index < request.problem.courses.size

  spec course = request.problem.courses[index]
  spec own_picks = request.problem.course_part(index, picks)
  claim shown[index].course == course.code and course.has_every_class(own_picks)
  claim index < request.problem.first_classes.size
  claim every position, class in course.classes {
    at = request.problem.first_classes[index] + position
    at < picks.size
      and picks[at] == own_picks[position]
      and request.problem.classes[at].course == index
      and identical(request.problem.classes[at].class, class)
  }
}

proof fn timetable_is_true_to_file(
  request: Request,
  items: [Item],
  shown: [Entry],
  picks: [Size],
  full: [Set<Text>],
) {
  require request.problem.is_everything(items),
    request.problem.fits(items, picks),
    request.shows_without(shown, picks, full)
  claim rules.is_true_to_file(request.listed, request.call.courses, shown)

  prove every index, course in request.problem.courses {
    shown[index].course == course.code and any written in request.listed.courses {
      rules.describes(request.listed, shown[index], written)
    }
  } by {
    entry_of_course(request, items, shown, picks, index)
    spec own_picks = request.problem.course_part(index, picks)
    spec own_full = request.problem.course_part(index, full)
    spec first = request.problem.first_classes[index]
    prove every written in request.listed.courses {
      every lecture: Size {
        if course.is_read_from(request.listed, request.problem.walks.value, written)
            and request.problem.suits_course(items, picks, first, lecture) {
          rules.describes(request.listed, shown[index], written)
        }
      }
    } by {
      prove every position, class in course.classes {
        any section in class.slots[own_picks[position]].sections {
          section.lectures.has(lecture) and not own_full[position].has(section.id)
        }
      }

      entry_describes_course(
        request.listed,
        request.problem.walks.value,
        shown[index],
        course,
        written,
        own_picks,
        own_full,
        lecture,
      )
    }
  }
}

proof fn listed_seat_is_in_slot(
  request: Request,
  items: [Item],
  shown: [Entry],
  picks: [Size],
  full: [Set<Text>],
  index: Int,
  group: SectionGroup,
  seat: Seat,
) {
  require request.problem.is_everything(items),
    request.problem.fits(items, picks),
    request.shows_without(shown, picks, full)
  require 0 <= index < shown.size, any each in shown[index].sections { identical(each, group) }
  require seat.is_in(request.listed),
    seat.course.code == request.problem.courses[index].code,
    rules.lists(group, seat)
  claim index < request.problem.first_classes.size

  spec class = request.problem.first_classes[index] + seat.class
  claim request.is_picked(seat, items, picks, class)

  spec course = request.problem.courses[index]
  prove course.is_read_from(request.listed, request.problem.walks.value, seat.course)
  group_is_in_slots(
    course,
    request.problem.course_part(index, picks),
    request.problem.course_part(index, full),
    shown[index].sections,
    group,
    seat.class,
  )
}

proof fn offered_seats_can_be_taken(
  request: Request,
  items: [Item],
  shown: [Entry],
  picks: [Size],
  full: [Set<Text>],
  seats: [Seat],
) {
  require request.problem.is_everything(items),
    request.problem.fits(items, picks),
    request.shows_without(shown, picks, full)
  require rules.is_enrollment(request.listed, request.call.courses, seats),
    rules.offers(shown, seats)
  claim request.takes(seats, items, picks)
  claim rules.can_take(
    request.listed, request.call.courses, request.call.unavailable, request.call.full, seats,
  )

  prove every index, course in request.problem.courses { shown[index].course == course.code }

  prove every seat in seats {
    any course in request.problem.courses { course.code == seat.course.code }
  }

  prove every index, course in request.problem.courses {
    every group in shown[index].sections {
      every seat in seats {
        if seat.course.code == course.code and rules.lists(group, seat) {
          any class in 0..picks.size { request.is_picked(seat, items, picks, class) }
        }
      }
    }
  } by {
    listed_seat_is_in_slot(request, items, shown, picks, full, index, group, seat)
  }

  seats_fill_picks(request, items, request.call.courses, request.call.unavailable, seats, picks)
  no_full_section_is_listed(request, items, shown, picks, full)
  fitting_picks_can_be_attended(
    request, items, request.call.courses, request.call.unavailable, seats, picks,
  )

  prove every index, course in request.problem.courses {
    every group in shown[index].sections {
      every lecture in seats {
        every lab in seats {
          if lecture.course.code == course.code
              and lab.course == lecture.course
              and lecture.class == 0
              and lab.class > 0
              and rules.lists(group, lecture)
              and rules.lists(group, lab)
              and lab.section.lectures is some(ids) {
            ids.has(lecture.section.id)
          }
        }
      }
    }
  } by {
    prove course.is_read_from(request.listed, request.problem.walks.value, lecture.course)
    group_is_permitted(
      request.listed,
      request.problem.walks.value,
      shown[index],
      course,
      request.problem.course_part(index, picks),
      request.problem.course_part(index, full),
      group,
      lecture,
      lab,
    )
  }

  prove rules.has_permitted_labs(seats)
}

proof fn no_full_section_is_listed(
  request: Request,
  items: [Item],
  shown: [Entry],
  picks: [Size],
  full: [Set<Text>],
) {
  require request.problem.is_everything(items), request.shows_without(shown, picks, full)
  claim rules.lists_none_of(request.call.full, shown)

  prove every index, course in request.problem.courses {
    shown[index].course == course.code
      and every group in shown[index].sections { timetable.has_classes(group, course) }
  }

  prove every index, course in request.problem.courses {
    every group in shown[index].sections {
      every position, class in course.classes {
        every id in group[class.name] {
          not is_among(request.call.full, course.code, class.name, id)
        }
      }
    }
  } by {
    spec own_picks = request.problem.course_part(index, picks)
    spec own_full = request.problem.course_part(index, full)
    group_is_in_slots(course, own_picks, own_full, shown[index].sections, group, position)
    full_as_named(request, items, request.call.full, index, position, id)
  }
}

pub proof fn timetable_is_right(request: Request, items: [Item], shown: [Entry], picks: [Size]) {
  require request.problem.is_everything(items),
    request.problem.fits(items, picks),
    request.shows(shown, picks)
  claim rules.is_right_timetable(request.listed, request.call, shown)

  prove every full: FullIds {
    if request.shows_without(shown, picks, full) {
      rules.is_right_timetable(request.listed, request.call, shown)
    }
  } by {
    timetable_is_true_to_file(request, items, shown, picks, full)
    no_full_section_is_listed(request, items, shown, picks, full)
    prove every seats: List<Seat> {
      if rules.is_enrollment(request.listed, request.call.courses, seats)
          and rules.offers(shown, seats) {
        rules.can_take(
          request.listed, request.call.courses, request.call.unavailable, request.call.full, seats,
        )
      }
    } by {
      offered_seats_can_be_taken(request, items, shown, picks, full, seats)
    }
  }
}
