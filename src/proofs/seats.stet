// Shows that the search's picks stand for enrollments in the catalog file's sections.
part of request

// Whether `items` are the courses with these codes, and these unavailable hours.
spec fn Request.stands_for(self, items: [Item], codes: [Text], unavailable: [Unavailable]) -> Bool {
  every code in codes { @call.courses.has(code) }
    and every index, course in @problem.courses {
      items.has(:course(index)) == codes.has(course.code)
    }
    and every hours in unavailable { @call.unavailable.has(hours) }
    and every index, hours in @call.unavailable {
      items.has(:restriction(index)) == unavailable.has(hours)
    }
}

// Whether the seat is in the problem's class at this position.
spec fn Request.is_in_class(self, seat: Seat, class: Int) -> Bool {
  opaque
  if not (0 <= class < @problem.classes.size) { return false }
  course = @problem.classes[class].course
  course < min(@problem.courses.size, @problem.first_classes.size)
    and @problem.courses[course].code == seat.course.code
    and class == @problem.first_classes[course] + seat.class
}

spec fn Request.is_in_slot(self, seat: Seat, class: Int, slot: Int) -> Bool {
  @is_in_class(seat, class)
    and @problem.has_slot(class, slot)
    and @problem.classes[class].class.slots[slot].has_section(seat.section.id)
}

// Whether the class is wanted, and the seat is in the slot that's picked for it.
spec fn Request.is_picked(self, seat: Seat, items: [Item], picks: [Size], class: Int) -> Bool {
  0 <= class < picks.size
    and @problem.is_wanted(items, class)
    and @is_in_slot(seat, class, picks[class])
}

// Whether each seat is in the slot that's picked for its class, and each wanted class has a seat.
spec fn Request.takes(self, seats: [Seat], items: [Item], picks: [Size]) -> Bool {
  picks.size == @problem.classes.size
    and every seat in seats {
      any class in 0..picks.size { @is_picked(seat, items, picks, class) }
    }
    and every class in 0..picks.size {
      if @problem.is_wanted(items, class) {
        any seat in seats { @is_picked(seat, items, picks, class) }
      }
    }
}

proof fn slots_can_be_attended(wanted: Problem, listed: Listing, codes: [Text]) {
  require has_courses(wanted, listed, codes)
  claim wanted.can_attend_each_slot()

  prove every at, required in wanted.classes {
    every slot in required.class.slots { never_clash(wanted.walks.value, slot.meetings) }
  } by {
    spec position = at - wanted.first_classes[required.course]
    prove any written in listed.courses {
      required.class.is_read_from(listed, wanted.walks.value, written, position)
    }
  }
}

// ## One seat

proof fn class_of_seat(request: Request, seat: Seat, class: Int) {
  require seat.is_in(request.listed), request.is_in_class(seat, class)
  claim 0 <= class < request.problem.classes.size
  claim request.problem.classes[class].class.is_read_from(
    request.listed, request.problem.walks.value, seat.course, seat.class,
  )
}

proof fn classes_of_seats(request: Request, a: Seat, class_a: Int, b: Seat, class_b: Int) {
  require a.is_in(request.listed), request.is_in_class(a, class_a)
  require b.is_in(request.listed), request.is_in_class(b, class_b)
  claim request.problem.is_same_course(class_a, class_b) == (a.course == b.course)
  claim (class_a == class_b) == (a.course == b.course and a.class == b.class)
}

proof fn slot_of_seat(request: Request, seat: Seat, class: Int, index: Int) {
  require seat.is_in(request.listed), request.is_in_slot(seat, class, index)

  spec slot = request.problem.classes[class].class.slots[index]
  claim are_read_from(request.listed, slot.meetings, seat.section.meetings)
  claim never_clash(request.problem.walks.value, slot.meetings)
  claim every lecture: Size {
    if seat.course.permits(seat.class, seat.section, lecture) {
      any section in slot.sections {
        section.id == seat.section.id and section.lectures.has(lecture)
      }
    }
  }

  class_of_seat(request, seat, class)
}

proof fn seat_is_available(
  request: Request,
  items: [Item],
  codes: [Text],
  unavailable: [Unavailable],
  seat: Seat,
  class: Int,
  index: Int,
) {
  require request.stands_for(items, codes, unavailable)
  require seat.is_in(request.listed), request.is_in_slot(seat, class, index)
  claim request.problem.is_usable(items, class, index)
    == every hours in unavailable { rules.avoid(request.listed, seat.section.meetings, hours) }
  claim request.problem.is_wanted(items, class) == codes.has(seat.course.code)
  claim rules.can_attend_all(request.listed, seat.section.meetings)

  slot_of_seat(request, seat, class, index)
  spec slot = request.problem.classes[class].class.slots[index]
  prove request.problem.restrictions.size == request.call.unavailable.size
  prove every at, restriction in request.problem.restrictions {
    rules.avoid(request.listed, seat.section.meetings, request.call.unavailable[at])
      == every period in restriction.periods {
        every meeting in slot.meetings { not period.overlaps(meeting.period) }
      }
  } by {
    slots_avoid_hours_as_sections_do(
      request.listed,
      slot.meetings,
      seat.section.meetings,
      restriction,
      request.call.unavailable[at],
    )
  }
}

proof fn seats_are_apart(
  request: Request,
  a: Seat,
  class_a: Int,
  x: Int,
  b: Seat,
  class_b: Int,
  y: Int,
) {
  require a.is_in(request.listed), request.is_in_slot(a, class_a, x)
  require b.is_in(request.listed), request.is_in_slot(b, class_b, y)
  claim request.problem.are_apart(class_a, x, class_b, y)
    == rules.are_apart(request.listed, a.section.meetings, b.section.meetings)

  slot_of_seat(request, a, class_a, x)
  slot_of_seat(request, b, class_b, y)
  slots_clash_as_sections_do(
    request.listed,
    request.problem.walks.value,
    request.problem.classes[class_a].class.slots[x].meetings,
    a.section.meetings,
    request.problem.classes[class_b].class.slots[y].meetings,
    b.section.meetings,
  )
}

// ## All the seats

proof fn fitting_picks_can_be_attended(
  request: Request,
  items: [Item],
  codes: [Text],
  unavailable: [Unavailable],
  seats: [Seat],
  picks: [Size],
) {
  require request.stands_for(items, codes, unavailable), request.takes(seats, items, picks)
  require rules.is_enrollment(request.listed, codes, seats), request.problem.fits(items, picks)
  claim rules.can_attend(request.listed, unavailable, seats)

  prove every seat in seats {
    every class, pick in picks {
      if request.is_picked(seat, items, picks, class) {
        rules.can_attend_all(request.listed, seat.section.meetings) and every hours in unavailable {
          rules.avoid(request.listed, seat.section.meetings, hours)
        }
      }
    }
  } by {
    seat_is_available(request, items, codes, unavailable, seat, class, pick)
  }

  prove every i, a in seats {
    every j, b in seats {
      every class_a, x in picks {
        every class_b, y in picks {
          if i != j
              and request.is_picked(a, items, picks, class_a)
              and request.is_picked(b, items, picks, class_b) {
            rules.are_apart(request.listed, a.section.meetings, b.section.meetings)
          }
        }
      }
    }
  } by {
    classes_of_seats(request, a, class_a, b, class_b)
    seats_are_apart(request, a, class_a, x, b, class_b, y)
  }
}

proof fn wanted_class_has_seat(
  request: Request,
  items: [Item],
  codes: [Text],
  unavailable: [Unavailable],
  seats: [Seat],
  class: Int,
) {
  require request.stands_for(items, codes, unavailable),
    rules.is_enrollment(request.listed, codes, seats)
  require request.problem.is_wanted(items, class)
  claim any seat in seats { request.is_in_class(seat, class) }

  spec index = request.problem.classes[class].course
  spec course = request.problem.courses[index]
  spec position = class - request.problem.first_classes[index]

  prove any seat in seats { seat.course.code == course.code and seat.class == position }
}

// An enrollment whose seats are all in picked slots leaves none of those empty.
proof fn seats_fill_picks(
  request: Request,
  items: [Item],
  codes: [Text],
  unavailable: [Unavailable],
  seats: [Seat],
  picks: [Size],
) {
  require request.stands_for(items, codes, unavailable),
    rules.is_enrollment(request.listed, codes, seats),
    request.problem.fits(items, picks)
  require every seat in seats {
    any class in 0..picks.size { request.is_picked(seat, items, picks, class) }
  }

  claim request.takes(seats, items, picks)

  prove every class in 0..picks.size {
    if request.problem.is_wanted(items, class) {
      any seat in seats { request.is_in_class(seat, class) }
    }
  } by {
    wanted_class_has_seat(request, items, codes, unavailable, seats, class)
  }
}
