// Shows that a conflict among the problem's items is one among the call's courses and hours.
part of request

// ## From picks to seats

// The first lecture section that goes with all of the course's picked slots.
spec fn Request.lecture_for(
  self,
  items: [Item],
  picks: [Size],
  course: listing.Course,
  class: Int,
) -> Int? {
  lectures = (try course.classes.first()).sections
  range_list(0, lectures.size).first_where(lecture => @suits(items, picks, class, lecture))
}

spec fn Request.suits(self, items: [Item], picks: [Size], class: Int, lecture: Int) -> Bool {
  0 <= lecture <= Size.largest() and @problem.suits_course(items, picks, class, lecture)
}

// Whether the seat isn't full, is in the class's picked slot, and goes with that lecture.
spec fn Request.is_seat_for(self, seat: Seat, items: [Item], picks: [Size], class: Int) -> Bool {
  opaque
  seat.is_in(@listed)
    and @is_picked(seat, items, picks, class)
    and not @problem.is_full(items, class, seat.section.id)
    and @lecture_for(items, picks, seat.course, class) is some(lecture)
    and seat.course.permits(seat.class, seat.section, lecture)
}

// Whether there's just one seat for each of the first `count` classes that's wanted.
spec fn Request.are_seats_for(
  self,
  seats: [Seat],
  items: [Item],
  picks: [Size],
  count: Int,
) -> Bool {
  seats.size <= count
    and every seat in seats {
      any class in 0..count { @is_seat_for(seat, items, picks, class) }
    }
    and every class in 0..picks.size {
      if class < count and @problem.is_wanted(items, class) {
        any seat in seats { @is_seat_for(seat, items, picks, class) }
      }
    }
    and every i, a in seats {
      every j, b in seats { i == j or a.course != b.course or a.class != b.class }
    }
}

spec fn Request.has_seats_for(self, items: [Item], picks: [Size], count: Int) -> Bool {
  any seats: List<Seat> { @are_seats_for(seats, items, picks, count) }
}

proof fn pick_has_seat(request: Request, items: [Item], picks: [Size], class: Int) {
  require request.problem.fits(items, picks), request.problem.is_wanted(items, class)
  claim any seat: Seat { request.is_seat_for(seat, items, picks, class) }

  spec index = request.problem.classes[class].course
  spec course = request.problem.courses[index]
  spec position = class - request.problem.first_classes[index]
  spec pick = picks[class]
  spec slot = course.classes[position].slots[pick]
  prove every written in request.listed.courses {
    if course.is_read_from(request.listed, request.problem.walks.value, written) {
      any seat: Seat { request.is_seat_for(seat, items, picks, class) }
    }
  } by {
    prove slot.is_read_from(request.listed, request.problem.walks.value, written, position)
    prove every lecture: Size {
      if request.problem.suits_course(items, picks, class, lecture) {
        request.problem.goes_with(items, class, pick, lecture)
          and lecture < written.classes[0].sections.size
          and request.suits(items, picks, class, lecture)
      }
    }

    prove request.lecture_for(items, picks, written, class) is not none
    if request.lecture_for(items, picks, written, class) is some(lecture) {
      prove request.problem.goes_with(items, class, pick, lecture)
      prove any section in written.classes[position].sections {
        slot.has_section(section.id)
          and written.permits(position, section, lecture)
          and not request.problem.is_full(items, class, section.id)
      }

      prove every section in written.classes[position].sections {
        if slot.has_section(section.id)
            and written.permits(position, section, lecture)
            and not request.problem.is_full(items, class, section.id) {
          any seat: Seat { request.is_seat_for(seat, items, picks, class) }
        }
      } by {
        spec seat = Seat { course: written, class: position, section }
        prove request.is_in_class(seat, class)
        prove request.is_seat_for(seat, items, picks, class)
      }
    }
  }
}

proof fn picks_have_seats(request: Request, items: [Item], picks: [Size], count: Int) {
  require request.problem.fits(items, picks), 0 <= count <= picks.size
  decreases count
  claim request.has_seats_for(items, picks, count)

  if count == 0 {
    prove request.are_seats_for([], items, picks, 0)
  } else {
    spec class = count - 1
    picks_have_seats(request, items, picks, class)
    prove every seats: List<Seat> {
      if request.are_seats_for(seats, items, picks, class) {
        request.has_seats_for(items, picks, count)
      }
    } by {
      if request.problem.is_wanted(items, class) {
        pick_has_seat(request, items, picks, class)
        prove every seat: Seat {
          if request.is_seat_for(seat, items, picks, class) {
            request.has_seats_for(items, picks, count)
          }
        } by {
          prove every other in seats {
            every earlier in 0..class {
              if request.is_seat_for(other, items, picks, earlier) {
                other.course != seat.course or other.class != seat.class
              }
            }
          } by {
            classes_of_seats(request, seat, class, other, earlier)
          }

          prove request.are_seats_for(seats + [seat], items, picks, count)
        }
      }
    }
  }
}

proof fn seats_for_picks_can_be_taken(
  request: Request,
  items: [Item],
  codes: [Text],
  unavailable: [Unavailable],
  full: [SectionName],
  seats: [Seat],
  picks: [Size],
) {
  require request.stands_for(items, codes, unavailable),
    request.are_full_as_named(items, full),
    request.problem.fits(items, picks),
    request.are_seats_for(seats, items, picks, picks.size)
  claim rules.can_take(request.listed, codes, unavailable, full, seats)

  prove every written in request.listed.courses {
    every index, course in request.problem.courses {
      every position in 0..written.classes.size {
        if codes.has(written.code) and course.code == written.code {
          any seat in seats { seat.course == written and seat.class == position }
        }
      }
    }
  } by {
    spec class = request.problem.first_classes[index] + position
    prove class < picks.size
      and request.problem.classes[class].course == index
      and identical(request.problem.classes[class].class, course.classes[position])
    prove any seat in seats { request.is_in_class(seat, class) }
  }

  fitting_picks_can_be_attended(request, items, codes, unavailable, seats, picks)
  prove every seat in seats {
    every class in 0..picks.size {
      if request.is_seat_for(seat, items, picks, class) { not seat.is_full(full) }
    }
  } by {
    seat_is_full(request, items, full, seat, class)
  }

  prove every lecture in seats {
    every lab in seats {
      every a in 0..picks.size {
        every b in 0..picks.size {
          if request.is_seat_for(lecture, items, picks, a)
              and request.is_seat_for(lab, items, picks, b)
              and lab.course == lecture.course
              and lecture.class == 0
              and lab.class > 0
              and lab.section.lectures is some(ids) {
            ids.has(lecture.section.id)
          }
        }
      }
    }
  } by {
    classes_of_seats(request, lecture, a, lab, b)
    prove every each: Int {
      request.suits(items, picks, a, each) == request.suits(items, picks, b, each)
    }

    prove request.lecture_for(items, picks, lab.course, a)
      == request.lecture_for(items, picks, lab.course, b)
  }
}

// ## Conflicts

// Whether `items` are the courses with these codes, and the restrictions with these names.
spec fn Request.are_named(self, items: [Item], codes: [Text], names: [Text]) -> Bool {
  every code in codes {
    any course in @problem.courses { course.code == code }
  }
    and every index, course in @problem.courses {
      items.has(:course(index)) == codes.has(course.code)
    }
    and every name in names {
      any hours in @call.unavailable { hours.name == name }
    }
    and every index, hours in @call.unavailable {
      items.has(:restriction(index)) == names.has(hours.name)
    }
}

proof fn items_fit_as_names_do(
  request: Request,
  items: [Item],
  codes: [Text],
  names: [Text],
  full: [SectionName],
) {
  require request.are_named(items, codes, names), request.are_full_as_named(items, full)
  claim request.problem.can_fit(items)
    == rules.can_fit(request.listed, request.call, codes, names, full)

  spec unavailable = request.call.unavailable.filter(hours => names.has(hours.name))
  prove every seats: List<Seat> {
    if rules.can_take(request.listed, codes, unavailable, full, seats) {
      request.problem.can_fit(items)
    }
  } by {
    picks_fit_if_seats_do(request, items, codes, unavailable, full, seats)
  }

  prove every picks: Picks {
    if request.problem.fits(items, picks) {
      rules.can_fit(request.listed, request.call, codes, names, full)
    }
  } by {
    picks_have_seats(request, items, picks, picks.size)
    prove every seats: List<Seat> {
      if request.are_seats_for(seats, items, picks, picks.size) {
        rules.can_take(request.listed, codes, unavailable, full, seats)
      }
    } by {
      seats_for_picks_can_be_taken(request, items, codes, unavailable, full, seats, picks)
    }
  }
}

proof fn conflict_is_real(request: Request, items: [Item], conflict: Conflict) {
  require request.are_named(items, conflict.courses, conflict.unavailable)
  require request.are_full_as_named(items, conflict.full_sections())
  require every name in conflict.full_sections() {
    any each in request.problem.full { name_of(request.problem.courses, each) == name }
  }

  claim if not request.problem.can_fit(items) {
    rules.is_real(request.listed, request.call, conflict)
  }

  claim if request.problem.is_minimal_conflict(items) {
    rules.has_no_spare_item(request.listed, request.call, conflict)
  }

  spec full = conflict.full_sections()
  items_fit_as_names_do(request, items, conflict.courses, conflict.unavailable, full)
  prove every index, course in request.problem.courses {
    request.problem.can_fit_without(items, :course(index)) == rules.can_fit(
      request.listed,
      request.call,
      rules.without(conflict.courses, course.code),
      conflict.unavailable,
      full,
    )
  } by {
    items_fit_as_names_do(
      request,
      items.filter(item => item != :course(index)),
      rules.without(conflict.courses, course.code),
      conflict.unavailable,
      full,
    )
  }

  prove every index, hours in request.call.unavailable {
    request.problem.can_fit_without(items, :restriction(index)) == rules.can_fit(
      request.listed,
      request.call,
      conflict.courses,
      rules.without(conflict.unavailable, hours.name),
      full,
    )
  } by {
    items_fit_as_names_do(
      request,
      items.filter(item => item != :restriction(index)),
      conflict.courses,
      rules.without(conflict.unavailable, hours.name),
      full,
    )
  }

  prove every index, each in request.problem.full {
    request.problem.can_fit_without(items, :full(index)) == rules.can_fit(
      request.listed,
      request.call,
      conflict.courses,
      conflict.unavailable,
      rules.without_section(full, name_of(request.problem.courses, each)),
    )
  } by {
    full_sections_have_distinct_names(request)
    items_fit_as_names_do(
      request,
      items.filter(item => item != :full(index)),
      conflict.courses,
      conflict.unavailable,
      rules.without_section(full, name_of(request.problem.courses, each)),
    )
  }
}
