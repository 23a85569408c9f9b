// Shows that some picks fit just when a student could take some seats, so the search misses no
// enrollment and invents no conflict.
part of request

// ## From seats to picks

spec fn Request.slot_for(self, seats: [Seat], class: Int) -> Size? {
  opaque

  claim if result is some(slot) {
    any seat in seats { @is_in_slot(seat, class, slot) }
  } else {
    every seat in seats {
      every slot: Size { not @is_in_slot(seat, class, slot) }
    }
  }

  required = try @problem.classes.get(class)
  required.class.slots.find_where(slot => {
    any seat in seats {
      @is_in_class(seat, class) and slot.has_section(seat.section.id)
    }
  })
}

spec fn Request.picks_for(self, seats: [Seat]) -> [Size] {
  range_list(0, @problem.classes.size).map(class => @slot_for(seats, class) else no_pick)
}

proof fn seat_has_slot(request: Request, seat: Seat) {
  require seat.is_in(request.listed), request.call.courses.has(seat.course.code)
  claim any class in 0..request.problem.classes.size {
    any slot: Size { request.is_in_slot(seat, class, slot) }
  }

  prove every class in 0..request.problem.classes.size {
    if request.is_in_class(seat, class) {
      any slot: Size { request.is_in_slot(seat, class, slot) }
    }
  } by {
    class_of_seat(request, seat, class)
  }
}

proof fn seats_have_picks(
  request: Request,
  items: [Item],
  codes: [Text],
  unavailable: [Unavailable],
  seats: [Seat],
) {
  require request.stands_for(items, codes, unavailable),
    rules.is_enrollment(request.listed, codes, seats)

  spec picks = request.picks_for(seats)
  claim request.takes(seats, items, picks)
  claim every class, pick in picks { request.problem.is_wanted(items, class) or pick == no_pick }

  prove every a in seats {
    every b in seats {
      every class in 0..picks.size {
        if request.is_in_class(a, class) and request.is_in_class(b, class) { a == b }
      }
    }
  }

  prove every seat in seats {
    every class in 0..picks.size {
      if request.is_in_class(seat, class) { request.problem.is_wanted(items, class) }
    }
  }

  prove every seat in seats {
    any class in 0..picks.size { request.is_picked(seat, items, picks, class) }
  } by {
    seat_has_slot(request, seat)
  }

  prove every class in 0..picks.size {
    if request.problem.is_wanted(items, class) {
      any seat in seats { request.is_in_class(seat, class) }
    }
  } by {
    wanted_class_has_seat(request, items, codes, unavailable, seats, class)
  }
}

// A course's seats all go with the lecture section that's among them.
proof fn seats_share_a_lecture(request: Request, codes: [Text], seats: [Seat], seat: Seat) {
  require rules.is_enrollment(request.listed, codes, seats),
    rules.has_permitted_labs(seats),
    seats.has(seat)
  claim any lecture: Size { go_with(seats, seat.course, lecture) }

  prove any first in seats { first.course == seat.course and first.class == 0 }
}

spec fn go_with(seats: [Seat], course: listing.Course, lecture: Int) -> Bool {
  every seat in seats {
    seat.course != course or course.permits(seat.class, seat.section, lecture)
  }
}

proof fn permitted_seats_have_permitted_picks(
  request: Request,
  items: [Item],
  codes: [Text],
  full: [SectionName],
  seats: [Seat],
  picks: [Size],
) {
  require request.are_full_as_named(items, full), every seat in seats { not seat.is_full(full) }
  require rules.is_enrollment(request.listed, codes, seats),
    rules.has_permitted_labs(seats),
    request.takes(seats, items, picks)
  claim request.problem.has_permitted_labs(items, picks)

  prove every class in 0..picks.size {
    every seat in seats {
      if request.is_in_class(seat, class) {
        any lecture: Size { request.problem.suits_course(items, picks, class, lecture) }
      }
    }
  } by {
    seats_share_a_lecture(request, codes, seats, seat)
    prove every lecture: Size {
      if go_with(seats, seat.course, lecture) {
        request.problem.suits_course(items, picks, class, lecture)
      }
    } by {
      prove every other, pick in picks {
        every each in seats {
          if request.problem.is_same_course(class, other)
              and request.is_in_slot(each, other, pick) {
            request.problem.goes_with(items, other, pick, lecture)
          }
        }
      } by {
        classes_of_seats(request, seat, class, each, other)
        seat_is_full(request, items, full, each, other)
        slot_of_seat(request, each, other, pick)
      }
    }
  }
}

proof fn picks_fit_if_seats_do(
  request: Request,
  items: [Item],
  codes: [Text],
  unavailable: [Unavailable],
  full: [SectionName],
  seats: [Seat],
) {
  require request.stands_for(items, codes, unavailable),
    request.are_full_as_named(items, full),
    rules.can_take(request.listed, codes, unavailable, full, seats)
  claim request.problem.fits(items, request.picks_for(seats))
    and request.takes(seats, items, request.picks_for(seats))

  spec picks = request.picks_for(seats)
  seats_have_picks(request, items, codes, unavailable, seats)
  permitted_seats_have_permitted_picks(request, items, codes, full, seats, picks)
  prove every class, pick in picks {
    every seat in seats {
      if request.is_in_slot(seat, class, pick) { request.problem.is_usable(items, class, pick) }
    }
  } by {
    seat_is_available(request, items, codes, unavailable, seat, class, pick)
  }

  prove every i, a in seats {
    every j, b in seats {
      every class_a, x in picks {
        every class_b, y in picks {
          if class_a != class_b
              and request.is_in_slot(a, class_a, x)
              and request.is_in_slot(b, class_b, y) {
            i != j and request.problem.are_apart(class_a, x, class_b, y)
          }
        }
      }
    }
  } by {
    classes_of_seats(request, a, class_a, b, class_b)
    seats_are_apart(request, a, class_a, x, b, class_b, y)
  }
}

// ## From seats to the groups that offer them

proof fn some_group_lists_seats(
  listed: Listing,
  walks: Walks,
  entry: Entry,
  course: Course,
  written: listing.Course,
  picks: [Size],
  full: [Set<Text>],
  seats: [Seat],
  lecture: Size,
) {
  require is_entry_for(listed, walks, entry, course, written, picks, full),
    go_with(seats, written, lecture)
  require every seat in seats {
    seat.course != written or not full[seat.class].has(seat.section.id)
  }

  require every class in 0..picks.size {
    any seat in seats { seat.course == written and seat.class == class }
  }

  require every seat in seats {
    seat.is_in(listed)
      and (seat.course != written
        or course.classes[seat.class].slots[picks[seat.class]].has_section(seat.section.id))
  }

  claim any group in entry.sections {
    every seat in seats { seat.course != written or rules.lists(group, seat) }
  }

  prove every position, class in course.classes {
    class.name == written.classes[position].name
      and class.slots[picks[position]].is_read_from(listed, walks, written, position)
      and written.classes[position].has_distinct_ids()
  }

  prove every seat in seats {
    if seat.course == written {
      every section in course.classes[seat.class].slots[picks[seat.class]].sections {
        section.id != seat.section.id or section.lectures.has(lecture)
      }
    }
  }

  prove timetable.are_groups_of(entry.sections, course, picks, full)

  spec lectures = course.classes[0].slots[picks[0]].sections
  spec id = written.classes[0].sections[lecture].id

  prove any section in lectures { section.id == id }
  prove every section in lectures {
    if section.id == id { section.lectures.has(lecture) }
  }

  prove every class in 0..picks.size {
    any section in course.classes[class].slots[picks[class]].sections {
      section.lectures.has(lecture) and not full[class].has(section.id)
    }
  }

  prove every group in entry.sections {
    every seat in seats {
      if group[course.classes[0].name].has(id) and seat.course == written {
        rules.lists(group, seat)
      }
    }
  } by {
    if seat.class > 0 {
      prove any section in lectures {
        section.id == id
          and timetable.are_labs_for(
            group[course.classes[seat.class].name],
            course.classes[seat.class].slots[picks[seat.class]],
            full[seat.class],
            section,
          )
      }
    }
  }
}

// It's about the course at `index`, in which `first` is one of the seats.
proof fn course_seats_are_offered(
  request: Request,
  items: [Item],
  shown: [Entry],
  picks: [Size],
  full: [Set<Text>],
  seats: [Seat],
  index: Int,
  first: Seat,
) {
  require request.problem.is_everything(items),
    request.problem.fits(items, picks),
    request.shows_without(shown, picks, full)
  require rules.is_enrollment(request.listed, request.call.courses, seats),
    rules.has_permitted_labs(seats),
    request.takes(seats, items, picks)
  require every seat in seats { not seat.is_full(request.call.full) }
  require 0 <= index < shown.size,
    seats.has(first),
    first.course.code == request.problem.courses[index].code
  claim any group in shown[index].sections {
    every seat in seats { seat.course != first.course or rules.lists(group, seat) }
  }

  entry_of_course(request, items, shown, picks, index)
  spec course = request.problem.courses[index]
  spec own_picks = request.problem.course_part(index, picks)
  spec own_full = request.problem.course_part(index, full)
  prove course.is_read_from(request.listed, request.problem.walks.value, first.course)
  prove shown[index].shows(course, request.listed.campuses, own_picks, own_full)
  prove every seat in seats {
    if seat.course == first.course { not own_full[seat.class].has(seat.section.id) }
  } by {
    spec class = request.problem.first_classes[index] + seat.class
    seat_is_full(request, items, request.call.full, seat, class)
  }

  prove every seat in seats {
    if seat.course == first.course {
      course.classes[seat.class].slots[own_picks[seat.class]].has_section(seat.section.id)
    }
  }

  prove every class in 0..own_picks.size {
    any seat in seats { seat.course == first.course and seat.class == class }
  }

  seats_share_a_lecture(request, request.call.courses, seats, first)
  prove every lecture: Size {
    if go_with(seats, first.course, lecture) {
      any group in shown[index].sections {
        every seat in seats { seat.course != first.course or rules.lists(group, seat) }
      }
    }
  } by {
    some_group_lists_seats(
      request.listed,
      request.problem.walks.value,
      shown[index],
      course,
      first.course,
      own_picks,
      own_full,
      seats,
      lecture,
    )
  }
}

proof fn seats_are_offered(
  request: Request,
  items: [Item],
  shown: [Entry],
  picks: [Size],
  seats: [Seat],
) {
  require request.problem.is_everything(items),
    request.problem.fits(items, picks),
    request.shows(shown, picks)
  require rules.is_enrollment(request.listed, request.call.courses, seats),
    rules.has_permitted_labs(seats),
    request.takes(seats, items, picks)
  require every seat in seats { not seat.is_full(request.call.full) }
  claim rules.offers(shown, seats)

  prove every index, course in request.problem.courses {
    every first in seats {
      if first.course.code == course.code {
        any group in shown[index].sections {
          every seat in seats {
            seat.course.code != shown[index].course or rules.lists(group, seat)
          }
        }
      }
    }
  } by {
    prove shown[index].course == course.code
    prove every seat in seats {
      (seat.course.code == course.code) == (seat.course == first.course)
    }

    prove every full: FullIds {
      if request.shows_without(shown, picks, full) {
        any group in shown[index].sections {
          every seat in seats { seat.course != first.course or rules.lists(group, seat) }
        }
      }
    } by {
      course_seats_are_offered(request, items, shown, picks, full, seats, index, first)
    }
  }
}

// Whether the timetable offers each enrollment that the student could take in these picks.
pub spec fn Request.offers_all_in(self, shown: [Entry], picks: [Size]) -> Bool {
  opaque
  every seats: List<Seat> {
    if rules.can_take(@listed, @call.courses, @call.unavailable, @call.full, seats)
        and picks == @picks_for(seats) {
      rules.offers(shown, seats)
    }
  }
}

// Its caller uses it on each timetable. If `nothing_is_missing` did that instead, the prover would
// ask that the whole stream fit in a list, which isn't known.
pub proof fn timetable_offers_all(request: Request, items: [Item], shown: [Entry], picks: [Size]) {
  require request.problem.is_everything(items), request.shows(shown, picks)
  claim request.offers_all_in(shown, picks)

  spec call = request.call
  prove every seats: List<Seat> {
    if rules.can_take(request.listed, call.courses, call.unavailable, call.full, seats)
        and picks == request.picks_for(seats) {
      rules.offers(shown, seats)
    }
  } by {
    picks_fit_if_seats_do(request, items, call.courses, call.unavailable, call.full, seats)
    seats_are_offered(request, items, shown, picks, seats)
  }
}

// Once every fitting timetable has been shown, so has every enrollment that the student could take.
pub proof fn nothing_is_missing(
  request: Request,
  items: [Item],
  given: [Picks],
  shown: [Timetable],
) {
  require request.problem.is_everything(items), shown.size == given.size
  require every index, picks in given { request.offers_all_in(shown[index], picks) }
  require every picks: Picks {
    if request.problem.fits(items, picks) { given.has(picks) }
  }

  claim rules.offer_everything(request.listed, request.call, shown)

  spec call = request.call
  prove every seats: List<Seat> {
    if rules.can_take(request.listed, call.courses, call.unavailable, call.full, seats) {
      any each in shown { rules.offers(each, seats) }
    }
  } by {
    picks_fit_if_seats_do(request, items, call.courses, call.unavailable, call.full, seats)
  }
}

pub proof fn pages_add_up(
  request: Request,
  shown: [Timetable],
  given: [Picks],
  page: [Timetable],
  found: [Picks],
) {
  require request.shows_all(shown, given), request.shows_all(page, found)
  claim request.shows_all(shown + page, given + found)
}
