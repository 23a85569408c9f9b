// Shows that different picks make timetables that differ in when or where some class meets.
part of request

proof fn same_weeks_are_equal(a: Weeks, b: Weeks) {
  require every week in 0..64 { a.has(week) == b.has(week) }
  claim a == b
}

proof fn meeting_is_in_both(campuses: [Name], a: [Meeting], b: [Meeting], meeting: Meeting) {
  require campuses.all_distinct(name => name),
    are_standard(a),
    are_standard(b),
    a.has(meeting),
    meeting.campus < campuses.size
  require every sitting: Sitting { meets(campuses, a, sitting) == meets(campuses, b, sitting) }
  claim b.has(meeting)

  prove every week in 0..64 {
    meeting.period.weeks.has(week) == any other in b {
      rank(other) == rank(meeting) and other.period.weeks.has(week)
    }
  } by {
    if sitting_of(campuses[meeting.campus], meeting, week) is some(sitting) {
      prove meets(campuses, a, sitting) == meeting.period.weeks.has(week)
    }
  }

  prove every other in b {
    if rank(other) == rank(meeting) { other == meeting }
  } by {
    same_weeks_are_equal(other.period.weeks, meeting.period.weeks)
  }
}

// There's only one standard way to write the same sittings.
proof fn same_sittings_are_equal(campuses: [Name], a: [Meeting], b: [Meeting]) {
  require campuses.all_distinct(name => name), are_standard(a), are_standard(b)
  require every meeting in a { meeting.campus < campuses.size },
    every meeting in b { meeting.campus < campuses.size }
  require every sitting: Sitting { meets(campuses, a, sitting) == meets(campuses, b, sitting) }
  claim a == b

  prove every meeting in a { b.has(meeting) } by { meeting_is_in_both(campuses, a, b, meeting) }
  prove every meeting in b { a.has(meeting) } by { meeting_is_in_both(campuses, b, a, meeting) }
}

proof fn slots_look_different(
  listed: Listing,
  a: [Meeting],
  shown_a: [listing.Meeting],
  b: [Meeting],
  shown_b: [listing.Meeting],
) {
  require listed.campuses.all_distinct(name => name), are_standard(a), are_standard(b)
  require timetable.are_named(shown_a, a, listed.campuses),
    timetable.are_named(shown_b, b, listed.campuses)
  claim if rules.are_same_meetings(listed, shown_a, shown_b) { a == b }

  if rules.are_same_meetings(listed, shown_a, shown_b) {
    same_sittings_are_equal(listed.campuses, a, b)
  }
}

proof fn picks_look_different(
  request: Request,
  items: [Item],
  a: [Size],
  shown_a: [Entry],
  b: [Size],
  shown_b: [Entry],
) {
  require request.problem.is_everything(items), a != b
  require request.problem.fits(items, a),
    request.shows(shown_a, a),
    request.problem.fits(items, b),
    request.shows(shown_b, b)
  claim rules.differ(request.listed, shown_a, shown_b)

  prove every class in 0..a.size {
    if a[class] != b[class] { rules.differ(request.listed, shown_a, shown_b) }
  } by {
    spec index = request.problem.classes[class].course
    spec course = request.problem.courses[index]
    spec position = class - request.problem.first_classes[index]
    spec name = course.classes[position].name
    spec slots = course.classes[position].slots
    spec x = request.problem.course_part(index, a)[position]
    spec y = request.problem.course_part(index, b)[position]
    prove any written in request.listed.courses {
      course.classes[position].is_read_from(
        request.listed, request.problem.walks.value, written, position,
      )
    }

    slots_look_different(
      request.listed,
      slots[x].meetings,
      shown_a[index].meetings[name],
      slots[y].meetings,
      shown_b[index].meetings[name],
    )
  }
}

pub proof fn nothing_repeats(request: Request, items: [Item], given: [Picks], shown: [Timetable]) {
  require request.problem.is_everything(items), request.shows_all(shown, given)
  require every picks in given {
    request.problem.fits(items, picks) and given.count_of(picks) == 1
  }

  claim rules.never_repeat(request.listed, shown)

  prove every i, a in given {
    every j, b in given {
      if i != j { rules.differ(request.listed, shown[i], shown[j]) }
    }
  } by {
    picks_look_different(request, items, a, shown[i], b, shown[j])
  }
}
