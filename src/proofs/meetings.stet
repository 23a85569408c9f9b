// Shows that a slot's meetings clash just when those of its sections in the catalog file do.
part of request

spec fn sitting_of(campus: Name, meeting: Meeting, week: Int) -> Sitting? {
  if not (0 <= week < 64) { return none }
  Period { day, start, end, .. } = meeting.period
  Sitting { week, day, start, end, campus }
}

// How many weeks after a sitting of `a` the nearest sitting of `b` would be, if their days adjoin.
spec fn weeks_between(a: Meeting, b: Meeting) -> Int {
  match (a.period.day, b.period.day) {
    (:sun, :mon) => 1
    (:mon, :sun) => -1
    else => 0
  }
}

proof fn sittings_clash_as_meetings_do(
  listed: Listing,
  walks: Walks,
  a: Meeting,
  b: Meeting,
  x: Sitting,
  y: Sitting,
) {
  require has_walks(listed, walks)
  require includes(listed.campuses, a, x), includes(listed.campuses, b, y)
  claim if not walks.clash(a, b) { rules.can_attend_both(listed, x, y) }
  claim if walks.clash(a, b) and are_within_a_day(x, y) { not rules.can_attend_both(listed, x, y) }
}

spec fn are_within_a_day(x: Sitting, y: Sitting) -> Bool {
  -times.day_minutes <= rules.midnight(x) - rules.midnight(y) <= times.day_minutes
}

proof fn slots_clash_as_sections_do(
  listed: Listing,
  walks: Walks,
  a: [Meeting],
  written_a: [listing.Meeting],
  b: [Meeting],
  written_b: [listing.Meeting],
) {
  require has_walks(listed, walks),
    are_read_from(listed, a, written_a),
    are_read_from(listed, b, written_b)
  claim rules.are_apart(listed, written_a, written_b) == every m in a {
    every n in b { not walks.clash(m, n) }
  }

  prove every m in a {
    every n in b {
      every x: Sitting {
        every y: Sitting {
          if includes(listed.campuses, m, x)
              and includes(listed.campuses, n, y)
              and not walks.clash(m, n) {
            rules.can_attend_both(listed, x, y)
          }
        }
      }
    }
  }

  prove every m in a {
    every n in b {
      every week in 0..64 {
        if m.period.weeks.has(week)
            and n.period.weeks.has(week + weeks_between(m, n))
            and walks.clash(m, n) {
          not rules.are_apart(listed, written_a, written_b)
        }
      }
    }
  } by {
    if sitting_of(listed.campuses[m.campus], m, week) is some(x)
        and sitting_of(listed.campuses[n.campus], n, week + weeks_between(m, n)) is some(y) {
      sittings_clash_as_meetings_do(listed, walks, m, n, x, y)
      prove meets(listed.campuses, a, x) and meets(listed.campuses, b, y)
    }
  }
}

proof fn slots_avoid_hours_as_sections_do(
  listed: Listing,
  meetings: [Meeting],
  written: [listing.Meeting],
  restriction: Restriction,
  hours: Unavailable,
) {
  require are_read_from(listed, meetings, written), is_read_from(restriction, hours)
  claim rules.avoid(listed, written, hours) == every period in restriction.periods {
    every meeting in meetings { not period.overlaps(meeting.period) }
  }

  prove every period in restriction.periods {
    every meeting in meetings {
      every week in 0..64 {
        if period.overlaps(meeting.period)
            and period.weeks.has(week)
            and meeting.period.weeks.has(week) {
          not rules.avoid(listed, written, hours)
        }
      }
    }
  } by {
    if sitting_of(listed.campuses[meeting.campus], meeting, week) is some(x) {
      prove meets(listed.campuses, meetings, x) and rules.falls_in(x, hours)
    }
  }
}
