// Shows that the scorer's totals are those of the meetings that a reply shows.
part of request

// Whether the timetable has just these meetings' sittings on this date.
spec fn has_sittings(
  listed: Listing,
  shown: [Entry],
  meetings: [Meeting],
  week: Int,
  day: Day,
) -> Bool {
  listed.campuses.all_distinct(name => name)
    and every meeting in meetings { meeting.campus < listed.campuses.size }
    and every sitting: Sitting {
      rules.attends(listed, shown, week, day, sitting)
        == (sitting.week == week
          and sitting.day == day
          and meets(listed.campuses, meetings, sitting))
    }
}

proof fn class_is_shown(
  request: Request,
  shown: [Entry],
  picks: [Size],
  index: Int,
  position: Int,
) {
  require request.problem.is_timetable(picks), request.shows(shown, picks)
  require 0 <= index < request.problem.courses.size,
    0 <= position < request.problem.courses[index].classes.size
  claim index < request.problem.first_classes.size and index < shown.size

  spec class = request.problem.first_classes[index] + position
  spec name = request.problem.courses[index].classes[position].name
  claim class < picks.size and shown[index].meetings.has(name)

  spec meetings = request.problem.meetings_of(class, picks[class])
  claim are_read_from(request.listed, meetings, shown[index].meetings[name])

  prove timetable.are_named(shown[index].meetings[name], meetings, request.listed.campuses)
}

proof fn meetings_are_shown(request: Request, shown: [Entry], picks: [Size], week: Int, day: Day) {
  require request.problem.is_timetable(picks), request.shows(shown, picks)

  spec listed = request.listed
  spec meetings = request.problem.meetings_in(picks)
  claim has_sittings(listed, shown, meetings, week, day)

  prove every class, pick in picks {
    every meeting in request.problem.meetings_of(class, pick) {
      meeting.campus < listed.campuses.size and every sitting: Sitting {
        if sitting.week == week
            and sitting.day == day
            and includes(listed.campuses, meeting, sitting) {
          rules.attends(listed, shown, week, day, sitting)
        }
      }
    }
  } by {
    spec index = request.problem.classes[class].course
    class_is_shown(request, shown, picks, index, class - request.problem.first_classes[index])
  }

  prove shown.size == request.problem.courses.size
  prove every index, entry in shown {
    timetable.has_classes(entry.meetings, request.problem.courses[index])
  }

  prove every index, course in request.problem.courses {
    every position, class in course.classes {
      every sitting: Sitting {
        if listed.meets(shown[index].meetings[class.name], sitting) {
          meets(listed.campuses, meetings, sitting)
        }
      }
    }
  } by {
    class_is_shown(request, shown, picks, index, position)
    spec at = request.problem.first_classes[index] + position
    prove every meeting in request.problem.meetings_of(at, picks[at]) { meetings.has(meeting) }
  }

  prove every sitting: Sitting {
    if rules.attends(listed, shown, week, day, sitting) {
      meets(listed.campuses, meetings, sitting)
    }
  }
}

proof fn minutes_count_alike(
  listed: Listing,
  shown: [Entry],
  meetings: [Meeting],
  avoid: [Hours],
  periods: [Period],
  goal: Goal,
  week: Int,
  day: Day,
  minute: Int,
) {
  require has_sittings(listed, shown, meetings, week, day), 0 <= week < 64
  require goals.is_covered(periods, week, day, minute) == rules.is_avoided(avoid, week, day, minute)
  claim rules.counts(listed, avoid, shown, goal, week, day, minute)
      == goals.counts(goal, meetings, periods, week, day, minute) by {
    cases goal
  }

  prove every meeting in meetings {
    if meeting.period.is_on(week, day) {
      sitting_of(listed.campuses[meeting.campus], meeting, week) is some(sitting)
        and rules.attends(listed, shown, week, day, sitting)
    }
  }

  prove every a in meetings {
    every b in meetings {
      every x: Sitting {
        every y: Sitting {
          if includes(listed.campuses, a, x)
              and includes(listed.campuses, b, y)
              and rules.attends(listed, shown, week, day, x)
              and rules.attends(listed, shown, week, day, y) {
            (a.campus == b.campus) == (x.campus == y.campus)
              and goals.is_next(meetings, week, day, a, b)
                == rules.is_next(listed, shown, week, day, x, y)
          }
        }
      }
    }
  }
}

proof fn total_is_true(
  request: Request,
  scorer: Scorer,
  shown: [Entry],
  picks: [Size],
  goal: Goal,
) {
  require request.problem.is_timetable(picks),
    request.shows(shown, picks),
    cover_the_same(scorer.avoid, request.call.avoid)

  spec listed = request.listed
  spec avoid = request.call.avoid
  spec meetings = request.problem.meetings_in(picks)
  claim rules.total(listed, avoid, shown, goal) == goals.total(goal, meetings, scorer.avoid)

  spec minutes = range_list(0, times.day_minutes)
  prove every week in 0..64 {
    every day: Day {
      rules.on_date(listed, avoid, shown, goal, week, day)
        == goals.on_date(goal, meetings, scorer.avoid, week, day)
    }
  } by {
    meetings_are_shown(request, shown, picks, week, day)
    prove every minute in minutes {
      rules.counts(listed, avoid, shown, goal, week, day, minute)
        == goals.counts(goal, meetings, scorer.avoid, week, day, minute)
    } by {
      minutes_count_alike(listed, shown, meetings, avoid, scorer.avoid, goal, week, day, minute)
    }
  }
}

pub proof fn score_is_true(request: Request, shown: [Entry], picks: [Size]) {
  require request.problem.is_timetable(picks), request.shows(shown, picks)

  spec totals = rules.totals(request.listed, request.call, shown)
  claim if request.scorer is some(scorer) {
    totals == scorer.true_score(picks)
  } else {
    totals.size == 0
  }

  claim every score: NamedScore {
    if request.is_score_of(score, picks) {
      rules.is_true_score(request.listed, request.call, shown, score)
    }
  }

  if request.scorer is some(scorer) {
    prove every goal: Goal {
      rules.total(request.listed, request.call.avoid, shown, goal)
        == goals.total(goal, request.problem.meetings_in(picks), scorer.avoid)
    } by {
      total_is_true(request, scorer.value, shown, picks, goal)
    }
  }
}

pub proof fn best_come_first(request: Request, items: [Item], given: [Picks], shown: [Timetable]) {
  require request.problem.is_everything(items), request.shows_all(shown, given)
  require every picks in given { request.problem.fits(items, picks) }
  require if request.scorer is some(scorer) { ranking.are_ranked(scorer.value, given) }
  claim rules.are_best_first(request.listed, request.call, shown)

  prove every j, later in shown {
    every i in 0..j {
      rules.totals(request.listed, request.call, shown[i])
        <= rules.totals(request.listed, request.call, later)
    }
  } by {
    score_is_true(request, shown[i], given[i])
    score_is_true(request, later, given[j])
  }
}

pub proof fn preview_is_right(
  request: Request,
  items: [Item],
  before: Preview?,
  best_before: Picks?,
  preview: Preview?,
  best: Picks?,
) {
  require request.problem.is_everything(items)
  require if before is some(earlier) {
    best_before is some(picks)
      and request.problem.fits(items, picks)
      and request.is_preview_of(earlier, picks)
  }

  require if preview is some(latest) {
    best is some(picks)
      and request.problem.fits(items, picks)
      and request.is_preview_of(latest, picks)
      and request.scorer is some(scorer)
      and ranking.is_no_worse(scorer.value, best, best_before)
  }

  claim if preview is some(latest) {
    request.call.prefer.size > 0
      and rules.is_right_timetable(request.listed, request.call, latest.timetable)
      and rules.is_true_score(request.listed, request.call, latest.timetable, latest.score)
      and if before is some(earlier) {
        rules.totals(request.listed, request.call, latest.timetable)
          <= rules.totals(request.listed, request.call, earlier.timetable)
      }
  }

  if preview is some(latest) and best is some(picks) {
    timetable_is_right(request, items, latest.timetable, picks)
    score_is_true(request, latest.timetable, picks)
  }

  if before is some(earlier) and best_before is some(picks) {
    score_is_true(request, earlier.timetable, picks)
  }
}
