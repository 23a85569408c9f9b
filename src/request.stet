// One student's `start` call, looked up in the catalog.
part proofs/meetings
part proofs/seats
part proofs/entries
part proofs/fitting
part proofs/conflicts
part proofs/repeats
part proofs/scores

import ./catalog {
  Catalog, Course, SectionName, are_read_from, are_standard, has_walks, includes, meets,
  never_clash, rank,
}
import ./goals { Goal, Scorer }
import ./listing { Listing, Name, Sitting }
import ./problem { Item, Picks, Problem, Restriction, slots_in }
import ./protocol { Conflict, Hours, NamedScore, Preview, Refusal, SearchId, Start, Unavailable }
import ./ranking
import ./rules { Seat }
import ./times { Day, Meeting, Period, Walks, Weeks }
import ./timetable { Entry, SectionGroup, Timetable }

pub type Request {
  pub readonly id: SearchId,
  pub readonly problem: Frozen<Problem>,
  pub readonly scorer: Frozen<Scorer>?,  // if the call has goals
  pub readonly listed: ProofOnly<Listing>,
  pub readonly call: ProofOnly<Start>,
  campuses: Frozen<List<Name>>,
}
  claim @id == @call.id
  claim @campuses.value == @listed.campuses and has_walks(@listed, @problem.walks.value)
  claim has_courses(@problem.value, @listed, @call.courses)
  claim has_open_sections(@problem.value, @listed, @call.full)
  claim has_restrictions(@problem.restrictions, @call.unavailable)
  claim has_goals(@scorer, @problem, @call)

// Whether the problem has the file's course for each code, once, and no other.
spec fn has_courses(problem: Problem, listed: Listing, codes: [Text]) -> Bool {
  opaque
  problem.courses.all_distinct(course => course.code)
    and listed.courses.all_distinct(written => written.code)
    and every code: Text {
      codes.has(code) == any course in problem.courses { course.code == code }
    }
    and every course in problem.courses {
      any written in listed.courses {
        written.code == course.code and course.is_read_from(listed, problem.walks.value, written)
      }
    }
}

// Whether its courses have all of the file's sections but those that are full.
spec fn has_open_sections(problem: Problem, listed: Listing, full: [SectionName]) -> Bool {
  opaque
  every course in problem.courses {
    every written in listed.courses {
      if written.code == course.code { course.has_all_but(full, written) }
    }
  }
}

spec fn has_restrictions(restrictions: [Restriction], unavailable: [Unavailable]) -> Bool {
  opaque
  restrictions.size == unavailable.size
    and unavailable.all_distinct(hours => hours.name)
    and every index, hours in unavailable { is_read_from(restrictions[index], hours) }
}

spec fn has_goals(scorer: Frozen<Scorer>?, wanted: Frozen<Problem>, call: Start) -> Bool {
  each = scorer else return call.prefer.size == 0
  identical(each.problem, wanted)
    and each.goals == call.prefer
    and call.prefer.size > 0
    and cover_the_same(each.avoid, call.avoid)
}

spec fn cover_the_same(periods: [Period], avoid: [Hours]) -> Bool {
  opaque
  every week in 0..64 {
    every day: Day {
      every minute in 0..times.day_minutes {
        goals.is_covered(periods, week, day, minute) == rules.is_avoided(avoid, week, day, minute)
      }
    }
  }
}

spec fn is_read_from(restriction: Restriction, hours: Unavailable) -> Bool {
  restriction.name == hours.name
    and restriction.periods.size == hours.days.size
    and every index, period in restriction.periods {
      period.day == hours.days[index]
        and period.start == hours.start
        and period.end == hours.end
        and period.weeks == hours.weeks
    }
}

pub fn Request.of(offered: Catalog, start: Start) -> Request fails Refusal {
  claim if succeeds { result.listed == offered.listed and result.call == start }

  // No other call is refused.
  claim succeeds == rules.is_valid(offered.listed, start)

  // A course that's listed twice is still taken once.
  codes = Set.of(start.courses).keys()
  var courses = List<Course>()
  for index, code in codes {
    invariant courses.size == index
    invariant every at, course in courses {
      course.code == codes[at] and any written in offered.listed.courses {
        course.is_read_from(offered.listed, offered.walks.value, written)
          and course.has_all_but(start.full, written)
      }
    }

    course = offered.course(code) else fail Refusal {
      id: start.id,
      error: :unknown_course,
      message: "there's no course {code}",
    }

    courses.push(course.without(start.full))
  }

  prove codes.all_distinct(code => code)
  prove every code: Text { codes.has(code) == start.courses.has(code) }
  prove courses.size == codes.size and every index, code in codes { courses[index].code == code }
  if Set.of(start.unavailable.map(hours => copy hours.name)).size < start.unavailable.size {
    fail Refusal { id: start.id, error: :bad_call, message: "two restrictions have the same name" }
  }

  for name in start.full {
    offered.check_section(name) catch e {
      fail Refusal { id: start.id, error: :bad_call, message: "full: {e.reason}" }
    }
  }

  restrictions = start.unavailable.map(hours => read_restriction(hours))
  wanted = Frozen.of(Problem.of(courses, restrictions, offered.walks))
  proof slots_can_be_attended(wanted.value, offered.listed, start.courses)
  Request {
    id: start.id,
    problem: wanted,
    scorer: read_goals(wanted, start),
    listed: offered.listed,
    call: proof_only(start),
    campuses: offered.campuses,
  }
}

fn read_restriction(hours: Unavailable) -> Restriction {
  claim is_read_from(result, hours)

  Unavailable { name, days, start, end, weeks } = hours
  Restriction { name, periods: days.map(day => Period { day, start, end, weeks }) }
}

fn read_goals(wanted: Frozen<Problem>, start: Start) -> Frozen<Scorer>? {
  proved require wanted.can_attend_each_slot()
  claim has_goals(result, wanted, start)

  if start.prefer.is_empty() { return none }
  Frozen.of(Scorer(wanted, start.prefer, periods_of(start.avoid)))
}

fn periods_of(avoid: [Hours]) -> List<Period> {
  claim cover_the_same(result, avoid)

  var periods = List<Period>()
  for hours in avoid {
    Hours { days, start, end, weeks } = hours
    periods.append(days.map(day => Period { day, start, end, weeks }))
  }

  periods
}

// Whether this is how a reply shows these picks.
pub spec fn Request.shows(self, shown: [Entry], picks: [Size?]) -> Bool {
  opaque
  timetable.shows(shown, @problem.value, @campuses.value, picks)
}

pub spec fn Request.shows_all(self, shown: [Timetable], given: [Picks]) -> Bool {
  shown.size == given.size and every index, picks in given { @shows(shown[index], picks) }
}

// Whether this is how a reply gives the score of these picks.
pub spec fn Request.is_score_of(self, score: NamedScore, picks: [Size?]) -> Bool {
  @scorer is some(scorer) and names_totals(score, scorer.value, picks)
}

pub spec fn Request.is_preview_of(self, preview: Preview, picks: [Size?]) -> Bool {
  @shows(preview.timetable, picks) and @is_score_of(preview.score, picks)
}

spec fn names_totals(score: NamedScore, scorer: Scorer, picks: [Size?]) -> Bool {
  opaque
  meetings = scorer.problem.meetings_in(slots_in(picks))
  every name: Text {
    score.has(name) == any goal in scorer.goals { goal.name == name }
  }
    and every goal in scorer.goals {
      score.get(goal.name) is some(given) and given == goals.total(goal, meetings, scorer.avoid)
    }
}

pub fn Request.describe_all(self, found: [Picks]) -> List<Timetable> {
  proved require every picks in found { @problem.has_every_class(picks) }
  claim @shows_all(result, found)

  found.map(picks => @describe(picks))
}

fn Request.describe(self, picks: Picks) -> Timetable {
  proved require @problem.has_every_class(picks)
  claim @shows(result, picks)

  prove every course in @problem.courses { course.is_held_on(@campuses.value) } by {
    prove every written in @listed.courses {
      every position, class in course.classes {
        every slot in class.slots {
          if class.is_read_from(@listed, @problem.walks.value, written, position) {
            every meeting in slot.meetings { meeting.campus < @campuses.size }
          }
        }
      }
    }
  }

  timetable.describe(@problem.value, @campuses.value, picks)
}

// Returns none if the call has no goals.
pub fn Request.score_all(self, found: [Picks]) -> List<NamedScore>? {
  proved require every picks in found { @problem.is_timetable(picks) }
  claim if result is some(scores) {
    @call.prefer.size > 0
      and scores.size == found.size
      and every index, picks in found { @is_score_of(scores[index], picks) }
  } else {
    @call.prefer.size == 0
  }

  scorer = try @scorer
  found.map(picks => named_score(scorer.value, picks))
}

pub fn Request.preview(self, picks: Picks) -> Preview {
  proved require @scorer is not none and @problem.is_timetable(picks)
  claim @is_preview_of(result, picks)

  scorer = @scorer else panic("only a ranked search has previews")
  Preview { timetable: @describe(picks), score: named_score(scorer.value, picks) }
}

fn named_score(scorer: Scorer, picks: Picks) -> NamedScore {
  proved require scorer.problem.is_timetable(picks)
  claim names_totals(result, scorer, picks)

  var named = Map<Text, Int>()
  for index, total in scorer.score(problem.all_slots(picks)) {
    named[scorer.goals[index].name] = total
  }

  named
}

pub fn Request.name_conflict(self, items: [Item]) -> Conflict {
  claim result.id == @id
  claim if not @problem.can_fit(items) { rules.is_real(@listed, @call, result) }
  claim if @problem.is_minimal_conflict(items) { rules.has_no_spare_item(@listed, @call, result) }

  var conflict = Conflict { id: @id }
  for item in items {
    match item {
      :course(at) => conflict.courses.push(@problem.courses[at].code)
      :restriction(at) => conflict.unavailable.push(@problem.restrictions[at].name)
    }
  }

  proof conflict_is_real(self, items, conflict)
  conflict
}
