// One student's `start` call, looked up in the catalog.
part proofs/meetings
part proofs/seats
part proofs/full
part proofs/entries
part proofs/fitting
part proofs/conflicts
part proofs/repeats
part proofs/scores

import ./catalog {
  Catalog, Course, SectionName, are_read_from, are_standard, has_walks, includes, meets,
  never_clash, rank,
}
import ./goals { Goal, Scorer }
import ./listing { Listing, Name, Sitting }
import ./problem { Full, FullIds, Item, Picks, Problem, Restriction, no_pick }
import ./protocol { Conflict, Hours, NamedScore, Preview, Refusal, SearchId, Start, Unavailable }
import ./ranking
import ./rules { Seat }
import ./times { Day, Meeting, Period, Walks, Weeks }
import ./timetable { Entry, SectionGroup, Timetable }

pub type Request {
  pub readonly id: SearchId,
  pub readonly problem: Frozen<Problem>,
  pub readonly scorer: Frozen<Scorer>?,  // if the call has goals
  pub readonly listed: ProofOnly<Listing>,
  pub readonly call: ProofOnly<Start>,
  campuses: Frozen<List<Name>>,
}
  claim @id == @call.id
  claim @campuses.value == @listed.campuses and has_walks(@listed, @problem.walks.value)
  claim has_courses(@problem.value, @listed, @call.courses)
  claim has_full(@problem.courses, @problem.full, @call.full)
  claim has_restrictions(@problem.restrictions, @call.unavailable)
  claim has_goals(@scorer, @problem, @call)

// Whether the problem has the file's course for each code, once, and no other.
spec fn has_courses(problem: Problem, listed: Listing, codes: [Text]) -> Bool {
  opaque
  problem.courses.all_distinct(course => course.code)
    and listed.courses.all_distinct(written => written.code)
    and every code: Text {
      codes.has(code) == any course in problem.courses { course.code == code }
    }
    and every course in problem.courses {
      any written in listed.courses {
        written.code == course.code and course.is_read_from(listed, problem.walks.value, written)
      }
    }
}

// Whether `full` has each of the named sections that's in one of these courses, once, and no other.
spec fn has_full(courses: [Course], full: [Full], names: [SectionName]) -> Bool {
  opaque
  full.all_distinct(each => each)
    and every each in full { each.is_among(courses) and names.has(name_of(courses, each)) }
    and every name in names {
      every at, course in courses {
        every position, class in course.classes {
          if name.course == course.code and name.class == class.name {
            full.has(Full { course: at, class: position, id: name.section })
          }
        }
      }
    }
}

spec fn has_restrictions(restrictions: [Restriction], unavailable: [Unavailable]) -> Bool {
  opaque
  restrictions.size == unavailable.size
    and unavailable.all_distinct(hours => hours.name)
    and every index, hours in unavailable { is_read_from(restrictions[index], hours) }
}

spec fn has_goals(scorer: Frozen<Scorer>?, wanted: Frozen<Problem>, call: Start) -> Bool {
  each = scorer else return call.prefer.size == 0
  identical(each.problem, wanted)
    and each.goals == call.prefer
    and call.prefer.size > 0
    and cover_the_same(each.avoid, call.avoid)
}

spec fn cover_the_same(periods: [Period], avoid: [Hours]) -> Bool {
  opaque
  every week in 0..64 {
    every day: Day {
      every minute in 0..times.day_minutes {
        goals.is_covered(periods, week, day, minute) == rules.is_avoided(avoid, week, day, minute)
      }
    }
  }
}

spec fn is_read_from(restriction: Restriction, hours: Unavailable) -> Bool {
  restriction.name == hours.name
    and restriction.periods.size == hours.days.size
    and every index, period in restriction.periods {
      period.day == hours.days[index]
        and period.start == hours.start
        and period.end == hours.end
        and period.weeks == hours.weeks
    }
}

pub fn Request.of(offered: Catalog, start: Start) -> Request fails Refusal {
  claim if succeeds { result.listed == offered.listed and result.call == start }

  // No other call is refused.
  claim succeeds == rules.is_valid(offered.listed, start)

  // A course that's listed twice is still taken once.
  codes = Set.of(start.courses).keys()
  courses = codes.map(code => {
    course = offered.course(code) else fail Refusal {
      id: start.id,
      error: :unknown_course,
      message: "there's no course {code}",
    }

    copy course
  })

  prove codes.all_distinct(code => code)
  prove every code: Text { codes.has(code) == start.courses.has(code) }
  prove courses.size == codes.size and every index, code in codes { courses[index].code == code }
  if Set.of(start.unavailable.map(hours => copy hours.name)).size < start.unavailable.size {
    fail Refusal { id: start.id, error: :bad_call, message: "two restrictions have the same name" }
  }

  for name in start.full {
    offered.check_section(name) catch e {
      fail Refusal { id: start.id, error: :bad_call, message: "full: {e.reason}" }
    }
  }

  restrictions = start.unavailable.map(hours => read_restriction(hours))
  full = read_full(courses, start.full)
  wanted = Frozen.of(Problem.of(courses, restrictions, offered.walks, full))
  proof slots_can_be_attended(wanted.value, offered.listed, start.courses)
  Request {
    id: start.id,
    problem: wanted,
    scorer: read_goals(wanted, start),
    listed: offered.listed,
    call: proof_only(start),
    campuses: offered.campuses,
  }
}

fn read_restriction(hours: Unavailable) -> Restriction {
  claim is_read_from(result, hours)

  Unavailable { name, days, start, end, weeks } = hours
  Restriction { name, periods: days.map(day => Period { day, start, end, weeks }) }
}

// It keeps the call's order, and leaves out repeats and the sections of other courses.
fn read_full(courses: [Course], names: [SectionName]) -> List<Full> {
  proved require courses.all_distinct(course => course.code)
  claim has_full(courses, result, names)

  var full = List<Full>()
  for name in names {
    course = courses.find_where(each => each.code == name.course) else continue
    class = courses[course].classes.find_where(each => each.name == name.class) else continue
    full.push_unique(Full { course, class, id: name.section })
  }

  full
}

fn name_of(courses: [Course], full: Full) -> SectionName {
  proved require full.is_among(courses)

  course = courses[full.course]
  SectionName { course: course.code, class: course.classes[full.class].name, section: full.id }
}

fn read_goals(wanted: Frozen<Problem>, start: Start) -> Frozen<Scorer>? {
  proved require wanted.can_attend_each_slot()
  claim has_goals(result, wanted, start)

  if start.prefer.is_empty() { return none }
  Frozen.of(Scorer(wanted, start.prefer, periods_of(start.avoid)))
}

fn periods_of(avoid: [Hours]) -> List<Period> {
  claim cover_the_same(result, avoid)

  var periods = List<Period>()
  for hours in avoid {
    Hours { days, start, end, weeks } = hours
    periods.append(days.map(day => Period { day, start, end, weeks }))
  }

  periods
}

// Whether this is how a reply shows these picks.
pub spec fn Request.shows(self, shown: [Entry], picks: [Size]) -> Bool {
  opaque
  any full: FullIds { @shows_without(shown, picks, full) }
}

// The same, where `full` has all of the call's full sections.
spec fn Request.shows_without(self, shown: [Entry], picks: [Size], full: [Set<Text>]) -> Bool {
  timetable.shows(shown, @problem.value, @campuses.value, picks, full) and every items: List<Item> {
    if @problem.is_everything(items) { @problem.are_full_ids(items, full) }
  }
}

pub spec fn Request.shows_all(self, shown: [Timetable], given: [Picks]) -> Bool {
  shown.size == given.size and every index, picks in given { @shows(shown[index], picks) }
}

// Whether this is how a reply gives the score of these picks.
pub spec fn Request.is_score_of(self, score: NamedScore, picks: [Size]) -> Bool {
  @scorer is some(scorer) and names_totals(score, scorer.value, picks)
}

pub spec fn Request.is_preview_of(self, preview: Preview, picks: [Size]) -> Bool {
  @shows(preview.timetable, picks) and @is_score_of(preview.score, picks)
}

spec fn names_totals(score: NamedScore, scorer: Scorer, picks: [Size]) -> Bool {
  opaque
  meetings = scorer.problem.meetings_in(picks)
  every name: Text {
    score.has(name) == any goal in scorer.goals { goal.name == name }
  }
    and every goal in scorer.goals {
      score.get(goal.name) is some(given) and given == goals.total(goal, meetings, scorer.avoid)
    }
}

pub fn Request.describe_all(self, found: [Picks]) -> List<Timetable> {
  proved require every picks in found { @problem.has_every_class(picks) }
  claim @shows_all(result, found)

  found.map(picks => @describe(picks))
}

fn Request.describe(self, picks: Picks) -> Timetable {
  proved require @problem.has_every_class(picks)
  claim @shows(result, picks)

  prove every course in @problem.courses { course.is_held_on(@campuses.value) } by {
    prove every written in @listed.courses {
      every position, class in course.classes {
        every slot in class.slots {
          if class.is_read_from(@listed, @problem.walks.value, written, position) {
            every meeting in slot.meetings { meeting.campus < @campuses.size }
          }
        }
      }
    }
  }

  full = @problem.full_ids(@problem.items())
  shown = timetable.describe(@problem.value, @campuses.value, picks, full)
  prove @shows_without(shown, picks, full)
  shown
}

// Returns none if the call has no goals.
pub fn Request.score_all(self, found: [Picks]) -> List<NamedScore>? {
  proved require every picks in found { @problem.is_timetable(picks) }
  claim if result is some(scores) {
    @call.prefer.size > 0
      and scores.size == found.size
      and every index, picks in found { @is_score_of(scores[index], picks) }
  } else {
    @call.prefer.size == 0
  }

  scorer = try @scorer
  found.map(picks => named_score(scorer.value, picks))
}

pub fn Request.preview(self, picks: Picks) -> Preview {
  proved require @scorer is not none and @problem.is_timetable(picks)
  claim @is_preview_of(result, picks)

  scorer = @scorer else panic("only a ranked search has previews")
  Preview { timetable: @describe(picks), score: named_score(scorer.value, picks) }
}

fn named_score(scorer: Scorer, picks: Picks) -> NamedScore {
  proved require scorer.problem.is_timetable(picks)
  claim names_totals(result, scorer, picks)

  var named = Map<Text, Int>()
  for index, total in scorer.score(picks) { named[scorer.goals[index].name] = total }

  named
}

pub fn Request.name_conflict(self, items: [Item]) -> Conflict {
  proved require every item in items { @problem.has_item(item) }
  claim result.id == @id
  claim if not @problem.can_fit(items) { rules.is_real(@listed, @call, result) }
  claim if @problem.is_minimal_conflict(items) { rules.has_no_spare_item(@listed, @call, result) }

  var conflict = Conflict { id: @id }, full = List<SectionName>()
  for done, item in items {
    invariant every name in full {
      any index, each in @problem.full {
        items[..done].has(:full(index)) and name_of(@problem.courses, each) == name
      }
    }

    invariant every index, each in @problem.full {
      if items[..done].has(:full(index)) { full.has(name_of(@problem.courses, each)) }
    }

    match item {
      :course(at) => conflict.courses.push(@problem.courses[at].code)
      :restriction(at) => conflict.unavailable.push(@problem.restrictions[at].name)
      :full(at) => full.push(name_of(@problem.courses, @problem.full[at]))
    }
  }

  if not full.is_empty() { conflict.full = full }
  proof full_sections_have_distinct_names(self)
  proof conflict_is_real(self, items, conflict)
  conflict
}
