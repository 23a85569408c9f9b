// What a student may prefer, and a timetable's score by each of those goals.
part proofs/totals

import json { Json }
import ./catalog
import ./problem { Problem }
import ./times { Day, Meeting, Period, day_minutes }

pub type Goal =
  | days     // the dates with a meeting
  | gaps     // the minutes between meetings on one date
  | walks    // the meetings on another campus than the one before them on their date
  | avoided  // the minutes of class in hours that the student would rather keep free

pub Goal is Json

// A total over the whole term for each of a student's goals, in their order. Lower is better, so
// `<` says which of two timetables they prefer.
pub type Score = List<Int>

pub type Scorer {
  pub readonly problem: Frozen<Problem>,
  pub readonly goals: List<Goal>,
  pub readonly avoid: ProofOnly<List<Period>>,
  pub readonly avoided: List<List<Int>>,  // the minutes of each slot of each class
}
  claim @problem.can_attend_each_slot()
  claim @avoided.size == @problem.classes.size
  claim every class, required in @problem.classes {
    @avoided[class].size == required.class.slots.size
      and every index, slot in required.class.slots {
        @avoided[class][index] == avoided_in(slot.meetings, @avoid)
      }
  }

pub fn Scorer.new(
  take problem: Frozen<Problem>,
  take goals: List<Goal>,
  avoid: [Period],
) -> Scorer {
  proved require problem.can_attend_each_slot()
  claim identical(result.problem, problem) and result.goals == goals and result.avoid == avoid

  calendar = Calendar.of(avoid)
  avoided = problem.classes.map(required => {
    required.class.slots.map(slot => slot.meetings.sum(meeting => calendar.minutes_in(meeting)))
  })

  prove every meeting: Meeting { calendar.covered(meeting) == avoided_by(meeting, avoid) } by {
    calendar_counts_minutes(calendar, avoid, meeting)
  }

  Scorer { problem, goals, avoid: proof_only(avoid), avoided }
}

pub fn Scorer.score(self, picks: [Size]) -> Score {
  proved require @problem.is_timetable(picks)
  claim result == @true_score(picks)
  claim never panics

  var meetings = List<Meeting>()
  for class, pick in picks {
    invariant meetings == @problem.meetings_in(picks[..class])

    meetings.extend(@problem.slots(class)[pick].meetings)
  }

  proof meetings_never_overlap(@problem.value, picks)
  spec unsorted = meetings
  meetings.sort_by_int(meeting => minute_of_week(meeting))
  proof sorting_keeps_totals(meetings, unsorted, @avoid)

  var totals = Totals {}
  for index, meeting in meetings {
    invariant totals.are_for(meetings[..index], @avoid)

    proof next_meeting_adds(meetings, index, @avoid)
    totals.add(meetings[..index], meeting)
  }

  @goals.map(goal => match goal {
    :days => totals.days
    :gaps => totals.gaps
    :walks => totals.walks
    :avoided => @avoided_minutes(picks)
  })
}

fn Scorer.avoided_minutes(self, picks: [Size]) -> Int {
  proved require @problem.has_every_class(picks)
  proved require avoided_in(@problem.meetings_in(picks), @avoid) <= term_minutes
  claim result == avoided_in(@problem.meetings_in(picks), @avoid)
  claim never panics

  var minutes = 0
  for class, pick in picks {
    invariant minutes == avoided_in(@problem.meetings_in(picks[..class]), @avoid)

    proof first_classes_avoid_less(@problem.value, picks, class + 1, @avoid)
    minutes += @avoided[class][pick]
  }

  minutes
}

fn minute_of_week(meeting: Meeting) -> Int {
  Int(meeting.period.day) * day_minutes + meeting.period.start.minutes
}

data Totals { days: Int = 0, gaps: Int = 0, walks: Int = 0 }

// Adds a meeting in all of its weeks at once. `earlier` has those that start before it, in order.
// Which of them it follows can differ from week to week, and it begins the day in the weeks when it
// follows none.
fn Totals.add(edit self, earlier: [Meeting], meeting: Meeting) {
  proved require comes_last(earlier, meeting)
  proved require 0 <= @days <= term_minutes
    and 0 <= @gaps <= term_minutes
    and 0 <= @walks <= term_minutes
  spec all_weeks = meeting.period.weeks.bits
  claim @days == old @days + added(:days, earlier, meeting, all_weeks)
  claim @gaps == old @gaps + added(:gaps, earlier, meeting, all_weeks)
  claim @walks == old @walks + added(:walks, earlier, meeting, all_weeks)
  claim never panics

  var weeks_left = meeting.period.weeks.bits
  for at, before in reverse earlier {
    // The weeks that are left are those in which it follows none of the meetings passed so far.
    invariant follows_none(earlier[at..], meeting, weeks_left)
    invariant @days + added(:days, earlier, meeting, weeks_left)
      == old @days + added(:days, earlier, meeting, all_weeks)
    invariant @gaps + added(:gaps, earlier, meeting, weeks_left)
      == old @gaps + added(:gaps, earlier, meeting, all_weeks)
    invariant @walks + added(:walks, earlier, meeting, weeks_left)
      == old @walks + added(:walks, earlier, meeting, all_weeks)

    if weeks_left == 0 or before.period.day != meeting.period.day { break }

    proof following_adds(earlier, at, meeting, weeks_left)
    dates = (weeks_left & before.period.weeks.bits).count_ones()
    @gaps += dates * (meeting.period.start.minutes - before.period.end.minutes)
    if before.campus != meeting.campus { @walks += dates }
    weeks_left &= ~before.period.weeks.bits
  }

  proof beginning_adds(earlier, meeting, weeks_left)
  @days += weeks_left.count_ones()
}

// For each minute of each day, the bits of the weeks when some period covers it.
data Calendar { weeks: [[u64; day_minutes]; 7] = [[0; day_minutes]; 7] }

fn Calendar.of(periods: [Period]) -> Calendar {
  claim result.shows(periods)

  var calendar = Calendar {}
  for index, period in periods {
    invariant calendar.shows(periods[..index])

    calendar.add(period)
  }

  calendar
}

fn Calendar.add(edit self, period: Period) {
  claim every day: Day {
    every minute in 0..day_minutes {
      every week in 0..64 {
        @has(week, day, minute)
          == ((old self).has(week, day, minute) or period.covers(week, day, minute))
      }
    }
  }

  for minute in period.start.minutes..period.end.minutes {
    invariant every day: Day {
      every each in 0..day_minutes {
        is_done = day == period.day and period.start.minutes <= each < minute
        before = (old @weeks)[Int(day)][each]
        @weeks[Int(day)][each] == if is_done { before | period.weeks.bits } else { before }
      }
    }

    @weeks[Int(period.day)][minute] |= period.weeks.bits
  }
}

// Returns how many of the meeting's minutes are covered, over the whole term.
fn Calendar.minutes_in(self, meeting: Meeting) -> Int {
  claim result == @covered(meeting)
  claim never panics

  Period { day, start, end, weeks } = meeting.period
  var covered = 0
  for minute in start.minutes..end.minutes {
    covered += (@weeks[Int(day)][minute] & weeks.bits).count_ones()
  }

  covered
}

// ## What a score has to be

pub spec fn Scorer.true_score(self, picks: [Size]) -> [Int] {
  opaque
  @goals.map(goal => total(goal, @problem.meetings_in(picks), @avoid))
}

// Each goal's total is a number of minutes in the term, which `counts` picks out.
pub spec fn total(goal: Goal, meetings: [Meeting], avoid: [Period]) -> Int {
  opaque
  range_list(0, 64).sum(week => Day.all.sum(day => on_date(goal, meetings, avoid, week, day)))
}

pub spec fn on_date(goal: Goal, meetings: [Meeting], avoid: [Period], week: Int, day: Day) -> Int {
  opaque

  claim 0 <= result <= day_minutes

  range_list(0, day_minutes).count(minute => counts(goal, meetings, avoid, week, day, minute))
}

pub spec fn counts(
  goal: Goal,
  meetings: [Meeting],
  avoid: [Period],
  week: Int,
  day: Day,
  minute: Int,
) -> Bool {
  opaque
  is_in_class = any meeting in meetings { meeting.period.covers(week, day, minute) }
  match goal {
    :days => minute == 0 and any meeting in meetings { meeting.period.is_on(week, day) }
    :gaps => not is_in_class
      and any a in meetings { a.period.is_on(week, day) and a.period.end.minutes <= minute }
      and any b in meetings {
        b.period.is_on(week, day) and minute < b.period.start.minutes
      }
    :walks => any a in meetings {
      any b in meetings {
        b.period.start.minutes == minute
          and a.campus != b.campus
          and is_next(meetings, week, day, a, b)
      }
    }
    :avoided => is_in_class and is_covered(avoid, week, day, minute)
  }
}

// Whether `b` is the next meeting after `a` on this date.
pub spec fn is_next(meetings: [Meeting], week: Int, day: Day, a: Meeting, b: Meeting) -> Bool {
  a.period.is_on(week, day)
    and b.period.is_on(week, day)
    and a.period.start.minutes < b.period.start.minutes
    and not any other in meetings {
      other.period.is_on(week, day)
        and a.period.start.minutes < other.period.start.minutes < b.period.start.minutes
    }
}

pub spec fn is_covered(periods: [Period], week: Int, day: Day, minute: Int) -> Bool {
  any period in periods { period.covers(week, day, minute) }
}
