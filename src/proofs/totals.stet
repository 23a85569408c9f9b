// Shows that adding up meetings a week's pattern at a time gives each goal's total over the term.
part of goals

const term_minutes = 64 * 7 * day_minutes

spec fn has_week(bits: u64, week: Int) -> Bool { 0 <= week < 64 and ((bits >> week) & 1) == 1 }

proof fn ones_are_weeks(bits: u64) {
  claim bits.count_ones() == range_list(0, 64).count(week => has_week(bits, week))
}

// ## Counting

proof fn counts_add_up(xs: [Int], whole: fn(Int) -> Bool, a: fn(Int) -> Bool, b: fn(Int) -> Bool) {
  require every x in xs { whole(x) == (a(x) or b(x)) and not (a(x) and b(x)) }
  claim xs.count(whole) == xs.count(a) + xs.count(b)
}

proof fn sums_add_up(xs: [Int], whole: fn(Int) -> Int, a: fn(Int) -> Int, b: fn(Int) -> Int) {
  require every x in xs { whole(x) == a(x) + b(x) }
  claim xs.sum(whole) == xs.sum(a) + xs.sum(b)
}

proof fn count_between(size: Int, from: Int, to: Int) {
  require 0 <= from <= to, 0 <= size
  claim range_list(0, size).count(x => from <= x < to) == min(to, size) - min(from, size)
}

proof fn sum_splits(
  xs: [Int],
  whole: fn(Int) -> Int,
  rest: fn(Int) -> Int,
  has: fn(Int) -> Bool,
  each: Int,
) {
  require every x in xs {
    whole(x) == rest(x) + if has(x) { each } else { 0 }
  }

  claim xs.sum(whole) == xs.sum(rest) + xs.count(has) * each
}

proof fn totals_are_small(goal: Goal, meetings: [Meeting], avoid: [Period]) {
  claim 0 <= total(goal, meetings, avoid) <= term_minutes
  claim if meetings.size == 0 { total(goal, meetings, avoid) == 0 }

  prove every week in 0..64 {
    0 <= Day.all.sum(day => on_date(goal, meetings, avoid, week, day)) <= 7 * day_minutes
  }

  if meetings.size == 0 {
    prove every week in 0..64 {
      every day: Day { on_date(goal, meetings, avoid, week, day) == 0 }
    } by {
      count_range(
        range_list(0, day_minutes),
        minute => counts(goal, meetings, avoid, week, day, minute),
      )
    }
  }
}

// ## One more meeting

// Whether the meetings are in order, and each has ended when a later one on its date starts.
spec fn are_in_order(meetings: [Meeting]) -> Bool {
  every j, later in meetings {
    every i in 0..j { precedes(meetings[i], later) }
  }
}

spec fn precedes(a: Meeting, b: Meeting) -> Bool {
  Int(a.period.day) <= Int(b.period.day) and every week in 0..64 {
    if a.period.is_on(week, b.period.day) and b.period.weeks.has(week) {
      a.period.end.minutes <= b.period.start.minutes
    }
  }
}

spec fn comes_last(earlier: [Meeting], meeting: Meeting) -> Bool {
  are_in_order(earlier) and every before in earlier { precedes(before, meeting) }
}

spec fn last_on(meetings: [Meeting], week: Int, day: Day) -> Meeting? {
  meetings.last_where(meeting => meeting.period.is_on(week, day))
}

// What a meeting that comes last adds in one of its weeks, to each goal but `avoided`.
spec fn added_in(goal: Goal, earlier: [Meeting], meeting: Meeting, week: Int) -> Int {
  opaque

  claim 0 <= result <= day_minutes

  before = last_on(earlier, week, meeting.period.day) else return Int(goal is :days)
  match goal {
    :gaps => max(meeting.period.start.minutes - before.period.end.minutes, 0)
    :walks => Int(before.campus != meeting.campus)
    :days | :avoided => 0
  }
}

spec fn added(goal: Goal, earlier: [Meeting], meeting: Meeting, weeks: u64) -> Int {
  opaque

  claim 0 <= result <= 64 * day_minutes

  range_list(0, 64).sum(week => added_if(goal, earlier, meeting, weeks, week))
}

spec fn added_if(goal: Goal, earlier: [Meeting], meeting: Meeting, weeks: u64, week: Int) -> Int {
  if has_week(weeks, week) { added_in(goal, earlier, meeting, week) } else { 0 }
}

spec fn avoided_on(meeting: Meeting, avoid: [Period], week: Int) -> Int {
  opaque

  claim result >= 0

  day = meeting.period.day
  range_list(0, day_minutes).count(
    minute => meeting.period.covers(week, day, minute) and is_covered(avoid, week, day, minute)
  )
}

spec fn avoided_by(meeting: Meeting, avoid: [Period]) -> Int {
  opaque

  claim result >= 0

  range_list(0, 64).sum(week => avoided_on(meeting, avoid, week))
}

spec fn avoided_in(meetings: [Meeting], avoid: [Period]) -> Int {
  meetings.sum(meeting => avoided_by(meeting, avoid))
}

// Whether the goal counts this minute of one of the meeting's dates only because of that meeting.
spec fn is_new(
  goal: Goal,
  earlier: [Meeting],
  meeting: Meeting,
  avoid: [Period],
  week: Int,
  minute: Int,
) -> Bool {
  Period { day, start, .. } = meeting.period
  before = last_on(earlier, week, day)
  match goal {
    :days => before is none and minute == 0
    :gaps => before is some(last) and last.period.end.minutes <= minute < start.minutes
    :walks => before is some(last) and last.campus != meeting.campus and minute == start.minutes
    :avoided => meeting.period.covers(week, day, minute) and is_covered(avoid, week, day, minute)
  }
}

proof fn last_is_latest(meetings: [Meeting], week: Int, day: Day) {
  require are_in_order(meetings)
  claim if last_on(meetings, week, day) is some(last) {
    meetings.has(last) and last.period.is_on(week, day) and every other in meetings {
      if other.period.is_on(week, day) {
        other == last or other.period.end.minutes <= last.period.start.minutes
      }
    }
  } else {
    every other in meetings { not other.period.is_on(week, day) }
  }
}

proof fn minute_gains(
  goal: Goal,
  earlier: [Meeting],
  meeting: Meeting,
  avoid: [Period],
  week: Int,
  minute: Int,
) {
  require comes_last(earlier, meeting), meeting.period.weeks.has(week)

  spec day = meeting.period.day
  spec was_counted = counts(goal, earlier, avoid, week, day, minute)
  spec is_added = is_new(goal, earlier, meeting, avoid, week, minute)
  claim counts(goal, earlier + [meeting], avoid, week, day, minute)
      == (was_counted or is_added) by {
    cases goal
  }

  claim not (was_counted and is_added) by { cases goal }

  last_is_latest(earlier, week, day)
  prove every other in earlier {
    if other.period.is_on(week, day) { other.period.end.minutes <= meeting.period.start.minutes }
  }

  prove (earlier + [meeting]).has(meeting)
  prove every other in earlier { (earlier + [meeting]).has(other) }
}

proof fn date_gains(goal: Goal, earlier: [Meeting], meeting: Meeting, avoid: [Period], week: Int) {
  require comes_last(earlier, meeting), meeting.period.weeks.has(week)

  spec day = meeting.period.day
  claim on_date(goal, earlier + [meeting], avoid, week, day)
    == on_date(goal, earlier, avoid, week, day)
      + if goal is :avoided {
        avoided_on(meeting, avoid, week)
      } else {
        added_in(goal, earlier, meeting, week)
      }

  spec minutes = range_list(0, day_minutes)
  prove every minute in minutes {
    was_counted = counts(goal, earlier, avoid, week, day, minute)
    is_added = is_new(goal, earlier, meeting, avoid, week, minute)
    counts(goal, earlier + [meeting], avoid, week, day, minute) == (was_counted or is_added)
      and not (was_counted and is_added)
  } by {
    minute_gains(goal, earlier, meeting, avoid, week, minute)
  }

  counts_add_up(
    minutes,
    minute => counts(goal, earlier + [meeting], avoid, week, day, minute),
    minute => counts(goal, earlier, avoid, week, day, minute),
    minute => is_new(goal, earlier, meeting, avoid, week, minute),
  )
  new_minutes_are_added(goal, earlier, meeting, avoid, week)
}

proof fn new_minutes_are_added(
  goal: Goal,
  earlier: [Meeting],
  meeting: Meeting,
  avoid: [Period],
  week: Int,
) {
  require comes_last(earlier, meeting), meeting.period.weeks.has(week)

  spec minutes = range_list(0, day_minutes)
  claim minutes.count(minute => is_new(goal, earlier, meeting, avoid, week, minute))
    == if goal is :avoided {
      avoided_on(meeting, avoid, week)
    } else {
      added_in(goal, earlier, meeting, week)
    }

  if goal is not :avoided {
    last_is_latest(earlier, week, meeting.period.day)
    spec size = added_in(goal, earlier, meeting, week)
    spec start = meeting.period.start.minutes
    spec from = if goal is :days { 0 } else if goal is :gaps { start - size } else { start }
    count_same(
      minutes,
      minute => is_new(goal, earlier, meeting, avoid, week, minute),
      x => from <= x < from + size,
    )
    count_between(day_minutes, from, from + size)
  }
}

// A date's total depends only on which meetings are on it.
proof fn same_meetings_count_alike(
  goal: Goal,
  a: [Meeting],
  b: [Meeting],
  avoid: [Period],
  week: Int,
  day: Day,
) {
  require every meeting in a {
    if meeting.period.is_on(week, day) { b.has(meeting) }
  }

  require every meeting in b {
    if meeting.period.is_on(week, day) { a.has(meeting) }
  }

  claim on_date(goal, a, avoid, week, day) == on_date(goal, b, avoid, week, day)

  prove every minute in 0..day_minutes {
    counts(goal, a, avoid, week, day, minute) == counts(goal, b, avoid, week, day, minute)
  }
}

proof fn total_gains(goal: Goal, earlier: [Meeting], meeting: Meeting, avoid: [Period]) {
  require comes_last(earlier, meeting)

  spec weeks = meeting.period.weeks.bits
  claim total(goal, earlier + [meeting], avoid)
    == total(goal, earlier, avoid)
      + if goal is :avoided {
        avoided_by(meeting, avoid)
      } else {
        added(goal, earlier, meeting, weeks)
      }

  prove every week in 0..64 {
    Day.all.sum(day => on_date(goal, earlier + [meeting], avoid, week, day))
      == Day.all.sum(day => on_date(goal, earlier, avoid, week, day))
        + if goal is :avoided {
          avoided_on(meeting, avoid, week)
        } else {
          added_if(goal, earlier, meeting, weeks, week)
        }
  } by {
    prove every day: Day {
      meeting.period.is_on(week, day)
        or on_date(goal, earlier + [meeting], avoid, week, day)
          == on_date(goal, earlier, avoid, week, day)
    } by {
      if not meeting.period.is_on(week, day) {
        same_meetings_count_alike(goal, earlier + [meeting], earlier, avoid, week, day)
      }
    }

    if meeting.period.weeks.has(week) {
      date_gains(goal, earlier, meeting, avoid, week)
    } else {
      prove avoided_on(meeting, avoid, week) == 0
    }
  }

  // Only `avoided` gains the same whatever came before the meeting.
  prove if goal is :avoided {
    total(goal, earlier + [meeting], avoid)
      == total(goal, earlier, avoid) + avoided_by(meeting, avoid)
  }

  prove if goal is not :avoided {
    total(goal, earlier + [meeting], avoid)
      == total(goal, earlier, avoid) + added(goal, earlier, meeting, weeks)
  } by {
    sums_add_up(
      range_list(0, 64),
      week => Day.all.sum(day => on_date(goal, earlier + [meeting], avoid, week, day)),
      week => Day.all.sum(day => on_date(goal, earlier, avoid, week, day)),
      week => added_if(goal, earlier, meeting, weeks, week),
    )
  }
}

// ## All of a meeting's weeks at once

// Whether `weeks` are those of the meeting's in which none of `others` is on its date.
spec fn follows_none(others: [Meeting], meeting: Meeting, weeks: u64) -> Bool {
  every week in 0..64 {
    if has_week(weeks, week) {
      meeting.period.weeks.has(week)
        and every other in others { not other.period.is_on(week, meeting.period.day) }
    }
  }
}

proof fn following_adds(earlier: [Meeting], at: Int, meeting: Meeting, weeks: u64) {
  require comes_last(earlier, meeting),
    0 <= at < earlier.size,
    earlier[at].period.day == meeting.period.day
  require follows_none(earlier[at + 1..], meeting, weeks)

  spec before = earlier[at]
  spec shared = weeks & before.period.weeks.bits
  spec rest = weeks & ~before.period.weeks.bits
  spec gap = meeting.period.start.minutes - before.period.end.minutes
  claim follows_none(earlier[at..], meeting, rest)
  claim added(:days, earlier, meeting, weeks) == added(:days, earlier, meeting, rest)
  claim added(:gaps, earlier, meeting, weeks)
    == added(:gaps, earlier, meeting, rest) + shared.count_ones() * gap
  claim added(:walks, earlier, meeting, weeks)
    == added(:walks, earlier, meeting, rest)
      + if before.campus != meeting.campus { shared.count_ones() } else { 0 }

  prove every week in 0..64 {
    if has_week(shared, week) {
      last_on(earlier, week, meeting.period.day) == some(before) and gap >= 0
    }
  }

  weeks_add_alike(:days, earlier, meeting, weeks, shared, rest, 0)
  weeks_add_alike(:gaps, earlier, meeting, weeks, shared, rest, gap)
  weeks_add_alike(
    :walks,
    earlier,
    meeting,
    weeks,
    shared,
    rest,
    Int(before.campus != meeting.campus),
  )
}

proof fn weeks_add_alike(
  goal: Goal,
  earlier: [Meeting],
  meeting: Meeting,
  weeks: u64,
  alike: u64,
  rest: u64,
  each: Int,
) {
  require every week in 0..64 {
    has_week(weeks, week) == (has_week(alike, week) or has_week(rest, week))
      and if has_week(alike, week) {
        not has_week(rest, week) and added_in(goal, earlier, meeting, week) == each
      }
  }

  claim added(goal, earlier, meeting, weeks)
    == added(goal, earlier, meeting, rest) + alike.count_ones() * each

  ones_are_weeks(alike)
  sum_splits(
    range_list(0, 64),
    week => added_if(goal, earlier, meeting, weeks, week),
    week => added_if(goal, earlier, meeting, rest, week),
    week => has_week(alike, week),
    each,
  )
}

proof fn beginning_adds(earlier: [Meeting], meeting: Meeting, weeks: u64) {
  require follows_none(earlier, meeting, weeks)
  claim added(:days, earlier, meeting, weeks) == weeks.count_ones()
  claim added(:gaps, earlier, meeting, weeks) == 0 and added(:walks, earlier, meeting, weeks) == 0

  prove every goal: Goal { added(goal, earlier, meeting, 0) == 0 }

  weeks_add_alike(:days, earlier, meeting, weeks, weeks, 0, 1)
  weeks_add_alike(:gaps, earlier, meeting, weeks, weeks, 0, 0)
  weeks_add_alike(:walks, earlier, meeting, weeks, weeks, 0, 0)
}

// ## A whole timetable

spec fn never_overlap(meetings: [Meeting]) -> Bool {
  opaque
  every i, a in meetings {
    every j, b in meetings { i == j or not a.period.overlaps(b.period) }
  }
}

proof fn meetings_never_overlap(wanted: Problem, picks: [Size]) {
  require wanted.can_attend_each_slot(), wanted.can_attend_all(picks)
  claim never_overlap(wanted.meetings_in(picks))

  if picks.last() is some(last) {
    spec class = picks.size - 1
    meetings_never_overlap(wanted, picks[..class])
    prove catalog.never_clash(wanted.walks.value, wanted.meetings_of(class, last))
    prove never_overlap(wanted.meetings_of(class, last))
    prove every a in wanted.meetings_in(picks[..class]) {
      every b in wanted.meetings_of(class, last) {
        not wanted.walks.clash(a, b) and not wanted.walks.clash(b, a)
      }
    }
  }
}

spec fn Totals.are_for(self, meetings: [Meeting], avoid: [Period]) -> Bool {
  @days == total(:days, meetings, avoid)
    and @gaps == total(:gaps, meetings, avoid)
    and @walks == total(:walks, meetings, avoid)
}

proof fn next_meeting_adds(meetings: [Meeting], index: Int, avoid: [Period]) {
  require are_in_order(meetings), 0 <= index < meetings.size

  spec earlier = meetings[..index]
  spec meeting = meetings[index]
  claim comes_last(earlier, meeting)
  claim every goal: Goal { 0 <= total(goal, earlier, avoid) <= term_minutes } by {
    totals_are_small(goal, earlier, avoid)
  }

  claim every goal: Goal {
    total(goal, meetings[..index + 1], avoid)
      == total(goal, earlier, avoid)
        + if goal is :avoided {
          avoided_by(meeting, avoid)
        } else {
          added(goal, earlier, meeting, meeting.period.weeks.bits)
        }
  } by {
    total_gains(goal, earlier, meeting, avoid)
  }
}

proof fn avoided_minutes_add_up(meetings: [Meeting], size: Int, avoid: [Period]) {
  require are_in_order(meetings), 0 <= size <= meetings.size
  claim total(:avoided, meetings[..size], avoid) == avoided_in(meetings[..size], avoid)

  if size == 0 {
    totals_are_small(:avoided, meetings[..0], avoid)
  } else {
    avoided_minutes_add_up(meetings, size - 1, avoid)
    next_meeting_adds(meetings, size - 1, avoid)
  }
}

proof fn sorting_keeps_totals(sorted: [Meeting], meetings: [Meeting], avoid: [Period]) {
  require is_permutation(sorted, meetings), never_overlap(meetings)
  require sorted.sorted((a, b) => minute_of_week(a) < minute_of_week(b))
  claim are_in_order(sorted)
  claim every goal: Goal { total(goal, sorted[..0], avoid) == 0 } by {
    totals_are_small(goal, sorted[..0], avoid)
  }

  claim every goal: Goal { total(goal, sorted, avoid) == total(goal, meetings, avoid) }
  claim total(:avoided, meetings, avoid) == avoided_in(meetings, avoid) <= term_minutes

  prove every goal: Goal { total(goal, sorted, avoid) == total(goal, meetings, avoid) } by {
    prove every week in 0..64 {
      every day: Day {
        on_date(goal, sorted, avoid, week, day) == on_date(goal, meetings, avoid, week, day)
      }
    } by {
      same_meetings_count_alike(goal, sorted, meetings, avoid, week, day)
    }
  }

  totals_are_small(:avoided, meetings, avoid)
  avoided_minutes_add_up(sorted, sorted.size, avoid)
}

proof fn first_classes_avoid_less(wanted: Problem, picks: [Size], count: Int, avoid: [Period]) {
  require 0 <= count <= picks.size
  claim 0
    <= avoided_in(wanted.meetings_in(picks[..count]), avoid)
    <= avoided_in(wanted.meetings_in(picks), avoid)

  if count < picks.size {
    first_classes_avoid_less(wanted, picks[..picks.size - 1], count, avoid)
  }
}

// ## The calendar of hours to avoid

spec fn Calendar.has(self, week: Int, day: Day, minute: Int) -> Bool {
  0 <= minute < day_minutes and has_week(@weeks[Int(day)][minute], week)
}

spec fn Calendar.shows(self, periods: [Period]) -> Bool {
  every day: Day {
    every minute in 0..day_minutes {
      every week in 0..64 {
        @has(week, day, minute) == is_covered(periods, week, day, minute)
      }
    }
  }
}

// On how many of the meeting's dates this minute is covered.
spec fn Calendar.dates(self, meeting: Meeting, minute: Int) -> Int {
  if not (0 <= minute < day_minutes) { return 0 }
  (@weeks[Int(meeting.period.day)][minute] & meeting.period.weeks.bits).count_ones()
}

spec fn Calendar.covered(self, meeting: Meeting) -> Int {
  range_list(meeting.period.start.minutes, meeting.period.end.minutes)
    .sum(minute => @dates(meeting, minute))
}

spec fn is_avoided(meeting: Meeting, avoid: [Period], week: Int, minute: Int) -> Bool {
  meeting.period.covers(week, meeting.period.day, minute)
    and is_covered(avoid, week, meeting.period.day, minute)
}

proof fn count_is_sum(xs: [Int], has: fn(Int) -> Bool) {
  claim xs.count(has) == xs.sum(x => Int(has(x)))
}

proof fn sum_between(size: Int, from: Int, to: Int, f: fn(Int) -> Int, g: fn(Int) -> Int) {
  require 0 <= from <= to <= size
  require every x in 0..size {
    f(x) == if from <= x < to { g(x) } else { 0 }
  }

  claim range_list(0, size).sum(f) == range_list(from, to).sum(g)

  range_list_join(0, from, size)
  range_list_join(from, to, size)
}

proof fn calendar_counts_minutes(calendar: Calendar, avoid: [Period], meeting: Meeting) {
  require calendar.shows(avoid)
  claim calendar.covered(meeting) == avoided_by(meeting, avoid)

  Period { day, start, end, weeks } = meeting.period
  spec all_weeks = range_list(0, 64)
  spec minutes = range_list(0, day_minutes)
  prove every week in all_weeks {
    avoided_on(meeting, avoid, week)
      == minutes.sum(minute => Int(is_avoided(meeting, avoid, week, minute)))
  } by {
    count_is_sum(minutes, minute => is_avoided(meeting, avoid, week, minute))
  }

  prove every minute in 0..day_minutes {
    all_weeks.sum(week => Int(is_avoided(meeting, avoid, week, minute)))
      == if start.minutes <= minute < end.minutes { calendar.dates(meeting, minute) } else { 0 }
  } by {
    count_is_sum(all_weeks, week => is_avoided(meeting, avoid, week, minute))
    if start.minutes <= minute < end.minutes {
      spec shared = calendar.weeks[Int(day)][minute] & weeks.bits
      ones_are_weeks(shared)
      count_same(
        all_weeks,
        week => is_avoided(meeting, avoid, week, minute),
        week => has_week(shared, week),
      )
    }
  }

  sum_by_rows_or_columns(
    all_weeks,
    minutes,
    (week, minute) => Int(is_avoided(meeting, avoid, week, minute)),
    week => avoided_on(meeting, avoid, week),
    minute => all_weeks.sum(week => Int(is_avoided(meeting, avoid, week, minute))),
  )
  sum_between(
    day_minutes,
    start.minutes,
    end.minutes,
    minute => all_weeks.sum(week => Int(is_avoided(meeting, avoid, week, minute))),
    minute => calendar.dates(meeting, minute),
  )
}
