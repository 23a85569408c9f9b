// When and where a class meets, and the rule for when two meetings clash.
import json { Json }

pub type Day = mon | tue | wed | thu | fri | sat | sun
pub Day is Json

// ## Times of day

pub const day_minutes = 24 * 60

// Minutes since midnight. It's written as "09:30", and "24:00" is the end of the day.
pub data Time { minutes: Int where 0 <= it <= day_minutes }

pub Time is Shown {
  fn text(self) -> Text {
    "{(@minutes / 60).zero_pad(2)}:{(@minutes % 60).zero_pad(2)}"
  }
}

pub Time is FromText {
  misfit = "must be a time from 00:00 to 24:00"

  fn read(text: Str) -> Time? {
    if text.size != 5 or text[2] != ':' { return none }
    hour = try text[..2].parse_digits(10)
    minute = try text[3..].parse_digits(10)
    if hour > 24 or minute > 59 or (hour == 24 and minute > 0) { return none }
    Time { minutes: Int(hour * 60 + minute) }
  }
}

// ## Weeks

pub const last_week = 53

// A set of teaching weeks, in which bit n stands for week n. It's written as "1-6,8,10-13".
pub data Weeks { bits: u64 where it != 0 }

pub const every_week: Weeks = Weeks { bits: (1 << (last_week + 1)) - 2 }

pub fn Weeks.has(self, week: Int) -> Bool { 0 <= week < 64 and ((@bits >> week) & 1) == 1 }

pub fn Weeks.union(self, other: Weeks) -> Weeks {
  claim every week: Int { result.has(week) == (@has(week) or other.has(week)) }

  Weeks { bits: @bits | other.bits }
}

pub fn Weeks.has_any(self, other: Weeks) -> Bool {
  claim result == any week in 0..64 { @has(week) and other.has(week) }

  (@bits & other.bits) != 0
}

// Returns true if `other` has the week after one of these.
fn Weeks.has_any_before(self, other: Weeks) -> Bool {
  claim result == any week in 0..64 { @has(week) and other.has(week + 1) }

  (@bits & (other.bits >> 1)) != 0
}

pub Weeks is Shown {
  fn text(self) -> Text {
    var runs = List<Text>(), first = 0
    for week in 1..=last_week {
      if not @has(week) { continue }
      if not @has(week - 1) { first = week }
      if not @has(week + 1) {
        runs.push(if first == week { "{week}" } else { "{first}-{week}" })
      }
    }

    runs.join(",")
  }
}

pub Weeks is FromText {
  misfit = "must list weeks from 1 to 53, as in 1-6,8"

  fn read(text: Str) -> Weeks? {
    var bits: u64 = 0
    for run in text.split(',') {
      (before, after) = run.cut('-')
      first = try before.parse_digits(10)
      last = try (after else before).parse_digits(10)
      if not (1 <= first <= last <= last_week) { return none }
      for week in first..=last { bits |= u64(1) << week }
    }

    Weeks { bits }
  }
}

// ## Clashes

// The same hours on one day of some weeks. It includes its start, but not its end.
pub data Period { day: Day, start: Time, end: Time, weeks: Weeks } where start.minutes < end.minutes

spec fn Period.is_during(self, minute: Int) -> Bool { @start.minutes <= minute < @end.minutes }

pub spec fn Period.is_on(self, week: Int, day: Day) -> Bool { @day == day and @weeks.has(week) }

pub spec fn Period.covers(self, week: Int, day: Day, minute: Int) -> Bool {
  @is_on(week, day) and @is_during(minute)
}

pub fn Period.overlaps(self, other: Period) -> Bool {
  claim result
    == (@day == other.day
      and any week in 0..64 { @weeks.has(week) and other.weeks.has(week) }
      and any minute in 0..day_minutes { @is_during(minute) and other.is_during(minute) })

  share_hours = @start.minutes < other.end.minutes and other.start.minutes < @end.minutes
  spec later_start = max(@start.minutes, other.start.minutes)
  prove if share_hours { @is_during(later_start) and other.is_during(later_start) }
  share_hours and @shares_a_date(other)
}

fn Period.shares_a_date(self, other: Period) -> Bool {
  @day == other.day and @weeks.has_any(other.weeks)
}

// Returns true if `other` is ever held on the day after this is. Weeks run from Monday to Sunday.
fn Period.is_on_eve_of(self, other: Period) -> Bool {
  if @day == :sun {
    return other.day == :mon and @weeks.has_any_before(other.weeks)
  }

  Int(other.day) == Int(@day) + 1 and @weeks.has_any(other.weeks)
}

pub const max_campuses = 64

// A position in the catalog's list of campuses.
pub type Campus = Int where 0 <= it < max_campuses

pub data Meeting { period: Period, campus: Campus }

// `minutes[from][to]` is how long the walk from one campus to another takes.
pub data Walks { minutes: [[u16; max_campuses]; max_campuses] = [[0; max_campuses]; max_campuses] }

// Returns true if nobody could attend both meetings in full.
pub fn Walks.clash(self, a: Meeting, b: Meeting) -> Bool {
  claim result == @clash(b, a)

  // Meetings that are allowed together never put a student in two places at once.
  claim if not result { not a.period.overlaps(b.period) }

  // On one day, they clash exactly if the walk from the earlier one is longer than the gap.
  claim if a.period.day == b.period.day and a.period.start.minutes <= b.period.start.minutes {
    result
      == (any week in 0..64 { a.period.weeks.has(week) and b.period.weeks.has(week) }
        and @minutes[a.campus][b.campus] > b.period.start.minutes - a.period.end.minutes)
  }

  if a.period.day != b.period.day { return @is_late_overnight(a, b) or @is_late_overnight(b, a) }
  a.period.shares_a_date(b.period) and not @is_on_time(a, b) and not @is_on_time(b, a)
}

fn Walks.is_on_time(self, from: Meeting, to: Meeting) -> Bool {
  @arrival(from, to) <= to.period.start.minutes
}

// A walk takes a day at most, so it can't run into any day but the next.
fn Walks.is_late_overnight(self, from: Meeting, to: Meeting) -> Bool {
  @arrival(from, to) > day_minutes + to.period.start.minutes and from.period.is_on_eve_of(to.period)
}

// When a student gets from one meeting to the other's campus, in minutes since that day began.
fn Walks.arrival(self, from: Meeting, to: Meeting) -> Int {
  from.period.end.minutes + @minutes[from.campus][to.campus]
}
