// What a student may prefer, and a timetable's score by each of those goals.
import json { Json }
import ./problem { Problem }
import ./times { Day, Meeting, Period, day_minutes }

pub type Goal =
  | days     // the dates with a meeting
  | gaps     // the minutes between meetings on one date
  | walks    // the meetings on another campus than the one before them on their date
  | avoided  // the minutes of class in hours that the student would rather keep free

pub Goal is Json

// A total over the whole term for each of a student's goals, in their order. Lower is better, so
// `<` says which of two timetables they prefer.
pub type Score = List<Int>

pub type Scorer {
  pub readonly problem: Frozen<Problem>,
  pub readonly goals: List<Goal>,
  avoided: List<List<Int>>,  // the minutes of each slot of each class
}

pub fn Scorer.new(
  take problem: Frozen<Problem>,
  take goals: List<Goal>,
  avoid: [Period],
) -> Scorer {
  calendar = Calendar.of(avoid)
  avoided = problem.classes.map(required => {
    required.class.slots.map(slot => slot.meetings.sum(meeting => calendar.minutes_in(meeting)))
  })

  Scorer { problem, goals, avoided }
}

// `slots` has the position of each class's slot, in a timetable that fits.
pub fn Scorer.score(self, slots: [Size]) -> Score {
  var meetings = List<Meeting>(), avoided = 0
  for class, slot in slots {
    meetings.extend(@problem.slots(class)[slot].meetings)
    avoided += @avoided[class][slot]
  }

  meetings.sort_by_int(meeting => minute_of_week(meeting))
  var totals = Totals {}
  for index, meeting in meetings { totals.add(meetings[..index], meeting) }

  @goals.map(goal => match goal {
    :days => totals.days
    :gaps => totals.gaps
    :walks => totals.walks
    :avoided => avoided
  })
}

// What scoring a timetable takes, in the units of `Search.step_cost`.
const cost_per_score = 100
const cost_per_meeting = 10

// Estimates the work of `score`. On average, a meeting is compared with no more earlier ones than
// there are weeks.
pub fn Scorer.cost(self, slots: [Size]) -> Size {
  var meetings: Size = 0
  for class, slot in slots { meetings += @problem.slots(class)[slot].meetings.size }
  cost_per_score + meetings * (cost_per_meeting + min(meetings, times.last_week))
}

fn minute_of_week(meeting: Meeting) -> Int {
  Int(meeting.period.day) * day_minutes + meeting.period.start.minutes
}

data Totals { days: Int = 0, gaps: Int = 0, walks: Int = 0 }

// Adds a meeting in all of its weeks at once. `earlier` has those that start before it, in order.
// Which of them it follows can differ from week to week, and it begins the day in the weeks when it
// follows none.
fn Totals.add(edit self, earlier: [Meeting], meeting: Meeting) {
  var weeks_left = meeting.period.weeks.bits
  for before in reverse earlier {
    if weeks_left == 0 or before.period.day != meeting.period.day { break }

    dates = (weeks_left & before.period.weeks.bits).count_ones()
    @gaps += dates * (meeting.period.start.minutes - before.period.end.minutes)
    if before.campus != meeting.campus { @walks += dates }
    weeks_left &= ~before.period.weeks.bits
  }

  @days += weeks_left.count_ones()
}

// For each minute of each day, the bits of the weeks when some period covers it.
data Calendar { weeks: [[u64; day_minutes]; 7] = [[0; day_minutes]; 7] }

fn Calendar.of(periods: [Period]) -> Calendar {
  var calendar = Calendar {}
  for period in periods {
    for minute in period.start.minutes..period.end.minutes {
      calendar.weeks[Int(period.day)][minute] |= period.weeks.bits
    }
  }

  calendar
}

// Returns how many of the meeting's minutes are covered, over the whole term.
fn Calendar.minutes_in(self, meeting: Meeting) -> Int {
  Period { day, start, end, weeks } = meeting.period
  @weeks[Int(day)][start.minutes..end.minutes].sum(covered => (covered & weeks.bits).count_ones())
}
