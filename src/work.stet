// How much work a call may do, and estimates of what each part of a search costs.
//
// The unit is about one comparison of two meetings. Work is counted and not timed, so the same
// calls always get the same replies. Changing an estimate changes where searches are paused.
import ./branch { Branch }
import ./problem { Item, Picks, Problem }
import ./times

// This takes some 10 ms, which is how long a hard search holds up the call behind it.
pub const usual_per_call = 4_000_000

// The work that a call has left.
pub data Budget { left: Int where it >= 0 }

pub fn Budget.is_spent(self) -> Bool { @left == 0 }

// A step can't stop partway, so a call's last one may cost more than is left.
pub fn Budget.spend(edit self, cost: Size) { @left = max(@left - cost, 0) }

// ## Starting a search

const cost_per_section = 10  // to look for it among the full ones

// Estimates `Search.new` from above.
pub fn start_cost(problem: Problem, items: [Item]) -> Size {
  periods = problem.restrictions.sum(restriction => restriction.periods.size)
  slots = problem.classes.sum(required => {
    if items.has(:course(required.course)) { required.class.slots.size } else { 0 }
  })

  sections_to_check = problem.classes.sum(required => {
    has_full = items.any(item => item is :full(at) and problem.full[at].course == required.course)
    if has_full { required.class.slots.sum(slot => slot.sections.size) } else { 0 }
  })

  checking_slots = slots * (1 + periods * (1 + problem.most_meetings))
  finding_items = items.size * (items.size + problem.classes.size)
  checking_slots + finding_items + cost_per_section * sections_to_check
}

// ## Taking a step

const cost_per_class = 8  // to copy its slots

// Estimates `Search.step`, which copies the branch and compares one slot with all that are left.
pub fn step_cost(problem: Problem, branch: Branch) -> Size {
  slots = branch.choices.sum(choice => {
    if choice is :unsettled(options) { options.size } else { 0 }
  })

  cost_per_class * branch.choices.size + slots * (1 + problem.most_meetings.pow(2))
}

// ## Scoring a timetable

const cost_per_score = 100
const cost_per_scored_meeting = 10

// Estimates `Scorer.score`. On average, a meeting is compared with no more earlier ones than there
// are weeks.
pub fn score_cost(problem: Problem, picks: Picks) -> Size {
  proved require problem.has_every_class(picks)

  var meetings: Size = 0
  for class, pick in picks { meetings += problem.slots(class)[pick].meetings.size }
  cost_per_score + meetings * (cost_per_scored_meeting + min(meetings, times.last_week))
}

// ## Describing a timetable

const cost_per_shown_meeting = 200
const cost_per_list = 50  // of one class's sections, for one lecture
const cost_per_lab = 5    // in such a list
const cost_per_full = 30  // section of the call

// Estimates `timetable.describe` and writing out its JSON, which can be far more than the work of
// finding the timetable.
pub fn describe_cost(problem: Problem, picks: Picks) -> Size {
  proved require problem.has_every_class(picks)

  var total = problem.full.size * cost_per_full
  for index, course in problem.courses {
    first = problem.first_classes[index]
    lectures = course.classes[0].slots[picks[first]].sections.size
    for position, class in course.classes {
      slot = class.slots[picks[first + position]]
      labs = if position == 0 { 0 } else { slot.sections.size }
      total += slot.meetings.size * cost_per_shown_meeting
      total += lectures * (cost_per_list + labs * cost_per_lab)
    }
  }

  total
}
