// Narrows a problem that has no timetable down to a conflict in which every item matters.
//
// It tries each item in turn. If the rest still don't fit without it, it's dropped. Otherwise it's
// needed, and stays so, since dropping more items later can only make the rest easier to fit.
//
// Without an item of a plain clash, the rest may be very hard to decide. So a trial that takes long
// is put off until the other items have had theirs, by when most of them are usually gone.
import ./problem { Item, Problem }
import ./search { Search }
import ./work

// A trial may meet this many dead ends at first, and twice as many as the conflict took to find.
const first_patience = 256
const max_patience = 1 << 50

pub type Explanation {
  // the search of the fewest items so far that has ended with no timetable
  pub readonly failed: Search,
  untried: List<Item>,            // in the order of their turns
  stride: Size where it > 0 = 1,  // how many of those the next trial drops together
  patience: Int where 0 < it <= max_patience = first_patience,
  trial: Search? = none,
}
  claim not @failed.problem.can_fit(@failed.items)
  claim every item in @failed.items {
    @untried.has(item) or @failed.problem.can_fit_without(@failed.items, item)
  }
  claim if @trial is some(trial) {
    identical(trial.problem, @failed.problem)
      and @untried.size > 0
      and trial.items == @failed.items.filter(item => not @untried.first_items(@stride).has(item))
      and trial.is_complete
      and not trial.has_found
  }

// The most steps that it can still take: those of the trial that's under way, and those of each
// trial after that.
pub spec fn Explanation.steps_left(self) -> Int {
  claim result >= 0

  per_trial = max_trial_steps(@failed.problem.value)
  if @trial is some(trial) {
    trial.steps_left() + 1 + (@trials_left() - 1) * per_trial
  } else {
    @trials_left() * per_trial
  }
}

// Each trial decides an item, goes back to one item at a time or makes it more patient.
spec fn Explanation.trials_left(self) -> Int {
  2 * @untried.size + (if @stride > 1 { 1 } else { 0 }) + max_patience - @patience
}

spec fn max_trial_steps(problem: Problem) -> Int {
  claim result >= 0

  search.max_search_steps(problem) + 2
}

// The most steps that it can take to explain why this search failed.
pub spec fn max_steps(problem: Problem, items: [Item]) -> Int {
  claim result >= 0

  (2 * items.size + max_patience) * max_trial_steps(problem)
}

pub fn Explanation.new(take failed: Search) -> Explanation {
  require failed.is_finished(), not failed.has_found
  proved require failed.is_complete
  claim identical(result.failed, failed)
  claim result.steps_left() <= max_steps(failed.problem.value, failed.items)

  Explanation { untried: failed.items.sorted_by(item => suspicion(failed, item)), failed }
}

// Returns items that don't fit together. It may have more than it needs until it's finished.
pub fn Explanation.conflict(self) -> [Item] {
  claim result == @failed.items and not @failed.problem.can_fit(result)

  @failed.items
}

pub fn Explanation.is_finished(self) -> Bool {
  claim if result { @failed.problem.is_minimal_conflict(@failed.items) }

  @untried.is_empty()
}

pub fn Explanation.step_cost(self) -> Size {
  if @trial is some(trial) {
    trial.step_cost()
  } else {
    work.start_cost(@failed.problem.value, @failed.items)
  }
}

pub fn Explanation.step(edit self) {
  proved require not @is_finished()
  claim identical(@failed.problem, old @failed.problem)
  claim every item in @failed.items { (old @failed.items).has(item) }
  claim @steps_left() < (old self).steps_left()

  count = min(@stride, @untried.size)
  var trial = @trial.take() else {
    others = @failed.items.filter(item => not @untried.first_items(@stride).has(item))
    @trial = Search(@failed.problem, others)
    return
  }

  fits = trial.step() is not none
  if not fits and trial.is_finished() {
    prove every item in trial.items {
      if @failed.problem.can_fit_without(@failed.items, item) {
        @failed.problem.can_fit_without(trial.items, item)
      }
    } by {
      problem.fewer_items_fit(
        @failed.problem.value,
        @failed.items.filter(other => other != item),
        trial.items.filter(other => other != item),
      )
    }

    // Most items are usually innocent, so it drops ever more at once for as long as that works.
    @failed = take trial
    @untried.remove_range(0, count)
    @stride = 2 * count
  } else if not fits and not @is_overdue(trial) {
    @trial = trial
  } else if @stride > 1 {
    @stride = 1
  } else if fits {
    _ = @untried.remove(0)
  } else {
    // Its patience about doubles each time that all the items have had their turn.
    @untried.push(@untried.remove(0))
    @patience = min(@patience + @patience.ceil_div(@untried.size), max_patience)
  }
}

// Whether to give the trial up, for now. The last item has none to wait for.
fn Explanation.is_overdue(self, trial: Search) -> Bool {
  @untried.size > 1
    and @patience < max_patience
    and trial.dead_end_count > @patience + 2 * @failed.dead_end_count
}

// The least suspicious item is tried first. That keeps the conflict that the search ran into, and
// doesn't trade it for one that may be larger or far harder to confirm. Dead ends aren't counted
// for restrictions, which come after the courses that had no part in any. Full sections come last,
// since there can be many, and each trial is then of the fewest courses.
fn suspicion(failed: Search, item: Item) -> (Int, Int) {
  match item {
    :course(course) => {
      dead_ends = dead_ends_in(failed, course)
      if dead_ends == 0 { (0, 0) } else { (2, dead_ends) }
    }
    :restriction(_) => (1, 0)
    :full(at) => (3, dead_ends_in(failed, failed.problem.full[at].course))
  }
}

fn dead_ends_in(failed: Search, course: Size) -> Int {
  var dead_ends = 0
  for class, required in failed.problem.classes {
    if required.course == course { dead_ends += failed.dead_ends[class] }
  }

  dead_ends
}
