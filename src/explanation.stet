// Narrows a problem that has no timetable down to a conflict in which every item matters.
//
// It tries each item in turn. If the rest still don't fit without it, it's dropped. Otherwise it's
// needed, and stays so, since dropping more items later can only make the rest easier to fit.
import ./problem { Item, Problem }
import ./search { Search }

pub type Explanation {
  // the search of the fewest items so far that has ended with no timetable
  pub readonly failed: Search,
  needed: List<Item> = [],
  trial: Trial? = none,
}
  claim not @failed.problem.can_fit(@failed.items)
  claim every item in @needed { @failed.problem.can_fit_without(@failed.items, item) }
  claim if @trial is some(trial) {
    identical(trial.search.problem, @failed.problem)
      and trial.search.items == @failed.items.filter(item => item != trial.without)
      and not trial.search.has_found
      and @failed.items.has(trial.without)
      and not @needed.has(trial.without)
  }

// A search of the conflict's other items.
data Trial { without: Item, search: Search }

// The most steps that it can still take: those of the trial that's under way, and those of a whole
// trial for each item after that.
pub spec fn Explanation.steps_left(self) -> Int {
  claim result >= 0

  untried = @failed.items.count(item => not @needed.has(item))
  if @trial is some(trial) {
    trial.search.steps_left() + 1 + max(untried - 1, 0) * max_trial_steps(@failed.problem.value)
  } else {
    untried * max_trial_steps(@failed.problem.value)
  }
}

pub spec fn max_trial_steps(problem: Problem) -> Int {
  claim result >= 0

  search.max_search_steps(problem) + 2
}

pub fn Explanation.new(take failed: Search) -> Explanation {
  require failed.is_finished(), not failed.has_found
  claim identical(result.failed, failed)
  claim result.steps_left() == failed.items.size * max_trial_steps(failed.problem.value)

  Explanation { failed }
}

// Returns items that don't fit together. It may have more than it needs until it's finished.
pub fn Explanation.conflict(self) -> [Item] {
  claim result == @failed.items and not @failed.problem.can_fit(result)

  @failed.items
}

pub fn Explanation.is_finished(self) -> Bool {
  claim if result { @failed.problem.is_minimal_conflict(@failed.items) }

  @failed.items.all(item => @needed.has(item))
}

pub fn Explanation.step_cost(self) -> Int {
  if @trial is some(trial) {
    trial.search.step_cost()
  } else {
    search.start_cost(@failed.problem.value, @failed.items)
  }
}

pub fn Explanation.step(edit self) {
  claim identical(@failed.problem, old @failed.problem)
  claim every item in @failed.items { (old @failed.items).has(item) }
  claim if not (old self).is_finished() { @steps_left() < (old self).steps_left() }

  var trial = @trial.take() else {
    suspects = @failed.items.filter(item => not @needed.has(item))
    without = suspects.min_by(item => suspicion(@failed, item)) else return
    others = @failed.items.filter(item => item != without)
    @trial = Trial { without, search: Search(@failed.problem, others) }
    return
  }

  if trial.search.step() is not none {
    @needed.push(trial.without)
  } else if trial.search.is_finished() {
    prove every item in @needed { @failed.problem.can_fit_without(trial.search.items, item) } by {
      problem.fewer_items_fit(
        @failed.problem.value,
        @failed.items.filter(other => other != item),
        trial.search.items.filter(other => other != item),
      )
    }

    @failed = take trial.search
  } else {
    @trial = trial
  }
}

// The least suspicious item is tried first. That keeps the conflict that the search ran into, and
// doesn't trade it for one that may be larger or far harder to confirm. Dead ends aren't counted
// for restrictions, which come after the courses that had no part in any. Full sections come last,
// since there can be many, and each trial is then of the fewest courses.
fn suspicion(failed: Search, item: Item) -> (Int, Int) {
  course = match item {
    :course(at) => at
    :restriction(_) => return (1, 0)
    :full(_) => return (3, 0)
  }

  var dead_ends = 0
  for class, required in failed.problem.classes {
    if required.course == course { dead_ends += failed.dead_ends[class] }
  }

  if dead_ends == 0 { (0, 0) } else { (2, dead_ends) }
}
