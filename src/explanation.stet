// Narrows a problem that has no timetable down to a conflict in which every item matters.
//
// Each trial searches without some of the items. If the rest still don't fit, those are innocent
// and are dropped. If they do fit without just one, that one is needed, and stays so, since
// dropping more items later can only make the rest easier to fit.
//
// Most items are usually innocent, so the least suspicious go first, and each trial leaves out
// twice as many as the last for as long as that works.
//
// Without an item of a plain clash, the rest may be very hard to decide. So a trial that takes long
// is put off until the other items have had theirs, by when most of them are usually gone.
import ./problem { Item, Problem }
import ./search { Search }
import ./work

// A trial may meet this many dead ends at first, and twice as many as the conflict took to find.
const first_patience = 256
const max_patience = 1 << 50

pub type Explanation {
  // the search of the fewest items so far that has ended with no timetable
  pub readonly failed: Search,
  untried: List<Item>,                // in the order of their turns
  batch_size: Size where it > 0 = 1,  // how many of those the next trial leaves out
  patience: Int where 0 < it <= max_patience = first_patience,
  trial: Search? = none,
}
  claim not @failed.problem.can_fit(@failed.items)
  claim every item in @failed.items {
    @untried.has(item) or @failed.problem.can_fit_without(@failed.items, item)
  }
  claim if @trial is some(trial) {
    @untried.size > 0 and is_trial_of(trial, @failed, @untried.first_items(@batch_size))
  }

// Whether it's a search of the failed one's items without the batch, and has found nothing yet.
spec fn is_trial_of(trial: Search, failed: Search, batch: [Item]) -> Bool {
  identical(trial.problem, failed.problem)
    and trial.items == failed.items.filter(item => not batch.has(item))
    and trial.is_exhaustive
    and not trial.has_found
}

// The most steps that it can still take: those of the trial that's under way, and those of each
// trial after that.
pub spec fn Explanation.steps_left(self) -> Int {
  claim result >= 0

  per_trial = max_trial_steps(@failed.problem.value)
  if @trial is some(trial) {
    trial.steps_left() + 1 + (@trials_left() - 1) * per_trial
  } else {
    @trials_left() * per_trial
  }
}

// Each trial decides an item, goes back to one item at a time or makes it more patient.
spec fn Explanation.trials_left(self) -> Int {
  2 * @untried.size + (if @batch_size > 1 { 1 } else { 0 }) + max_patience - @patience
}

spec fn max_trial_steps(problem: Problem) -> Int {
  claim result >= 0

  search.max_search_steps(problem) + 2
}

// The most steps that it can take to explain why this search failed.
pub spec fn max_steps(problem: Problem, items: [Item]) -> Int {
  claim result >= 0

  (2 * items.size + max_patience) * max_trial_steps(problem)
}

pub fn Explanation.new(take failed: Search) -> Explanation {
  require failed.is_finished(), not failed.has_found
  proved require failed.is_exhaustive
  claim identical(result.failed, failed)
  claim result.steps_left() <= max_steps(failed.problem.value, failed.items)

  Explanation { untried: failed.items.sorted_by(item => suspicion(failed, item)), failed }
}

// Returns items that don't fit together. It may have more than it needs until it's finished.
pub fn Explanation.conflict(self) -> [Item] {
  claim result == @failed.items and not @failed.problem.can_fit(result)

  @failed.items
}

pub fn Explanation.is_finished(self) -> Bool {
  claim if result { @failed.problem.is_minimal_conflict(@failed.items) }

  @untried.is_empty()
}

pub fn Explanation.step_cost(self) -> Size {
  if @trial is some(trial) {
    trial.step_cost()
  } else {
    work.start_cost(@failed.problem.value, @failed.items)
  }
}

pub fn Explanation.step(edit self) {
  proved require not @is_finished()
  claim identical(@failed.problem, old @failed.problem)
  claim every item in @failed.items { (old @failed.items).has(item) }
  claim @steps_left() < (old self).steps_left()

  var trial = @trial.take() else {
    @trial = @next_trial()
    return
  }

  _ = trial.step()

  // If a batch fits or is overdue, that says nothing of any one item, so its first is tried alone.
  match @verdict(trial) {
    :undecided => @trial = trial
    :still_conflicts => @drop_batch(trial)
    :fits => if @batch_size > 1 { @batch_size = 1 } else { @keep_item() }
    :overdue => if @batch_size > 1 { @batch_size = 1 } else { @put_off_item() }
  }
}

// Starts a search without the next batch of items.
fn Explanation.next_trial(self) -> Search {
  batch = @untried.first_items(@batch_size)
  Search(@failed.problem, @failed.items.filter(item => not batch.has(item)))
}

// What a trial has shown so far.
type Verdict =
  | fits             // Some item that it left out is needed.
  | still_conflicts  // All that it left out are innocent.
  | overdue          // It's given up, for now.
  | undecided        // It goes on.

fn Explanation.verdict(self, trial: Search) -> Verdict {
  if trial.has_found { return :fits }
  if trial.is_finished() { return :still_conflicts }
  if @is_overdue(trial) { :overdue } else { :undecided }
}

// The last item has no other to wait for.
fn Explanation.is_overdue(self, trial: Search) -> Bool {
  @untried.size > 1
    and @patience < max_patience
    and trial.dead_end_count > @patience + 2 * @failed.dead_end_count
}

// The trial has failed without the batch, so it becomes the search to explain.
fn Explanation.drop_batch(edit self, take trial: Search) {
  proved require @trial is none and @untried.size > 0 and trial.is_finished()
  proved require is_trial_of(trial, @failed, @untried.first_items(@batch_size))

  prove every item in trial.items {
    if @failed.problem.can_fit_without(@failed.items, item) {
      @failed.problem.can_fit_without(trial.items, item)
    }
  } by {
    problem.fewer_items_fit(
      @failed.problem.value,
      @failed.items.filter(other => other != item),
      trial.items.filter(other => other != item),
    )
  }

  dropped = min(@batch_size, @untried.size)
  @failed = trial
  @untried.remove_range(0, dropped)
  @batch_size = 2 * dropped
}

// The others fit without the next item, so it's needed, and gets no other trial.
fn Explanation.keep_item(edit self) {
  proved require @trial is none and @untried.size > 0
  proved require @failed.problem.can_fit_without(@failed.items, @untried[0])

  _ = @untried.remove(0)
}

// Its patience about doubles each time that all the items have had their turn.
fn Explanation.put_off_item(edit self) {
  proved require @trial is none and @untried.size > 0

  @untried.push(@untried.remove(0))
  @patience = min(@patience + @patience.ceil_div(@untried.size), max_patience)
}

// ## The order of the trials

// The least suspicious item is tried first. That keeps the conflict that the search ran into, and
// doesn't trade it for one that may be larger or far harder to confirm.
data Suspicion { tier: Int, dead_ends: Int = 0 }
Suspicion is Ordered

// From the least suspicious to the most.
type Tier =
  | untroubled_course  // It had no part in any dead end.
  | restriction        // Dead ends aren't counted for these.
  | troubled_course
  | full_section  // There can be many, so they wait until each trial is of the fewest courses.

fn suspicion(failed: Search, item: Item) -> Suspicion {
  match item {
    :course(course) => {
      dead_ends = dead_ends_in(failed, course)
      tier: Tier = if dead_ends == 0 { :untroubled_course } else { :troubled_course }
      Suspicion { tier: Int(tier), dead_ends }
    }
    :restriction(_) => Suspicion { tier: Int(Tier.restriction) }
    :full(at) => Suspicion {
      tier: Int(Tier.full_section),
      dead_ends: dead_ends_in(failed, failed.problem.full[at].course),
    }
  }
}

fn dead_ends_in(failed: Search, course: Size) -> Int {
  var dead_ends = 0
  for class, required in failed.problem.classes {
    if required.course == course { dead_ends += failed.dead_ends[class] }
  }

  dead_ends
}
