// A backtracking search for timetables, which can be paused after any step.
//
// It keeps a stack of branches that share no timetable. A step splits the top one in two, by
// whether some class takes some slot.
//
// An early choice can leave the other classes one hour too few, and backtracking would try every
// arrangement of those before it undid that choice. So until it has a timetable, the search starts
// again from time to time, and then settles the classes that were in trouble first.
import ./branch { Branch }
import ./problem { Item, Picks, Problem }
import ./work

// It starts again after this many dead ends, and each time that their number has doubled. That
// seldom helps after the first few times, and the last attempt has to run to its end.
const first_restart = 16
const max_restarts = 10

// memory.stet counts what it holds.
pub type Search {
  pub readonly problem: Frozen<Problem>,
  pub readonly items: List<Item>,
  pub readonly is_exhaustive: ProofOnly<Bool>,  // or else it skips some slots, as a scout does
  pub readonly dead_ends: List<Size>,           // for each class, how many it has had a part in
  pub readonly dead_end_count: Size = 0,
  pub readonly has_found: Bool = false,
  pub readonly given: ProofOnly<List<Picks>> = proof_only([]),  // each timetable so far
  branches: List<Branch>,
  root: Frozen<Branch>?,  // to start again from, until it finds a timetable or ends
  restarts: Int where 0 <= it <= max_restarts = 0,
}
  claim @has_found == (@given.size > 0)
  claim every branch in @branches { branch.is_consistent(@problem.value, @items) }
  claim every branch in @branches { not branch.is_stuck() }
  claim @dead_ends.size == @problem.classes.size

  // Each timetable has either been given once or is waiting in exactly one branch.
  claim every picks: Picks {
    @given.count_of(picks) + @branches.count(branch => branch.holds(picks)) <= 1
  }
  claim every picks: Picks {
    if @is_exhaustive and @problem.fits(@items, picks) {
      @given.has(picks) or any branch in @branches { branch.holds(picks) }
    }
  }

  claim if @root is some(root) {
    not @has_found
      and root.is_consistent(@problem.value, @items)
      and not root.is_stuck()
      and root.option_count() <= @problem.option_count()
      and every picks: Picks {
        if @is_exhaustive and @problem.fits(@items, picks) { root.holds(picks) }
      }
  }

// The most steps that the search can still take. It shows that the search ends, and not how soon.
pub spec fn Search.steps_left(self) -> Int {
  claim result >= 0

  @branches.sum(branch => max_steps(branch.option_count()))
    + (max_restarts - @restarts) * max_steps(@problem.option_count())
}

pub spec fn max_search_steps(problem: Problem) -> Int {
  claim result >= 1

  (max_restarts + 1) * max_steps(problem.option_count())
}

// A step replaces a branch with at most two that have fewer options.
spec fn max_steps(options: Int) -> Int {
  claim result >= 1

  if options <= 0 { 1 } else { 2 * max_steps(options - 1) + 1 }
}

proof fn fewer_options_take_fewer_steps(fewer: Int, more: Int) {
  claim if fewer <= more { max_steps(fewer) <= max_steps(more) }
  claim if 0 <= fewer < more { 2 * max_steps(fewer) < max_steps(more) }
}

// Starts a search for the timetables that fit `items`, which are some or all of the problem's.
pub fn Search.new(take problem: Frozen<Problem>, take items: List<Item>) -> Search {
  claim identical(result.problem, problem) and result.items == items and result.given.size == 0
  claim result.is_exhaustive and result.steps_left() <= max_search_steps(problem.value)

  root = Branch.root(problem.value, items)
  Search.within(problem, items, root, proof_only(true))
}

// Starts a search of just each class's slots that have the fewest `avoided` minutes. It returns
// none once this one has found a timetable or ended.
pub fn Search.among_least_avoided(self, avoided: [List<Int>]) -> Search? {
  proved require @problem.is_for_each_slot(avoided)
  claim if result is some(scout) { identical(scout.problem, @problem) and scout.items == @items }

  root = (try @root).least_avoided(@problem.value, avoided)
  Search.within(@problem, @items, root, proof_only(false))
}

fn Search.within(
  take problem: Frozen<Problem>,
  take items: List<Item>,
  take root: Branch,
  is_exhaustive: ProofOnly<Bool>,
) -> Search {
  proved require root.is_consistent(problem.value, items)
  proved require root.option_count() <= problem.option_count()
  proved require every picks: Picks {
    if is_exhaustive and problem.fits(items, picks) { root.holds(picks) }
  }

  claim identical(result.problem, problem) and result.items == items and result.given.size == 0
  claim result.is_exhaustive == is_exhaustive
    and result.steps_left() <= max_search_steps(problem.value)

  proof fewer_options_take_fewer_steps(root.option_count(), problem.option_count())
  var dead_ends = List<Size>.filled(problem.classes.size, 0)
  if root.stuck_class() is some(stuck) {
    count_dead_end(edit dead_ends[stuck])
    return Search { problem, items, is_exhaustive, dead_ends, branches: [], root: none }
  }

  Search { problem, items, is_exhaustive, dead_ends, branches: [root], root: Frozen.of(root) }
}

pub fn Search.is_finished(self) -> Bool {
  // A finished search has missed nothing.
  claim if result and @is_exhaustive {
    every picks: Picks {
      if @problem.fits(@items, picks) { @given.has(picks) }
    }
  }

  @branches.is_empty()
}

pub fn Search.step_cost(self) -> Size {
  work.step_cost(@problem.value, @branches.last() else return 0)
}

// Takes one step, and returns a timetable if that step found one.
pub fn Search.step(edit self) -> Picks? {
  claim identical(@problem, old @problem) and @items == old @items
  claim @is_exhaustive == old @is_exhaustive
  claim if result is some(picks) {
    @problem.fits(@items, picks) and not (old @given).has(picks) and @given == old @given + [picks]
  } else {
    @given == old @given
  }

  claim if (old self).is_finished() {
    @is_finished()
  } else {
    @steps_left() < (old self).steps_left()
  }

  var branch = try @branches.pop()
  spec options_before = branch.option_count()
  class = next_class(branch, @dead_ends) else {
    @has_found = true
    @root = none
    picks = branch.picks()
    @given = proof_only(@given + [picks])
    return picks
  }

  :unsettled(options) = branch.choices[class] else panic("the next class is unsettled")
  slot = options[0]

  if options.any(other => other != slot) {
    rest = branch.without(class, slot)
    proof fewer_options_take_fewer_steps(rest.option_count(), options_before)
    @branches.push(rest)
  }

  branch.settle(@problem.value, class, slot)
  proof fewer_options_take_fewer_steps(branch.option_count(), options_before)
  if branch.stuck_class() is some(stuck) {
    count_dead_end(edit @dead_ends[class])
    count_dead_end(edit @dead_ends[stuck])
    count_dead_end(edit @dead_end_count)
    @restart_if_due()
  } else {
    @branches.push(branch)
  }

  none
}

fn Search.restart_if_due(edit self) {
  claim identical(@problem, old @problem) and @items == old @items and @given == old @given
  claim @is_exhaustive == old @is_exhaustive
  claim @steps_left() <= (old self).steps_left()

  if @branches.is_empty() {
    @root = none
  } else if @root is some(root)
      and @restarts < max_restarts
      and @dead_end_count >= first_restart << @restarts {
    proof fewer_options_take_fewer_steps(root.option_count(), @problem.option_count())
    @branches = [root.value]
    @restarts += 1
  }
}

// No run could make a count overflow, but that isn't proved. Adding 1 has a function of its own so
// that `Session.answer` can let off just this from `never panics`, and not a whole step.
fn count_dead_end(edit count: Size) { count += 1 }

// Returns the unsettled class to settle next: a forced one, or else the one with the fewest slots
// for each dead end that it has had a part in. That moves the search to the classes that are in
// trouble. Otherwise it would meet the same conflict again for every arrangement of the others.
fn next_class(branch: Branch, dead_ends: [Size]) -> Size? {
  proved require dead_ends.size == branch.choices.size
  claim if result is some(class) {
    class < branch.choices.size and branch.choices[class] is :unsettled(_)
  } else {
    every choice in branch.choices { choice is not :unsettled(_) }
  }

  var best: Size? = none, best_score = 0.0
  for class, choice in branch.choices {
    :unsettled(options) = choice else continue
    if options.size == 1 { return class }
    score = F64(options.size) / F64(dead_ends[class] + 1)
    if best is none or score < best_score {
      best = class
      best_score = score
    }
  }

  best
}
