// One student's stream of timetables, or its explanation if there are none. It does a limited
// amount of work for each call.
import ./explanation { Explanation }
import ./goals { Scorer }
import ./problem { Item, Picks, Problem }
import ./ranking { Ranking, are_ranked, is_no_worse }
import ./search { Search }
import ./work { Budget }

pub type Stream {
  pub readonly search: Search,
  ranking: Ranking?,  // if the student has goals
  explanation: Explanation? = none,
}
  // It leaves out nothing that the student asked for.
  claim @search.problem.is_everything(@search.items) and @search.is_exhaustive
  claim if @ranking is some(ranking) { ranking.follows(@search) }
  claim if @explanation is some(explanation) {
    identical(explanation.failed.problem, @search.problem)
      and every item in explanation.failed.items { @search.items.has(item) }
  }

pub data Page { timetables: List<Picks>, status: Status }

pub type Status =
  | more                   // The page is full.
  | searching              // The work ran out before the page was full.
  | done                   // There are no more timetables.
  | narrowing(List<Item>)  // Nothing fits, because of these items or just some of them.
  | conflict(List<Item>)   // Nothing fits, and each of these items has a part in that.

pub fn Stream.new(take problem: Frozen<Problem>, scorer: Frozen<Scorer>? = none) -> Stream {
  proved require if scorer is some(each) { identical(each.problem, problem) }
  claim identical(result.search.problem, problem) and identical(result.scorer(), scorer)
  claim result.given().size == 0 and result.best_so_far() is none

  unstarted = Search(problem, problem.items())
  Stream { ranking: scorer.map(each => Ranking(each, unstarted)), search: unstarted }
}

pub spec fn Stream.scorer(self) -> Frozen<Scorer>? { (try @ranking).scorer }

// Each timetable so far, in order.
pub spec fn Stream.given(self) -> [Picks] {
  if @ranking is some(ranking) { ranking.given } else { @search.given }
}

pub spec fn Stream.best_so_far(self) -> Picks? { (try @ranking).best_so_far() }

// The most steps that the stream can still take, to search and then to explain.
pub spec fn Stream.steps_left(self) -> Int {
  claim result >= 0

  @search_steps_left()
    + if @explanation is some(started) {
      started.steps_left()
    } else {
      explanation.max_steps(@search.problem.value, @search.items)
    }
}

spec fn Stream.search_steps_left(self) -> Int {
  claim result >= 0

  if @ranking is some(ranking) { ranking.steps_left(@search) } else { @search.steps_left() }
}

// Continues until it has `count` timetables or has done its `share` of work, which includes
// describing them. It takes at least one step, so that every call makes progress.
pub fn Stream.next_page(edit self, count: Size, share: Int) -> Page {
  require count > 0, share > 0
  claim identical(@search.problem, old @search.problem) and @search.items == old @search.items
  claim identical(@scorer(), (old self).scorer())
  claim result.timetables.size <= count

  // Each timetable fits, and is on no other page or elsewhere on this one.
  claim @given() == (old self).given() + result.timetables
  claim every picks in result.timetables {
    @search.problem.fits(@search.items, picks) and @given().count_of(picks) == 1
  }

  // With goals, they're in order, and the best so far only improves until the first is given.
  claim if @scorer() is some(scorer) {
    are_ranked(scorer.value, @given())
      and if @given().size == 0 {
        is_no_worse(scorer.value, @best_so_far(), (old self).best_so_far())
      }
  }

  claim if result.status is :narrowing(_) | :conflict(_) { @given().size == 0 }
  claim if @best_so_far() is not none { result.status is :searching }

  claim match result.status {
    :more => result.timetables.size == count
    :searching => result.timetables.size < count
    :done => @given().size > 0 and every picks: Picks {
      if @search.problem.fits(@search.items, picks) { @given().has(picks) }
    }
    :narrowing(items) => @is_part_of_call(items) and not @search.problem.can_fit(items)
    :conflict(items) => @is_part_of_call(items) and @search.problem.is_minimal_conflict(items)
  }

  // Every call ends, and only so many can leave the stream paused.
  claim terminates
  claim result.status is :done | :conflict(_) or @steps_left() < (old self).steps_left()

  var timetables = List<Picks>(), budget = Budget { left: share }
  while not @has_given_all() {
    invariant if @scorer() is some(scorer) and @given().size == 0 {
      is_no_worse(scorer.value, @best_so_far(), (old self).best_so_far())
    }

    invariant identical(@explanation, old @explanation) and @search.items == old @search.items
    invariant @search_steps_left() < (old self).search_steps_left()
      or (@search_steps_left() == (old self).search_steps_left() and budget.left == share)
    decreases @search_steps_left()

    if timetables.size == count { return Page { timetables, status: :more } }
    if budget.is_spent() { return Page { timetables, status: :searching } }
    if @step(edit budget) is some(picks) {
      budget.spend(work.describe_cost(@search.problem.value, picks))
      timetables.push(picks)
    }
  }

  Page { timetables, status: if @search.has_found { :done } else { @explain(edit budget) } }
}

pub fn Stream.preview(self) -> Picks? {
  claim identical(result, @best_so_far())
  claim if result is some(picks) { @search.problem.fits(@search.items, picks) }

  (try @ranking).preview()
}

fn Stream.has_given_all(self) -> Bool {
  claim if result {
    @search.is_finished()
      and @best_so_far() is none
      and @search.has_found == (@given().size > 0)
      and every picks: Picks {
        if @search.problem.fits(@search.items, picks) { @given().has(picks) }
      }
  }

  if @ranking is some(ranking) { ranking.is_finished(@search) } else { @search.is_finished() }
}

// Takes one step, and returns the stream's next timetable if that step gave it.
fn Stream.step(edit self, edit budget: Budget) -> Picks? {
  proved require not @has_given_all()
  claim identical(@search.problem, old @search.problem) and @search.items == old @search.items
  claim identical(@scorer(), (old self).scorer()) and identical(@explanation, old @explanation)
  claim @search_steps_left() < (old self).search_steps_left()
  claim if result is some(picks) {
    @search.problem.fits(@search.items, picks)
      and not (old self).given().has(picks)
      and @given() == (old self).given() + [picks]
  } else {
    @given() == (old self).given()
  }

  claim if @scorer() is some(scorer) and @given().size == 0 {
    is_no_worse(scorer.value, @best_so_far(), (old self).best_so_far())
  }

  edit ranking = @ranking else {
    budget.spend(@search.step_cost())
    return @search.step()
  }

  budget.spend(ranking.step_cost(@search))
  ranking.step(edit @search, edit budget)
}

pub spec fn Stream.is_part_of_call(self, items: [Item]) -> Bool {
  every item in items { @search.items.has(item) }
}

fn Stream.explain(edit self, edit budget: Budget) -> Status {
  proved require @search.is_finished() and not @search.has_found
  claim identical(@search, old @search) and identical(@ranking, old @ranking)
  claim match result {
    :narrowing(items) => @is_part_of_call(items) and not @search.problem.can_fit(items)
    :conflict(items) => @is_part_of_call(items) and @search.problem.is_minimal_conflict(items)
    :more | :searching | :done => false
  }

  claim @steps_left() <= (old self).steps_left()
  claim if old budget.left > 0 and result is :narrowing(_) {
    @steps_left() < (old self).steps_left()
  }

  var explanation = @explanation.take() else Explanation(@search)
  spec at_first = explanation.steps_left()
  while not budget.is_spent() and not explanation.is_finished() {
    invariant explanation.steps_left() < at_first
      or (explanation.steps_left() == at_first and budget.left == old budget.left)
    decreases explanation.steps_left()

    budget.spend(explanation.step_cost())
    explanation.step()
  }

  items = copy explanation.conflict()
  status: Status = if explanation.is_finished() { :conflict(items) } else { :narrowing(items) }
  @explanation = explanation
  status
}
