// Short searches that go before a ranked one, to find it a good preview.
//
// A search with billions of timetables never gets far from its first, which may fill the very hours
// that the student most wants free. So a scout looks among just the slots that have the fewest of
// those minutes. If each class has some with none, that's the search that the student would get
// with those hours unavailable. It can be far harder than the whole one, so a plain scout goes
// first.
import ./goals { Scorer }
import ./problem { Item, Picks, Problem }
import ./search { Search }
import ./work

// A scout gives up after two calls' work, so it finds whatever a search finds in its first call.
const work_per_scout = 2 * work.usual_per_call

pub type Scouts {
  waiting: List<Search> = [],  // Only the first is under way, so only it holds a stack of branches.
  work_left: Int where 0 < it <= work_per_scout = work_per_scout,  // for that one
}

// There are none unless the student's first goal is `avoided`.
pub fn Scouts.new(scorer: Scorer, unstarted: Search) -> Scouts {
  proved require identical(unstarted.problem, scorer.problem)
  claim result.are_for(unstarted.problem, unstarted.items)

  if not are_needed(scorer) { return Scouts {} }
  least_avoided = unstarted.among_least_avoided(scorer.avoided) else return Scouts {}
  Scouts { waiting: [unstarted, least_avoided] }
}

pub fn are_needed(scorer: Scorer) -> Bool { scorer.goals.first() == :avoided }

pub spec fn Scouts.are_for(self, problem: Frozen<Problem>, items: [Item]) -> Bool {
  every scout in @waiting { identical(scout.problem, problem) and scout.items == items }
}

pub spec fn Scouts.steps_left(self) -> Int {
  claim result >= 0

  @waiting.size * (work_per_scout + 1) + @work_left
}

pub fn Scouts.are_finished(self) -> Bool { @waiting.is_empty() }

pub fn Scouts.step_cost(self) -> Size { (@waiting.first() else return 0).step_cost() }

// Takes one step, and returns a timetable if that step found one. A scout stops at its first.
pub fn Scouts.step(edit self) -> Picks? {
  proved require not @are_finished()
  claim @steps_left() < (old self).steps_left()
  claim every problem: Frozen<Problem> {
    every items: List<Item> {
      if (old self).are_for(problem, items) {
        @are_for(problem, items) and if result is some(picks) { problem.fits(items, picks) }
      }
    }
  }

  cost = max(@step_cost(), 1)
  found = @waiting[0].step()
  if found is none and not @waiting[0].is_finished() and cost < @work_left {
    @work_left -= cost
  } else {
    _ = @waiting.remove(0)
    @work_left = work_per_scout
  }

  found
}
