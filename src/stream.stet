// One student's stream of timetables, or its explanation if there are none. It does a limited
// amount of work for each call.
import ./explanation { Explanation }
import ./problem { Item, Picks, Problem }
import ./search { Search }

pub type Stream { search: Search, explanation: Explanation? = none }

pub data Page { timetables: List<Picks>, status: Status }

pub type Status =
  | more                   // The page is full.
  | searching              // The work ran out before the page was full.
  | done                   // There are no more timetables.
  | narrowing(List<Item>)  // Nothing fits, because of these items or just some of them.
  | conflict(List<Item>)   // Nothing fits, and each of these items has a part in that.

pub fn Stream.new(take problem: Frozen<Problem>) -> Stream {
  Stream { search: Search(problem, problem.items()) }
}

pub fn Stream.problem(self) -> read Problem { @search.problem.value }

// Continues until it has `count` timetables or has done `work`, in the units of `step_cost`. It
// takes at least one step, so that every call makes progress.
pub fn Stream.next_page(edit self, count: Size, work: Int) -> Page {
  require count > 0, work > 0

  var timetables = List<Picks>(), work_left = work
  while not @search.is_finished() {
    if timetables.size == count { return Page { timetables, status: :more } }
    if work_left <= 0 { return Page { timetables, status: :searching } }
    work_left -= @search.step_cost()
    if @search.step() is some(picks) { timetables.push(picks) }
  }

  Page { timetables, status: if @search.has_found { :done } else { @explain(work_left) } }
}

fn Stream.explain(edit self, work: Int) -> Status {
  var explanation = @explanation.take() else Explanation(@search), work_left = work
  while work_left > 0 and not explanation.is_finished() {
    work_left -= explanation.step_cost()
    explanation.step()
  }

  items = copy explanation.conflict()
  status: Status = if explanation.is_finished() { :conflict(items) } else { :narrowing(items) }
  @explanation = explanation
  status
}
