// Gives a search's timetables from best to worst, without keeping them all.
//
// It runs the whole search, and keeps a shortlist of the best timetables that it hasn't given yet.
// When it has given those, it runs the search again for the next ones.
import ./goals { Score, Scorer }
import ./problem { Picks, Problem }
import ./search { Search }

// A page has no more timetables than this, so it waits for one run of the search at most.
const usual_shortlist_size = 100

// The slots break ties, so each timetable has just one place in the order.
data Candidate { score: Score, slots: List<Size> }
Candidate is Ordered

fn Candidate.picks(self) -> Picks { @slots.map(slot => some(slot)) }

pub type Ranking {
  pub readonly scorer: Frozen<Scorer>,
  shortlist_size: Size where it > 0,
  unstarted: Search,  // Each run begins with a copy, which is much quicker than setting one up.
  last_given: Candidate? = none,
  shortlist: List<Candidate> = [],  // best first
  has_overflowed: Bool = false,     // whether this run has found more than the shortlist holds
}

pub fn Ranking.new(
  take scorer: Frozen<Scorer>,
  take unstarted: Search,
  shortlist_size: Size = usual_shortlist_size,
) -> Ranking {
  Ranking { scorer, shortlist_size, unstarted }
}

// What a ranking holds besides its lists' items, rounded up.
const bytes_per_ranking = 1024
const bytes_per_candidate = 160

// Estimates the most memory that a ranking and its scorer add to a search's.
pub fn max_bytes(wanted: Problem) -> Size {
  items = wanted.courses.size + wanted.restrictions.size
  classes = wanted.classes.size
  unstarted = 16 * items + 80 * classes + 8 * wanted.slot_count()
  scorer = 48 * classes + 8 * wanted.slot_count()
  candidates = (usual_shortlist_size + 2) * (bytes_per_candidate + 10 * classes)
  bytes_per_ranking + unstarted + scorer + candidates
}

pub fn Ranking.is_finished(self, run: Search) -> Bool {
  run.is_finished() and @shortlist.is_empty()
}

// Returns the best timetable that it has found, until it has given one.
pub fn Ranking.preview(self) -> Picks? {
  if @last_given is not none { return none }
  (try @shortlist.first()).picks()
}

// Takes one step of the current run, or gives the next timetable if that run has ended. It takes
// the work of scoring from `work_left`.
pub fn Ranking.step(edit self, edit run: Search, edit work_left: Int) -> Picks? {
  if run.is_finished() { return @give_next(edit run, edit work_left) }

  slots = problem.all_slots(try run.step())
  work_left -= @scorer.cost(slots)
  @consider(Candidate { score: @scorer.score(slots), slots })
  none
}

fn Ranking.consider(edit self, take candidate: Candidate) {
  if @last_given is some(last) and candidate <= last { return }

  @shortlist.insert(@shortlist.partition_point(other => other < candidate), candidate)
  if @shortlist.size > @shortlist_size {
    _ = @shortlist.pop()
    @has_overflowed = true
  }
}

fn Ranking.give_next(edit self, edit run: Search, edit work_left: Int) -> Picks {
  next = @shortlist.remove(0)
  work_left -= @scorer.cost(next.slots)  // It's scored again for the reply.
  picks = next.picks()
  @last_given = next
  if @shortlist.is_empty() and @has_overflowed {
    run = copy @unstarted
    @has_overflowed = false
  }

  picks
}
