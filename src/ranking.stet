// Gives a search's timetables from best to worst, without keeping them all.
//
// It runs the whole search, and keeps a shortlist of the best timetables that it hasn't given yet.
// When it has given those, it runs the search again for the next ones.
part proofs/order

import ./goals { Score, Scorer }
import ./problem { Picks, fitting_picks_are_a_timetable }
import ./scouts { Scouts }
import ./search { Search }
import ./work { Budget }

// A page has no more timetables than this, so it waits for one run of the search at most.
pub const usual_shortlist_size = 100

// The picks break ties, so each timetable has just one place in the order.
data Candidate { score: Score, picks: Picks }
Candidate is Ordered

// memory.stet counts what it holds, with its scorer and its scouts.
pub type Ranking {
  pub readonly scorer: Frozen<Scorer>,
  pub readonly given: ProofOnly<List<Picks>> = proof_only([]),  // each timetable so far
  shortlist_size: Size where it > 0,
  unstarted: Search,  // Each run begins with a copy, which is much quicker than setting one up.
  scouts: Scouts,
  best: Candidate? = none,  // of all that the scouts and the runs have found
  last_given: Candidate? = none,
  shortlist: List<Candidate> = [],  // best first
  has_overflowed: Bool = false,     // whether this run has found more than the shortlist holds
}
  claim identical(@unstarted.problem, @scorer.problem) and @unstarted.given.size == 0
  claim @scorer.problem.is_everything(@unstarted.items) and @unstarted.is_exhaustive
  claim @scouts.are_for(@unstarted.problem, @unstarted.items)
  claim if @best is some(best) {
    best.is_scored_by(@scorer.value) and @scorer.problem.fits(@unstarted.items, best.picks)
  }

  // It has given the best timetables, in order, and skipped none.
  claim are_ranked(@scorer.value, @given)
  claim every picks in @given { @scorer.problem.fits(@unstarted.items, picks) }
  claim if @last_given is some(last) {
    @given.last() == some(last.picks) and last.is_scored_by(@scorer.value)
  } else {
    @given.size == 0
  }
  claim every picks: Picks {
    if @scorer.problem.fits(@unstarted.items, picks) and @given.last() is some(last) {
      @given.has(picks) or comes_before(@scorer.value, last, picks)
    }
  }

  // The shortlist comes after those, in order.
  claim @shortlist.size <= @shortlist_size and @shortlist.strictly_sorted((a, b) => a < b)
  claim every candidate in @shortlist {
    candidate.is_scored_by(@scorer.value)
      and @scorer.problem.fits(@unstarted.items, candidate.picks)
      and if @last_given is some(last) { last < candidate }
  }

pub fn Ranking.new(
  take scorer: Frozen<Scorer>,
  take unstarted: Search,
  shortlist_size: Size = usual_shortlist_size,
) -> Ranking {
  proved require identical(unstarted.problem, scorer.problem) and unstarted.given.size == 0
  proved require scorer.problem.is_everything(unstarted.items) and unstarted.is_exhaustive
  proved require shortlist_size > 0
  claim identical(result.scorer, scorer) and result.follows(unstarted)
  claim result.given.size == 0 and result.best_so_far() is none

  Ranking { scouts: Scouts(scorer.value, unstarted), scorer, shortlist_size, unstarted }
}

pub fn Ranking.is_finished(self, run: Search) -> Bool {
  // A finished ranking has missed nothing.
  claim if result and @follows(run) {
    @best_so_far() is none and every picks in run.given { @given.has(picks) }
  }

  run.is_finished() and @shortlist.is_empty()
}

// Returns the best timetable that it has found, until it has given one.
pub fn Ranking.preview(self) -> Picks? {
  claim if result is some(picks) {
    @best_so_far() is some(best) and best == picks
  } else {
    @best_so_far() is none
  }

  if @last_given is not none { return none }
  (try @best).picks
}

// Estimates the work of the next step, apart from scoring.
pub fn Ranking.step_cost(self, run: Search) -> Size {
  if @scouts.are_finished() { run.step_cost() } else { @scouts.step_cost() }
}

// Takes one step of a scout or the current run, or gives the next timetable if that run has ended.
// It takes the work of scoring from `budget`.
pub fn Ranking.step(edit self, edit run: Search, edit budget: Budget) -> Picks? {
  proved require @follows(run) and not @is_finished(run)
  claim @follows(run) and identical(@scorer, old @scorer) and run.items == (old run).items
  claim @steps_left(run) < (old self).steps_left(old run)
  claim if result is some(picks) { @given == old @given + [picks] } else { @given == old @given }
  claim if @given.size == 0 {
    is_no_worse(@scorer.value, @best_so_far(), (old self).best_so_far())
  }

  if not @scouts.are_finished() {
    scouted = @score(try @scouts.step(), edit budget)
    @keep_if_best(scouted)
    return none
  }

  if run.is_finished() { return @give_next(edit run, edit budget) }

  found = @score(try run.step(), edit budget)
  @keep_if_best(found)
  @consider(found)

  // Considering the new timetable loses none of the run's earlier ones.
  prove every each in (old run).given { @accounts_for(each) }

  none
}

fn Ranking.score(self, take picks: Picks, edit budget: Budget) -> Candidate {
  proved require @scorer.problem.fits(@unstarted.items, picks)
  claim result.picks == picks and result.is_scored_by(@scorer.value)

  budget.spend(work.score_cost(@scorer.problem.value, picks))
  Candidate { score: @scorer.score(picks), picks }
}

// The best so far is the preview.
fn Ranking.keep_if_best(edit self, candidate: Candidate) {
  proved require candidate.is_scored_by(@scorer.value)
  proved require @scorer.problem.fits(@unstarted.items, candidate.picks)
  claim identical(self, Ranking { ..old self, best: @best })
  claim is_no_worse(@scorer.value, @best_so_far(), (old self).best_so_far())

  if not (@best is some(best) and best <= candidate) { @best = candidate }
}

// Puts it on the shortlist, unless it has been given already or the shortlist has no room for it.
fn Ranking.consider(edit self, take candidate: Candidate) {
  proved require candidate.is_scored_by(@scorer.value) and not @shortlist.has(candidate)
  proved require @scorer.problem.fits(@unstarted.items, candidate.picks)
  proved require not @has_overflowed or @shortlist.size == @shortlist_size
  claim identical(self, Ranking {
    ..old self,
    shortlist: @shortlist,
    has_overflowed: @has_overflowed,
  })

  claim not @has_overflowed or @shortlist.size == @shortlist_size
  claim every each in @shortlist { each == candidate or (old @shortlist).has(each) }
  claim @accounts_for(candidate.picks)
  claim every picks: Picks {
    if (old self).accounts_for(picks) { @accounts_for(picks) }
  }

  if @last_given is some(last) and candidate <= last { return }

  @shortlist.insert(@shortlist.partition_point(other => other < candidate), candidate)

  // It's new to the shortlist, so it ties with neither of its neighbors.
  prove @shortlist.strictly_sorted((a, b) => a < b)
  if @shortlist.size > @shortlist_size {
    // The one that's dropped comes after all that are left, so a later run will give it.
    _ = @shortlist.pop()
    @has_overflowed = true
  }
}

fn Ranking.give_next(edit self, edit run: Search, edit budget: Budget) -> Picks {
  proved require @follows(run) and run.is_finished() and not @shortlist.is_empty()
  claim @follows(run) and identical(@scorer, old @scorer) and run.items == (old run).items
  claim @steps_left(run) < (old self).steps_left(old run)
  claim @given == old @given + [result]

  next = @shortlist.remove(0)

  // It's scored again for the reply.
  budget.spend(work.score_cost(@scorer.problem.value, next.picks))
  picks = copy next.picks
  @given = proof_only(@given + [picks])
  proof pigeonhole(@given, each => each, run.given)
  @last_given = next
  if @shortlist.is_empty() and @has_overflowed {
    run = copy @unstarted
    @has_overflowed = false
  }

  picks
}

// ## What the order has to be

pub spec fn comes_before(scorer: Scorer, a: [Size], b: [Size]) -> Bool {
  opaque
  scorer.true_score(a) < scorer.true_score(b)
    or (scorer.true_score(a) == scorer.true_score(b) and a < b)
}

pub spec fn are_ranked(scorer: Scorer, given: [Picks]) -> Bool {
  every j, later in given {
    every i in 0..j { comes_before(scorer, given[i], later) }
  }
}

pub spec fn is_no_worse(scorer: Scorer, later: Picks?, earlier: Picks?) -> Bool {
  before = earlier else return true
  later is some(now) and scorer.true_score(now) <= scorer.true_score(before)
}

pub spec fn Ranking.best_so_far(self) -> Picks? {
  if @given.size == 0 and @best is some(best) { best.picks } else { none }
}

// Whether it has considered just the timetables that this run has found.
pub spec fn Ranking.follows(self, run: Search) -> Bool {
  opaque
  identical(run.problem, @unstarted.problem)
    and run.items == @unstarted.items
    and run.is_exhaustive
    and run.given.size + run.steps_left() <= @unstarted.steps_left()
    and every candidate in @shortlist { run.given.has(candidate.picks) }
    and every picks in run.given { run.problem.fits(run.items, picks) and @accounts_for(picks) }
    and if @has_overflowed {
      @shortlist.size == @shortlist_size or (run.is_finished() and @shortlist.size > 0)
    }
}

// Whether the timetable has been given, is on the shortlist, or is left for a later run.
spec fn Ranking.accounts_for(self, picks: [Size]) -> Bool {
  opaque
  @given.has(picks)
    or any candidate in @shortlist { candidate.picks == picks }
    or (@has_overflowed
      and every candidate in @shortlist { comes_before(@scorer.value, candidate.picks, picks) })
}

// The most steps that it can still take. There's at most one run for each timetable, and a run
// finds at most one in each step.
pub spec fn Ranking.steps_left(self, run: Search) -> Int {
  opaque

  claim result >= 0

  per_run = @unstarted.steps_left()
  @scouts.steps_left() + run.steps_left() + max(per_run - @given.size, 0) * (per_run + 1)
}

spec fn Candidate.is_scored_by(self, scorer: Scorer) -> Bool { @score == scorer.true_score(@picks) }
