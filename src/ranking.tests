import random
import ./goals { Goal }
import ./model
import ./problem { Problem }
import ./samples { wanting_all }

fn unranked(wanted: Frozen<Problem>) -> List<Picks> {
  var run = Search(wanted, wanted.items()), found = List<Picks>()
  while not run.is_finished() {
    if run.step() is some(picks) { found.push(picks) }
  }

  found
}

fn ranked(scorer: Scorer, shortlist_size: Size) -> List<Picks> {
  var run = Search(scorer.problem, scorer.problem.items()), found = List<Picks>(), work = 0
  var ranking = Ranking(scorer, run, shortlist_size)
  while not ranking.is_finished(run) {
    if ranking.step(edit run, edit work) is some(picks) { found.push(picks) }
    expect ranking.shortlist.size <= shortlist_size
  }

  found
}

fn slots_of(picks: Picks) -> List<Size> { picks.map(pick => pick else panic("no slot")) }

test "it gives the search's timetables from best to worst, however short its shortlist is" {
  var long_streams = 0
  for seed in 0..5000 {
    var rng = random.new(seed)
    calendar = model.random_calendar(edit rng)
    wanted = wanting_all(model.random_term(edit rng, calendar))
    scorer = Scorer(wanted, rng.sample([Goal.days, Goal.gaps, Goal.walks], 1 + rng.below(3)), [])

    expected = unranked(wanted).sorted_by(picks => (scorer.score(slots_of(picks)), slots_of(picks)))
    for shortlist_size in [1, 2, 3, 100] { expect ranked(scorer, shortlist_size) == expected }
    if expected.size > 6 { long_streams += 1 }
  }

  expect long_streams > 100
}
