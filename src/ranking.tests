import random
import ./goals { Goal }
import ./model
import ./samples { run_to_end, wanting_all }

fn ranked(scorer: Frozen<Scorer>, shortlist_size: Size) -> List<Picks> {
  var run = Search(scorer.problem, scorer.problem.items()), found = List<Picks>()
  var budget = Budget { left: 0 }  // A step is taken whatever is left.
  var ranking = Ranking(scorer, run, shortlist_size)
  while not ranking.is_finished(run) {
    if ranking.step(edit run, edit budget) is some(picks) { found.push(picks) }
    expect ranking.shortlist.size <= shortlist_size
  }

  found
}

test "it gives the search's timetables from best to worst, however short its shortlist is" {
  var long_streams = 0
  for seed in 0..5000 {
    var rng = random.new(seed)
    calendar = model.random_calendar(edit rng)
    wanted = wanting_all(model.random_term(edit rng, calendar))
    prefer = rng.sample([Goal.days, Goal.gaps, Goal.walks], 1 + rng.below(3))
    scorer = Frozen.of(Scorer(wanted, prefer, []))

    found = run_to_end(wanted).found
    expected = found.sorted_by(picks => (scorer.score(picks), picks))
    for shortlist_size in [1, 2, 3, 100] { expect ranked(scorer, shortlist_size) == expected }
    if expected.size > 6 { long_streams += 1 }
  }

  expect long_streams > 100
}
