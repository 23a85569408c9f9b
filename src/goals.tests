import random
import ./model
import ./samples { course, period, run_to_end, section, term, wanting_all }
import ./timetable

// Scores a timetable that has one class for each of these meetings.
fn score_of(meetings: [Str], goals: List<Goal>, avoid: [Period] = []) -> Score {
  courses = List.filled_by(meetings.size, i => course("C{i}", [[section("S", [meetings[i]])]]))
  Scorer(wanting_all(term(courses)), goals, avoid).score(List.filled(meetings.size, 0))
}

test "the meeting before another can differ from week to week" {
  meetings = ["mon 13:00 14:00 north", "mon 11:00 12:00 city 1-2", "mon 09:00 10:00 north 2-4"]
  expect score_of(meetings, [:days, :gaps, :walks]) == [12, 60 + 120 + 180 + 180, 1 + 2]
}

test "a night is no gap, and a change of campus overnight is no walk" {
  meetings = ["mon 23:00 24:00 north", "tue 00:20 01:00 city"]
  expect score_of(meetings, [:walks, :gaps, :days]) == [0, 0, 24]
}

test "a minute in several avoided periods counts once" {
  avoid = [
    period(:sun, "23:00", "23:40", "1-2"),
    period(:sun, "23:30", "24:00", "2-3,53"),
    period(:sat, "00:00", "24:00"),
  ]

  expect score_of(["sun 23:10 24:00 north 1-53"], [:avoided], avoid) == [30 + 50 + 30 + 30]
  expect score_of(["sun 23:10 24:00 north 1-53"], [:avoided]) == [0]
}

test "every score agrees with the model" {
  var above_zero = [0; 4]
  for seed in 0..1500 {
    var rng = random.new(seed)
    calendar = model.random_calendar(edit rng)
    listed = model.random_term(edit rng, calendar)
    avoid = model.random_avoid(edit rng, calendar)
    periods = avoid.flat_map(hours => {
      hours.days.map(day => Period { day, start: hours.start, end: hours.end, weeks: hours.weeks })
    })

    wanted = wanting_all(listed)
    scorer = Scorer(wanted, Goal.all, periods)
    for picks in run_to_end(wanted).found {
      shown = timetable.describe(wanted.value, listed.campuses, picks, wanted.full_ids([]))
      score = scorer.score(picks)
      expect score == Goal.all.map(goal => model.scores(listed, avoid, shown)[goal.name])
      for goal, total in score {
        if total > 0 { above_zero[goal] += 1 }
      }
    }
  }

  // The random terms have to reach each goal.
  expect above_zero.all(count => count > 300)
}
