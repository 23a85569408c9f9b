// Follows random students from call to reply, and compares what they're told with the model.
import json
import random { Rng }
import ./calls { codes, more, start }
import ./listing { Listing }
import ./model { Busy, Full, Hours }
import ./portal { Portal, full_in, names_in, page_in }
import ./timetable { Timetable }

// Asks the model whether the named courses, restrictions and full sections fit together.
fn can_fit(listed: Listing, busy: [Busy], full: [Full], names: [Text]) -> Bool {
  courses = listed.courses.filter(course => names.has(course.code))
  named = busy.filter(hours => names.has(hours.name))
  closed = full.filter(name => names.has(name.section))
  not model.enrollments(listed, courses, named, closed).is_empty()
}

// Checks that a conflict's full sections are written as in the call, in its order, and each once.
fn check_full(full: [Full], conflict: protocol.Conflict) {
  named = full_in(conflict)
  expect named == Set.of(full).keys().filter(name => named.has(name))
  expect named.is_empty() == (conflict.full is none)
}

// How many replies there have been of the kinds that a random term only sometimes leads to.
data Tally {
  streams: Int = 0,
  part_pages: Int = 0,      // `searching`, with some timetables
  innocent_lists: Int = 0,  // `narrowing`, with an item that was dropped later
  long_conflicts: Int = 0,
  restricted_conflicts: Int = 0,
  thinned_streams: Int = 0,    // with fewer enrollments than if no section were full
  full_conflicts: Int = 0,     // where something would fit if no section were full
  crowded_conflicts: Int = 0,  // with several full sections
}

// Follows one random student's search to its end, and checks each reply against the model.
fn compare_with_model(seed: Int, take session: Session, edit tally: Tally, has_full: Bool = false) {
  var rng = random.new(seed)
  calendar = model.random_calendar(edit rng)
  listed = model.random_term(edit rng, calendar)
  busy = model.random_busy(edit rng, calendar)
  var wanted = copy listed.courses
  rng.shuffle(edit wanted)

  var full = List<Full>()
  if has_full {
    full = model.random_full(edit rng, listed, 0.2)
    wanted.truncate(1 + rng.below(wanted.size))
  }

  var portal = Portal(listed, session)
  var found = List<Timetable>(), suspects: List<Text>? = none
  var reply = portal.send(start("ann", codes(wanted), busy, full: full)), count = 5
  loop {
    match reply {
      :more(page) => {
        expect page.timetables.size == count
        found.extend(page.timetables)
      }
      :searching(page) => {
        expect page.timetables.size < count
        found.extend(page.timetables)
        if not page.timetables.is_empty() { tally.part_pages += 1 }
      }
      :done(page) => {
        found.extend(page.timetables)
        expect page.timetables.size <= count and not found.is_empty()
        tally.streams += 1
        break
      }
      :narrowing(conflict) | :conflict(conflict) => {
        names = names_in(conflict)
        expect not can_fit(listed, busy, full, names)
        check_full(full, conflict)
        if suspects is some(earlier) {
          expect names.all(name => earlier.has(name))
          if names.size < earlier.size { tally.innocent_lists += 1 }
        }

        if reply is :conflict(_) {
          expect names.all(
            name => can_fit(listed, busy, full, names.filter(other => other != name))
          )
          if names.size >= 3 { tally.long_conflicts += 1 }
          if not conflict.unavailable.is_empty() { tally.restricted_conflicts += 1 }
          if (conflict.full else []).size >= 2 { tally.crowded_conflicts += 1 }
          break
        }

        suspects = names
      }
      :closed(_) | :error(_) => panic("the stream didn't end")
    }

    count = 1 + rng.below(4)
    reply = portal.send(more("ann", count))
  }

  expected = model.enrollments(listed, wanted, busy, full)
  expect model.offered(found) == expected
  model.check_meetings(listed, wanted, found)
  expect portal.session.searches.is_empty()

  if has_full and expected != model.enrollments(listed, wanted, busy) {
    if found.is_empty() { tally.full_conflicts += 1 } else { tally.thinned_streams += 1 }
  }
}

test "every stream and explanation agrees with the model" {
  var tally = Tally {}
  for seed in 0..3000 { compare_with_model(seed, Session(), edit tally) }

  // The random terms have to reach each kind of case.
  expect tally.streams > 500 and tally.long_conflicts > 20 and tally.restricted_conflicts > 100
}

test "they still agree when calls run out of work" {
  var tally = Tally {}
  for seed in 0..2000 {
    compare_with_model(seed, Session(work_per_call: [1, 60, 250, 3000][seed % 4]), edit tally)
  }

  expect tally.part_pages > 200 and tally.innocent_lists > 200
}

test "they still agree when some sections are full" {
  var tally = Tally {}
  for seed in 0..3000 {
    session = Session(work_per_call: [1, 250, usual_work_per_call][seed % 3])
    compare_with_model(seed, session, edit tally, has_full: true)
  }

  expect tally.thinned_streams > 300 and tally.full_conflicts > 300 and tally.innocent_lists > 100
  expect tally.crowded_conflicts > 30
}

// Follows a search to its end, asking for random counts, and returns all of its replies.
fn Portal.follow(edit self, call: Str, edit rng: Rng) -> List<Reply> {
  var replies: List<Reply> = [@send(call)]
  while not @session.searches.is_empty() { replies.push(@send(more("ann", 1 + rng.below(4)))) }

  replies
}

fn pages_in(replies: [Reply]) -> List<protocol.Page> { replies.filter_map(reply => page_in(reply)) }

fn timetables_in(replies: [Reply]) -> List<Timetable> {
  pages_in(replies).flat_map(page => page.timetables)
}

// Checks that the score has just these goals, with the model's totals. Returns those in order.
fn check_score(
  listed: Listing,
  prefer: [Text],
  avoid: [Hours],
  shown: Timetable,
  score: protocol.NamedScore,
) -> List<Int> {
  expected = model.scores(listed, avoid, shown)
  expect score == Map.of(prefer, goal => (copy goal, expected[goal]))
  prefer.map(goal => expected[goal])
}

// Checks that a reply has a preview just from when one is found until the first timetable is sent,
// and that each is one of the stream's and no worse than the last. Returns their scores.
fn check_previews(
  listed: Listing,
  prefer: [Text],
  avoid: [Hours],
  replies: [Reply],
) -> List<List<Int>> {
  found = timetables_in(replies)
  var totals = List<List<Int>>(), has_sent = false
  for page in pages_in(replies) {
    if not page.timetables.is_empty() { has_sent = true }
    if page.preview is some(preview) {
      expect not has_sent and found.has(preview.timetable)
      totals.push(check_score(listed, prefer, avoid, preview.timetable, preview.score))
    } else {
      expect has_sent or totals.is_empty()
    }
  }

  expect totals.reversed().is_sorted()
  totals
}

test "preferences put the same timetables in the model's order, and change no conflict" {
  has_full = each(false, true)
  var reordered = 0, conflicts = 0, improved = 0
  for seed in 0..2000 {
    var rng = random.new(seed)
    calendar = model.random_calendar(edit rng)
    listed = model.random_term(edit rng, calendar)
    busy = model.random_busy(edit rng, calendar)
    goals: List<Text> = ["days", "gaps", "walks", "avoided"]
    prefer = rng.sample(goals, 1 + rng.below(4))
    avoid: List<Hours> = if prefer.has("avoided") {
      model.random_avoid(edit rng, calendar)
    } else {
      []
    }

    full: List<Full> = if has_full { model.random_full(edit rng, listed, 0.1) } else { [] }
    call = start("ann", codes(listed.courses), busy, prefer, avoid, full)
    var portal =
      Portal(listed, Session(work_per_call: [1, 60, 3000, usual_work_per_call][seed % 4]))
    unranked = portal.follow(start("ann", codes(listed.courses), busy, full: full), edit rng)
    ranked = portal.follow(call, edit rng)

    var totals = List<List<Int>>()
    for page in pages_in(ranked) {
      scores = page.scores else panic("a ranked page has scores")
      expect scores.size == page.timetables.size
      for index, shown in page.timetables {
        totals.push(check_score(listed, prefer, avoid, shown, scores[index]))
      }
    }

    expect totals.is_sorted() and pages_in(unranked).all(page => page.scores is none)

    // With one step to a call, the last preview comes once the search has seen everything.
    previews = check_previews(listed, prefer, avoid, ranked)
    if portal.session.work_per_call == 1 { expect previews.last() == totals.first() }
    if previews.first() != previews.last() { improved += 1 }
    expect pages_in(unranked).all(page => page.preview is none)

    found = timetables_in(ranked)
    expect found.map(each => json.encode(each)).sorted()
      == timetables_in(unranked).map(each => json.encode(each)).sorted()
    if found != timetables_in(unranked) { reordered += 1 }
    if unranked.last() is some(:conflict(_)) {
      expect ranked.last() == unranked.last()
      expect ranked.size == unranked.size or prefer[0] == "avoided"  // Its scouts go first.
      conflicts += 1
    }

    // The order doesn't depend on the counts, or on where the calls run out of work.
    var unhurried = Portal(listed)
    expect timetables_in(unhurried.follow(call, edit rng)) == found
  }

  expect reordered > 100 and conflicts > 300 and improved > 30
}

test "another student's full sections change none of my replies" {
  for seed in 0..1000 {
    var rng = random.new(seed)
    calendar = model.random_calendar(edit rng)
    listed = model.random_term(edit rng, calendar)
    mine = start("ann", codes(listed.courses), full: model.random_full(edit rng, listed, 0.1))

    var alone = Portal(listed, Session(work_per_call: 250))
    var together = Portal(listed, Session(work_per_call: 250))
    var line = mine
    loop {
      theirs = model.random_full(edit rng, listed, 0.5)
      _ = together.send(calls.close("bob"))
      _ = together.send(start("bob", codes(listed.courses), full: theirs))
      expect together.reply_line(line) == alone.reply_line(line)
      if alone.session.searches.is_empty() { break }
      line = more("ann", 2)
    }
  }
}
