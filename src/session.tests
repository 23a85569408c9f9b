// Follows random students from call to reply, and compares what they're told with the model.
import json
import random { Rng }
import ./calls { codes, more, start }
import ./listing { Course, Listing }
import ./model { Busy, Calendar, Full, Hours }
import ./portal { Portal, full_in, names_in, page_in }
import ./timetable { Timetable }
import ./drawn

// A random term, and what ann asks for in it.
data Student {
  calendar: Calendar,
  listed: Listing,
  wanted: List<Course>,
  busy: List<Busy>,
  prefer: List<Text> = [],
  avoid: List<Hours> = [],
  full: List<Full> = [],
}

// She wants all of the term's courses, in any order, and has some unavailable hours.
fn random_student(edit rng: Rng) -> Student {
  calendar = model.random_calendar(edit rng)
  listed = model.random_term(edit rng, calendar)
  busy = model.random_busy(edit rng, calendar)
  Student { calendar, wanted: drawn.shuffled(edit rng, listed.courses), listed, busy }
}

fn Student.start_call(self) -> Text { start("ann", codes(@wanted), @busy, @prefer, @avoid, @full) }

fn Student.enrollments(self) -> List<model.Enrollment> {
  model.enrollments(@listed, @wanted, @busy, @full)
}

// Asks the model whether the named items fit together. A random term uses no name twice.
fn Student.can_fit(self, names: [Text]) -> Bool {
  courses = @listed.courses.filter(course => names.has(course.code))
  busy = @busy.filter(hours => names.has(hours.name))
  full = @full.filter(name => names.has(name.section))
  not model.enrollments(@listed, courses, busy, full).is_empty()
}

// ## Streams and explanations

// Checks that a conflict's full sections are written as in the call, in its order, and each once.
fn Student.check_full(self, conflict: protocol.Conflict) {
  named = full_in(conflict)
  expect named == Set.of(@full).keys().filter(name => named.has(name))
  expect named.is_empty() == (conflict.full is none)
}

// How many replies there have been of the kinds that a random term only sometimes leads to.
data Tally {
  streams: Int = 0,
  part_pages: Int = 0,      // `searching`, with some timetables
  innocent_lists: Int = 0,  // `narrowing`, with an item that was dropped later
  long_conflicts: Int = 0,
  restricted_conflicts: Int = 0,
  crowded_conflicts: Int = 0,  // with several full sections
}

// Follows the student's search to its end, with random counts, and checks each reply.
fn compare_with_model(student: Student, work_per_call: Int, edit rng: Rng, edit tally: Tally) {
  var portal = Portal(student.listed, Session(work_per_call))
  var found = List<Timetable>(), suspects: List<Text>? = none
  var reply = portal.send(student.start_call()), count = 5
  loop {
    match reply {
      :more(page) => {
        expect page.timetables.size == count
        found.extend(page.timetables)
      }
      :searching(page) => {
        expect page.timetables.size < count
        found.extend(page.timetables)
        if not page.timetables.is_empty() { tally.part_pages += 1 }
      }
      :done(page) => {
        found.extend(page.timetables)
        expect page.timetables.size <= count and not found.is_empty()
        tally.streams += 1
        break
      }
      :narrowing(conflict) | :conflict(conflict) => {
        names = names_in(conflict)
        expect not student.can_fit(names)
        student.check_full(conflict)
        if suspects is some(earlier) {
          expect names.all(name => earlier.has(name))
          if names.size < earlier.size { tally.innocent_lists += 1 }
        }

        if reply is :conflict(_) {
          expect names.all(name => student.can_fit(names.filter(other => other != name)))
          if names.size >= 3 { tally.long_conflicts += 1 }
          if not conflict.unavailable.is_empty() { tally.restricted_conflicts += 1 }
          if full_in(conflict).size >= 2 { tally.crowded_conflicts += 1 }
          break
        }

        suspects = names
      }
      :closed(_) | :error(_) => panic("the stream didn't end")
    }

    count = 1 + rng.below(4)
    reply = portal.send(more("ann", count))
  }

  expect model.offered(found) == student.enrollments()
  model.check_meetings(student.listed, student.wanted, found)
  expect portal.session.searches.is_empty()
}

test "every stream and explanation agrees with the model" {
  var tally = Tally {}
  for seed in 0..3000 {
    var rng = random.new(seed)
    student = random_student(edit rng)
    compare_with_model(student, work.usual_per_call, edit rng, edit tally)
  }

  // The random terms have to reach each kind of case.
  expect tally.streams > 500 and tally.long_conflicts > 20 and tally.restricted_conflicts > 100
}

test "they still agree when calls run out of work" {
  var tally = Tally {}
  for seed in 0..2000 {
    var rng = random.new(seed)
    student = random_student(edit rng)
    compare_with_model(student, [1, 60, 250, 3000][seed % 4], edit rng, edit tally)
  }

  expect tally.part_pages > 200 and tally.innocent_lists > 200
}

test "they still agree when some sections are full" {
  var tally = Tally {}, lost_some = 0, lost_all = 0
  for seed in 0..3000 {
    var rng = random.new(seed)
    var student = random_student(edit rng)
    student.full = model.random_full(edit rng, student.listed, 0.2)
    student.wanted.truncate(1 + rng.below(student.wanted.size))  // Some are in other courses.
    compare_with_model(student, [1, 250, work.usual_per_call][seed % 3], edit rng, edit tally)

    left = student.enrollments()
    if left != Student { ..student, full: [] }.enrollments() {
      if left.is_empty() { lost_all += 1 } else { lost_some += 1 }
    }
  }

  expect lost_some > 300 and lost_all > 300
  expect tally.innocent_lists > 100 and tally.crowded_conflicts > 30
}

// ## Preferences

// Follows a search to its end, asking for random counts, and returns all of its replies.
fn Portal.follow(edit self, call: Str, edit rng: Rng) -> List<Reply> {
  var replies: List<Reply> = [@send(call)]
  while not @session.searches.is_empty() { replies.push(@send(more("ann", 1 + rng.below(4)))) }

  replies
}

fn pages_in(replies: [Reply]) -> List<protocol.Page> { replies.filter_map(reply => page_in(reply)) }

fn timetables_in(replies: [Reply]) -> List<Timetable> {
  pages_in(replies).flat_map(page => page.timetables)
}

// Checks that the score has just these goals, with the model's totals. Returns those in order.
fn Student.check_score(self, shown: Timetable, score: protocol.NamedScore) -> List<Int> {
  expected = model.scores(@listed, @avoid, shown)
  expect score == Map.of(@prefer, goal => (copy goal, expected[goal]))
  @prefer.map(goal => expected[goal])
}

// Checks that a reply has a preview just from when one is found until the first timetable is sent,
// and that each is one of the stream's and no worse than the last. Returns their scores.
fn Student.check_previews(self, replies: [Reply]) -> List<List<Int>> {
  found = timetables_in(replies)
  var totals = List<List<Int>>(), has_sent = false
  for page in pages_in(replies) {
    if not page.timetables.is_empty() { has_sent = true }
    if page.preview is some(preview) {
      expect not has_sent and found.has(preview.timetable)
      totals.push(@check_score(preview.timetable, preview.score))
    } else {
      expect has_sent or totals.is_empty()
    }
  }

  expect totals.reversed().is_sorted()
  totals
}

test "preferences put the same timetables in the model's order, and change no conflict" {
  share_full = each(0.0, 0.1)
  var reordered = 0, conflicts = 0, improved = 0
  for seed in 0..2000 {
    var rng = random.new(seed)
    var student = random_student(edit rng)
    student.full = model.random_full(edit rng, student.listed, share_full)
    work_per_call = [1, 60, 3000, work.usual_per_call][seed % 4]
    var portal = Portal(student.listed, Session(work_per_call))
    unranked = portal.follow(student.start_call(), edit rng)

    goals: List<Text> = ["days", "gaps", "walks", "avoided"]
    student.prefer = rng.sample(goals, 1 + rng.below(4))
    if student.prefer.has("avoided") {
      student.avoid = model.random_avoid(edit rng, student.calendar)
    }

    ranked = portal.follow(student.start_call(), edit rng)
    var totals = List<List<Int>>()
    for page in pages_in(ranked) {
      scores = page.scores else panic("a ranked page has scores")
      expect scores.size == page.timetables.size
      for index, shown in page.timetables { totals.push(student.check_score(shown, scores[index])) }
    }

    expect totals.is_sorted() and pages_in(unranked).all(page => page.scores is none)

    // With one step to a call, the last preview comes once the search has seen everything.
    previews = student.check_previews(ranked)
    if work_per_call == 1 { expect previews.last() == totals.first() }
    if previews.first() != previews.last() { improved += 1 }
    expect pages_in(unranked).all(page => page.preview is none)

    found = timetables_in(ranked)
    expect found.map(each => json.encode(each)).sorted()
      == timetables_in(unranked).map(each => json.encode(each)).sorted()
    if found != timetables_in(unranked) { reordered += 1 }
    if unranked.last() is some(:conflict(_)) {
      expect ranked.last() == unranked.last()
      expect ranked.size == unranked.size or student.prefer[0] == "avoided"  // Its scouts go first.
      conflicts += 1
    }

    // The order doesn't depend on the counts, or on where the calls run out of work.
    var unhurried = Portal(student.listed)
    expect timetables_in(unhurried.follow(student.start_call(), edit rng)) == found
  }

  expect reordered > 100 and conflicts > 300 and improved > 30
}

// ## Other students

test "another student's full sections change none of my replies" {
  for seed in 0..1000 {
    var rng = random.new(seed)
    calendar = model.random_calendar(edit rng)
    listed = model.random_term(edit rng, calendar)
    mine = start("ann", codes(listed.courses), full: model.random_full(edit rng, listed, 0.1))

    var alone = Portal(listed, Session(work_per_call: 250))
    var together = Portal(listed, Session(work_per_call: 250))
    var line = mine
    loop {
      theirs = model.random_full(edit rng, listed, 0.5)
      _ = together.send(calls.close("bob"))
      _ = together.send(start("bob", codes(listed.courses), full: theirs))
      expect together.reply_line(line) == alone.reply_line(line)
      if alone.session.searches.is_empty() { break }
      line = more("ann", 2)
    }
  }
}
