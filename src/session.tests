import json
import random { Rng }
import runtime
import ./calls { codes, full_where, more, start }
import ./listing { Listing }
import ./model { Busy, Full, Hours }
import ./portal { Portal, first_shown, full_in, names_in, page_in }
import ./samples { course, hourly, section, section_at, term }
import ./times { Day }
import ./timetable { Timetable }

// Asks the model whether the named courses, restrictions and full sections fit together.
fn can_fit(listed: Listing, busy: [Busy], full: [Full], names: [Text]) -> Bool {
  courses = listed.courses.filter(course => names.has(course.code))
  named = busy.filter(hours => names.has(hours.name))
  closed = full.filter(name => names.has(name.section))
  not model.enrollments(listed, courses, named, closed).is_empty()
}

// Checks that a conflict's full sections are written as in the call, in its order, and each once.
fn check_full(full: [Full], conflict: protocol.Conflict) {
  named = full_in(conflict)
  expect named == Set.of(full).keys().filter(name => named.has(name))
  expect named.is_empty() == (conflict.full is none)
}

// How many replies there have been of the kinds that a random term only sometimes leads to.
data Tally {
  streams: Int = 0,
  part_pages: Int = 0,      // `searching`, with some timetables
  innocent_lists: Int = 0,  // `narrowing`, with an item that was dropped later
  long_conflicts: Int = 0,
  restricted_conflicts: Int = 0,
  thinned_streams: Int = 0,    // with fewer enrollments than if no section were full
  full_conflicts: Int = 0,     // where something would fit if no section were full
  crowded_conflicts: Int = 0,  // with several full sections
}

// Follows one random student's search to its end, and checks each reply against the model.
fn compare_with_model(seed: Int, take session: Session, edit tally: Tally, has_full: Bool = false) {
  var rng = random.new(seed)
  calendar = model.random_calendar(edit rng)
  listed = model.random_term(edit rng, calendar)
  busy = model.random_busy(edit rng, calendar)
  var wanted = copy listed.courses
  rng.shuffle(edit wanted)

  var full = List<Full>()
  if has_full {
    full = model.random_full(edit rng, listed, 0.2)
    wanted.truncate(1 + rng.below(wanted.size))
  }

  var portal = Portal(listed, session)
  var found = List<Timetable>(), suspects: List<Text>? = none
  var reply = portal.send(start("ann", codes(wanted), busy, full: full)), count = 5
  loop {
    match reply {
      :more(page) => {
        expect page.timetables.size == count
        found.extend(page.timetables)
      }
      :searching(page) => {
        expect page.timetables.size < count
        found.extend(page.timetables)
        if not page.timetables.is_empty() { tally.part_pages += 1 }
      }
      :done(page) => {
        found.extend(page.timetables)
        expect page.timetables.size <= count and not found.is_empty()
        tally.streams += 1
        break
      }
      :narrowing(conflict) | :conflict(conflict) => {
        names = names_in(conflict)
        expect not can_fit(listed, busy, full, names)
        check_full(full, conflict)
        if suspects is some(earlier) {
          expect names.all(name => earlier.has(name))
          if names.size < earlier.size { tally.innocent_lists += 1 }
        }

        if reply is :conflict(_) {
          expect names.all(
            name => can_fit(listed, busy, full, names.filter(other => other != name))
          )
          if names.size >= 3 { tally.long_conflicts += 1 }
          if not conflict.unavailable.is_empty() { tally.restricted_conflicts += 1 }
          if (conflict.full else []).size >= 2 { tally.crowded_conflicts += 1 }
          break
        }

        suspects = names
      }
      :closed(_) | :error(_) => panic("the stream didn't end")
    }

    count = 1 + rng.below(4)
    reply = portal.send(more("ann", count))
  }

  expected = model.enrollments(listed, wanted, busy, full)
  expect model.offered(found) == expected
  model.check_meetings(listed, wanted, found)
  expect portal.session.searches.is_empty()

  if has_full and expected != model.enrollments(listed, wanted, busy) {
    if found.is_empty() { tally.full_conflicts += 1 } else { tally.thinned_streams += 1 }
  }
}

test "every stream and explanation agrees with the model" {
  var tally = Tally {}
  for seed in 0..3000 { compare_with_model(seed, Session(), edit tally) }

  // The random terms have to reach each kind of case.
  expect tally.streams > 500 and tally.long_conflicts > 20 and tally.restricted_conflicts > 100
}

test "they still agree when calls run out of work" {
  var tally = Tally {}
  for seed in 0..2000 {
    compare_with_model(seed, Session(work_per_call: [1, 60, 250, 3000][seed % 4]), edit tally)
  }

  expect tally.part_pages > 200 and tally.innocent_lists > 200
}

test "they still agree when some sections are full" {
  var tally = Tally {}
  for seed in 0..3000 {
    session = Session(work_per_call: [1, 250, usual_work_per_call][seed % 3])
    compare_with_model(seed, session, edit tally, has_full: true)
  }

  expect tally.thinned_streams > 300 and tally.full_conflicts > 300 and tally.innocent_lists > 100
  expect tally.crowded_conflicts > 30
}

test "a full connection refuses new searches until one ends, and continues the rest" {
  listed = term([hourly("ART", :mon, [9, 10, 11, 12, 13, 14, 15])])
  var portal = Portal(listed)
  for id in 0..2000 {
    expect portal.send(start("{id}", codes(listed.courses))) is :more(_)
  }

  late = start("late", codes(listed.courses))
  expect portal.send(late) is :error(Refusal { error: :busy, .. })
  expect portal.send(more("7", 5)) is :done(_)
  expect portal.send(late) is :more(_)
}

test "a connection holds 2,000 searches when a section of each class is full" {
  courses = samples.five_courses()
  listed = term(courses)
  full = full_where(courses, name => name.section == "mon9")
  var portal = Portal(listed)
  for id in 0..2000 {
    call = start("{id}", codes(courses), full: full, count: 1)
    expect portal.send(call) is :more(page) and page.timetables.size == 1
  }

  // So does one of ranked searches, which are given too little work here to get far.
  var ranked = Portal(listed, Session(work_per_call: 1))
  for id in 0..2000 {
    call = start("{id}", codes(courses), prefer: ["avoided"], full: full)
    expect ranked.send(call) is :searching(_)
  }
}

// Follows a search to its end, asking for random counts, and returns all of its replies.
fn Portal.follow(edit self, call: Str, edit rng: Rng) -> List<Reply> {
  var replies: List<Reply> = [@send(call)]
  while not @session.searches.is_empty() { replies.push(@send(more("ann", 1 + rng.below(4)))) }

  replies
}

fn pages_in(replies: [Reply]) -> List<protocol.Page> { replies.filter_map(reply => page_in(reply)) }

fn timetables_in(replies: [Reply]) -> List<Timetable> {
  pages_in(replies).flat_map(page => page.timetables)
}

// Checks that the score has just these goals, with the model's totals. Returns those in order.
fn check_score(
  listed: Listing,
  prefer: [Text],
  avoid: [Hours],
  shown: Timetable,
  score: protocol.NamedScore,
) -> List<Int> {
  expected = model.scores(listed, avoid, shown)
  expect score == Map.of(prefer, goal => (copy goal, expected[goal]))
  prefer.map(goal => expected[goal])
}

// Checks that a reply has a preview just from when one is found until the first timetable is sent,
// and that each is one of the stream's and no worse than the last. Returns their scores.
fn check_previews(
  listed: Listing,
  prefer: [Text],
  avoid: [Hours],
  replies: [Reply],
) -> List<List<Int>> {
  found = timetables_in(replies)
  var totals = List<List<Int>>(), has_sent = false
  for page in pages_in(replies) {
    if not page.timetables.is_empty() { has_sent = true }
    if page.preview is some(preview) {
      expect not has_sent and found.has(preview.timetable)
      totals.push(check_score(listed, prefer, avoid, preview.timetable, preview.score))
    } else {
      expect has_sent or totals.is_empty()
    }
  }

  expect totals.reversed().is_sorted()
  totals
}

test "preferences put the same timetables in the model's order, and change no conflict" {
  has_full = each(false, true)
  var reordered = 0, conflicts = 0, improved = 0
  for seed in 0..2000 {
    var rng = random.new(seed)
    calendar = model.random_calendar(edit rng)
    listed = model.random_term(edit rng, calendar)
    busy = model.random_busy(edit rng, calendar)
    goals: List<Text> = ["days", "gaps", "walks", "avoided"]
    prefer = rng.sample(goals, 1 + rng.below(4))
    avoid: List<Hours> = if prefer.has("avoided") {
      model.random_avoid(edit rng, calendar)
    } else {
      []
    }

    full: List<Full> = if has_full { model.random_full(edit rng, listed, 0.1) } else { [] }
    call = start("ann", codes(listed.courses), busy, prefer, avoid, full)
    var portal =
      Portal(listed, Session(work_per_call: [1, 60, 3000, usual_work_per_call][seed % 4]))
    unranked = portal.follow(start("ann", codes(listed.courses), busy, full: full), edit rng)
    ranked = portal.follow(call, edit rng)

    var totals = List<List<Int>>()
    for page in pages_in(ranked) {
      scores = page.scores else panic("a ranked page has scores")
      expect scores.size == page.timetables.size
      for index, shown in page.timetables {
        totals.push(check_score(listed, prefer, avoid, shown, scores[index]))
      }
    }

    expect totals.is_sorted() and pages_in(unranked).all(page => page.scores is none)

    // With one step to a call, the last preview comes once the search has seen everything.
    previews = check_previews(listed, prefer, avoid, ranked)
    if portal.session.work_per_call == 1 { expect previews.last() == totals.first() }
    if previews.first() != previews.last() { improved += 1 }
    expect pages_in(unranked).all(page => page.preview is none)

    found = timetables_in(ranked)
    expect found.map(each => json.encode(each)).sorted()
      == timetables_in(unranked).map(each => json.encode(each)).sorted()
    if found != timetables_in(unranked) { reordered += 1 }
    if unranked.last() is some(:conflict(_)) {
      expect ranked.last() == unranked.last()
      expect ranked.size == unranked.size or prefer[0] == "avoided"  // Its scouts go first.
      conflicts += 1
    }

    // The order doesn't depend on the counts, or on where the calls run out of work.
    var unhurried = Portal(listed)
    expect timetables_in(unhurried.follow(call, edit rng)) == found
  }

  expect reordered > 100 and conflicts > 300 and improved > 30
}

test "another student's full sections change none of my replies" {
  for seed in 0..1000 {
    var rng = random.new(seed)
    calendar = model.random_calendar(edit rng)
    listed = model.random_term(edit rng, calendar)
    mine = start("ann", codes(listed.courses), full: model.random_full(edit rng, listed, 0.1))

    var alone = Portal(listed, Session(work_per_call: 250))
    var together = Portal(listed, Session(work_per_call: 250))
    var line = mine
    loop {
      theirs = model.random_full(edit rng, listed, 0.5)
      _ = together.send(calls.close("bob"))
      _ = together.send(start("bob", codes(listed.courses), full: theirs))
      expect together.reply_line(line) == alone.reply_line(line)
      if alone.session.searches.is_empty() { break }
      line = more("ann", 2)
    }
  }
}

// How many steps it takes to answer this call and write the reply. Unlike time, they never vary.
fn Portal.steps_for(edit self, line: Str) -> Int {
  before = runtime.read(:test_steps) else panic("a test counts its steps")
  expect not @reply_line(line).starts_with(`{"status":"error"`)
  (runtime.read(:test_steps) else panic("a test counts its steps")) - before
}

test "a page of timetables with many sections holds others up no longer than a hard search" {
  sections = List.filled_by(300, i => section("S{i}", []))
  hours = samples.range(0, 20)
  easy = [
    course("ONLINE", [sections, sections]),
    hourly("A", :mon, hours),
    hourly("B", :tue, hours),
  ]
  hard = samples.crowded(20)
  listed = term(easy + hard)

  var portal = Portal(listed)
  _ = portal.send(start("ann", codes(easy)))
  _ = portal.send(start("bob", codes(hard)))
  large_page = portal.steps_for(more("ann", 100))
  hard_search = portal.steps_for(more("bob", 100))
  expect large_page < 2 * hard_search
}

// Each class has this many sections, which all have the same meetings and clash with no other
// class. If they're paired, each lab is permitted with just one lecture.
fn wide_course(classes: Size, sections: Size, meetings: Size, are_paired: Bool) -> listing.Course {
  listing.Course {
    code: "WIDE",
    classes: List.filled_by(classes, class => {
      held = List.filled_by(meetings, at => {
        "fri 09:{at.zero_pad(2)} 09:{(at + 1).zero_pad(2)} north {class + 1}"
      })

      listing.Class {
        name: "class{class}",
        sections: List.filled_by(sections, i => {
          lectures: List<listing.Name>? = if are_paired and class > 0 { ["S{i}"] } else { none }
          section("S{i}", held.map(text => text[..]), lectures)
        }),
      }
    }),
  }
}

test "whatever makes its timetables large, a call stops soon after its share of work" {
  wide = wide_course(each(1, 2, 12), each(1, 10, 100), each(0, 2, 30), each(false, true))
  hours = samples.range(0, 20)
  listed = term([wide, hourly("A", :mon, hours), hourly("B", :tue, hours)])

  work = 50_000
  var portal = Portal(listed, Session(work_per_call: work))
  _ = portal.send(start("ann", codes(listed.courses)))
  var one_timetable = 0
  for _ in 0..5 {
    one_timetable = max(one_timetable, portal.steps_for(more("ann", 1)))
  }

  // A hard search takes about 8 steps for each unit of work.
  expect portal.steps_for(more("ann", 100)) < 16 * work + 2 * one_timetable
}

test "a ranked call stops soon after its share of work, from its start to its end" {
  wide = wide_course(each(1, 4), each(1, 30), each(0, 2, 30), false)
  hours = samples.range(0, 11)
  listed = term([wide, hourly("A", :mon, hours), hourly("B", :tue, hours)])

  prefer: List<Text> = if each(false, true) { ["avoided", "gaps"] } else { ["gaps", "walks"] }
  work = 20_000
  var portal = Portal(listed, Session(work_per_call: work))
  _ = portal.send(start("bob", codes(listed.courses)))
  while timetables_in([portal.send(more("bob", 1))]).is_empty() {}
  one_timetable = portal.steps_for(more("bob", 1))

  _ = portal.send(start("ann", codes(listed.courses), prefer: prefer))
  while portal.session.searches.has("ann") {
    expect portal.steps_for(more("ann", 100)) < 16 * work + 2 * one_timetable
  }
}

// ## Calls that have to be answered soon

// Starts ann's search, and returns its first reply that's wanted. That has to come within 50 calls.
fn soon(listed: Listing, call: Str, is_wanted: fn(Reply) -> Bool) -> Reply {
  var portal = Portal(listed)
  var reply = portal.send(call)
  for _ in 1..50 {
    if not is_wanted(reply) { reply = portal.send(more("ann", 1)) }
  }

  expect is_wanted(reply)
  reply
}

fn conflict_soon(listed: Listing, call: Str) -> protocol.Conflict {
  :conflict(conflict) = soon(listed, call, reply => reply is :conflict(_)) else panic("it's one")
  conflict
}

test "a class that's all full is soon told from many other full sections" {
  courses = samples.five_courses()
  labs = full_where(courses, name => name.course == "C3" and name.class == "lab")
  others = full_where(courses, name => name.class != "lab" and name.section[..3] is "mon" | "tue")
  expect labs.size + others.size == 200

  conflict = conflict_soon(term(courses), start("ann", codes(courses), full: others + labs))
  expect conflict.courses == ["C3"] and conflict.unavailable.is_empty()
  expect full_in(conflict) == labs
}

// It leaves just the 15 morning hours that C1 to C5 need.
fn afternoon_job() -> Busy { calls.busy("job", samples.weekdays, "12:00", "18:00") }

fn timetable_soon(listed: Listing, call: Str) -> Timetable {
  first_shown(soon(listed, call, reply => first_shown(reply) is not none)) else panic("it has one")
}

test "a course soon goes in the evening if the others need every morning hour" {
  art = hourly("ART", :mon, each([9, 19], [19, 9]))
  var courses = samples.five_courses()
  place = each(0, 5)
  courses.insert(place, art)

  prefer: List<Text> = if each(false, true) { ["days"] } else { [] }
  call = start("ann", codes(courses), [afternoon_job()], prefer)
  shown = timetable_soon(term(courses), call)
  expect shown[place].sections[0]["lecture"] == ["mon19"]
}

fn shuffled<T>(edit rng: Rng, take items: List<T>) -> List<T> {
  rng.shuffle(edit items)
  items
}

// Returns the courses in any order, and with each class's sections in any order.
fn in_any_order(edit rng: Rng, take courses: List<listing.Course>) -> List<listing.Course> {
  for edit each_course in courses {
    for edit class in each_course.classes { rng.shuffle(edit class.sections) }
  }

  shuffled(edit rng, courses)
}

// Returns courses that fit with the afternoon job, but only if C1 to C5 get every morning hour.
// Each class has a section at an hour of its own, and any number at the other classes' hours.
fn tight_courses(edit rng: Rng, others: Size) -> List<listing.Course> {
  mornings = shuffled(edit rng, samples.weekday_hours(9, 11))
  evenings = shuffled(edit rng, samples.weekday_hours(18, 20))
  var courses = samples.five_courses()
  share = [0.4, 0.7, 1.0][rng.below(3)]
  for index, own in mornings {
    hours = samples.weekday_hours(9, 16).filter(hour => hour == own or rng.chance(share))
    courses[index / 3].classes[index % 3].sections = samples.sections_at(hours)
  }

  for index, own in evenings[..others] {
    lures = rng.sample(mornings, 1 + rng.below(14)) + rng.sample(evenings, rng.below(3))
    hours = Set.of(lures + [own]).keys()
    courses.push(course("E{index}", [samples.sections_at(hours)]))
  }

  courses
}

test "courses that fit with no hour to spare soon get a timetable, in any order" {
  for seed in 0..300 {
    var rng = random.new(seed)
    others = 1 + rng.below(15)
    courses = in_any_order(edit rng, tight_courses(edit rng, others))
    prefer: List<Text> = if seed % 10 == 0 { ["gaps"] } else { [] }
    call = start("ann", codes(courses), [afternoon_job()], prefer)
    expect timetable_soon(term(courses), call).size == courses.size
  }
}

test "a clash among three courses is soon explained, wherever they stand in the call" {
  has_enough_hours = each(true, false)
  three = if has_enough_hours {
    math = [
      section_at([(:mon, 9), (:wed, 19)]),
      section_at([(:mon, 19), (:wed, 19)]),
      section_at([(:tue, 19)]),
    ]

    [hourly("ART", :wed, [19]), hourly("BIO", :tue, [19]), course("MATH", [math])]
  } else {
    math = samples.sections_at([(:mon, 9), (:tue, 9)])
    [hourly("ART", :mon, [9]), hourly("BIO", :tue, [9]), course("MATH", [math])]
  }

  var courses = samples.five_courses()
  for clashing in three { courses.insert(each(0, 3, courses.size), clashing) }
  conflict = conflict_soon(term(courses), start("ann", codes(courses), [afternoon_job()]))
  expect names_in(conflict).sorted() == ["ART", "BIO", "MATH"]
}

// Returns up to five courses that have one hour too few. Most may have just one section.
fn small_clash(edit rng: Rng) -> List<listing.Course> {
  early_or_late = samples.weekday_hours(9, 11) + samples.weekday_hours(19, 19)
  hours = rng.sample(early_or_late, 1 + rng.below(4))
  share_fixed = [0.0, 0.5, 1.0][rng.below(3)]
  List.filled_by(hours.size + 1, i => {
    is_fixed = i < hours.size and rng.chance(share_fixed)
    course("X{i}", [samples.sections_at(if is_fixed { hours[i..i + 1] } else { hours })])
  })
}

test "a small clash is soon explained, in any order and among any number of innocent items" {
  for seed in 0..200 {
    var rng = random.new(seed)
    others = rng.below(11)
    tight = tight_courses(edit rng, others)
    clash = small_clash(edit rng)
    courses = in_any_order(edit rng, tight + clash)

    // These rule out no section that the job leaves.
    var busy: List<Busy> = [afternoon_job()], full = List<Full>()
    if seed % 4 == 0 {
      late = Busy { ..afternoon_job(), start: samples.time("22:00"), end: samples.time("23:00") }
      busy = shuffled(edit rng, busy + List.filled_by(63, i => Busy { ..late, name: "late{i}" }))
      full =
        rng.sample(full_where(tight, name => name.section[3..] is "12" | "13" | "14" | "15"), 256)
    }

    call = start("ann", codes(courses), busy, full: full)
    expect conflict_soon(term(courses), call).courses.size <= 5
  }
}

// Checks that a preview or a timetable soon has no class in the hours that the call avoids.
fn check_avoided_soon(listed: Listing, call: Str, avoid: [Hours]) {
  _ = soon(listed, call, reply => {
    first_shown(reply) is some(shown) and model.scores(listed, avoid, shown)["avoided"] == 0
  })
}

fn whole_days(days: [Day]) -> Hours { calls.hours(days, "00:00", "24:00") }

test "a student who can have the day off that they want is soon shown that" {
  courses = samples.five_courses()
  avoid = [whole_days([each(samples.weekdays)])]
  check_avoided_soon(term(courses), start("ann", codes(courses), [], ["avoided"], avoid), avoid)
}

// A course with a few lectures that meet twice a week, and many labs and tutorials.
fn course_with_labs(edit rng: Rng, code: Str) -> listing.Course {
  daytime = samples.weekday_hours(9, 16)
  lectures = List.filled_by(3 + rng.below(4), i => {
    listing.Section { ..section_at(rng.sample(daytime, 2)), id: "L{i}" }  // Two may meet alike.
  })

  labs = samples.sections_at(rng.sample(daytime, 20 + rng.below(21)))
  tutorials = samples.sections_at(rng.sample(daytime, 20 + rng.below(21)))
  course(code, [lectures, labs, tutorials])
}

test "hours that can be kept free at once as unavailable are soon kept free as avoided" {
  var possible = 0
  for seed in 0..200 {
    var rng = random.new(seed)
    is_tight = seed % 2 == 0
    drawn = if is_tight {
      tight_courses(edit rng, seed % 16)
    } else {
      List.filled_by(5, i => course_with_labs(edit rng, "C{i}"))
    }

    job = afternoon_job()
    hours = if is_tight {
      Hours { days: job.days, start: job.start, end: job.end, weeks: job.weeks }
    } else {
      whole_days(rng.sample(job.days, 1 + rng.below(2)))
    }

    listed = term(in_any_order(edit rng, drawn))
    full: List<Full> = if seed % 3 == 0 { model.random_full(edit rng, listed, 0.1) } else { [] }
    busy = Busy {
      name: "off",
      days: hours.days,
      start: hours.start,
      end: hours.end,
      weeks: hours.weeks,
    }

    var portal = Portal(listed)
    strict = portal.send(start("ann", codes(listed.courses), [busy], full: full))
    if first_shown(strict) is none { continue }

    possible += 1
    others: List<Text> = ["days", "gaps", "walks"]
    prefer = [Text("avoided")] + rng.sample(others, rng.below(4))
    check_avoided_soon(listed, start("ann", codes(listed.courses), [], prefer, [hours], full), [
      hours,
    ])
  }

  expect possible > 120
}

test "hours that can't all be kept free don't hold up the first preview" {
  courses = samples.five_courses()
  call = start("ann", codes(courses), [], ["avoided"], [whole_days([:mon, :tue, :wed, :thu])])
  var portal = Portal(term(courses))
  expect first_shown(portal.send(call)) is not none
}
