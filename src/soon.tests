// Calls that have to be answered soon, though a plain search would take minutes over them.
import random
import ./calls { codes, full_where, more, start }
import ./drawn {
  afternoon_job, course_with_labs, in_any_order, shuffled, small_clash, tight_courses,
}
import ./listing { Listing }
import ./model { Busy, Full, Hours }
import ./portal { Portal, first_shown, full_in, names_in }
import ./protocol { Conflict, Reply }
import ./samples { course, hourly, section_at, term }
import ./times { Day }
import ./timetable { Timetable }

// Starts ann's search, and returns its first reply that's wanted. That has to come within 50 calls.
fn soon(listed: Listing, call: Str, is_wanted: fn(Reply) -> Bool) -> Reply {
  var portal = Portal(listed)
  var reply = portal.send(call)
  for _ in 1..50 {
    if not is_wanted(reply) { reply = portal.send(more("ann", 1)) }
  }

  expect is_wanted(reply)
  reply
}

fn conflict_soon(listed: Listing, call: Str) -> Conflict {
  :conflict(conflict) = soon(listed, call, reply => reply is :conflict(_)) else panic("it's one")
  conflict
}

fn timetable_soon(listed: Listing, call: Str) -> Timetable {
  first_shown(soon(listed, call, reply => first_shown(reply) is not none)) else panic("it has one")
}

// ## Timetables

test "a course soon goes in the evening if the others need every morning hour" {
  art = hourly("ART", :mon, each([9, 19], [19, 9]))
  var courses = samples.five_courses()
  place = each(0, 5)
  courses.insert(place, art)

  prefer: List<Text> = if each(false, true) { ["days"] } else { [] }
  call = start("ann", codes(courses), [afternoon_job()], prefer)
  shown = timetable_soon(term(courses), call)
  expect shown[place].sections[0]["lecture"] == ["mon19"]
}

test "courses that fit with no hour to spare soon get a timetable, in any order" {
  for seed in 0..300 {
    var rng = random.new(seed)
    others = 1 + rng.below(15)
    courses = in_any_order(edit rng, tight_courses(edit rng, others))
    prefer: List<Text> = if seed % 10 == 0 { ["gaps"] } else { [] }
    call = start("ann", codes(courses), [afternoon_job()], prefer)
    expect timetable_soon(term(courses), call).size == courses.size
  }
}

// ## Conflicts

test "a class that's all full is soon told from many other full sections" {
  courses = samples.five_courses()
  labs = full_where(courses, name => name.course == "C3" and name.class == "lab")
  others = full_where(courses, name => name.class != "lab" and name.section[..3] is "mon" | "tue")
  expect labs.size + others.size == 200

  conflict = conflict_soon(term(courses), start("ann", codes(courses), full: others + labs))
  expect conflict.courses == ["C3"] and conflict.unavailable.is_empty()
  expect full_in(conflict) == labs
}

test "a clash among three courses is soon explained, wherever they stand in the call" {
  has_enough_hours = each(true, false)
  three = if has_enough_hours {
    math = [
      section_at([(:mon, 9), (:wed, 19)]),
      section_at([(:mon, 19), (:wed, 19)]),
      section_at([(:tue, 19)]),
    ]

    [hourly("ART", :wed, [19]), hourly("BIO", :tue, [19]), course("MATH", [math])]
  } else {
    math = samples.sections_at([(:mon, 9), (:tue, 9)])
    [hourly("ART", :mon, [9]), hourly("BIO", :tue, [9]), course("MATH", [math])]
  }

  var courses = samples.five_courses()
  for clashing in three { courses.insert(each(0, 3, courses.size), clashing) }
  conflict = conflict_soon(term(courses), start("ann", codes(courses), [afternoon_job()]))
  expect names_in(conflict).sorted() == ["ART", "BIO", "MATH"]
}

test "a small clash is soon explained, in any order and among any number of innocent items" {
  for seed in 0..200 {
    var rng = random.new(seed)
    others = rng.below(11)
    tight = tight_courses(edit rng, others)
    clash = small_clash(edit rng)
    courses = in_any_order(edit rng, tight + clash)

    // These rule out no section that the job leaves.
    var busy: List<Busy> = [afternoon_job()], full = List<Full>()
    if seed % 4 == 0 {
      late = List.filled_by(63, i => calls.busy("late{i}", samples.weekdays, "22:00", "23:00"))
      busy = shuffled(edit rng, busy + late)
      full =
        rng.sample(full_where(tight, name => name.section[3..] is "12" | "13" | "14" | "15"), 256)
    }

    call = start("ann", codes(courses), busy, full: full)
    expect conflict_soon(term(courses), call).courses.size <= 5
  }
}

// ## Previews

// Checks that a preview or a timetable soon has no class in the hours that the call avoids.
fn check_avoided_soon(listed: Listing, call: Str, avoid: [Hours]) {
  _ = soon(listed, call, reply => {
    first_shown(reply) is some(shown) and model.scores(listed, avoid, shown)["avoided"] == 0
  })
}

fn whole_days(days: [Day]) -> Hours { calls.hours(days, "00:00", "24:00") }

test "a student who can have the day off that they want is soon shown that" {
  courses = samples.five_courses()
  avoid = [whole_days([each(samples.weekdays)])]
  check_avoided_soon(term(courses), start("ann", codes(courses), [], ["avoided"], avoid), avoid)
}

test "hours that can be kept free at once as unavailable are soon kept free as avoided" {
  var possible = 0
  for seed in 0..200 {
    var rng = random.new(seed)
    is_tight = seed % 2 == 0
    courses = if is_tight {
      tight_courses(edit rng, seed % 16)
    } else {
      List.filled_by(5, i => course_with_labs(edit rng, "C{i}"))
    }

    off = if is_tight {
      afternoon_job()
    } else {
      calls.busy("off", rng.sample(samples.weekdays, 1 + rng.below(2)), "00:00", "24:00")
    }

    listed = term(in_any_order(edit rng, courses))
    full: List<Full> = if seed % 3 == 0 { model.random_full(edit rng, listed, 0.1) } else { [] }
    var portal = Portal(listed)
    strict = portal.send(start("ann", codes(listed.courses), [off], full: full))
    if first_shown(strict) is none { continue }

    possible += 1
    others: List<Text> = ["days", "gaps", "walks"]
    prefer = [Text("avoided")] + rng.sample(others, rng.below(4))
    avoid = [Hours { days: off.days, start: off.start, end: off.end, weeks: off.weeks }]
    check_avoided_soon(listed, start("ann", codes(listed.courses), [], prefer, avoid, full), avoid)
  }

  expect possible > 120
}

test "hours that can't all be kept free don't hold up the first preview" {
  courses = samples.five_courses()
  call = start("ann", codes(courses), [], ["avoided"], [whole_days([:mon, :tue, :wed, :thu])])
  var portal = Portal(term(courses))
  expect first_shown(portal.send(call)) is not none
}
