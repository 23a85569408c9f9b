import json
import random { Rng }
import ./listing { Listing }
import ./model { Busy }
import ./samples { hourly, term }
import ./timetable { Timetable }

// A call and its reply both go through their JSON.
fn Session.send(edit self, offered: Catalog, line: Str) -> Reply {
  reply = @answer(offered, protocol.parse_call(line)) catch refusal { Reply.error(refusal) }
  json.decode<Reply>(reply.line())
}

fn start_call(id: Str, courses: [listing.Course], busy: [Busy] = []) -> Text {
  json.object()
    .put("call", "start")
    .put("id", id)
    .put("courses", courses.map(course => copy course.code))
    .put("unavailable", busy)
    .finish()
}

fn more_call(id: Str, count: Int) -> Text {
  json.object().put("call", "more").put("id", id).put("count", count).finish()
}

// Asks the model whether the named courses and restrictions fit together.
fn can_fit(listed: Listing, busy: [Busy], names: [Text]) -> Bool {
  courses = listed.courses.filter(course => names.has(course.code))
  not model.enrollments(listed, courses, busy.filter(hours => names.has(hours.name))).is_empty()
}

test "every stream and explanation agrees with the model" {
  var streams = 0, long_conflicts = 0, restricted_conflicts = 0
  for seed in 0..3000 {
    var rng = random.new(seed)
    listed = model.random_term(edit rng)
    busy = model.random_busy(edit rng)
    var wanted = copy listed.courses
    rng.shuffle(edit wanted)

    offered = Catalog.of(listed)
    var session = Session(), found = List<Timetable>()
    var reply = session.send(offered, start_call("ann", wanted, busy))
    while reply is :more(page) | :searching(page) {
      found.extend(page.timetables)
      reply = session.send(offered, more_call("ann", 1 + rng.below(4)))
    }

    match reply {
      :done(page) => {
        found.extend(page.timetables)
        expect not found.is_empty()
        streams += 1
      }
      :conflict(conflict) => {
        names = conflict.courses + conflict.unavailable
        expect not can_fit(listed, busy, names)
        for name in names {
          expect can_fit(listed, busy, names.filter(other => other != name))
        }

        if names.size >= 3 { long_conflicts += 1 }
        if not conflict.unavailable.is_empty() { restricted_conflicts += 1 }
      }
      else => panic("the stream didn't end")
    }

    expect model.offered(found) == model.enrollments(listed, wanted, busy)
    expect session.searches.is_empty()
  }

  // The random terms have to reach each kind of case.
  expect streams > 500 and long_conflicts > 20 and restricted_conflicts > 100
}

test "a full connection refuses new searches until one ends, and continues the rest" {
  listed = term([hourly("ART", "mon", [9, 10, 11, 12, 13, 14, 15])])
  offered = Catalog.of(listed)
  var session = Session()
  for id in 0..2000 {
    expect session.send(offered, start_call("{id}", listed.courses)) is :more(_)
  }

  late = start_call("late", listed.courses)
  expect session.send(offered, late) is :error(Refusal { error: :busy, .. })
  expect session.send(offered, more_call("7", 5)) is :done(_)
  expect session.send(offered, late) is :more(_)
}
