// A call stops soon after its share of work, so that it doesn't hold up the calls behind it.
import runtime
import ./calls { codes, more, start }
import ./portal { Portal, first_shown }
import ./samples { course, hourly, section, term, wide_course }
import ./session { Session }

// The steps that it took to answer a call and write the reply. Unlike time, they never vary.
data Measured { steps: Int, is_done: Bool }

fn Portal.measure(edit self, line: Str) -> Measured {
  before = steps_so_far()
  reply = @reply_line(line)
  steps = steps_so_far() - before
  expect not reply.starts_with(`{"status":"error"`)
  Measured { steps, is_done: reply.starts_with(`{"status":"done"`) }
}

fn steps_so_far() -> Int {
  runtime.read(:test_steps) else panic("a test counts its steps")
}

test "a page of timetables with many sections holds others up no longer than a hard search" {
  sections = List.filled_by(300, i => section("S{i}", []))
  hours = samples.range(0, 20)
  easy = [
    course("ONLINE", [sections, sections]),
    hourly("A", :mon, hours),
    hourly("B", :tue, hours),
  ]
  hard = samples.crowded(20)
  listed = term(easy + hard)

  var portal = Portal(listed)
  _ = portal.send(start("ann", codes(easy)))
  _ = portal.send(start("bob", codes(hard)))
  large_page = portal.measure(more("ann", 100)).steps
  hard_search = portal.measure(more("bob", 100)).steps
  expect large_page < 2 * hard_search
}

test "whatever makes its timetables large, a call stops soon after its share of work" {
  wide = wide_course(each(1, 2, 12), each(1, 10, 100), each(0, 2, 30), each(false, true))
  hours = samples.range(0, 20)
  listed = term([wide, hourly("A", :mon, hours), hourly("B", :tue, hours)])

  work = 50_000
  var portal = Portal(listed, Session(work_per_call: work))
  _ = portal.send(start("ann", codes(listed.courses)))
  var one_timetable = 0
  for _ in 0..5 {
    one_timetable = max(one_timetable, portal.measure(more("ann", 1)).steps)
  }

  // A hard search takes about 8 steps for each unit of work.
  expect portal.measure(more("ann", 100)).steps < 16 * work + 2 * one_timetable
}

test "a ranked call stops soon after its share of work, from its start to its end" {
  wide = wide_course(each(1, 4), each(1, 30), each(0, 2, 30), false)
  hours = samples.range(0, 11)
  listed = term([wide, hourly("A", :mon, hours), hourly("B", :tue, hours)])

  prefer: List<Text> = if each(false, true) { ["avoided", "gaps"] } else { ["gaps", "walks"] }
  work = 20_000
  var portal = Portal(listed, Session(work_per_call: work))
  _ = portal.send(start("bob", codes(listed.courses)))
  while first_shown(portal.send(more("bob", 1))) is none {}
  one_timetable = portal.measure(more("bob", 1)).steps

  _ = portal.send(start("ann", codes(listed.courses), prefer: prefer))
  loop {
    page = portal.measure(more("ann", 100))
    expect page.steps < 16 * work + 2 * one_timetable
    if page.is_done { break }
  }
}
