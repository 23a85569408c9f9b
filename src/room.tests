// How many searches a connection has room for. test/load.py checks the memory that they take.
import ./calls { codes, full_where, more, start }
import ./portal { Portal }
import ./protocol { Refusal }
import ./samples { hourly, term }
import ./session { Session }

test "a full connection refuses new searches until one ends, and continues the rest" {
  listed = term([hourly("ART", :mon, [9, 10, 11, 12, 13, 14, 15])])
  var portal = Portal(listed)
  for id in 0..2000 {
    expect portal.send(start("{id}", codes(listed.courses))) is :more(_)
  }

  late = start("late", codes(listed.courses))
  expect portal.send(late) is :error(Refusal { error: :busy, .. })
  expect portal.send(more("7", 5)) is :done(_)
  expect portal.send(late) is :more(_)
}

test "a connection holds 2,000 searches when a section of each class is full" {
  courses = samples.five_courses()
  listed = term(courses)
  full = full_where(courses, name => name.section == "mon9")
  var portal = Portal(listed)
  for id in 0..2000 {
    call = start("{id}", codes(courses), full: full, count: 1)
    expect portal.send(call) is :more(page) and page.timetables.size == 1
  }

  // So does one of ranked searches, which are given too little work here to get far.
  var ranked = Portal(listed, Session(work_per_call: 1))
  for id in 0..2000 {
    call = start("{id}", codes(courses), prefer: ["avoided"], full: full)
    expect ranked.send(call) is :searching(_)
  }
}
