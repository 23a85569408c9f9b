import ./samples { course, hourly, section, term, unavailable, wanting_all }

// Returns the slots of each timetable, in order, and how many steps the search took.
fn run(problem: Frozen<Problem>) -> (List<List<Size>>, Int) {
  var search = Search(problem, problem.items()), found = List<List<Size>>(), steps = 0
  while not search.is_finished() {
    if search.step() is some(picks) { found.push(picks.map(pick => pick else panic("no slot"))) }
    steps += 1
  }

  (found.sorted(), steps)
}

test "it finds each way to place two courses, outside the unavailable hours" {
  listed = term([hourly("A", :mon, [9, 10, 11]), hourly("B", :mon, [9, 10])])
  expect run(wanting_all(listed)).0 == [[0, 1], [1, 0], [2, 0], [2, 1]]
  expect run(wanting_all(listed, [unavailable("job", :mon, "10:59", "11:00")])).0 == [[2, 0]]
  expect run(wanting_all(listed, [unavailable("job", :mon, "09:30", "10:30")])).0 == []
}

test "it leaves time to walk" {
  city = course("B", [
    [section("soon", ["mon 10:19 11:00 city"]), section("later", ["mon 10:20 11:00 city"])],
  ])

  expect run(wanting_all(term([hourly("A", :mon, [9]), city]))).0 == [[0, 1]]
}

test "a lab and a tutorial have to be permitted with the same lecture" {
  // Any two of the first slots share a lecture, but none goes with all three.
  listed = term([
    course("A", [
      [section("L1", []), section("L2", []), section("L3", ["mon 09:00 10:00 city"])],
      [section("B", [], ["L1", "L3"])],
      [section("T", [], ["L2", "L3"])],
    ]),
  ])

  expect run(wanting_all(listed)).0 == [[1, 0, 0]]
}

test "a small conflict isn't met again for each arrangement of the other courses" {
  easy = List.filled_by(12, i => hourly("E{i}", :tue, [2 * i, 2 * i + 1]))
  (found, steps) = run(wanting_all(term(easy + samples.crowded(5))))
  expect found == [] and steps < 1000
}

test "it leaves time to walk when midnight falls between two classes" {
  late = course("A", [[section("late", ["mon 23:00 23:55 north"])]])
  city = course("B", [
    [section("soon", ["tue 00:14 01:00 city"]), section("later", ["tue 00:15 01:00 city"])],
  ])

  expect run(wanting_all(term([late, city]))).0 == [[0, 1]]
}
