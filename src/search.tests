import ./listing { Listing }
import ./problem { Restriction }
import ./samples { course, hourly, run_to_end, section, term, unavailable, wanting_all }

fn sorted_timetables(listed: Listing, restrictions: [Restriction] = []) -> List<Picks> {
  run_to_end(wanting_all(listed, restrictions)).found.sorted()
}

test "it finds each way to place two courses, outside the unavailable hours" {
  listed = term([hourly("A", :mon, [9, 10, 11]), hourly("B", :mon, [9, 10])])
  expect sorted_timetables(listed) == [[0, 1], [1, 0], [2, 0], [2, 1]]
  expect sorted_timetables(listed, [unavailable("job", :mon, "10:59", "11:00")]) == [[2, 0]]
  expect sorted_timetables(listed, [unavailable("job", :mon, "09:30", "10:30")]) == []
}

test "it leaves time to walk" {
  city = course("B", [
    [section("soon", ["mon 10:19 11:00 city"]), section("later", ["mon 10:20 11:00 city"])],
  ])

  expect sorted_timetables(term([hourly("A", :mon, [9]), city])) == [[0, 1]]
}

test "a lab and a tutorial have to be permitted with the same lecture" {
  // Any two of the first slots share a lecture, but none goes with all three.
  listed = term([
    course("A", [
      [section("L1", []), section("L2", []), section("L3", ["mon 09:00 10:00 city"])],
      [section("B", [], ["L1", "L3"])],
      [section("T", [], ["L2", "L3"])],
    ]),
  ])

  expect sorted_timetables(listed) == [[1, 0, 0]]
}

test "a small conflict isn't met again for each arrangement of the other courses" {
  easy = List.filled_by(12, i => hourly("E{i}", :tue, [2 * i, 2 * i + 1]))
  run = run_to_end(wanting_all(term(easy + samples.crowded(5))))
  expect run.found.is_empty() and run.steps < 1000
}

test "it leaves time to walk when midnight falls between two classes" {
  late = course("A", [[section("late", ["mon 23:00 23:55 north"])]])
  city = course("B", [
    [section("soon", ["tue 00:14 01:00 city"]), section("later", ["tue 00:15 01:00 city"])],
  ])

  expect sorted_timetables(term([late, city])) == [[0, 1]]
}
