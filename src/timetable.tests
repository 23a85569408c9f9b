import random
import ./model
import ./listing { Listing }
import ./samples { course, run_to_end, section, term, wanting_all }

fn all_timetables(listed: Listing) -> List<Timetable> {
  wanted = wanting_all(listed)
  run_to_end(wanted).found
    .map(picks => describe(wanted.value, listed.campuses, picks, wanted.full_ids([])))
}

test "sections at identical times make one timetable, even if they permit different labs" {
  monday = ["mon 09:00 10:00 north"]
  friday = ["fri 14:00 16:00 city 2,4"]
  lectures = ["L1", "L2", "L3", "L4"].map(id => section(id, monday))
  labs = [section("A", friday, ["L1", "L3"]), section("B", friday, ["L1", "L2", "L3"])]
  [[entry]] = all_timetables(term([course("CS101", [lectures, labs])])) else panic("not just one")

  expect json.encode(entry.sections)
    == `[{"lecture":["L1","L3"],"lab":["A","B"]},{"lecture":["L2"],"lab":["B"]}]`
  expect json.encode(entry.meetings.get("lab"))
    == `[{"day":"fri","start":"14:00","end":"16:00","campus":"city","weeks":"2,4"}]`
}

test "the timetables offer each enrollment that the model allows, once" {
  var impossible = 0, grouped = 0
  for seed in 0..1500 {
    var rng = random.new(seed)
    calendar = model.random_calendar(edit rng)
    listed = model.random_term(edit rng, calendar)
    found = all_timetables(listed)
    expected = model.enrollments(listed, listed.courses, [])
    expect model.offered(found) == expected
    model.check_meetings(listed, listed.courses, found)

    // No two even look alike.
    looks = found.map(each => json.encode(each.map(entry => entry.meetings)))
    expect Set.of(looks).size == found.size

    if found.is_empty() { impossible += 1 }
    if found.size < expected.size { grouped += 1 }
  }

  // The random terms have to reach both kinds of case.
  expect impossible > 300 and grouped > 300
}
