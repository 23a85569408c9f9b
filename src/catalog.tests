import json
import ./samples { course, section, term }

fn refusal(listed: Listing) -> Text {
  _ = Catalog.of(listed) catch e { return e.reason }
  "accepted"
}

test "sections with identical times and places share a slot, however they're written" {
  offered = Catalog.of(term([
    course("CS101", [
      [
        section("A", ["mon 09:00 10:00 north", "wed 09:00 10:00 north"]),
        section("B", ["mon 09:00 10:00 north", "wed 09:00 10:00 city"]),
        section("C", [
          "wed 09:00 10:00 north 7-12",
          "mon 09:00 10:00 north",
          "wed 09:00 10:00 north 1-6",
        ]),
        section("D", ["mon 09:00 10:00 north", "wed 09:00 10:00 north 1-11"]),
      ],
    ]),
  ]))

  slots = (offered.course("CS101") else panic("no course")).classes[0].slots
  expect slots.map(slot => slot.sections.map(each => each.id).join("")) == ["AC", "B", "D"]
}

test "meetings in alternate weeks stay apart if they differ in any other way" {
  even = each(
    "tue 09:00 10:00 north",
    "mon 09:30 10:00 north",
    "mon 09:00 12:00 north",
    "mon 09:00 10:00 city",
    "mon 09:00 12:00 city",
  )

  lecture = section("A", ["mon 09:00 10:00 north 1,3,5", "{even} 2,4,6"])
  offered = Catalog.of(term([course("CS101", [[lecture]])]))
  slot = (offered.course("CS101") else panic("no course")).classes[0].slots[0]
  expect slot.meetings.map(meeting => "{meeting.period.weeks}") == ["1,3,5", "2,4,6"]
}

test "a lab goes with the lectures that it lists, or else with all" {
  offered = Catalog.of(term([
    course("CS101", [
      [section("L1", []), section("L2", []), section("L3", [])],
      [section("A", [], ["L3"]), section("B", [], ["L1"]), section("C", ["fri 09:00 10:00 city"])],
    ]),
  ]))

  slots = (offered.course("CS101") else panic("no course")).classes[1].slots
  expect slots.map(slot => slot.lectures.list()) == [[0, 2], [0, 1, 2]]
}

test "a mistake in a section is refused, with its place" {
  for (lab, reason) in [
    (section("A", ["mon 09:00 09:00 north"]), "its meeting at 09:00 has to end after it starts"),
    (section("A", ["mon 09:00 10:00 south"]), "there's no campus south"),
    (section("A", [], ["L9"]), "there's no lecture L9"),
    (section("A", [], []), "it's permitted with no lecture"),
    (
      section("A", ["mon 09:00 10:00 north", "mon 10:10 11:00 city"]),
      "its meeting on mon at 10:10 clashes with another of its own",
    ),
    (
      section("A", ["mon 22:00 24:00 north", "tue 00:00 02:00 city"]),
      "its meeting on tue at 00:00 clashes with another of its own",
    ),
  ] {
    expect refusal(term([course("CS101", [[section("L1", [])], [lab]])]))
      == "CS101: lab: A: {reason}"
  }
}

test "a mistake in a course is refused" {
  lecture = section("L1", [])
  plain = course("CS101", [[lecture]])
  expect refusal(term([plain, plain])) == "course CS101 is listed twice"
  expect refusal(term([course("CS101", [])])) == "CS101: it has no classes"
  expect refusal(term([course("CS101", [[lecture], []])])) == "CS101: lab: it has no sections"
  expect refusal(term([course("CS101", [[lecture, lecture]])]))
    == "CS101: lecture: section L1 is listed twice"
  expect refusal(term([course("CS101", [[section("L1", [], ["L1"])]])]))
    == "CS101: lecture: L1: a lecture can't list lectures"
}

test "each pair of campuses needs exactly one walk" {
  walk = listing.Walk { between: ["city", "north"], minutes: 5 }
  expect refusal(Listing { ..term([]), walks: [] }) == "there's no walk between north and city"
  expect refusal(Listing { ..term([]), walks: [walk, walk] })
    == "the walk between city and north is listed twice"
  expect refusal(Listing {
    ..term([]),
    walks: [listing.Walk { ..walk, between: ["city", "city"] }],
  }) == "a walk from city has to go to another campus"

  expect refusal(Listing { ..term([]), campuses: List.filled_by(65, i => "c{i}") })
    == "there are over 64 campuses"
}

test "a walk takes a day at most" {
  file = json.encode(term([]))
  expect refusal(json.decode<Listing>(file.replace(`"minutes":20`, `"minutes":1440`))) == "accepted"
  expect json.try_decode<Listing>(file.replace(`"minutes":20`, `"minutes":1441`)) is none
}
