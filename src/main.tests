// These tests run the real main on a simulated network and clock.
//
// calls.tests writes their calls. One that's malformed, or whose exact text matters, is written out
// as a whole line.
import json
import tasks
import server/scenarios { checkpoint, run_command, send_sigterm, wait, write_bytes }
import ./calls { busy, close, codes, full_sections, hours, more, start }
import ./listing { Walk }
import ./samples { course, crowded, hourly, section, term }
import ./times { Day }
import ./timetable { Timetable }

const sample_catalog: [u8] = embed "../sample-catalog.json"

fn small_catalog() -> Text {
  json.encode(term([
    course("CS101", [[section("L1", ["mon 09:00 10:00 north"])]]),
    hourly("ART", :tue, [9, 10, 11]),
  ]))
}

fn with_server(catalog_file: [u8], scenario: fn()) {
  scenarios.run(
    main,
    settings: ["--listen", "127.0.0.1:8090", "--catalog", "catalog.json"],
    files: [("catalog.json", catalog_file)],
    scenario,
  )
}

// Sends a line on the named connection, which stays open, and returns the reply.
fn send(line: Str, connection: Str = "portal") -> Text {
  write_bytes(connection, "{line}\n", 1s).bytes().utf8_lossy().trim()
}

// Returns a reply's error, or else its status. After that come each timetable's sections and any
// score, as in "done: L1 A+B [0, 24], L2 B [0, 15]", where A and B are grouped.
fn summary(reply: Str) -> Text {
  parsed = json.parse(reply)
  outcome = parsed.at("error").opt_text() else parsed.at("status").text()
  timetables = parsed.at("timetables").opt_list(f: each => each.decode<Timetable>()) else []
  if timetables.is_empty() { return outcome }

  var parts = timetables.map(entries => {
    groups = entries.flat_map(entry => entry.sections)
    groups.flat_map(group => group.values().map(ids => ids.join("+"))).join(" ")
  })

  scores = parsed.at("scores").opt_list(f: each => each.decode<Map<Text, Int>>()) else []
  for index, score in scores { parts[index].add(" {score.values()}") }
  "{outcome}: {parts.join(", ")}"
}

fn ask(line: Str, connection: Str = "portal") -> Text { summary(send(line, connection)) }

// Checks that ann's `start` is a bad call, and opens no search. Returns the error's message.
fn check_bad_start(line: Str) -> Text {
  reply = send(line)
  expect reply.starts_with(`{"status":"error","id":"ann","error":"bad_call"`)
  expect ask(more("ann")) == "unknown_search"
  json.parse(reply).at("message").text()
}

// The reply that tells ann of a conflict. It has no field `full` unless some sections are named.
fn conflict(courses: [Text], unavailable: [Text] = [], full: [Str] = []) -> Text {
  var reply = json.object()
    .put("status", "conflict")
    .put("id", "ann")
    .put("courses", courses)
    .put("unavailable", unavailable)
  if not full.is_empty() { reply = reply.put("full", full_sections(full)) }
  reply.finish()
}

// ## Searches

test "a timetable gives each class's meetings and sections" with scenarios {
  with_server(small_catalog(), () => {
    expect send(start("ann", ["CS101", "CS101"]))
      == `{"status":"done","id":"ann","timetables":[[{"course":"CS101","meetings":{"lecture":[{"day":"mon","start":"09:00","end":"10:00","campus":"north","weeks":"1-12"}]},"sections":[{"lecture":["L1"]}]}]]}`
  })
}

test "the sample catalog gives the replies in README.md" with scenarios {
  with_server(sample_catalog, () => {
    expect send(`{"call":"start","id":"ann","courses":["CS101"],"count":1}`)
      == `{"status":"more","id":"ann","timetables":[[{"course":"CS101","meetings":{"lecture":[{"day":"mon","start":"09:00","end":"10:00","campus":"north","weeks":"1-12"}],"lab":[{"day":"wed","start":"10:00","end":"12:00","campus":"north","weeks":"2,4,6"}]},"sections":[{"lecture":["L1"],"lab":["A","B"]}]}]]}`
    expect send(`{"call":"more","id":"ann","count":1}`)
      .ends_with(`"weeks":"2,4,6"}]},"sections":[{"lecture":["L2"],"lab":["B"]}]}]]}`)
    expect send(`{"call":"close","id":"ann"}`) == `{"status":"closed","id":"ann"}`

    bob = `{"call":"start","id":"bob","courses":["CS101","MATH120","ART110"],"unavailable":[{"name":"job","days":["tue","fri"],"start":"13:00","end":"18:00"}]}`
    expect send(bob)
      == `{"status":"conflict","id":"bob","courses":["CS101","ART110"],"unavailable":["job"]}`

    cat = `{"call":"start","id":"cat","courses":["CS101"],"prefer":["avoided","days"],"avoid":[{"days":["mon"],"start":"08:00","end":"10:00"}],"count":2}`
    expect send(cat).ends_with(`"scores":[{"avoided":0,"days":15},{"avoided":0,"days":24}]}`)

    dan = `{"call":"start","id":"dan","courses":["CS101"],"full":[{"course":"CS101","class":"lab","section":"B"}],"count":1}`
    expect ask(dan) == "more: L1 A"
  })
}

test "each search on a connection continues from where it paused" with scenarios {
  with_server(small_catalog(), () => {
    expect ask(start("ann", ["ART"], count: 1)) == "more: tue9"
    expect ask(start("bob", ["ART"], count: 2)) == "more: tue9, tue10"
    expect ask(start("ann", ["CS101"])) == "id_in_use"
    expect ask(more("ann", 0)) == "bad_call"
    expect ask(more("ann")) == "done: tue10, tue11"
    expect ask(more("ann")) == "unknown_search"
    expect ask(close("bob")) == "closed"
    expect ask(close("bob")) == "closed"
    expect ask(more("bob")) == "unknown_search"
    expect ask(start("bob", ["ART"])) == "done: tue9, tue10, tue11"
  })
}

test "a call with no count gets five timetables, whatever the count before it" with scenarios {
  with_server(three_campuses(), () => {
    expect ask(start("ann", ["D"])) == "more: S1, S2, S3, S4, S5"
    expect ask(more("ann", 1)) == "more: S6"
    expect ask(more("ann")) == "more: S7, S8, S9, S10, S11"
    expect ask(more("ann")) == "done: S12"
  })
}

test "classes avoid the unavailable hours, in the weeks that those apply" with scenarios {
  with_server(small_catalog(), () => {
    every_week = `{"call":"start","id":"ann","courses":["ART"],"unavailable":[{"name":"job","days":["mon","tue"],"start":"10:00","end":"11:00"}]}`
    expect ask(every_week) == "done: tue9, tue11"

    for (weeks, expected) in [
      ("12-20", "done: tue9, tue11"),
      ("13-20", "done: tue9, tue10, tue11"),
    ] {
      job = busy("job", [:mon, :tue], "10:00", "11:00", weeks)
      expect ask(start("ann", ["ART"], [job])) == expected
    }
  })
}

test "a mistake in the unavailable hours is a bad call" with scenarios {
  with_server(small_catalog(), () => {
    job = busy("job", [:mon, :tue], "10:00", "11:00")
    _ = check_bad_start(start("ann", ["ART"], [job, job]))
    _ = check_bad_start(start("ann", ["ART"], [busy("night", [:mon], "22:00", "06:00")]))
    _ = check_bad_start(start("ann", ["ART"], [busy("never", [], "10:00", "11:00")]))
  })
}

test "unavailable hours apply on each day that they list, and on no other" with scenarios {
  daily = course("ART", [samples.sections_at(Day.all.map(day => (day, 9)))])
  with_server(json.encode(term([daily])), () => {
    for day in Day.all {
      others = Day.all.filter(other => other != day).map(other => "{other.name}9")
      expect ask(start("ann", ["ART"], [busy("job", [day], "00:00", "24:00")], count: 7))
        == "done: " + others.join(", ")
    }
  })
}

test "when nothing fits, the reply names the conflict and ends the search" with scenarios {
  with_server(small_catalog(), () => {
    gym = busy("gym", [:tue], "09:00", "10:00")
    job = busy("job", [:mon], "08:00", "12:00")
    expect send(start("ann", ["ART", "CS101"], [gym, job])) == conflict(["CS101"], ["job"])
    expect ask(more("ann")) == "unknown_search"
  })
}

test "portals that use the same id at the same time have separate searches" with scenarios {
  with_server(small_catalog(), () => {
    streams = simulate(only: [], () => tasks.map_index(3, i => {
      first = ask(start("ann", ["ART"], count: 1), "portal-{i}")
      rest = ask(more("ann"), "portal-{i}")
      "{first}; {rest}"
    }))

    expect streams.all(stream => stream == "more: tue9; done: tue10, tue11")
  })
}

test "a hard search is paused, so the call behind it is answered" with scenarios {
  with_server(json.encode(term(crowded(20))), () => {
    hard = start("ann", codes(crowded(20)))
    easy = start("bob", ["CROWD0"], count: 1)
    replies = send("{hard}\n{easy}")
    expect replies.lines().map(reply => summary(reply)) == ["searching", "more: sun0"]
  })
}

test "a slow explanation is `narrowing` until it has no innocent course" with scenarios {
  courses = crowded(9) + [hourly("ART", :mon, [9]), hourly("BIO", :tue, [9])]
  with_server(json.encode(term(courses)), () => {
    var reply = send(start("ann", codes(courses)))
    while summary(reply) == "searching" { reply = send(more("ann")) }
    expect summary(reply) == "narrowing" and reply.contains("BIO")

    while summary(reply) == "narrowing" { reply = send(more("ann")) }
    expect reply == conflict(codes(crowded(9)))
  })
}

test "a search is forgotten after 30 minutes without a call" with scenarios {
  with_server(small_catalog(), () => {
    _ = send(start("ann", ["ART"], count: 1))
    _ = send(start("bob", ["ART"], count: 1))
    wait(29m, jumps: 5)
    expect ask(more("ann", 1)) == "more: tue10"
    wait(2m)
    expect ask(more("bob")) == "unknown_search"
    expect ask(more("ann")) == "done: tue11"
  })
}

// ## Campuses

// From north to farm, the listed walk is longer than going by way of city.
fn three_campuses() -> Text {
  wednesday = samples.range(9, 21).map(hour => {
    section("S{hour - 8}", ["wed {hour.zero_pad(2)}:00 {hour.zero_pad(2)}:50 north"])
  })

  json.encode(Listing {
    weeks: samples.weeks("1-12"),
    campuses: ["north", "city", "farm"],
    walks: [
      Walk { between: ["north", "city"], minutes: 10 },
      Walk { between: ["city", "farm"], minutes: 10 },
      Walk { between: ["north", "farm"], minutes: 60 },
    ],
    courses: [
      course("A", [[section("S1", ["mon 09:00 10:00 north"])]]),
      course("B", [
        [section("S1", ["mon 10:30 11:30 farm"]), section("S2", ["mon 11:00 12:00 farm"])],
      ]),
      course("C", [
        [section("S1", ["tue 09:00 10:00 north"]), section("S2", ["tue 09:00 10:00 city"])],
      ]),
      course("D", [wednesday]),
    ],
  })
}

test "a student takes the listed walk, even if a third campus is a quicker way" with scenarios {
  with_server(three_campuses(), () => {
    expect ask(start("ann", ["A", "B"])) == "done: S1 S2"
    expect send(start("ann", ["A", "B"], prefer: ["gaps", "walks"]))
      .ends_with(`"sections":[{"lecture":["S2"]}]}]],"scores":[{"gaps":720,"walks":12}]}`)
  })
}

test "unavailable hours need no walk, and a walk may fall in them" with scenarios {
  with_server(three_campuses(), () => {
    expect ask(start("ann", ["A", "B"], [busy("job", [:mon], "10:00", "11:00")])) == "done: S1 S2"
  })
}

test "sections at one time on different campuses make different timetables" with scenarios {
  with_server(three_campuses(), () => { expect ask(start("ann", ["C"])) == "done: S1, S2" })
}

// ## Bad calls and connections

test "a code's case matters, and an unknown course is reported before a full section"
    with scenarios {
  with_server(sample_catalog, () => {
    expect send(start("a", ["cs101"], full: full_sections(["CS101 lab Z"])))
      == `{"status":"error","id":"a","error":"unknown_course","message":"there's no course cs101"}`
  })
}

test "a refused call names its search, and leaves the connection open" with scenarios {
  with_server(small_catalog(), () => {
    expect send(start("ann", ["CS999"]))
      == `{"status":"error","id":"ann","error":"unknown_course","message":"there's no course CS999"}`

    _ = check_bad_start(`{"call":"start","id":"ann","courses":[]}`)
    _ = check_bad_start(`{"call":"start","id":"ann","courses":["CS101"],"unavailble":[]}`)
    _ = check_bad_start(`{"call":"enroll","id":"ann"}`)

    expect ask("x".repeat(70_000)) == "bad_call"
    expect ask(start("ann", ["CS101"])) == "done: L1"
  })
}

// A `start` for CS101 that has this many of each thing that's limited.
fn sized_start(
  id: Size = 1,
  courses: Size = 1,
  restrictions: Size = 1,
  name: Size = 2,
  count: Int = 1,
) -> Text {
  unavailable = List.filled_by(restrictions, i => busy(i.zero_pad(name), [:sun], "09:00", "10:00"))
  start("x".repeat(id), List.filled(courses, Text("CS101")), unavailable, count: count)
}

test "a call is accepted at each limit, and refused just past it" with scenarios {
  with_server(small_catalog(), () => {
    largest = sized_start(id: 128, courses: 20, restrictions: 64, name: 128, count: 100)
    expect ask(largest.pad_end(64 << 10)) == "done: L1"

    for line in [
      sized_start(id: 129),
      sized_start(courses: 21),
      sized_start(restrictions: 65),
      sized_start(name: 129),
      sized_start(count: 101),
      largest.pad_end((64 << 10) + 1),
    ] {
      expect ask(line) == "bad_call"
    }
  })
}

test "a connection is closed after 60 seconds in a call, or 30 minutes of silence" with scenarios {
  with_server(small_catalog(), () => {
    _ = send(close("ann"), "quiet")
    _ = write_bytes("stuck", `{"call":`, 1s)
    wait(50s)
    expect not write_bytes("stuck", "", 1s).is_closed()
    wait(15s)
    expect write_bytes("stuck", "", 1s).is_closed()

    wait(28m, jumps: 5)
    expect not write_bytes("quiet", "", 1s).is_closed()
    wait(2m)
    expect write_bytes("quiet", "", 1s).is_closed()
  })
}

test "one student's damaged call doesn't end another's search" with scenarios {
  with_server(small_catalog(), () => {
    _ = send(start("ann", ["ART"], count: 1))
    expect ask(`{"call":"start","id":"bob","courses":["ART\ud83d"]}`) == "bad_call"
    expect ask(`{"call":"start","id":"bob","id":"bob","courses":["ART"]}`) == "bad_call"
    expect ask(`{"call":"start","id":"bob","courses":["AR`) == "bad_call"
    expect ask(more("ann")) == "done: tue10, tue11"
  })
}

test "a line that isn't JSON closes the connection" with scenarios {
  with_server(small_catalog(), () => {
    reply = write_bytes("portal", "hello\n", 1s)
    expect summary(reply.bytes().utf8_lossy()) == "not_json"
    expect reply.is_closed()
  })
}

test "a blank line closes just its own connection, and spaces around a call don't" with scenarios {
  with_server(sample_catalog, () => {
    call = start("a", ["CS101"], count: 1)
    expect ask("  {call}\r", "first") == "more: L1 A+B"
    expect ask(call, "second") == "more: L1 A+B"

    reply = write_bytes("first", "\n", 1s)
    expect reply.bytes().starts_with(`{"status":"error","error":"not_json",`) and reply.is_closed()
    expect ask(more("a"), "second") == "done: L2 B, L2 C"
  })
}

test "the server doesn't listen if its catalog is invalid or missing" with scenarios {
  invalid = sample_catalog.replace(`"minutes": 20`, `"minutes": "20"`)
  scenarios.run(main, autostart: false, files: [("invalid.json", invalid)], () => {
    for (file, error) in [
      ("invalid.json", "the catalog is invalid at line 4"),
      ("missing.json", "can't read the catalog"),
    ] {
      ended = run_command("--listen 127.0.0.1:8090 --catalog {file}")
      expect ended.exit_code == 2 and ended.stderr.contains(error) and ended.stdout.is_empty()
    }
  })
}

test "a shutdown doesn't wait for an idle portal" with scenarios {
  with_server(small_catalog(), () => {
    _ = send(start("ann", ["CS101"]))
    since = checkpoint()
    send_sigterm()
    expect since.exit_codes() == [0]
    expect checkpoint().at - since.at < 1000
  })
}

// ## Preferences

fn ranking_catalog(others: [listing.Course] = []) -> Text {
  b = [
    section("B1", ["mon 13:00 14:00 north"]),
    section("B2", ["tue 09:00 10:00 north"]),
    section("B3", ["mon 10:30 11:30 city"]),
    section("B4", ["wed 09:00 10:00 north 1,3"]),
    section("B5", ["mon 13:00 14:00 north"]),
  ]

  courses = [
    course("A", [[section("A1", ["mon 09:00 10:00 north"])]]),
    course("B", [b]),
    course("C", [[section("C1", ["mon 11:00 12:00 north 1-2"])]]),
    course("D", [[section("D1", [])]]),
  ]

  json.encode(Listing { ..term(courses + others), weeks: samples.weeks("1-4") })
}

test "timetables come from best to worst, by the first goal and then the second" with scenarios {
  with_server(ranking_catalog(), () => {
    expect ask(start("ann", ["B", "A"], prefer: ["days", "gaps"]))
      == "done: B3 A1 [4, 120], B1+B5 A1 [4, 720], B4 A1 [6, 0], B2 A1 [8, 0]"
    expect ask(start("ann", ["B", "A"], prefer: ["walks", "days"]))
      == "done: B1+B5 A1 [0, 4], B4 A1 [0, 6], B2 A1 [0, 8], B3 A1 [4, 4]"
    expect ask(start("ann", ["B", "A", "C"], prefer: ["gaps", "days"]))
      == "done: B4 A1 C1 [120, 6], B2 A1 C1 [120, 8], B1+B5 A1 C1 [600, 4]"
  })
}

test "the order holds from one page to the next" with scenarios {
  with_server(ranking_catalog(), () => {
    expect ask(start("ann", ["B", "A"], prefer: ["gaps", "days"], count: 1)) == "more: B4 A1 [0, 6]"
    expect ask(more("ann", 1)) == "more: B2 A1 [0, 8]"
    expect ask(more("ann", 1)) == "more: B3 A1 [120, 4]"
    expect ask(more("ann", 1)) == "done: B1+B5 A1 [720, 4]"
  })
}

test "a timetable with no meetings scores 0 on each goal" with scenarios {
  with_server(ranking_catalog(), () => {
    expect send(start("ann", ["D"], prefer: ["days", "gaps", "walks", "avoided"]))
      == `{"status":"done","id":"ann","timetables":[[{"course":"D","meetings":{"lecture":[]},"sections":[{"lecture":["D1"]}]}]],"scores":[{"days":0,"gaps":0,"walks":0,"avoided":0}]}`
  })
}

test "hours to avoid count against a timetable, but never rule it out" with scenarios {
  with_server(ranking_catalog(), () => {
    early = hours([:mon, :tue], "08:00", "09:30")
    dentist = hours([:tue], "09:15", "09:45", "1-2")
    expect ask(start("ann", ["B", "A"], prefer: ["avoided", "gaps"], avoid: [early, dentist]))
      == "done: B4 A1 [120, 0], B3 A1 [120, 120], B1+B5 A1 [120, 720], B2 A1 [270, 0]"

    morning = hours([:mon], "09:30", "12:00")
    expect ask(start("ann", ["A"], prefer: ["avoided"], avoid: [morning])) == "done: A1 [120]"

    job = busy("job", [:mon], "09:30", "12:00")
    expect send(start("ann", ["A"], [job], prefer: ["avoided"], avoid: [morning]))
      == conflict(["A"], ["job"])
  })
}

test "a mistake in the preferences is a bad call, and changes no search" with scenarios {
  with_server(ranking_catalog(), () => {
    monday = hours([:mon], "09:00", "10:00")
    for line in [
      start("ann", ["B"], prefer: ["days", "days"], count: 1),
      start("ann", ["B"], prefer: ["days", "gaps", "days"], count: 1),
      start("ann", ["B"], prefer: ["sleep"], count: 1),
      start("ann", ["B"], prefer: ["days"], avoid: [monday], count: 1),
      start("ann", ["B"], avoid: [monday], count: 1),
      start("ann", ["B"], prefer: ["avoided"], avoid: [hours([:mon], "10:00", "10:00")], count: 1),
      start("ann", ["B"], prefer: ["avoided"], avoid: [hours([], "09:00", "10:00")], count: 1),
      start("ann", ["B"], prefer: ["avoided"], avoid: List.filled(65, monday), count: 1),
      `{"call":"start","id":"ann","courses":["B"],"count":1,"prefer":["avoided"],"avoid":[{"name":"job","days":["mon"],"start":"09:00","end":"10:00"}]}`,
    ] {
      _ = check_bad_start(line)
    }

    expect ask(start("ann", ["B"], prefer: ["avoided"], avoid: List.filled(64, monday), count: 1))
      == "more: B1+B5 [0]"
    for line in [
      `{"call":"more","id":"ann","prefer":["days"]}`,
      `{"call":"more","id":"ann","prefer":[]}`,
      `{"call":"more","id":"ann","avoid":[{"days":["mon"],"start":"09:00","end":"10:00"}]}`,
      `{"call":"more","id":"ann","avoid":[]}`,
      `{"call":"close","id":"ann","prefer":["days"]}`,
      `{"call":"close","id":"ann","prefer":[]}`,
      `{"call":"close","id":"ann","avoid":[{"days":["mon"],"start":"09:00","end":"10:00"}]}`,
      `{"call":"close","id":"ann","avoid":[]}`,
    ] {
      expect ask(line) == "bad_call"
    }

    expect ask(more("ann")) == "done: B2 [0], B3 [0], B4 [0]"
  })
}

test "empty preferences are the same as none" with scenarios {
  with_server(ranking_catalog(), () => {
    plain = send(start("ann", ["B", "A"]))
    expect summary(plain) == "done: B1+B5 A1, B2 A1, B3 A1, B4 A1" and not plain.contains("scores")
    expect send(`{"call":"start","id":"ann","courses":["B","A"],"prefer":[],"avoid":[]}`) == plain
  })
}

test "a ranked search that can't finish sends previews, and lets others be answered"
    with scenarios {
  many = List.filled_by(10, i => hourly("M{i}", :sun, samples.range(0, 20)))
  with_server(ranking_catalog(many), () => {
    first = send(start("bob", codes(many), prefer: ["gaps"]))
    expect first.starts_with(
      `{"status":"searching","id":"bob","timetables":[],"scores":[],"preview":{"timetable":[{"course"`
    )
    expect first.ends_with(`"score":{"gaps":0}}}`)

    expect ask(start("ann", ["B", "A"], prefer: ["days", "gaps"]))
      == "done: B3 A1 [4, 120], B1+B5 A1 [4, 720], B4 A1 [6, 0], B2 A1 [8, 0]"
    expect send(more("bob")) == first
  })
}

// ## Full sections

test "a full section is left out, and its timetable stays if there's another way in"
    with scenarios {
  with_server(sample_catalog, () => {
    for (full, expected) in [
      (full_sections(["CS101 lab A"]), "done: L1 B, L2 B, L2 C"),
      (full_sections(["CS101 lab B"]), "done: L1 A, L2 C"),
      (full_sections(["CS101 lab A", "CS101 lab B"]), "done: L2 C"),
    ] {
      expect ask(start("ann", ["CS101"], full: full)) == expected
    }
  })
}

test "a full section may be listed twice, or be in a course that isn't wanted" with scenarios {
  with_server(sample_catalog, () => {
    full = full_sections(["CS101 lecture L1", "CS101 lecture L1", "ART110 studio S1"])
    expect ask(start("ann", ["CS101", "MATH120"], full: full)) == "done: L2 B L1, L2 C L1"
    expect send(start("ann", ["MATH120"], full: full)) == send(start("ann", ["MATH120"]))
  })
}

test "the timetables that are left are ranked and scored as usual" with scenarios {
  with_server(sample_catalog, () => {
    call = start(
      "ann",
      ["CS101", "MATH120"],
      prefer: ["avoided", "days"],
      avoid: [hours([:mon], "08:00", "10:00")],
      full: full_sections(["CS101 lab B"]),
    )

    expect ask(call) == "done: L2 C L1 [0, 36], L1 A L1 [720, 27]"
  })
}

test "a list of full sections belongs to one search, and is fixed at its start" with scenarios {
  with_server(sample_catalog, () => {
    expect ask(start("ann", ["CS101"], full: full_sections(["CS101 lecture L1"]), count: 1))
      == "more: L2 B"
    expect ask(start("bob", ["CS101"])) == "done: L1 A+B, L2 B, L2 C"

    for line in [
      `{"call":"more","id":"ann","full":[]}`,
      `{"call":"more","id":"ann","full":[{"course":"CS101","class":"lab","section":"C"}]}`,
      `{"call":"close","id":"ann","full":[]}`,
      `{"call":"close","id":"ann","full":[{"course":"CS101","class":"lab","section":"C"}]}`,
    ] {
      expect ask(line) == "bad_call"
    }

    expect ask(more("ann")) == "done: L2 C"
  })
}

test "portals that send different full sections at the same time each get their own timetables"
    with scenarios {
  with_server(sample_catalog, () => {
    lists = [full_sections(["CS101 lab A"]), full_sections([]), full_sections(["CS101 lab B"])]
    streams = simulate(only: [], () => tasks.map_index(3, i => {
      first = ask(start("ann", ["CS101"], full: lists[i], count: 1), "portal-{i}")
      rest = ask(more("ann"), "portal-{i}")
      "{first}; {rest}"
    }))

    expect streams == [
      "more: L1 B; done: L2 B, L2 C",
      "more: L1 A+B; done: L2 B, L2 C",
      "more: L1 A; done: L2 C",
    ]
  })
}

test "a mistake in the full sections is a bad call, and opens no search" with scenarios {
  with_server(sample_catalog, () => {
    for (full, message) in [
      (full_sections(["CS101 lab Z"]), "full: CS101's lab has no section Z"),
      (full_sections(["CS101 tutorial A"]), "full: CS101 has no class tutorial"),
      (full_sections(["NOPE lab A"]), "full: there's no course NOPE"),
      (full_sections(["CS101 lab A", "CS101 lab L1"]), "full: CS101's lab has no section L1"),
      (full_sections(["ART110 studio s1"]), "full: ART110's studio has no section s1"),
      (full_sections(List.filled(257, "CS101 lab A"[..])), "full"),
    ] {
      expect check_bad_start(start("ann", ["CS101"], full: full, count: 1)).contains(message)
    }

    no_class = `{"call":"start","id":"ann","courses":["CS101"],"count":1,"full":[{"course":"CS101","section":"A"}]}`
    expect check_bad_start(no_class).contains("class")

    unknown_field = `{"call":"start","id":"ann","courses":["CS101"],"count":1,"full":[{"course":"CS101","class":"lab","section":"A","seats":0}]}`
    expect check_bad_start(unknown_field).contains("full")

    most = full_sections(List.filled(256, "CS101 lab A"[..]))
    expect ask(start("ann", ["CS101"], full: most)) == "done: L1 B, L2 B, L2 C"
    expect send(`{"call":"start","id":"ann","courses":["CS101"],"full":[]}`)
      == send(start("ann", ["CS101"]))
  })
}

test "a conflict names the full sections that have a part in it, in the call's order"
    with scenarios {
  with_server(sample_catalog, () => {
    l2 = full_sections(["CS101 lecture L2"])
    expected = `{"status":"conflict","id":"ann","courses":["CS101","ART110"],"unavailable":[],"full":[{"course":"CS101","class":"lecture","section":"L2"}]}`
    expect send(start("ann", ["CS101", "ART110"], full: l2)) == expected
    expect send(start("ann", ["CS101", "ART110"], prefer: ["days"], full: l2)) == expected

    no_goals = `{"call":"start","id":"ann","courses":["CS101","ART110"],"prefer":[],"full":[{"course":"CS101","class":"lecture","section":"L2"}]}`
    expect send(no_goals) == expected

    twice = full_sections(["MATH120 lecture L1", "MATH120 lecture L1", "ART110 studio S1"])
    expect send(start("ann", ["MATH120"], full: twice))
      == conflict(["MATH120"], full: ["MATH120 lecture L1"])

    // The only lab that's left goes with a lecture that's full.
    names = ["CS101 lab B", "CS101 lecture L2", "CS101 lab A"]
    expect send(start("ann", ["CS101", "MATH120"], full: full_sections(names)))
      == conflict(["CS101"], full: names)
  })
}

test "a conflict names a course once, where the call first lists it" with scenarios {
  with_server(sample_catalog, () => {
    l2 = full_sections(["CS101 lecture L2"])
    expect send(start("ann", ["ART110", "MATH120", "CS101", "ART110"], full: l2))
      == conflict(["ART110", "CS101"], full: ["CS101 lecture L2"])
  })
}

test "a conflict with a job names just the full sections that matter" with scenarios {
  with_server(sample_catalog, () => {
    late = busy("job", [:tue, :fri], "13:00", "18:00")
    l1_and_c = full_sections(["CS101 lecture L1", "CS101 lab C"])
    expect send(start("ann", ["CS101"], [late], full: l1_and_c))
      == conflict(["CS101"], ["job"], ["CS101 lecture L1"])

    all_three: List<Text> = ["CS101", "MATH120", "ART110"]
    expect send(start("ann", all_three, [late], full: full_sections(["CS101 lab A"])))
      == conflict(["CS101", "ART110"], ["job"])

    early = busy("job", [:mon], "09:00", "12:00")
    expect send(start("ann", ["CS101"], [early], full: full_sections(["CS101 lecture L2"])))
      == conflict(["CS101"], ["job"], ["CS101 lecture L2"])

    friday = busy("job", [:fri], "13:00", "18:00")
    expect send(start("ann", all_three, [friday], full: full_sections(["ART110 studio S1"])))
      == conflict(["ART110"], full: ["ART110 studio S1"])

    labs = ["CS101 lab A", "CS101 lab B"]
    expect send(start("ann", all_three, [friday], full: full_sections(labs)))
      == conflict(["CS101"], ["job"], labs)
  })
}
