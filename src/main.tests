// These tests run the real main on a simulated network and clock.
import json
import tasks
import server/scenarios { checkpoint, send_sigterm, wait, write_bytes }
import ./samples { course, crowded, hourly, section, term }
import ./timetable { Timetable }

fn small_catalog() -> Listing {
  term([
    course("CS101", [[section("L1", ["mon 09:00 10:00 north"])]]),
    hourly("ART", :tue, [9, 10, 11]),
  ])
}

fn with_server(listed: Listing, scenario: fn()) {
  scenarios.run(
    main,
    settings: ["--listen", "127.0.0.1:8090", "--catalog", "catalog.json"],
    files: [("catalog.json", json.encode(listed))],
    scenario,
  )
}

// Sends a call on the named connection, which stays open, and returns the reply.
fn call(connection: Str, line: Str) -> Text {
  write_bytes(connection, "{line}\n", 1s).bytes().utf8_lossy().trim()
}

// Returns a reply's error if it has one, and otherwise its status.
fn outcome(reply: Str) -> Text {
  parsed = json.parse(reply)
  parsed.at("error").opt_text() else parsed.at("status").text()
}

// Returns a reply's outcome, and then the first section of each of its timetables.
fn summary(reply: Str) -> Text {
  found = json.parse(reply).at("timetables").opt_list(f: each => {
    each.item(0).at("sections").item(0).at("lecture").item(0).text()
  })

  ([outcome(reply)] + (found else [])).join(" ")
}

test "a timetable gives each class's meetings and sections" with scenarios {
  with_server(small_catalog(), () => {
    meeting = `{"day":"mon","start":"09:00","end":"10:00","campus":"north","weeks":"1-12"}`
    expect call("portal", `{"call":"start","id":"ann","courses":["CS101","CS101"]}`)
      == `{"status":"done","id":"ann","timetables":[[{"course":"CS101","meetings":{"lecture":[`
        + meeting
        + `]},"sections":[{"lecture":["L1"]}]}]]}`
  })
}

const sample_catalog: [u8] = embed "../sample-catalog.json"

fn with_sample_catalog(scenario: fn()) {
  settings = ["--listen", "127.0.0.1:8090", "--catalog", "catalog.json"]
  scenarios.run(main, settings: settings, files: [("catalog.json", sample_catalog)], scenario)
}

test "the sample catalog gives the replies in README.md" with scenarios {
  with_sample_catalog(() => {
    first = call("portal", `{"call":"start","id":"ann","courses":["CS101"],"count":1}`)
    expect first.ends_with(`"weeks":"2,4,6"}]},"sections":[{"lecture":["L1"],"lab":["A","B"]}]}]]}`)
    second = call("portal", `{"call":"more","id":"ann","count":1}`)
    expect second.ends_with(`"weeks":"2,4,6"}]},"sections":[{"lecture":["L2"],"lab":["B"]}]}]]}`)

    job = `{"name":"job","days":["tue","fri"],"start":"13:00","end":"18:00"}`
    start = `{"call":"start","id":"bob","courses":["CS101","MATH120","ART110"],"unavailable":[`
    expect call("portal", start + job + "]}")
      == `{"status":"conflict","id":"bob","courses":["CS101","ART110"],"unavailable":["job"]}`

    early = `"avoid":[{"days":["mon"],"start":"08:00","end":"10:00"}]`
    ranked = `{"call":"start","id":"cat","courses":["CS101"],"prefer":["avoided","days"],"count":2,`
    expect call("portal", ranked + early + "}")
      .ends_with(`"scores":[{"avoided":0,"days":15},{"avoided":0,"days":24}]}`)

    late = `{"call":"start","id":"dan","courses":["CS101"],"count":1,` + full(["CS101 lab B"])
    expect offers(call("portal", late + "}")) == "more: L1 A"
  })
}

test "each search on a connection continues from where it paused" with scenarios {
  with_server(small_catalog(), () => {
    for (line, expected) in [
      (`{"call":"start","id":"ann","courses":["ART"],"count":1}`, "more tue9"),
      (`{"call":"start","id":"bob","courses":["ART"],"count":2}`, "more tue9 tue10"),
      (`{"call":"start","id":"ann","courses":["CS101"]}`, "id_in_use"),
      (`{"call":"more","id":"ann","count":0}`, "bad_call"),
      (`{"call":"more","id":"ann"}`, "done tue10 tue11"),
      (`{"call":"more","id":"ann"}`, "unknown_search"),
      (`{"call":"close","id":"bob"}`, "closed"),
      (`{"call":"close","id":"bob"}`, "closed"),
      (`{"call":"more","id":"bob"}`, "unknown_search"),
      (`{"call":"start","id":"bob","courses":["ART"]}`, "done tue9 tue10 tue11"),
    ] {
      expect summary(call("portal", line)) == expected
    }
  })
}

test "classes avoid the unavailable hours, in the weeks that those apply" with scenarios {
  with_server(small_catalog(), () => {
    job = `{"name":"job","days":["mon","tue"],"start":"10:00","end":"11:00"`
    for (hours, expected) in [
      (job + "}", "done tue9 tue11"),
      (job + `,"weeks":"12-20"}`, "done tue9 tue11"),
      (job + `,"weeks":"13-20"}`, "done tue9 tue10 tue11"),
      (job + "}," + job + "}", "bad_call"),
      (`{"name":"night","days":["mon"],"start":"22:00","end":"06:00"}`, "bad_call"),
      (`{"name":"never","days":[],"start":"10:00","end":"11:00"}`, "bad_call"),
    ] {
      line = `{"call":"start","id":"ann","courses":["ART"],"unavailable":[` + hours + "]}"
      expect summary(call("portal", line)) == expected
    }
  })
}

test "unavailable hours apply on each day that they list, and on no other" with scenarios {
  week = ["mon", "tue", "wed", "thu", "fri", "sat", "sun"]
  daily = course("ART", [week.map(day => section(day, ["{day} 09:00 10:00 north"]))])
  with_server(term([daily]), () => {
    for day in week {
      job = `{"name":"job","days":["` + day + `"],"start":"00:00","end":"24:00"}`
      line = `{"call":"start","id":"ann","courses":["ART"],"count":7,"unavailable":[` + job + "]}"
      expect summary(call("portal", line)) == "done " + week.filter(other => other != day).join(" ")
    }
  })
}

test "when nothing fits, the reply names the conflict and ends the search" with scenarios {
  with_server(small_catalog(), () => {
    gym = `{"name":"gym","days":["tue"],"start":"09:00","end":"10:00"}`
    job = `{"name":"job","days":["mon"],"start":"08:00","end":"12:00"}`
    start = `{"call":"start","id":"ann","courses":["ART","CS101"],"unavailable":[`
    expect call("portal", start + gym + "," + job + "]}")
      == `{"status":"conflict","id":"ann","courses":["CS101"],"unavailable":["job"]}`
    expect outcome(call("portal", `{"call":"more","id":"ann"}`)) == "unknown_search"
  })
}

test "portals that use the same id at the same time have separate searches" with scenarios {
  with_server(small_catalog(), () => {
    streams = simulate(only: [], () => tasks.map_index(3, i => {
      first = call("portal-{i}", `{"call":"start","id":"ann","courses":["ART"],"count":1}`)
      rest = call("portal-{i}", `{"call":"more","id":"ann"}`)
      "{summary(first)}, {summary(rest)}"
    }))

    expect streams.all(stream => stream == "more tue9, done tue10 tue11")
  })
}

test "a hard search is paused, so the call behind it is answered" with scenarios {
  with_server(term(crowded(20)), () => {
    codes = json.encode(crowded(20).map(each => copy each.code))
    hard = `{"call":"start","id":"ann","courses":` + codes + "}"
    easy = `{"call":"start","id":"bob","courses":["CROWD0"],"count":1}`
    replies = call("portal", "{hard}\n{easy}")
    expect replies.lines().map(reply => summary(reply)) == ["searching", "more sun0"]
  })
}

test "a slow explanation is `narrowing` until it has no innocent course" with scenarios {
  courses = crowded(9) + [hourly("ART", :mon, [9]), hourly("BIO", :tue, [9])]
  with_server(term(courses), () => {
    codes = courses.map(each => copy each.code)
    more = `{"call":"more","id":"ann"}`
    var reply = call("portal", `{"call":"start","id":"ann","courses":` + json.encode(codes) + "}")
    while outcome(reply) == "searching" { reply = call("portal", more) }
    expect outcome(reply) == "narrowing" and reply.contains("BIO")

    while outcome(reply) == "narrowing" { reply = call("portal", more) }
    expect reply
      == `{"status":"conflict","id":"ann","courses":`
        + json.encode(codes[..9])
        + `,"unavailable":[]}`
  })
}

test "a search is forgotten after 30 minutes without a call" with scenarios {
  with_server(small_catalog(), () => {
    _ = call("portal", `{"call":"start","id":"ann","courses":["ART"],"count":1}`)
    _ = call("portal", `{"call":"start","id":"bob","courses":["ART"],"count":1}`)
    wait(29m, jumps: 5)
    expect summary(call("portal", `{"call":"more","id":"ann","count":1}`)) == "more tue10"
    wait(2m)
    expect summary(call("portal", `{"call":"more","id":"bob"}`)) == "unknown_search"
    expect summary(call("portal", `{"call":"more","id":"ann"}`)) == "done tue11"
  })
}

test "a refused call names its search, and leaves the connection open" with scenarios {
  with_server(small_catalog(), () => {
    expect call("portal", `{"call":"start","id":"ann","courses":["CS999"]}`)
      == `{"status":"error","id":"ann","error":"unknown_course","message":"there's no course CS999"}`

    for line in [
      `{"call":"start","id":"ann","courses":[]}`,
      `{"call":"start","id":"ann","courses":["CS101"],"unavailble":[]}`,
      `{"call":"enroll","id":"ann"}`,
    ] {
      expect call("portal", line).starts_with(`{"status":"error","id":"ann","error":"bad_call"`)
    }

    expect outcome(call("portal", "x".repeat(70_000))) == "bad_call"
    expect outcome(call("portal", `{"call":"start","id":"ann","courses":["CS101"]}`)) == "done"
  })
}

// A `start` for CS101 that has this many of each thing that's limited.
fn sized_start(
  id: Size = 1,
  courses: Size = 1,
  hours: Size = 1,
  name: Size = 2,
  count: Int = 1,
) -> Text {
  periods = List.filled_by(hours, i => {
    `{"name":"` + i.zero_pad(name) + `","days":["sun"],"start":"09:00","end":"10:00"}`
  })

  `{"call":"start","id":"`
    + "x".repeat(id)
    + `","count":`
    + "{count}"
    + `,"courses":[`
    + List.filled_by(courses, _ => Text(`"CS101"`)).join(",")
    + `],"unavailable":[`
    + periods.join(",")
    + "]}"
}

test "a call is accepted at each limit, and refused just past it" with scenarios {
  with_server(small_catalog(), () => {
    largest = sized_start(id: 128, courses: 20, hours: 64, name: 128, count: 100)
    expect summary(call("portal", largest.pad_end(64 << 10))) == "done L1"

    for line in [
      sized_start(id: 129),
      sized_start(courses: 21),
      sized_start(hours: 65),
      sized_start(name: 129),
      sized_start(count: 101),
      largest.pad_end((64 << 10) + 1),
    ] {
      expect outcome(call("portal", line)) == "bad_call"
    }
  })
}

test "a connection is closed after 60 seconds in a call, or 30 minutes of silence" with scenarios {
  with_server(small_catalog(), () => {
    _ = call("quiet", `{"call":"close","id":"ann"}`)
    _ = write_bytes("stuck", `{"call":`, 1s)
    wait(50s)
    expect not write_bytes("stuck", "", 1s).is_closed()
    wait(15s)
    expect write_bytes("stuck", "", 1s).is_closed()

    wait(28m, jumps: 5)
    expect not write_bytes("quiet", "", 1s).is_closed()
    wait(2m)
    expect write_bytes("quiet", "", 1s).is_closed()
  })
}

test "one student's damaged call doesn't end another's search" with scenarios {
  with_server(small_catalog(), () => {
    _ = call("portal", `{"call":"start","id":"ann","courses":["ART"],"count":1}`)
    for line in [
      `{"call":"start","id":"bob","courses":["ART\ud83d"]}`,
      `{"call":"start","id":"bob","id":"bob","courses":["ART"]}`,
      `{"call":"start","id":"bob","courses":["AR`,
    ] {
      expect outcome(call("portal", line)) == "bad_call"
    }

    expect summary(call("portal", `{"call":"more","id":"ann"}`)) == "done tue10 tue11"
  })
}

test "a line that isn't JSON closes the connection" with scenarios {
  with_server(small_catalog(), () => {
    reply = write_bytes("portal", "hello\n", 1s)
    expect outcome(reply.bytes().utf8_lossy()) == "not_json"
    expect reply.is_closed()
  })
}

test "a shutdown doesn't wait for an idle portal" with scenarios {
  with_server(small_catalog(), () => {
    _ = call("portal", `{"call":"start","id":"ann","courses":["CS101"]}`)
    since = checkpoint()
    send_sigterm()
    expect since.exit_codes() == [0]
    expect checkpoint().at - since.at < 1000
  })
}

// ## Preferences

fn ranking_catalog() -> Listing {
  b = [
    section("B1", ["mon 13:00 14:00 north"]),
    section("B2", ["tue 09:00 10:00 north"]),
    section("B3", ["mon 10:30 11:30 city"]),
    section("B4", ["wed 09:00 10:00 north 1,3"]),
    section("B5", ["mon 13:00 14:00 north"]),
  ]

  listed = term([
    course("A", [[section("A1", ["mon 09:00 10:00 north"])]]),
    course("B", [b]),
    course("C", [[section("C1", ["mon 11:00 12:00 north 1-2"])]]),
    course("D", [[section("D1", [])]]),
  ])

  Listing { ..listed, weeks: samples.weeks("1-4") }
}

// Starts ann's search with these fields.
fn start_with(fields: Str) -> Text { call("portal", `{"call":"start","id":"ann",` + fields + "}") }

// Returns a reply's outcome, and then each timetable's first course's sections, with its score.
fn ranks(reply: Str) -> Text {
  parsed = json.parse(reply)
  var parts: List<Text> = [outcome(reply)]
  for index, score in parsed.at("scores").decode<List<Map<Text, Int>>>() {
    group = parsed.at("timetables").item(index).item(0).at("sections").item(0)
    ids = group.at("lecture").decode<List<Text>>().join("+")
    parts.push("{ids} {score.values()}")
  }

  parts.join(" ")
}

test "timetables come from best to worst, by the first goal and then the second" with scenarios {
  with_server(ranking_catalog(), () => {
    for (fields, expected) in [
      (
        `"courses":["B","A"],"prefer":["days","gaps"]`,
        "done B3 [4, 120] B1+B5 [4, 720] B4 [6, 0] B2 [8, 0]",
      ),
      (
        `"courses":["B","A"],"prefer":["walks","days"]`,
        "done B1+B5 [0, 4] B4 [0, 6] B2 [0, 8] B3 [4, 4]",
      ),
      (
        `"courses":["B","A","C"],"prefer":["gaps","days"]`,
        "done B4 [120, 6] B2 [120, 8] B1+B5 [600, 4]",
      ),
    ] {
      expect ranks(start_with(fields)) == expected
    }
  })
}

test "the order holds from one page to the next" with scenarios {
  with_server(ranking_catalog(), () => {
    expect ranks(start_with(`"courses":["B","A"],"prefer":["gaps","days"],"count":1`))
      == "more B4 [0, 6]"
    for expected in ["more B2 [0, 8]", "more B3 [120, 4]", "done B1+B5 [720, 4]"] {
      expect ranks(call("portal", `{"call":"more","id":"ann","count":1}`)) == expected
    }
  })
}

test "a timetable with no meetings scores 0 on each goal" with scenarios {
  with_server(ranking_catalog(), () => {
    expect start_with(`"courses":["D"],"prefer":["days","gaps","walks","avoided"]`)
      == `{"status":"done","id":"ann","timetables":[[{"course":"D","meetings":{"lecture":[]},`
        + `"sections":[{"lecture":["D1"]}]}]],"scores":[{"days":0,"gaps":0,"walks":0,"avoided":0}]}`
  })
}

test "hours to avoid count against a timetable, but never rule it out" with scenarios {
  with_server(ranking_catalog(), () => {
    early = `{"days":["mon","tue"],"start":"08:00","end":"09:30"}`
    dentist = `{"days":["tue"],"start":"09:15","end":"09:45","weeks":"1-2"}`
    expect ranks(
      start_with(`"courses":["B","A"],"prefer":["avoided","gaps"],"avoid":[` + "{early},{dentist}]")
    ) == "done B4 [120, 0] B3 [120, 120] B1+B5 [120, 720] B2 [270, 0]"

    hours = `"days":["mon"],"start":"09:30","end":"12:00"}]`
    fields = `"courses":["A"],"prefer":["avoided"],"avoid":[{` + hours
    expect ranks(start_with(fields)) == "done A1 [120]"
    expect start_with(fields + `,"unavailable":[{"name":"job",` + hours)
      == `{"status":"conflict","id":"ann","courses":["A"],"unavailable":["job"]}`
  })
}

test "a mistake in the preferences is a bad call, and changes no search" with scenarios {
  with_server(ranking_catalog(), () => {
    hours = `{"days":["mon"],"start":"09:00","end":"10:00"}`
    avoiding = `"prefer":["avoided"],"avoid":[`
    for fields in [
      `"prefer":["days","days"]`,
      `"prefer":["days","gaps","days"]`,
      `"prefer":["sleep"]`,
      `"prefer":["days"],"avoid":[` + hours + "]",
      `"avoid":[` + hours + "]",
      avoiding + `{"name":"job","days":["mon"],"start":"09:00","end":"10:00"}]`,
      avoiding + `{"days":["mon"],"start":"10:00","end":"10:00"}]`,
      avoiding + `{"days":[],"start":"09:00","end":"10:00"}]`,
      avoiding + "{hours},".repeat(64) + hours + "]",
    ] {
      expect start_with(`"courses":["B"],"count":1,` + fields)
        .starts_with(`{"status":"error","id":"ann","error":"bad_call"`)
      expect outcome(call("portal", `{"call":"more","id":"ann"}`)) == "unknown_search"
    }

    most = avoiding + "{hours},".repeat(63) + hours + "]"
    expect outcome(start_with(`"courses":["B"],"count":1,` + most)) == "more"
    for name in ["more", "close"] {
      for field in [`"prefer":["days"]`, `"avoid":[` + hours + "]", `"prefer":[]`, `"avoid":[]`] {
        line = `{"call":"` + name + `","id":"ann",` + field + "}"
        expect outcome(call("portal", line)) == "bad_call"
      }
    }

    expect ranks(call("portal", `{"call":"more","id":"ann"}`)) == "done B2 [0] B3 [0] B4 [0]"
  })
}

test "empty preferences are the same as none" with scenarios {
  with_server(ranking_catalog(), () => {
    plain = start_with(`"courses":["B","A"]`)
    expect summary(plain) == "done B1 B2 B3 B4" and not plain.contains("scores")
    expect start_with(`"courses":["B","A"],"prefer":[],"avoid":[]`) == plain
  })
}

test "a ranked search that can't finish sends previews, and lets others be answered"
    with scenarios {
  many = List.filled_by(10, i => hourly("M{i}", :sun, samples.range(0, 20)))
  with_server(Listing { ..ranking_catalog(), courses: ranking_catalog().courses + many }, () => {
    codes = json.encode(many.map(each => copy each.code))
    first = call("portal", `{"call":"start","id":"bob","prefer":["gaps"],"courses":` + codes + "}")
    expect first.starts_with(
      `{"status":"searching","id":"bob","timetables":[],"scores":[],"preview":{"timetable":[{"course"`
    )
    expect first.ends_with(`"score":{"gaps":0}}}`)

    expect ranks(start_with(`"courses":["B","A"],"prefer":["days","gaps"]`))
      == "done B3 [4, 120] B1+B5 [4, 720] B4 [6, 0] B2 [8, 0]"
    expect call("portal", `{"call":"more","id":"bob"}`) == first
  })
}

// ## Full sections

// Writes the field `full`, from names such as "CS101 lab B".
fn full(names: [Str]) -> Text {
  entries = names.map(name => {
    [course, class, section] = name.words().list() else panic("not a section's name")
    json.object().put("course", course).put("class", class).put("section", section).finish()
  })

  `"full":[` + entries.join(",") + "]"
}

// Returns a reply's outcome, and then all of each timetable's sections.
fn offers(reply: Str) -> Text {
  timetables = json.parse(reply).at("timetables").decode<List<Timetable>>().map(entries => {
    groups = entries.flat_map(entry => entry.sections)
    groups.flat_map(group => group.values().map(ids => ids.join("+"))).join(" ")
  })

  "{outcome(reply)}: {timetables.join(", ")}"
}

test "a full section is left out, and its timetable stays if there's another way in"
    with scenarios {
  with_sample_catalog(() => {
    for (names, expected) in [
      (full(["CS101 lab A"]), "done: L1 B, L2 B, L2 C"),
      (full(["CS101 lab B"]), "done: L1 A, L2 C"),
      (full(["CS101 lab A", "CS101 lab B"]), "done: L2 C"),
    ] {
      expect offers(start_with(`"courses":["CS101"],` + names)) == expected
    }
  })
}

test "a full section may be listed twice, or be in a course that isn't wanted" with scenarios {
  with_sample_catalog(() => {
    names = full(["CS101 lecture L1", "CS101 lecture L1", "ART110 studio S1"])
    expect offers(start_with(`"courses":["CS101","MATH120"],` + names)) == "done: L2 B L1, L2 C L1"
    expect start_with(`"courses":["MATH120"],` + names) == start_with(`"courses":["MATH120"]`)
  })
}

test "the timetables that are left are ranked and scored as usual" with scenarios {
  with_sample_catalog(() => {
    reply = start_with(
      `"courses":["CS101","MATH120"],"prefer":["avoided","days"],`
        + `"avoid":[{"days":["mon"],"start":"08:00","end":"10:00"}],`
        + full(["CS101 lab B"])
    )
    expect offers(reply) == "done: L2 C L1, L1 A L1"
    expect ranks(reply) == "done L2 [0, 36] L1 [720, 27]"
  })
}

test "a list of full sections belongs to one search, and is fixed at its start" with scenarios {
  with_sample_catalog(() => {
    expect offers(start_with(`"courses":["CS101"],"count":1,` + full(["CS101 lecture L1"])))
      == "more: L2 B"
    expect offers(call("portal", `{"call":"start","id":"bob","courses":["CS101"]}`))
      == "done: L1 A+B, L2 B, L2 C"

    for name in ["more", "close"] {
      for field in [full([]), full(["CS101 lab C"])] {
        line = `{"call":"` + name + `","id":"ann",` + field + "}"
        expect outcome(call("portal", line)) == "bad_call"
      }
    }

    expect offers(call("portal", `{"call":"more","id":"ann"}`)) == "done: L2 C"
  })
}

test "portals that send different full sections at the same time each get their own timetables"
    with scenarios {
  with_sample_catalog(() => {
    lists = [full(["CS101 lab A"]), full([]), full(["CS101 lab B"])]
    streams = simulate(only: [], () => tasks.map_index(3, i => {
      start = `{"call":"start","id":"ann","courses":["CS101"],"count":1,` + lists[i] + "}"
      first = call("portal-{i}", start)
      rest = call("portal-{i}", `{"call":"more","id":"ann"}`)
      "{offers(first)}; {offers(rest)}"
    }))

    expect streams == [
      "more: L1 B; done: L2 B, L2 C",
      "more: L1 A+B; done: L2 B, L2 C",
      "more: L1 A; done: L2 C",
    ]
  })
}

test "a mistake in the full sections is a bad call, and opens no search" with scenarios {
  with_sample_catalog(() => {
    for (names, message) in [
      (full(["CS101 lab Z"]), "full: CS101's lab has no section Z"),
      (full(["CS101 tutorial A"]), "full: CS101 has no class tutorial"),
      (full(["NOPE lab A"]), "full: there's no course NOPE"),
      (full(["CS101 lab A", "CS101 lab L1"]), "full: CS101's lab has no section L1"),
      (full(["ART110 studio s1"]), "full: ART110's studio has no section s1"),
      (`"full":[{"course":"CS101","section":"A"}]`, "class"),
      (`"full":[{"course":"CS101","class":"lab","section":"A","seats":0}]`, "full"),
      (full(List.filled(257, "CS101 lab A"[..])), "full"),
    ] {
      reply = start_with(`"courses":["CS101"],"count":1,` + names)
      expect reply.starts_with(`{"status":"error","id":"ann","error":"bad_call"`)
      expect json.parse(reply).at("message").text().contains(message)
      expect outcome(call("portal", `{"call":"more","id":"ann"}`)) == "unknown_search"
    }

    most = full(List.filled(256, "CS101 lab A"[..]))
    expect offers(start_with(`"courses":["CS101"],` + most)) == "done: L1 B, L2 B, L2 C"
    expect start_with(`"courses":["CS101"],"full":[]`) == start_with(`"courses":["CS101"]`)
  })
}

// The reply that tells ann of a conflict. It has no field `full` unless there are some names.
fn conflict_of(courses: [Str], unavailable: [Str], names: [Str]) -> Text {
  `{"status":"conflict","id":"ann","courses":`
    + json.encode(courses)
    + `,"unavailable":`
    + json.encode(unavailable)
    + if names.is_empty() { "}" } else { ",{full(names)}}" }
}

test "a conflict names the full sections that have a part in it, in the call's order"
    with scenarios {
  with_sample_catalog(() => {
    for goals in [`"prefer":[],`, `"prefer":["days"],`] {
      expect start_with(goals + `"courses":["CS101","ART110"],` + full(["CS101 lecture L2"]))
        == `{"status":"conflict","id":"ann","courses":["CS101","ART110"],"unavailable":[],`
          + `"full":[{"course":"CS101","class":"lecture","section":"L2"}]}`
    }

    twice = full(["MATH120 lecture L1", "MATH120 lecture L1", "ART110 studio S1"])
    expect start_with(`"courses":["MATH120"],` + twice)
      == conflict_of(["MATH120"], [], ["MATH120 lecture L1"])

    // The only lab that's left goes with a lecture that's full.
    names = ["CS101 lab B", "CS101 lecture L2", "CS101 lab A"]
    expect start_with(`"courses":["CS101","MATH120"],` + full(names))
      == conflict_of(["CS101"], [], names)
  })
}

test "a conflict with a job names just the full sections that matter" with scenarios {
  with_sample_catalog(() => {
    late = `"unavailable":[{"name":"job","days":["tue","fri"],"start":"13:00","end":"18:00"}],`
    expect start_with(`"courses":["CS101"],` + late + full(["CS101 lecture L1", "CS101 lab C"]))
      == conflict_of(["CS101"], ["job"], ["CS101 lecture L1"])

    all_three = `"courses":["CS101","MATH120","ART110"],`
    expect start_with(all_three + late + full(["CS101 lab A"]))
      == conflict_of(["CS101", "ART110"], ["job"], [])

    early = `"unavailable":[{"name":"job","days":["mon"],"start":"09:00","end":"12:00"}],`
    expect start_with(`"courses":["CS101"],` + early + full(["CS101 lecture L2"]))
      == conflict_of(["CS101"], ["job"], ["CS101 lecture L2"])

    friday = `"unavailable":[{"name":"job","days":["fri"],"start":"13:00","end":"18:00"}],`
    expect start_with(all_three + friday + full(["ART110 studio S1"]))
      == conflict_of(["ART110"], [], ["ART110 studio S1"])
    labs = ["CS101 lab A", "CS101 lab B"]
    expect start_with(all_three + friday + full(labs)) == conflict_of(["CS101"], ["job"], labs)
  })
}
